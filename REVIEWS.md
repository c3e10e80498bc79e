# Reviews

Bugs 1, 2, 4, 6 and 7 have been fixed, and the first question is settled: a dismissal covers only the
places that its warning had. The owner has left the rest for now, and README.md lists them.

## 2027-01-09, at 1006454

I read the rules, the state and the views, and tried the page in Chromium: Dismiss and Restore by
mouse and touch, doing things twice, pressing a button while a field is being typed in, keys in fields
and dialogs, files that are cut short, doubled or altered, a full storage, and long fractions on a
laptop and a phone. I followed dismissals through 140,000 random edits and turns of the switch. Seven
tangled plans of nearly 600 actions each took under 5 seconds for the switch and two edits.

I found nothing wrong in the proved rules. The tick-by-tick model agrees in a thorough run, and a
mixture after three uneven splits matches one that I worked out separately.

### Bugs, worst first

Each was seen in Chromium, on the 16 by 9 plate, with Insert waits off and doses of 2 µL. Bugs 1, 2
and 4 start from the ticket's plan:

- Ada is blue on A5, goes right to P5, and drains.
- Bo is red, comes on at D1 at step 10, and goes down to D9.
- Cy is yellow, comes on at K1 at step 20, and goes down to K9.

**1. Dismiss can hide a different warning from the one that's pressed.**
- Input: select Bo, and type 30 in "Comes on at step". Without pressing Enter, click or tap the Dismiss
  button of "Bo crosses Ada's residue".
- Right: Bo's warning is dismissed, now for step 34, and Cy's is listed. That's the button that was
  pressed, and a dismissal stays with its warning when an edit moves it to another step.
- Seen: "Cy crosses Ada's residue" goes into the closed Dismissed section, and Bo's stays listed. A
  student who presses Bo's button again is left with an empty list, and never chose to hide Cy's.

**2. A double click on Dismiss hides two warnings.**
- Input: double-click the Dismiss button of Bo's warning.
- Right: only Bo's is dismissed. "A dismissal is for one warning", and nobody aimed at Cy's.
- Seen: both are dismissed, and the list is empty.

**3. A dismissed warning is listed again after an edit that doesn't cure it.** In each case it should
stay under Dismissed, since the ticket says that it "stays dismissed while I go on working, even if an
edit or inserted waits move it to another step". In each, it's the only warning before and after.
- Ada is blue and rests on H5. Bo is blue on A6, and goes right to P6. Dismiss "Bo comes too close to
  Ada", for steps 6–8 at G6. Drag Ada round H5, H4, I4, I5 and back to H5, where she is by step 4.
  Seen: the warning is back in the list, with the same words, steps and squares.
- Ada is blue on F6, goes up to F5, and splits off half to the right, as Bo. Cy is water on K5, and goes
  left to I5. Bo absorbs Cy and goes one square left, and Ada absorbs Bo on F5. Dismiss "Ada crosses its
  own earlier residue", for step 5 at F5. At step 1, drag Ada round F5, F3, E3, E5 and back to F5.
  Seen: the warning, for the same merge on F5 and now at step 11, is back in the list.

**4. End track here and Wait can act at another step than the one that's shown.**
- Input: select Bo, scrub to step 16, and type 11 in "Comes on at step". Without pressing Enter, click
  End track here.
- Right: Bo keeps his route as far as step 16, where the playhead was when the button was pressed.
- Seen: all eight of his moves are removed, and only the dispense is left. With Wait in place of End
  track here, the wait goes in before his first move.

**5. A split's share is cut off in the droplet's panel.**
- Input: at 1280 by 720, split off 999/1000, and look at the panel at the step of the split.
- Right: the share can be read. It's within the limits, and the ticket asks that the panel's fractions
  be kept whole.
- Seen: "Bo's share of this split" shows "999/…", and "Split off" shows "999/1…". 99/100 fits.

### For the owner to decide

README.md gives each of these as a choice, but they could hurt or surprise a student.

- **Should a dismissed warning be listed again when it gets much worse?** Ada is blue and rests on H4.
  Bo is red on A5, and goes right to G5, where their corners meet. Dismiss that, and send Bo up and
  right, onto Ada's own square. The collision stays dismissed, and the list stays empty. In the same
  way, a dismissed crossing of one square stayed dismissed when its droplet was then sent along twelve
  more squares of that trail.
- **Should moving a start bring a dismissed near miss back?** Ada rests on H4, and Bo goes from A5 to
  P5. Dismiss the near miss, and move Ada's start to H6. It's listed again, with the same words, steps
  and square, since it counts as being at another place.
- **Should any edit forget a dismissal that the switch has hidden?** Dismiss a near miss, and turn
  Insert waits on so that it goes. Change the volume of a droplet that has no part in it, and turn the
  switch off. The same warning is listed again.

## 2027-01-09, a second review, at b75f6be

I looked where the first review didn't: suggested routes and merges, what the search for waits misses,
scrubbing by finger, playback, keys outside the fields, and pointing and typing in a large plan. I
didn't try bugs 1 to 5 again. The code hasn't changed since they were found.

These held up:
- A mixture after twelve merges and twelve uneven splits, with up to 38 digits above the slash, matches
  one that I worked out separately.
- In 6,300 random plans with near misses, the switch cleared every one that a few Waits at one place
  could clear altogether. In a second search, it sometimes found no waits where some would have removed
  one near miss and left others.
- Download and replace followed by Undo, Undo by key after a button has gone, keys in the list of
  reagents, a Merge into menu of 25 droplets, and windows of 320 by 600 and 844 by 390.

### Bugs, worst first

The numbers go on from the first review's. Each was seen in Chromium, on the 16 by 9 plate, with doses
of 2 µL. Insert waits is off, except in bug 10.

**6. A share that's been typed is lost when a finger scrubs on the ruler or the slider.**
- Input: on a touch screen, Ada is blue on C2, splits off half to the right, as Bo, and goes down three
  squares. Select Ada, go to step 1, and type 2/7 in "Bo's share of this split". Without pressing Enter,
  touch step 3 on the ruler or the slider.
- Right: the share is 2/7, and Ada has 10/7 µL. README.md says that it's taken "when its field is left".
  That's what happens with a mouse on the ruler, or a finger on the tracks or on Step forward.
- Seen: the field goes, the share stays 1/2, and Ada has 1 µL. Nothing says so, and every later mixture
  is for a share that the student believes they've changed.

**7. A suggested merge meets on residue, when another side of the partner is clean.** README.md says
that a suggested route "avoids squares where a warning of residue would come". Neither plan has a
warning before the merge. Of 2,469 random merges, 20 were warned where another side wasn't.
- Ada is blue on H5, and splits off half to the right, as Bo. Cy is water on I1, and goes down to I3.
  Bo absorbs Cy, on I4. Merge Bo into Ada.
  - Right: no warning, as when Bo is first dragged over I3, H3 and G3.
  - Seen: they meet on H5, with "Ada crosses its own earlier residue" at step 5.
- Ada is red on G5, goes down to G9, and drains. Bo is blue on P5, and goes left to H5. Cy is yellow,
  and comes on at A5 at step 10. Merge Cy into Bo.
  - Right: no warning, as when Cy is first sent to H3.
  - Seen: they meet on G5, with "Bo crosses Ada's residue" at step 16.

**8. A suggested route crosses residue to avoid a droplet that won't be there until long afterward.**
- Input: Ada is red on H3, goes down to H9, and drains. Bo is blue on A1. Cy is blue, comes on at H1 at
  step 100, and stays there. Select Bo, and click P1.
- Right: Bo goes straight along row 1, which has no warning when it's dragged. He's at P1 by step 15.
  README.md says that a suggested route avoids residue, and "takes the plate as it is when the route
  would set off".
- Seen: Bo goes down to row 3 and back up, with "Bo crosses Ada's residue" at step 9 on H3.

**9. Play can start from another step than the one that's shown.**
- Input: Ada is on A5, and goes right 15 squares, down 2 and left 15. Go to the end. Press Home, and
  then P a tenth of a second later.
- Right: it plays from the start, since the clock says "Step 0 of 32".
- Seen: the clock jumps to step 13, and it plays on from there. With a fifth of a second between the
  keys, it jumps to step 5.

**10. In a large, tangled plan with Insert waits on, a quick drag isn't kept as it was drawn.**
- Input: the blue droplets below, and Max on P9. That's 553 actions. In the release build, drag Max over
  P9, N9, N7, L7, L5 and J5, at about twelve squares a second.
- Right: his moves are LLUULLUULL, as they are with the switch off or at half that speed. README.md says
  that "a route drawn by hand stays as drawn".
- Seen: the page falls behind the pointer, and cuts corners, as in LULULLULUL. That happened in all
  seven tries at that speed or faster. Two tidier plans of over 500 actions kept the route.

      Ada A2 URRRRRRRRRDDDDDDDDLLLLLLLLRRRRRRRRRLLLLLLRRRR
      Bo  D2 LLLUDDDDRRRRDDDDLLLRRRRLLLLLUUUUUUUURRRRRRRDD
      Cy  G2 LLLUDDDDDDDDRRRRRRRRRRRRLLLLLLLLLLLLLLLUUUUUU
      Dot J2 UDDDUUUDDDLLLLLUUURRRRRLLLLLLLLLRRRRRRRRLLLLL
      Eli M2 ULLLLLLLLRRRDDDLLLLLLLUUUDDDDRRRRRRRRRRRRRRRD
      Fay P2 LLLLLLLLLLLLDDDLLLUUUURRRRRRRRRDDDDDLLLLLLLLL
      Gus A8 DUUUUUUUUDDDDDDDDUUUURRRRRRUUUURRRRRRRRRDDDDD
      Hal D8 UUUUULLLRRRRRRUUDDDDDLLLLLLDDDUUUUUUUUDDDDDRR
      Ivy G8 DUUUUUUUURRRRLLLLLLLDDDDDDDLLLRRRRRRLLLLRRRRR
      Jo  J8 LLLLLLLLLRRRRRRDRRRRRRRLLLLUUUUUUUUDDDDDDDDRR
      Kit M8 UUUUUUULLLLLLDDDDDDDDUUUUUULLLLDDDDDDLLRRRRRR
      Lu  P8 LLLLLDLLLLLLLUUUUUUUURRRRRDDDRRRRRRRDDDDUUULL

  In that plan, each key typed in Notes also takes about a quarter of a second, though none is lost.

### For the owner to decide

These may be as intended, but they could hurt or surprise a student. Undo takes back the first three.

- **Should the arrows edit a track while the focus is in the results?** Ada goes from A5 to P5, and is
  selected. Click step 2 in the Electrodes table, and press Down as if to read the next row. Her last
  thirteen moves are replaced by one move down, with no message.
- **Should Move start keep a droplet's Waits?** Ada is on A5, waits five steps, and goes right to F5.
  Move her start to A4. All five Waits are gone, so she sets off at once. Waits just before a split go
  too. You've allowed Move start to replace the route since the student sees that, but the preview
  doesn't show Waits, and the line under the plate only says "Start Ada on A4."
- **Should Delete step on a split say what goes with it?** Ada splits off Bo, who goes five squares and
  splits off Cy. Delete step on Ada removes both of their tracks, with no message. On a move partway
  along a track, the same button refuses, since "Later steps depend on this one".
- **Should scrolling the tracks with a finger change the selection?** At 390 by 844, with Ada selected
  at step 0, swipe along Bo's track to scroll it. Bo is now selected, and the playhead is where the
  finger landed, so the next tap on the plate edits him there.
