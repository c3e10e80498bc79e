# Reviews

## 2027-01-09, at 1006454

I read the rules, the state and the views, and tried the page in Chromium: Dismiss and Restore by
mouse and touch, doing things twice, pressing a button while a field is being typed in, keys in fields
and dialogs, files that are cut short, doubled or altered, a full storage, and long fractions on a
laptop and a phone. I followed dismissals through 140,000 random edits and turns of the switch. Seven
tangled plans of nearly 600 actions each took under 5 seconds for the switch and two edits.

I found nothing wrong in the proved rules. The tick-by-tick model agrees in a thorough run, and a
mixture after three uneven splits matches one that I worked out separately.

### Bugs, worst first

Each was seen in Chromium, on the 16 by 9 plate, with Insert waits off and doses of 2 µL. Bugs 1, 2
and 4 start from the ticket's plan:

- Ada is blue on A5, goes right to P5, and drains.
- Bo is red, comes on at D1 at step 10, and goes down to D9.
- Cy is yellow, comes on at K1 at step 20, and goes down to K9.

**1. Dismiss can hide a different warning from the one that's pressed.**
- Input: select Bo, and type 30 in "Comes on at step". Without pressing Enter, click or tap the Dismiss
  button of "Bo crosses Ada's residue".
- Right: Bo's warning is dismissed, now for step 34, and Cy's is listed. That's the button that was
  pressed, and a dismissal stays with its warning when an edit moves it to another step.
- Seen: "Cy crosses Ada's residue" goes into the closed Dismissed section, and Bo's stays listed. A
  student who presses Bo's button again is left with an empty list, and never chose to hide Cy's.

**2. A double click on Dismiss hides two warnings.**
- Input: double-click the Dismiss button of Bo's warning.
- Right: only Bo's is dismissed. "A dismissal is for one warning", and nobody aimed at Cy's.
- Seen: both are dismissed, and the list is empty.

**3. A dismissed warning is listed again after an edit that doesn't cure it.** In each case it should
stay under Dismissed, since the ticket says that it "stays dismissed while I go on working, even if an
edit or inserted waits move it to another step". In each, it's the only warning before and after.
- Ada is blue and rests on H5. Bo is blue on A6, and goes right to P6. Dismiss "Bo comes too close to
  Ada", for steps 6–8 at G6. Drag Ada round H5, H4, I4, I5 and back to H5, where she is by step 4.
  Seen: the warning is back in the list, with the same words, steps and squares.
- Ada is blue on F6, goes up to F5, and splits off half to the right, as Bo. Cy is water on K5, and goes
  left to I5. Bo absorbs Cy and goes one square left, and Ada absorbs Bo on F5. Dismiss "Ada crosses its
  own earlier residue", for step 5 at F5. At step 1, drag Ada round F5, F3, E3, E5 and back to F5.
  Seen: the warning, for the same merge on F5 and now at step 11, is back in the list.

**4. End track here and Wait can act at another step than the one that's shown.**
- Input: select Bo, scrub to step 16, and type 11 in "Comes on at step". Without pressing Enter, click
  End track here.
- Right: Bo keeps his route as far as step 16, where the playhead was when the button was pressed.
- Seen: all eight of his moves are removed, and only the dispense is left. With Wait in place of End
  track here, the wait goes in before his first move.

**5. A split's share is cut off in the droplet's panel.**
- Input: at 1280 by 720, split off 999/1000, and look at the panel at the step of the split.
- Right: the share can be read. It's within the limits, and the ticket asks that the panel's fractions
  be kept whole.
- Seen: "Bo's share of this split" shows "999/…", and "Split off" shows "999/1…". 99/100 fits.

### For the owner to decide

README.md gives each of these as a choice, but they could hurt or surprise a student.

- **Should a dismissed warning be listed again when it gets much worse?** Ada is blue and rests on H4.
  Bo is red on A5, and goes right to G5, where their corners meet. Dismiss that, and send Bo up and
  right, onto Ada's own square. The collision stays dismissed, and the list stays empty. In the same
  way, a dismissed crossing of one square stayed dismissed when its droplet was then sent along twelve
  more squares of that trail.
- **Should moving a start bring a dismissed near miss back?** Ada rests on H4, and Bo goes from A5 to
  P5. Dismiss the near miss, and move Ada's start to H6. It's listed again, with the same words, steps
  and square, since it counts as being at another place.
- **Should any edit forget a dismissal that the switch has hidden?** Dismiss a near miss, and turn
  Insert waits on so that it goes. Change the volume of a droplet that has no part in it, and turn the
  switch off. The same warning is listed again.
