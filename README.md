# Droplet Dance Editor

A web page for planning how droplets move over a plate of electrodes. Give each droplet a track of
moves, waits, merges and splits, and scrub to watch. Droplets can come on later, wash the plate and
drain off it. The page works out every mixture as exact fractions, warns of near misses and residue,
inserts waits where they help, and lists the squares to energize at each step. It has no server, and
keeps your experiment in the browser.

It's written in Stet, whose pages are experimental. It has only been tried in Chromium.

    stet run --watch    # serves it at http://127.0.0.1:8080, and needs Node 22.15 or later
    stet prove          # proves the claims
    stet test           # runs the tests, many of them in Chromium
    stet release        # writes the site to site/dist

## Using it

- **Dispense:** pick a reagent, and click a square. To bring the droplet on later, set the step beside
  the volume, and click a square on the edge. The droplet's panel can change the step afterward.
- **Move:** select a droplet and click where it should go, drag it along a route, or use the arrows.
- **Merge:** drop one droplet on another. They meet where their tracks end.
- **Wait and split:** use the panel beside the plate. A split can be any fraction, such as 2/7.
- **Drain:** press Drain in the droplet's panel. It goes from the end of its track to the edge, and
  at the next step it's gone.
- **Wash:** dispense from the Wash bottle, and send that droplet over the residue.
- **When it sets off:** a move, wait or split given to an idle droplet follows straight on from its
  last action, even if the playhead is later. So routes drawn one after another run at the same
  time. A droplet that's holding for a merge is idle too. Before you click or let go, the line under
  the plate names the step that it will set off from, counting any inserted waits.
- **Leave later:** press Wait once for each step, and then send the droplet. If it already has its
  route, scrub back to the step that it sets off from, and press Wait there. If it has inserted
  waits there, yours take their place first.
- **Change something:** scrub back and draw again. That replaces the rest of the track, unless the
  new route ends on the old one. If a merge, a split or a drain comes later, the droplet finds its
  way back to it. Edits can be undone.
- **Read the results:** the tabs have the warnings, the switch that inserts waits, the mixtures, and
  the electrodes, which can be downloaded as CSV. Press `?` for help and the keys.
- **Put a warning aside:** press its Dismiss button. Restore, in the Dismissed section, puts it back.

## Rules that the owner has settled

**A droplet can come on at any step from 0 to 600.** After step 0, that has to be at an edge square,
which may have been used earlier. Until then it isn't on the plate. Coming on counts as stepping onto
its square, for near misses, residue and electrodes.

**A droplet drains from an edge square,** and is gone at the next step. That counts as leaving its
square. Mixtures lists the droplets that have drained by the playhead's step. At every step, what's
been dispensed of each reagent is exactly what's on the plate plus what's been drained.

**A wash clears all residue from the square that it's on, at each step.**
- Residue that's left there afterward counts as usual.
- It moves, waits, drains and has near misses like any other droplet, but never merges or splits.
- It leaves no residue, and is never warned of any. Its suggested routes ignore trails.
- Other suggested routes don't avoid residue that's been washed off, or droplets that have drained,
  by the time they set off.

**Inserted waits may hold back a late start or a drain, and never undo a wash.** They never bring a
droplet on early, and one that's due at step 0 stays so. Where a wash saves a droplet from a residue
warning with the switch off, the droplet that left the residue, a wash and the saved droplet still
pass in that order with it on.

**An edit that breaks those rules is refused,** with a reason that names the droplet. That's one that
would put a late start or a drain off the edge, as a change of the plate's size can, or make a wash
merge or split. A file that breaks them is a bad file. The limits of 26 droplets and 600 actions count
the whole experiment, so a drain frees no name.

**Residue goes by the liquid's history, and not by names.**
- A droplet's *own trail* is what it has left since it was dispensed or last came out of a split.
- A merge makes both partners' own trails the merged droplet's own, whichever name survives. That
  includes the step of the merge.
- At the step of a split, both halves still count the parent's own trail as theirs. From the next
  step, neither does.
- A droplet that steps onto residue is warned, unless that residue is its own trail, has exactly its
  concentrations, or has been washed off. If it was left under the droplet's own name, the warning
  reads "Ada crosses its own earlier residue". Suggested routes avoid trails by the same rule.

**A Wait is just standing still,** and has the same warnings as being idle. It never counts as stepping
close behind or onto residue, or as leaving a square. A waiting droplet that has a neighbor is still
warned.

**A suggested route keeps clear of a partner that's holding for the merge.** Wherever there's a way
round, it stays off the squares on and beside the one where that partner holds, even if it has to
cross residue. Where there's none, it's drawn as if the partner weren't holding, and warned. A route
drawn by hand stays as drawn. After a split partway along a track, the way back keeps clear of the new
half in the same way.

**A suggested merge uses a clean side.** That's one that can be reached and met with no warning of
residue. Keeping clear of other droplets comes first. Where no side is clean, the merge is still made,
and warned.

**A warning can be dismissed.** It leaves the list and the tab's count for the Dismissed section, which
is closed at first and absent when empty. Its marks are drawn faintly.
- A dismissal covers only the *places* that the warning had. A crossing's places are the squares
  crossed. A near miss's are the pairs of squares, one for each droplet, where the two come close.
- If an edit or inserted waits bring it to any other place, it's listed again, whole. That includes a
  near miss that slides along two routes.
- One that only moves to other steps, lasts longer in the same places, or shrinks, stays dismissed.
  Once it's cured, it leaves the section too.
- A double click or double tap on Dismiss or Restore counts as one press. Presses a second apart count
  as two.
- Dismissals are part of the experiment, so they're saved, downloaded, opened and undone with it. An
  older save or file has none.
- Dismissing or restoring changes no route, timing, inserted wait, mixture or electrode. Restoring a
  warning that's just been dismissed leaves the experiment as it was.

**A button acts only on the warning that it was beside, or the step that the clock showed, when it was
pressed.** A value that's still being typed is taken first.
- If that cures the warning, or brings it to another place, nothing is dismissed.
- If the droplet then isn't on the plate at that step, Wait and End track here do nothing more.

**A value that's been typed is taken, or refused with a reason,** whether its field is left by key,
mouse or finger.

**A fraction only breaks after its slash,** in Mixtures and the droplet's panel, unless a single number
is too wide for its place.

**New, Open and the examples ask first.** The question names the experiment, and offers to download it
and then replace it, to replace it, or to cancel. Escape cancels, and cancelling changes nothing. Undo
brings back what was replaced. A bad file is refused without the question. Nor is it asked if the
experiment:
- has no droplets and no notes, or
- is one of the examples, unchanged but for the Insert waits switch, or
- is just as it was when last downloaded or opened from a file. A reload forgets that.

**The experiment is kept in the browser's plain storage.** If it can't be read, the first example is
shown with a notice. That stays until it's dismissed, and offers the saved text, unaltered, as a
download.

**These are as they should be.** Move start, or a split partway along a track, may replace the drawn
route, since the student sees it and can undo it. Inserted waits may worsen a near miss that's left,
since it keeps its warning and needs a new route anyway. The largest plate's type may be small on a
phone.

## Choices that the brief left open

- To merge, two droplets line up with one square between them and both step onto it. Whichever is
  early holds for the other. A split is the reverse. So even partners have no reason to be neighbors,
  and they're warned if they touch early.
- Squares that meet at a corner are neighbors. Stepping next to a square that another droplet is
  just leaving is a near miss too.
- What's left on the square of a split is the parent's, so it isn't part of either half's own trail
  afterward.
- A suggested route avoids squares where a warning of residue would come, whichever droplet gets
  there first. So it may go where its droplet will after a merge, but not after a further split.
- It keeps clear of the partner of every merge that has to wait for it, and not just the next, even
  one that hasn't got to its square yet. A way that runs into a droplet that's already at rest doesn't
  count as a way round.
- A merge only changes sides if the new way keeps as clear of every droplet that comes to rest, brings
  no more collisions between different liquids, and fits in the 600 actions. Other meetings with moving
  droplets are left to the waits, as on any route. Of the clean sides, it takes the one with the fewest
  near misses, and then the nearest.
- Two droplets can't be given the same square and the same step to come on at. One that comes on where
  another just happens to be is accepted and warned, since inserted waits may cure that.
- If inserted waits hold back a late start, the line under the plate names both steps, and the playhead
  goes to the one at which it really comes on. Like the volume, the step stays for the next dispense.
- The playhead goes to a typed step on Enter or Tab. It stays where it is if a mouse or a finger leaves
  the field, so a click on the plate acts at the step that's shown too. A button that acts at the
  playhead pauses playback as it goes down.
- A wash clears residue that's left on the very step that it arrives, and saves a droplet that arrives
  with it. Both are near misses. The Wash bottle can't be renamed, and no name makes a dye wash.
- A suggested route takes the plate as it is when the route would set off, before any waits are
  inserted there. It gives room to the last square of a droplet that has yet to drain, but won't cross
  residue to do so, since a wait can let that droplet go first.
- If a split puts its parent on the old route, the rest of that route stays as drawn, even if it passes
  the new half.
- The totals have a row for each reagent in the experiment, with 0 µL until it's dispensed.
- The ticket on dismissing speaks of a warning's marks on the slider. The slider has never had any, and
  none were added. Those on the plate and the timeline are faint.
- A dismissal is for one warning, and not for all that its two droplets do. One at another place, or on
  another pass over the same square, is listed.
  - It stays dismissed if a wait cuts it in two.
  - A brush's place is the square that one droplet steps onto, and the one that the other is leaving.
  - It's listed again if it runs together with one that's listed, or if a brush becomes a touch.
  - One that's cured is forgotten, and so is a place that it shrinks from. It's listed if a later edit
    brings either back.
  - But one that only the Insert waits switch takes away, shrinks or moves is still dismissed if that's
    switched back before a track is edited, unless what was left of it has been restored.
- The line that says that all is clear only shows when there are no warnings, dismissed or not.
- Notes that are only spaces count as no notes. The page remembers one download and one opened file,
  the latest of each.
- The notice about an unreadable experiment outlasts a reload. Once dismissed, it comes back on a
  reload only if nothing has been saved since.
- Mixtures are those of the plan. They leave out what a near miss or residue would really do.
- The title and the notes are saved as they're typed. A volume, or the share of a split that's been
  made, is taken on Enter or when its field is left. Typing that share pauses playback.
- Inserted waits aren't part of the plan. While the switch is on, they're found again after each edit.
- An experiment has at most 26 droplets, 6 reagents besides the wash and 600 actions, on up to 26 by
  16 squares. A drain is an action, and the steps before a late start aren't. A dose is 1 to 100 whole
  µL, and a split's denominator is at most 1000. A field that refuses a number says what's allowed.
- In a window of 1280 by 720, a plate's letters, numbers and names are in type of at least 9 pixels.
  A large plate has larger type for its squares, and a tall one takes some of the timeline's height.

## Limits that stay for now

The reviews found these, and the owner has left them. REVIEWS.md has the cases.

- A dismissed warning can be listed again, at the same place, after its droplet is sent round a loop.
- A share as long as 999/1000 is cut off in the droplet's panel.
- A suggested route may cross residue to avoid a droplet that won't come on until long after it has
  passed.
- Play, pressed while the droplets are still gliding after a jump, starts from where they're drawn and
  not from the clock's step.
- In a large, tangled plan with Insert waits on, the page can fall behind a quick drag and cut its
  corners.

These are choices that the reviews questioned, and they stay too.

- Moving a droplet's start lists its dismissed near miss again if the pair of squares changes, even if
  the warning reads the same.
- Any edit to the tracks forgets a dismissal that the Insert waits switch has hidden, even an edit to
  another droplet.
- The arrows edit the selected droplet's track while the focus is in the results, such as the
  Electrodes table.
- Move start drops the droplet's Waits along with the route that it replaces, and doesn't say so.
- Delete step on a split removes the new droplet's track, and those of any that it splits off, with no
  message.
- Scrolling the tracks with a finger also selects the track and the step where it landed.

## The rules, and how each is checked

There are three kinds of warning. In a *touch*, two droplets are on the same or neighboring squares. In
a *brush*, one steps next to a square that another is just leaving. Both are *near misses*. In a
*crossing*, a droplet steps onto residue.

**Volumes and concentrations are exact, and merging or splitting conserves every ingredient.**
- Proved: at every step, with or without inserted waits, what's been dispensed of each reagent is
  exactly what's on the plate plus what's been drained. The three totals under the mixtures are those
  amounts, and the droplets listed as drained are just those that have drained by then.
- Proved: each droplet's volume, amounts and concentrations follow exactly from the plan. A merge gives
  one droplet all that the two held, a split hands over exactly its share of each reagent, and no other
  droplet changes.
- Checked on every call: that reducing a fraction leaves no remainder.
- Only tested: that fractions are in their lowest terms, and how they're written out.

**Droplets never occupy neighboring squares without a planned merge or a warning.**
- Proved: every touch and brush has a warning that names both droplets and covers that step, with or
  without inserted waits. A touch is never passed off as a brush. Waiting counts as neither stepping
  nor leaving, and the two droplets of a merge or a split don't brush by making it.
- Proved: there are no false alarms. The two droplets touch or brush at every step that a warning
  covers, starting at the square that it names.
- Proved: every warning is either listed or dismissed.
- Only tested: that a near miss which lasts several steps is one warning and not several, and the
  order of the list.

**Inserted waits never change a route or a final or drained mixture, and never undo a wash.**
- Proved: whatever waits are inserted, each droplet visits the plan's squares in the plan's order, has
  the same mixtures, and comes to rest or drains at the same square. It never steps off the plate, and
  it's never in two places at once.
- Proved: a droplet comes on at the step that it's due, plus any inserted waits, and one that's due at
  step 0 gets none. Any other action comes as soon as its droplets are ready and its inserted waits are
  over.
- Proved: no waits are inserted while the switch is off. With it on, the number of near misses that
  they're said to resolve is how many fewer there are, counting dismissed ones.
- Checked on every call, by a check that's proved: waits are only kept if
  - they leave fewer near misses,
  - no two droplets have a near miss that had none, and no two touch that never did, and
  - every trail that a wash saved a droplet from is still washed off before that droplet comes.
- That check lets a near miss that's left get worse. It also lets a near miss turn into a crossing, as
  when one droplet waits for another to pass and then steps on its trail. Both are warned.
- Only tested: the number of waits that's shown, and that the search finds waits, and ones that keep
  the washes. For two or four droplets that just move, it's compared with trying every timing. It can
  miss a solution, or wait longer than it has to.

**Residue and electrodes.**
- Proved: a droplet is warned at just those steps where it steps onto a square that a droplet with
  different concentrations has left, unless that's its own trail or a wash has been there since. The
  warning names the droplet that left it. Waiting counts as neither stepping nor leaving, and a wash
  leaves no residue and is warned of none.
- Only tested: the residue that the plate shows.
- Only tested: that two plans with the same timing are warned at the same steps whichever name
  survives a merge, and have the same warnings whether a droplet waits or is idle.
- Proved: the squares listed for a step are just those that have a droplet on them. Those to switch
  on and off are just those that differ from the step before.
- Only tested: the order of those lists, and the CSV.

**No edit, and no inserted wait, hides a near miss or a crossing at a place that hasn't been dismissed.**
- Proved: after an edit to the tracks, a warning is only dismissed if, at each of its places, a warning
  about the same droplets was dismissed before. It never passes between a crossing and a near miss,
  from a brush to a touch, or from one droplet crossing another's trail to the reverse.
- Proved: the same goes for the Insert waits switch, apart from the dismissals that were kept for when
  it's switched back. Only dismissed warnings are kept, and an edit to the tracks forgets them.
- Only tested: that those come back to the places that they had.
- Only tested: that a dismissal stays with its warning, doesn't pass to another pass over the same
  place, and goes once that's cured. REVIEWS.md's bug 3 has cases where it doesn't stay.

**Dismissing or restoring changes nothing else.**
- Proved: whichever warnings are dismissed, a plan has the same routes, times, inserted waits and
  mixtures, and so the same electrodes. Dismissing or restoring a warning changes only whether it's
  dismissed, and restoring one that's just been dismissed gives the plan that there was.
- Only tested: the order of the two lists, saving and Undo, and the faint marks.

**A button acts on what was shown when it was pressed.**
- Only tested: that Dismiss, Restore and a warning's row act on their own warning, whatever step is
  being typed, and that a double press counts once.
- Only tested: that the plate and the buttons that act at the playhead do so at the step that was shown.

**A value that's been typed is taken, or refused with a reason.**
- Only tested: with a finger on every control beside a split's share, and with each field for the
  plate and the tracks.

**No edit breaks a later step.**
- Proved: after any edit to the tracks, the actions that are left can all be carried out. An edit may
  remove later actions, and that it keeps the right ones is only tested.
- Proved: a plan is accepted just if it has at most 600 actions and they can all be carried out. So its
  droplets stay on the plate, its late starts and drains are on the edge, and no wash merges or splits.
- Checked on every call: that a plan is accepted before it's kept. That's what refuses a bad file, or a
  new size of plate that the tracks don't fit.
- Only tested: that an edit does what was asked and leaves the other tracks alone, and that it's only
  refused when it should be.
- Only tested: that a suggested route avoids trails that haven't been washed, resting droplets,
  partners that are holding and a new half. On generated plates, the last two are compared with a
  search for any way round.
- Only tested: that a suggested merge uses a clean side. On generated plans, that's compared with a
  plain search for one.

**New, Open and the examples never discard work without asking.**
- Only tested: the question, when it's left out, and the notice about an unreadable experiment.

**The line under the plate says what a click will do, and when the droplet will set off.**
- Proved: the step that it names is the last at which the droplet is still on its square once it has been given the
  route, counting any inserted waits.
- Proved: a dispense, a route, a merge or a new start is only offered if the plan that it gives is
  accepted, within the 600 actions. That the line gives the reason otherwise is only tested.
- Only tested: the step that's named for a late start, that a click makes the edit that the line
  describes, and that pointing, or dragging without letting go, changes nothing in the experiment.

**Where the proofs stop.** They cover what's worked out from a plan. They don't cover what the page
draws, where a fraction breaks, or which droplet, step or warning a click or a key acts on. For those,
the page tests read back the plate, the timeline and the lists.

It's also only tested that no edit panics. rules/intent.tests tries each edit everywhere on small,
crowded plans.

The proofs go by rules/meaning.stet, which says what a plan's actions mean, apart from the code that
carries them out. To catch a mistake that the two might share, rules/model.tests compares random
experiments with a separate model, one step at a time.

## The code

In site/src:

| Folder | Has |
|-|-|
| rules/ | The model, with no vars or views. A `plan` is followed into stops (`route`, `ledger`), which get times (`schedule`, `waits`) and warnings (`contact`, `residue`) to make a `run`, which the page draws from. `lineage` says whose own trail is whose, and `wash` when it's washed off. `compose` and `revise` are the edits. `dismissal` puts warnings aside, `succession` follows them through an edit, and `place` says where they happen. `meaning` is for the claims, and rules/proofs/ has the longer lemmas. |
| picture/ | The geometry and colors of the plate and the timeline |
| state/ | The open experiment, its files, the playhead, the selection, the pointer, the focus, the keys and what the buttons do |
| views/ | The markup and its styles |
| tests/ | The page tests |

The page uses Stet's look, data_table, undo, uploads, icons, dialog, menus, tabs, toasts, tooltips and
shortcuts. It leaves out three parts that might have fitted:
- **zoomable** pans on a drag and on the arrow keys, and here those draw routes.
- **panes** keeps its panes side by side, and these have to stack in another order on a phone.
- **sortable** reorders rows, and a track's steps can't be reordered without changing its route.
