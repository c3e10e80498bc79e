# Droplet Dance Editor

A fluids lab moves tiny droplets across a plate by switching on the squares beneath them. This web page
is for planning such an experiment. You give each droplet a track of moves, waits, merges and splits,
and scrub along a timeline to watch. The page works out every mixture as exact fractions, and warns you
when droplets come too close or cross another's residue. It can insert waits to keep them apart, and it
lists the squares to energize at each step.

The page has no server, and keeps your experiment in the browser. It's written in Stet, whose pages are
experimental, and it has only been tried in Chromium.

## Starting it

You need Stet, and Node 22.15 or later. Run this in the project's folder, and open
http://127.0.0.1:8080.

    stet run --watch

The first visit shows an example, and the Examples menu has four more. Press `?` for help and the keys.

## A first experiment

This dilutes a dye with water, and splits off a quarter of the mixture.

1. Press **New** to get an empty plate.
2. Type 1 in the µL field beside Dispense, press **Red dye**, and click square C5. That droplet is Ada.
3. Type 3 in the same field, press **Water**, and click I5. That droplet is Bo.
4. Drag Bo onto Ada. They merge, and Ada has 4 µL on D5 at step 5.
5. Type 1/4 in **Split off**, and press the down arrow beside it. The new droplet is Cy.

The playhead is now at step 6, and there are no warnings. The **Mixtures** tab shows these droplets.

| Droplet | Square | Volume | Water | Red dye |
|-|-|-|-|-|
| Ada | D4 | 3 µL | 3/4, or 9/4 µL | 1/4, or 3/4 µL |
| Cy | D6 | 1 µL | 3/4, or 3/4 µL | 1/4, or 1/4 µL |

In the **Electrodes** tab, press **Download as CSV**. Each row has a step, the squares that are
energized, those to switch on and those to switch off. The last two rows are these.

    5,D5,D5,C5 E5
    6,D4 D6,D4 D6,D5

## Planning your own

- To move a droplet, select it and click where it should go. You can also drag it along a route of your
  own, or use the arrow keys. The line under the plate says what a click will do.
- To make it wait, merge, split or drain, use its panel beside the plate.
- To bring a droplet on later, set the step beside the volume, and click a square on the edge. Its
  panel can change that step afterward.
- To make it leave later, press Wait once for each step, and then send it. If it already has its route,
  scrub back to the step that it sets off from, and press Wait there.
- To change a route, scrub back and draw again. Edits can be undone.
- To clear residue, dispense from the Wash bottle, and send that droplet over it.

The **Warnings** tab lists three kinds of warning. In a *touch*, two droplets are on the same or
neighboring squares, even if those only meet at a corner. In a *brush*, one steps next to a square that
another is just leaving. Both are *near misses*, which the **Insert waits** switch tries to resolve. In
a *crossing*, a droplet steps onto residue. If a warning is harmless, press **Dismiss** to put it aside.

## Rules that must always hold

Each rule says how it's checked. What's *proved* holds for every plan. What's *only tested* has been
tried on examples, many of them generated.

**Volumes and concentrations are exact, and merging or splitting conserves every ingredient.**
- It's proved that at every step, with or without inserted waits, what's been dispensed of each reagent
  is exactly what's on the plate plus what's been drained. The three totals under the mixtures are
  those amounts, and the droplets listed as drained are just those that have drained by then.
- It's proved that each droplet's volume, amounts and concentrations follow exactly from the plan. A
  merge gives one droplet all that the two held, a split hands over exactly its share of each reagent,
  and no other droplet changes.
- Every call checks that reducing a fraction leaves no remainder. That fractions are in their lowest
  terms, and how they're written out, are only tested.

**Droplets never occupy neighboring squares without a planned merge or a warning.**
- It's proved that every touch and brush has a warning that names both droplets and covers that step,
  with or without inserted waits. A touch is never passed off as a brush. Waiting counts as neither
  stepping nor leaving, and the two droplets of a merge or a split don't brush by making it.
- It's proved that there are no false alarms. The two droplets touch or brush at every step that a
  warning covers, starting at the square that it names.
- It's only tested that a near miss which lasts several steps is one warning and not several.

**Inserted waits never change a route or a final or drained mixture, and never undo a wash.**
- It's proved that whatever waits are inserted, each droplet visits the plan's squares in the plan's
  order, has the same mixtures, and comes to rest or drains at the same square. It never steps off the
  plate, and it's never in two places at once.
- It's proved that a droplet comes on at the step that it's due, plus any inserted waits, and that one
  that's due at step 0 gets none. Any other action comes as soon as its droplets are ready and its
  inserted waits are over.
- It's proved that no waits are inserted while the switch is off. With it on, the number of near misses
  that they're said to resolve is how many fewer there are, counting dismissed ones.
- On every call, a check that's proved decides whether to keep the waits. They have to leave fewer near
  misses. No two droplets may have a near miss that had none, or touch if they never did. Wherever a
  wash saved a droplet from a trail, the trail, a wash and the droplet have to come in that order still.
- The number of waits that's shown is only tested. So is the search for waits, and for ones that keep
  the washes. For two or four droplets that just move, it's compared with trying every timing.

**Every crossing is warned, and the electrodes are those under the droplets.**
- It's proved that a droplet is warned at just those steps where it steps onto a square that a droplet
  with different concentrations has left, unless that's its own trail or a wash has been there since.
  The warning names the droplet that left it. Waiting counts as neither stepping nor leaving here too,
  and a wash leaves no residue and is warned of none.
- It's proved that the squares listed for a step are just those that have a droplet on them. Those to
  switch on and off are just those that differ from the step before.
- The residue that the plate shows, the order of those lists and the CSV are only tested.
- It's only tested that two plans with the same timing are warned at the same steps whichever name
  survives a merge, and have the same warnings whether a droplet waits or is idle.

**A dismissal hides nothing at a place that hasn't been dismissed, and changes nothing else.**
- It's proved that every warning is either listed or dismissed.
- It's proved that after an edit to the tracks, a warning is only dismissed if, at each of its places,
  a warning about the same droplets was dismissed before. A dismissal never passes between a crossing
  and a near miss, from a brush to a touch, or from one droplet crossing another's trail to the reverse.
- The same is proved for the Insert waits switch, apart from the dismissals that were kept for when
  it's switched back. Only dismissed warnings are kept, and an edit to the tracks forgets them. That
  those come back to the places that they had is only tested.
- It's proved that whichever warnings are dismissed, a plan has the same routes, times, inserted waits
  and mixtures, and so the same electrodes. Dismissing or restoring a warning changes only whether it's
  dismissed, and restoring one that's just been dismissed gives the plan that there was.
- It's only tested that a dismissal stays with its warning, doesn't pass to another pass over the same
  place, and goes once that's cured. The first of the known limits is a case where it doesn't stay.

**No edit breaks a later step.**
- It's proved that after any edit to the tracks, the actions that are left can all be carried out. An
  edit may remove later actions, and that it keeps the right ones is only tested.
- It's proved that a plan is accepted just if it has at most 600 actions and they can all be carried
  out. So its droplets stay on the plate, its late starts and drains are on the edge, and no wash
  merges or splits.
- Every call checks that a plan is accepted before it's kept. That's what refuses a bad file, or a new
  size of plate that the tracks don't fit. An edit that would put a late start or a drain off the edge,
  or make a wash merge or split, is refused with a reason that names the droplet.
- It's only tested that an edit does what was asked, leaves the other tracks alone, never panics, and
  is only refused when it should be. Each edit is tried everywhere on small, crowded plans.

**The line under the plate says what a click will do, and when the droplet will set off.**
- It's proved that the step that it names is the last at which the droplet is still on its square once
  it has been given the route, counting any inserted waits.
- It's proved that a dispense, a route, a merge or a new start is only offered if the plan that it
  gives is accepted, within the 600 actions. That the line gives the reason otherwise is only tested.
- The step that's named for a late start is only tested. It's also only tested that a click makes the
  edit that the line describes, and that pointing, or dragging without letting go, changes nothing in
  the experiment.

**A value that's been typed is taken, or refused with a reason,** whether its field is left by key,
mouse or finger. This is only tested.

**A button acts only on the warning that it was beside, or the step that the clock showed, when it was
pressed.** This is only tested.

**New, Open and the examples never discard work without asking.** This is only tested.

The proofs cover what's worked out from a plan. They don't cover what the page draws, the order of the
warnings, or which droplet, step or warning a click or a key acts on. For those, the page tests read
back the plate, the timeline and the lists. The rules below aren't proved, except where the list above
says so. Most of them are tested.

## The other rules, by subject

### Sizes

- An experiment has at most 26 droplets, 6 reagents besides the wash, and 600 actions, on up to 26 by
  16 squares. The limits count the whole experiment, so a drain frees no name. A drain is an action,
  and the steps before a late start aren't.
- A dose is 1 to 100 whole µL. A split can be any fraction below 1, such as 2/7, whose denominator is
  at most 1000.

### Coming on and draining

- A droplet can come on at any step from 0 to 600, and until then it isn't on the plate. After step 0,
  it has to come on at an edge square, which may have been used earlier. Coming on counts as stepping
  onto that square, for near misses, residue and electrodes.
- Two droplets can't be given the same square and the same step to come on at. One that comes on where
  another just happens to be is accepted and warned, since inserted waits may cure that.
- The volume and the step that were last used stay for the next dispense.
- Drain sends a droplet from the end of its track to an edge square, and at the next step it's gone.
  That counts as leaving its square.

### Moving and waiting

- A move, wait or split given to an idle droplet follows straight on from its last action, even if the
  playhead is later. So routes drawn one after another run at the same time. A droplet that's holding
  for a merge is idle too.
- A Wait is just standing still, and has the same warnings as being idle. So a waiting droplet that has
  a neighbor is still warned.
- A route that's drawn partway along a track replaces the rest of it, unless the new route ends on the
  old one. If a merge, a split or a drain comes later, the droplet finds its way back to it.
- Move start, or a split partway along a track, may replace the drawn route with a suggested one. Move
  start drops the droplet's Waits along with that route, and doesn't say so. If a split puts its parent
  on the old route, the rest of that route stays as drawn, even if it passes the new half.

### Merging and splitting

- Two droplets merge where their tracks end. They line up with one square between them, and both step
  onto it. Whichever is early holds for the other. A split is the reverse. So even partners have no
  reason to be neighbors, and they're warned if they touch early.
- Delete step on a split removes the new droplet's track, and those of any that it splits off, with no
  message.

### Residue and washes

- A droplet's *own trail*, which it can cross with no warning, is what it has left since it was
  dispensed or last came out of a split. That goes by the liquid's history, and not by names. For other
  residue that was left under its own name, the warning reads "Ada crosses its own earlier residue".
- A merge makes both partners' own trails the merged droplet's own, whichever name survives. That
  includes the step of the merge.
- At the step of a split, both halves still count the parent's own trail as theirs. From the next step,
  neither does. What's left on the square of the split is the parent's too.
- A wash clears all residue from the square that it's on, at each step. Residue that's left there
  afterward counts as usual. It even clears what's left on the very step that it arrives, and saves a
  droplet that arrives with it, though both of those are near misses.
- A wash moves, waits, drains and has near misses like any other droplet, but never merges or splits.
  The Wash bottle can't be renamed, and no name makes a dye wash.

### Suggested routes

The page suggests a route for a click, a merge, a drain or a way back. A route drawn by hand stays as
drawn.

- A suggested route takes the plate as it is when the route would set off, before any waits are
  inserted there. So it doesn't avoid residue that's been washed off, or droplets that have drained, by
  then. It gives room to the last square of a droplet that has yet to drain, but won't cross residue to
  do so, since a wait can let that droplet go first.
- It avoids resting droplets, and squares where a warning of residue would come, whichever droplet gets
  there first. So it may go where its droplet will after a merge, but not after a further split. A
  wash's route ignores trails. Meetings with moving droplets are left to the waits.
- It keeps clear of the partner of every merge that has to wait for it, even one that hasn't got to its
  square yet. Wherever there's a way round, it stays off the squares on and beside the one where that
  partner holds, even if it has to cross residue. After a split partway along a track, the way back
  keeps clear of the new half in the same way.
- A way that runs into a droplet that's already at rest doesn't count as a way round. Where there's
  none, the route is drawn as if the partner weren't holding, and warned.
- A merge uses a *clean side*, which is one that can be reached and met with no warning of residue.
  Keeping clear of other droplets comes first. So a merge only changes sides if the new way keeps as
  clear of every droplet that comes to rest, brings no more collisions between different liquids, and
  fits in the 600 actions.
- Of the clean sides, a merge takes the one with the fewest near misses, and then the nearest. Where no
  side is clean, the merge is still made, and warned.

### Inserted waits

- Inserted waits aren't part of the plan. While the switch is on, they're found again after each edit.
  If you press Wait where a droplet has some, yours take their place first.
- They may hold back a drain or a late start. For a late start, the line under the plate then names
  both steps, and the playhead goes to the one at which it really comes on.
- They may worsen a near miss that's left, since that needs a new route anyway. They may also turn a
  near miss into a crossing, as when one droplet waits for another to pass and then steps on its trail.
  Both are warned.
- The search can miss a solution, or wait longer than it has to.

### Dismissing warnings

- A dismissed warning leaves the list and the tab's count for the Dismissed section, where Restore puts
  it back. That section is closed at first, and absent when it's empty. The warning's marks on the
  plate and the timeline are drawn faintly.
- The line that says that all is clear only shows when there are no warnings, dismissed or not.
- A dismissal is for one warning, and not for all that its two droplets do. One at another place, or on
  another pass over the same square, is listed.
- A dismissal covers only the *places* that its warning had. A crossing's places are the squares
  crossed. A near miss's are the pairs of squares, one for each droplet, where the two come close. In a
  brush, those are the square that one steps onto and the one that the other is leaving.
- A warning stays dismissed if it only moves to other steps, lasts longer in the same places, shrinks,
  or is cut in two by a wait.
- It's listed again, whole, if an edit or inserted waits bring it to any other place, even if it reads
  the same. That can happen when a near miss slides along two routes, or a droplet's start is moved.
  It's also listed if it runs together with one that's listed, or if a brush becomes a touch.
- A warning that's cured leaves the section and is forgotten, and so is a place that it shrinks from.
  It's listed if a later edit brings either back.
- But one that only the Insert waits switch takes away, shrinks or moves is still dismissed when that's
  switched back, unless what was left of it has been restored. Any edit to the tracks in between
  forgets it, even an edit to another droplet.
- Dismissals are part of the experiment, so they're saved, downloaded, opened and undone with it. A
  save or a file from before there were dismissals has none.
- A double click or double tap on Dismiss or Restore counts as one press. Presses a second apart count
  as two.

### Typing and pressing

- The title and the notes are saved as they're typed. A volume, a step, or the share of a split that's
  been made is taken on Enter or when its field is left. A field that refuses one says what's allowed.
- A press takes a value that's still being typed, and then acts. If that value cures the warning, or
  brings it to another place, Dismiss does nothing more. If the droplet then isn't on the plate at the
  step that was shown, Wait and End track here do nothing more.
- The playhead goes to a typed step on Enter or Tab. It stays where it is if a mouse or a finger leaves
  the field, so a click on the plate acts at the step that's shown too.
- Playback pauses as a button that acts at the playhead goes down, and when a split's share is typed.
- The arrow keys edit the selected droplet's track even while the focus is in the results, such as the
  Electrodes table.
- Scrolling the tracks with a finger also selects the track and the step where it landed.

### Saving and opening

- The experiment is kept in the browser's plain storage. If it can't be read, the first example is
  shown with a notice, which offers the saved text, unaltered, as a download. The notice stays until
  it's dismissed, even through a reload. After that, a reload only brings it back if nothing has been
  saved since.
- Before New, Open or an example replaces the experiment, a question names it, and offers to download
  it and then replace it, to replace it, or to cancel. Escape cancels, and cancelling changes nothing.
  Undo brings back what was replaced. A bad file is refused without the question.
- The question isn't asked if the experiment has no droplets and no notes, where notes that are only
  spaces count as none. Nor is it asked for one of the examples, unchanged but for the Insert waits
  switch, or for an experiment that's just as it was in the latest download or the latest file that was
  opened. A reload forgets those two.

### What the page shows

- Mixtures are those of the plan. They leave out what a near miss or residue would really do. The tab
  also lists the droplets that have drained by the playhead's step.
- The totals have a row for each reagent in the experiment, with 0 µL until it's dispensed.
- In Mixtures and the droplet's panel, a fraction only breaks after its slash, unless a single number
  is too wide for its place.
- In a window of 1280 by 720, a plate's letters, numbers and names are in type of at least 9 pixels. A
  large plate has larger type for its squares, and a tall one takes some of the timeline's height.

## Known limits

- A dismissed warning can be listed again, at the same place, after its droplet is sent round a loop.
  Say that Ada rests on H5, and you dismiss Bo's near miss as he passes along row 6. If you drag Ada
  round H4, I4 and I5 and back to H5 before he comes, the same warning is listed.
- A suggested route may cross residue to avoid a droplet that won't come on until long after it has
  passed. A route along row 1 gives room to a droplet that comes to rest there at step 100, for
  example. You can drag the straight route by hand.
- Play starts from where the droplets are drawn. If you press it while they're still gliding after a
  jump, that isn't the step that the clock shows.
- In a tangled plan of some 550 actions with Insert waits on, the page can fall behind a quick drag and
  cut its corners. Dragging more slowly, or with the switch off, keeps the route as it's drawn.
- A share as long as 999/1000 is cut off in the fields of the droplet's panel.
- The largest plate's type may be small on a phone.
- In a window of 844 by 390, taking a typed step can shift the droplet's panel, so that the tap misses
  its button. The step is still taken.

## For a programmer

    stet prove      # proves the claims
    stet test       # runs the tests, many of them in Chromium
    stet release    # writes the site to site/dist

The code is in site/src.

| Folder | What it has |
|-|-|
| rules/ | What's worked out from a plan, with no vars or views |
| picture/ | The geometry and colors of the plate and the timeline |
| state/ | The open experiment, the playhead, the selection, and what the controls do |
| views/ | The markup and its styles |
| tests/ | The page tests, with what they share in helpers.tests |

In rules/, a `plan` is followed into stops by `route` and `ledger`. Those get times from `schedule` and
`waits`, and warnings from `contact` and `residue`, to make the `run` that the page draws from. `lineage`
says whose own trail is whose, and `wash` says when it's washed off.

The edits are in `compose` and `revise`, and `edits` has what they share. `pathfinder` suggests a route,
`clean_side` chooses the side for a merge, and `detour` joins an edit to the rest of its track.
`forecast` says when an edit would take effect. `dismissal` puts warnings aside, `succession` follows
them through an edit, and `place` says where they happen.

Before you add a button or a field, read the top of state/typing.stet, which says what each kind needs.

The proofs go by rules/meaning.stet, which says what a plan's actions mean, apart from the code that
carries them out. The longer lemmas are in rules/proofs/. To catch a mistake that the meaning and the
code might share, rules/model.tests plays the random plans of rules/generator.tests on a separate, slow
model, one step at a time. Suggested routes and merges are compared with plain searches, in their own
tests.

The page uses Stet's look, data_table, undo, uploads, icons, dialog, menus, tabs, toasts, tooltips and
shortcuts. It leaves out three parts that might have fitted.
- zoomable pans on a drag and on the arrow keys, and here those draw routes.
- panes keeps its panes side by side, and these have to stack in another order on a phone.
- sortable reorders rows, and a track's steps can't be reordered without changing its route.
