# Droplet Dance Editor

A web page for planning how droplets move over a plate of electrodes. Give each droplet a track of
moves, waits, merges and splits, and scrub to watch. The page works out every mixture as exact
fractions, warns of near misses and residue, inserts waits where they help, and lists the squares to
energize at each step. It has no server, and keeps your experiment in the browser.

It's written in Stet, whose pages are experimental. It has only been tried in Chromium.

    stet run --watch    # serves it at http://127.0.0.1:8080, and needs Node 22.15 or later
    stet prove          # proves the claims
    stet test           # runs the tests, many of them in Chromium
    stet release        # writes the site to site/dist

## Using it

- **Dispense:** pick a reagent, and click a square.
- **Move:** select a droplet and click where it should go, drag it along a route, or use the arrows.
- **Merge:** drop one droplet on another. They meet where their tracks end.
- **Wait and split:** use the panel beside the plate. A split can be any fraction, such as 2/7.
- **When it sets off:** a move, wait or split given to an idle droplet follows straight on from its
  last action, even if the playhead is later. So routes drawn one after another run at the same
  time. A droplet that's holding for a merge is idle too. Before you click or let go, the line under
  the plate names the step that it will set off from, counting any inserted waits.
- **Leave later:** press Wait once for each step, and then send the droplet. If it already has its
  route, scrub back to the step that it sets off from, and press Wait there.
- **Change something:** scrub back and draw again. That replaces the rest of the track, unless the
  new route ends on the old one. If a merge or a split comes later, the droplet finds its way back
  to it. Edits can be undone.
- **Read the results:** the tabs have the warnings, the switch that inserts waits, the mixtures, and
  the electrodes, which can be downloaded as CSV. Press `?` for help and the keys.

## Choices that the brief left open

- Every droplet is dispensed at step 0, and none leaves the plate.
- To merge, two droplets line up with one square between them and both step onto it. Whichever is
  early holds for the other. A split is the reverse. So even partners have no reason to be neighbors,
  and they're warned if they touch early.
- Squares that meet at a corner are neighbors. Stepping next to a square that another droplet is
  just leaving is a near miss too.
- Residue is never washed off. A droplet isn't warned about its own trail, or one of exactly the same
  concentrations. It is warned about the trail of a droplet that has since merged into it.
- Mixtures are those of the plan. They leave out what a near miss or residue would really do.
- Inserted waits aren't part of the plan. While the switch is on, they're found again after each edit.
- An experiment has at most 26 droplets, 6 reagents and 600 actions, on up to 26 by 16 squares. A
  dose is 1 to 100 whole µL, and a split's denominator is at most 1000. A field that refuses a number
  says what's allowed.
- In a window of 1280 by 720, a plate's letters, numbers and names are in type of at least 9 pixels.
  A large plate has larger type for its squares, and a tall one takes some of the timeline's height.

## The rules, and how each is checked

**Volumes and concentrations are exact, and merging or splitting conserves every ingredient.**
- Proved: after any dispenses, merges and splits, the ledger's droplets hold exactly as much of each
  reagent as was dispensed. A merge gives one droplet all that the two held, a split hands over
  exactly its share of each reagent, and no other droplet changes. The volume, amounts and
  concentrations that are read from the ledger are exactly those fractions.
- Checked on every call: that reducing a fraction leaves no remainder.
- Only tested: that following a plan makes the right entries in the ledger, that fractions are in
  their lowest terms, and the totals under the mixtures.

**Droplets never occupy neighboring squares without a planned merge or a warning.**
- Proved: if two droplets are on the same or neighboring squares at any step, with or without
  inserted waits, there's a warning that names both and covers that step.
- Only tested: that there are no false alarms, the warning for stepping close behind a droplet, and
  that each step puts its droplet on the right square.

**Inserted waits never change a route or a final mixture.**
- Proved: whatever waits are inserted, each droplet has the same squares and the same mixtures as
  without them, visits them all in the plan's order, and comes to rest at the same one.
- Checked on every call, by a check that's proved: waits are dropped if they'd leave more near misses
  than before, or bring together two droplets that were apart.
- Only tested: that the search finds waits. For two droplets that just move, it's compared with
  trying every timing. With more, it's greedy and its effort is limited, so it can miss a solution or
  wait longer than it has to. A near miss that's left keeps its warning.

**Residue and electrodes.**
- Proved: each time a droplet steps onto a trail that counts, there's a warning for that step. The
  squares listed for a step are just those that have a droplet on them.
- Only tested: which trails count, the lists of squares to switch on and off, and the CSV.

**The line under the plate.**
- Only tested: that whenever it names a step, the edit sets the droplet off from exactly that step,
  and that pointing, or dragging without letting go, changes nothing in the experiment.

The proofs are about calls that return, and none covers editing or what's drawn. For those,
rules/model.tests builds random experiments out of edits and compares them with a separate
tick-by-tick model, and the page tests read back the plate, the timeline and the lists.

## The code

In site/src:

| Folder | Has |
|-|-|
| rules/ | The model, with no vars or views. A `plan` is followed into stops (`route`, `ledger`), which get times (`schedule`, `waits`) and warnings (`contact`, `residue`) to make a `run`. `compose` and `revise` are the edits. |
| picture/ | The geometry and colors of the plate and the timeline |
| state/ | The open experiment, the playhead, the selection, the pointer and the keys |
| views/ | The markup and its styles |
| tests/ | The page tests |

The page uses Stet's look, data_table, undo, uploads, icons, dialog, menus, tabs, toasts, tooltips and
shortcuts. It leaves out three parts that might have fitted:
- **zoomable** pans on a drag and on the arrow keys, and here those draw routes.
- **panes** keeps its panes side by side, and these have to stack in another order on a phone.
- **sortable** reorders rows, and a track's steps can't be reordered without changing its route.
