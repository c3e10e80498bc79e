// The edits that add to a plan. Each goes on from a droplet's last action by the playhead's tick,
// and returns new steps without changing anything, so the page can preview one before it's made.
import ./droplet { Droplet }
import ./grid { Direction, Square }
import ./ledger { Share }
import ./meaning { is_possible }
import ./pathfinder { Terrain }
import ./plan { Action, Dose, Plan, Split, Step }
import ./route { Stop }
import ./run { Run }
import ./schedule { Stay }
import ./track { resting_place, stay_at, stays_of, unused_name }

// `focus` is the position of the step that the playhead should go to afterward.
pub data Edit { steps: List<Step>, focus: Size? }

// What an edit claims. Each step can still be carried out, so only the limit on their number can
// stop the new plan from running.
pub spec fn Edit.is_sound(self, run: Run) -> Bool {
  is_possible(run.plan.plate, @steps) and if @focus is some(step) { step < @steps.size }
}

pub type Refusal =
  | absent(Droplet)
  | already_merges(Droplet)
  | occupied(Square)
  | no_names_left
  | no_room_to_move(Droplet)
  | no_room_to_split(Droplet)
  | depended_on

pub fn dispense(run: Run, dose: Dose) -> Edit {
  droplet = unused_name(run) else fail Refusal.no_names_left
  check_is_free(run, dose.square)
  Edit {
    steps: run.plan.steps + [Step { droplet, action: :dispense(dose) }],
    focus: run.plan.steps.size,
  }
}

fn check_is_free(run: Run, square: Square) {
  if run.stays.any(stay => stay.covers(0) and stay.stop.square == square) {
    fail Refusal.occupied(square)
  }
}

// These moves replace the rest of the track, unless they end on it or a merge or split is still to
// come.
pub fn travel(run: Run, droplet: Droplet, tick: Int, moves: [Direction]) -> Edit {
  stop = present(run, droplet, tick).stop
  var square = stop.square
  for direction in moves {
    square = run.plan.plate.next_to(square, direction) else fail Refusal.no_room_to_move(droplet)
  }

  is_expected = stretch_from(run, stop).last()?.ended_by is not none
  splice(run, stop, moves.map(direction => Action.move(direction)), square, goes_on: is_expected)
}

pub fn travel_to(run: Run, droplet: Droplet, tick: Int, goal: Square) -> Edit {
  stop = present(run, droplet, tick).stop
  travel(
    run,
    droplet,
    tick,
    Terrain(run, droplet, stop.mixture).cheapest_path(stop.square, goal).moves,
  )
}

// The last tick at which the droplet is still on its square, once it has been given the moves that
// `travel` or `travel_to` made at this tick. The edit can change which waits are inserted, so this
// is read from the run that it would lead to.
pub fn departure(run: Run, droplet: Droplet, tick: Int, made: Edit) -> Int {
  first_move = position_after(run, present(run, droplet, tick).stop)
  Run(Plan { ..run.plan, steps: made.steps }).ticks[first_move] - 1
}

pub fn wait(run: Run, droplet: Droplet, tick: Int) -> Edit {
  at = position_after(run, present(run, droplet, tick).stop)
  var steps = copy run.plan.steps
  steps.insert(at, Step { droplet, action: :wait })
  Edit { steps, focus: at }
}

pub fn split(run: Run, droplet: Droplet, tick: Int, toward: Direction, share: Share) -> Edit {
  stop = present(run, droplet, tick).stop
  child = unused_name(run) else fail Refusal.no_names_left
  plate = run.plan.plate
  (some(square), some(_)) = (
    plate.next_to(stop.square, toward.opposite()),
    plate.next_to(stop.square, toward),
  ) else fail Refusal.no_room_to_split(droplet)

  splice(run, stop, [:split(Split { child, toward, share })], square)
}

// The joiner goes from the end of its track to line up with the end of the keeper's, and they
// merge.
pub fn merge(run: Run, keeper: Droplet, joiner: Droplet) -> Edit {
  require keeper != joiner

  target = (resting_place(run, keeper) else fail Refusal.already_merges(keeper)).stop.square
  start = (resting_place(run, joiner) else fail Refusal.already_merges(joiner)).stop
  terrain = Terrain(run, joiner, start.mixture)
  paths = Direction.all
    .filter_map(
      side => run.plan.plate.square(target.column + 2 * side.dx, target.row + 2 * side.dy)
    )
    .map(square => terrain.cheapest_path(start.square, square))
  path = paths.min_by(it => it.cost) else panic("even the smallest plate has room for a merge")

  steps = run.plan.steps
    + moves_of(joiner, path.moves)
    + [Step { droplet: keeper, action: :merge(joiner) }]
  Edit { steps, focus: steps.size - 1 }
}

// Dispenses a droplet somewhere else, from where it finds its way to where it was going.
pub fn relocate(run: Run, droplet: Droplet, square: Square) -> Edit {
  stop = present(run, droplet, 0).stop
  if square != stop.square { check_is_free(run, square) }

  var steps = splice(run, stop, [], square).steps
  if edit steps[stop.began_by].action is :dispense(dose) { dose.square = square }
  Edit { steps, focus: stop.began_by }
}

fn present(run: Run, droplet: Droplet, tick: Int) -> Stay {
  stay_at(run, droplet, tick) else fail Refusal.absent(droplet)
}

// Where in the plan a step goes, if it's to follow straight on from this stop.
fn position_after(run: Run, stop: Stop) -> Size { stop.ended_by else run.plan.steps.size }

fn moves_of(droplet: Droplet, moves: [Direction]) -> List<Step> {
  moves.map(direction => Step { droplet, action: :move(direction) })
}

// Has a droplet take these actions after `stop`, which bring it to `square`. In the middle of a
// track that's a detour. It rejoins the old route if it's on it, and otherwise, with `goes_on`,
// finds its own way to where that stretch was leading. So later merges and splits still happen
// where they did.
fn splice(run: Run, stop: Stop, actions: [Action], square: Square, goes_on: Bool = true) -> Edit {
  stretch = stretch_from(run, stop)
  rejoined = stretch.find_where(it => it.square == square)
  goal = stretch[stretch.size - 1]
  is_going_somewhere = goal.ended_by is not none or stretch.any(it => it.square != stop.square)

  var added = actions.map(action => Step { droplet: stop.droplet, action })
  if rejoined is none and goes_on and is_going_somewhere {
    path = Terrain(run, stop.droplet, stop.mixture).cheapest_path(square, goal.square)
    added.append(moves_of(stop.droplet, path.moves))
  }

  skipped = stretch[1..(rejoined else stretch.size - 1) + 1].map(it => it.began_by)
  at = position_after(run, stop)
  var steps = run.plan.steps[..at] + added
  for later in at..run.plan.steps.size {
    if not skipped.has(later) { steps.push(run.plan.steps[later]) }
  }

  Edit { steps, focus: if actions.is_empty() { stop.began_by } else { at + actions.size - 1 } }
}

// This stop and those after it, up to the droplet's next merge or split, or the end of its track.
fn stretch_from(run: Run, stop: Stop) -> List<Stop> {
  var stretch: List<Stop> = [stop]
  for stay in stays_of(run, stop.droplet) {
    if stay.stop.began_by <= stop.began_by { continue }
    if run.plan.steps[stay.stop.began_by].partner() is not none { break }
    stretch.push(stay.stop)
  }

  stretch
}
