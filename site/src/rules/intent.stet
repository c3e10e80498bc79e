// What a press on the plate would do if it were let go now. The preview, the hint and the edit
// itself all come from one of these, so they can't disagree.
import ./compose
import ./droplet { Droplet }
import ./edits { Edit, Refusal }
import ./grid { Direction, Plate, Square }
import ./plan { Dose, max_steps }
import ./run { Run }

pub type Intent =
  | dispense(Dose)
  | relocate(Droplet, Square)
  | go_to(Droplet, Square)
  | follow(Droplet, List<Direction>)
  | merge(keeper: Droplet, joiner: Droplet)

pub fn Intent.to_edit(self, run: Run, tick: Int) -> Edit fails Refusal {
  claim if succeeds and @is_aimed_at(run.plan.plate) { result.is_sound(run) }

  // With that, this is all that a run asks of a plan. So whatever is promised can be kept.
  claim if succeeds { result.steps.size <= max_steps }

  made = match self {
    :dispense(dose) => compose.dispense(run, dose)
    :relocate(droplet, square) => compose.relocate(run, droplet, square)
    :go_to(droplet, square) => compose.travel_to(run, droplet, tick, square)
    :follow(droplet, moves) => compose.travel(run, droplet, tick, moves)
    :merge(keeper, joiner) => compose.merge(run, keeper, joiner)
  }

  if made.steps.size > max_steps { fail Refusal.would_cause(:too_many_steps) }
  made
}

spec fn Intent.is_aimed_at(self, plate: Plate) -> Bool {
  match self {
    :dispense(dose) => plate.has(dose.square)
    :relocate(_, square) => plate.has(square)
    else => true
  }
}

// The squares that a droplet has been dragged over, each next to the one before.
pub type Stroke {
  pub readonly start: Square,
  pub readonly end: Square,
  pub readonly moves: List<Direction> = [],
}

pub fn Stroke.new(start: Square) -> Stroke { Stroke { start, end: start } }

// Fills in any squares that a quick pointer has skipped. Going back over the stroke rubs it out.
pub fn Stroke.extend_to(edit self, goal: Square) {
  while @end != goal {
    direction = heading(@end, goal)
    if @moves.last() == direction.opposite() { _ = @moves.pop() } else { @moves.push(direction) }
    @end = Square { column: @end.column + direction.dx, row: @end.row + direction.dy }
  }
}

fn heading(from: Square, to: Square) -> Direction {
  (across, down) = (to.column - from.column, to.row - from.row)
  if across.abs() >= down.abs() {
    if across > 0 { :right } else { :left }
  } else {
    if down > 0 { :down } else { :up }
  }
}

test "a stroke fills in gaps, and is rubbed out by going back" {
  var stroke = Stroke(Square { column: 0, row: 0 })
  stroke.extend_to(Square { column: 3, row: 1 })
  expect stroke.moves == [:right, :right, :right, :down]
  stroke.extend_to(Square { column: 3, row: 0 })
  stroke.extend_to(Square { column: 1, row: 0 })
  expect stroke.moves == [:right]
}
