// Follows a plan to find where each droplet goes and what it holds. Nothing here knows about time,
// which is why waiting can't change a route or a mixture.
import ./droplet { Droplet, max_droplets }
import ./grid { Direction, Plate, Square }
import ./ledger { Ledger }
import ./mixture { Mixture }
import ./plan { Dose, Split, Step, max_steps }

// A droplet on a square, from one of its steps until the next. Steps are named by their positions
// in the plan. `sources` has the positions of the stops that the liquid has just come from: two
// after a merge, none after a dispense, and otherwise one.
pub data Stop {
  droplet: Droplet,
  square: Square,
  mixture: Frozen<Mixture>,
  sources: List<Size>,
  began_by: Size,
  ended_by: Size? = none,
} where if ended_by is some(step) { began_by < step } else { true }

// Why a plan can't be carried out.
pub type Fault =
  | off_plate(Droplet)
  | absent(Droplet)
  | name_taken(Droplet)
  | not_lined_up(keeper: Droplet, joiner: Droplet)
  | too_many_steps

// `latest` has the position of the last stop of each droplet that has appeared so far.
type Follower {
  plate: Plate,
  ledger: Ledger,
  stops: List<Stop> = [],
  latest: List<Size?>,
  step: Size = 0,
}

pub fn follow(plate: Plate, steps: [Step]) -> List<Stop> fails Fault {
  if steps.size > max_steps { fail Fault.too_many_steps }

  var follower = Follower { plate, ledger: Ledger(), latest: List.filled(max_droplets, none) }
  for step in steps {
    match step.action {
      :dispense(dose) => follower.dispense(step.droplet, dose)
      :move(direction) => follower.move(step.droplet, direction)
      :wait => follower.move(step.droplet, none)
      :merge(joiner) => follower.merge(step.droplet, joiner)
      :split(split) => follower.split(step.droplet, split)
    }

    follower.step += 1
  }

  follower.stops
}

fn Follower.dispense(edit self, droplet: Droplet, dose: Dose) {
  @check_is_new(droplet)
  if not @plate.has(dose.square) { fail Fault.off_plate(droplet) }
  @ledger.dispense(droplet, dose.reagent, dose.volume)
  @arrive(droplet, dose.square, @weigh(droplet), [])
}

fn Follower.move(edit self, droplet: Droplet, direction: Direction?) {
  source = @leave(droplet)
  square = if direction is some(way) { @beside(source, way) } else { @stops[source].square }
  @arrive(droplet, square, @stops[source].mixture, [source])
}

fn Follower.merge(edit self, keeper: Droplet, joiner: Droplet) {
  (kept, joined) = (@leave(keeper), @leave(joiner))
  direction = @stops[kept].square.direction_to(@stops[joined].square, distance: 2)
    else fail Fault.not_lined_up(keeper, joiner)

  @ledger.merge(keeper, joiner)
  @arrive(keeper, @beside(kept, direction), @weigh(keeper), [kept, joined])
}

fn Follower.split(edit self, parent: Droplet, split: Split) {
  source = @leave(parent)
  @check_is_new(split.child)
  @ledger.split(parent, split.child, split.share)
  @arrive(parent, @beside(source, split.toward.opposite()), @weigh(parent), [source])
  @arrive(split.child, @beside(source, split.toward), @weigh(split.child), [source])
}

fn Follower.check_is_new(self, droplet: Droplet) {
  if @latest[droplet] is not none { fail Fault.name_taken(droplet) }
}

fn Follower.weigh(self, droplet: Droplet) -> Frozen<Mixture> { Frozen.of(@ledger.mixture(droplet)) }

fn Follower.beside(self, stop: Size, direction: Direction) -> Square {
  @plate.next_to(@stops[stop].square, direction) else fail Fault.off_plate(@stops[stop].droplet)
}

// Ends the stop that the droplet is at, and returns its position.
fn Follower.leave(edit self, droplet: Droplet) -> Size {
  stop = @latest[droplet] else fail Fault.absent(droplet)
  if @stops[stop].ended_by is not none { fail Fault.absent(droplet) }
  @stops[stop].ended_by = @step
  stop
}

fn Follower.arrive(
  edit self,
  droplet: Droplet,
  square: Square,
  take mixture: Frozen<Mixture>,
  take sources: List<Size>,
) {
  @latest[droplet] = @stops.size
  @stops.push(Stop { droplet, square, mixture, sources, began_by: @step })
}
