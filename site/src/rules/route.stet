// Follows a plan to find where each droplet goes and what it holds. Nothing here knows about time,
// which is why waiting can't change a route or a mixture.
import ./droplet { Droplet, max_droplets }
import ./grid { Direction, Plate, Square }
import ./ledger { Ledger }
import ./meaning {
  begins_possibly, can_take, drips_after, drips_per_microliter, has_part_in, is_mixture_after,
  is_possible, is_unused, is_wash_after, spot_after, spot_of,
}
import ./mixture { Mixture, Reagent }
import ./plan { Dose, Split, Step, max_steps }

part proofs/route

// A droplet on a square, from one of its steps until the next. Steps are named by their positions
// in the plan. `sources` has the positions of the stops that the liquid has just come from: two
// after a merge, none after a dispense, and otherwise one.
pub data Stop {
  droplet: Droplet,
  square: Square,
  mixture: Frozen<Mixture>,
  is_wash: Bool,
  sources: List<Size>,
  began_by: Size,
  ended_by: Size? = none,
} where if ended_by is some(step) { began_by < step } else { true }

// A Wait begins a new stop, but the droplet was on that square already.
pub fn Stop.begins_with_wait(self, steps: [Step]) -> Bool { steps[@began_by].action is :wait }

// A Wait ends a stop, but the droplet doesn't leave that square.
pub fn Stop.ends_with_wait(self, steps: [Step]) -> Bool {
  steps[@ended_by else return false].action is :wait
}

// A drain ends a stop, and begins none.
pub fn Stop.ends_with_drain(self, steps: [Step]) -> Bool {
  steps[@ended_by else return false].action is :drain
}

// Whether these are the stops that the steps call for: one for each droplet that each step leaves
// on the plate, in the plan's order, with the right square, mixture and sources.
pub spec fn are_stops_of(steps: [Step], stops: [Stop]) -> Bool {
  (every stop in stops { stop.is_in_place(steps) and stop.has_its_mixture(steps) })
    and are_in_order(stops)
    and none_is_missing(steps, stops)
    and have_their_sources(steps, stops)
}

// It's on the square where its step leaves its droplet, and lasts until that droplet's next step.
pub spec fn Stop.is_in_place(self, steps: [Step]) -> Bool {
  end = @ended_by else steps.size
  @began_by < end <= steps.size
    and has_part_in(@droplet, steps[@began_by])
    and spot_after(steps[..@began_by + 1], @droplet) == spot_of(@square)
    and is_wash_after(steps[..@began_by + 1], @droplet) == @is_wash
    and (every at in @began_by + 1..end { not has_part_in(@droplet, steps[at]) })
    and if @ended_by is some(at) { at < steps.size and has_part_in(@droplet, steps[at]) }
}

pub spec fn Stop.has_its_mixture(self, steps: [Step]) -> Bool {
  @began_by < steps.size and is_mixture_after(steps[..@began_by + 1], @droplet, @mixture)
}

pub spec fn are_in_order(stops: [Stop]) -> Bool {
  every j in 0..stops.size {
    every i in 0..j {
      stops[i].began_by < stops[j].began_by
        or (stops[i].began_by == stops[j].began_by and stops[i].droplet != stops[j].droplet)
    }
  }
}

pub spec fn none_is_missing(steps: [Step], stops: [Stop]) -> Bool {
  every at, step in steps {
    (step.action is :drain or has_stop(stops, step.droplet, at))
      and if step.action is :split(split) { has_stop(stops, split.child, at) }
  }
}

pub spec fn has_stop(stops: [Stop], droplet: Droplet, step: Int) -> Bool {
  any stop in stops { stop.droplet == droplet and stop.began_by == step }
}

// A stop's sources are the stops that its step ends, starting with that of the step's own droplet.
pub spec fn have_their_sources(steps: [Step], stops: [Stop]) -> Bool {
  every stop in stops {
    (every source in stop.sources { source < stops.size })
      and (if stop.sources.first() is some(first) {
        steps.get(stop.began_by)?.droplet == stops[first].droplet
      })
      and every at, source in stops { stop.sources.has(at) == (source.ended_by == stop.began_by) }
  }
}

// Why a plan can't be carried out.
pub type Fault =
  | off_plate(Droplet)
  | starts_off_edge(Droplet)
  | drains_off_edge(Droplet)
  | mixes_wash(Droplet)
  | absent(Droplet)
  | name_taken(Droplet)
  | not_lined_up(keeper: Droplet, joiner: Droplet)
  | too_many_steps

// `latest` has the position of the last stop of each droplet that has appeared so far.
type Follower {
  plate: Plate,
  ledger: Ledger,
  stops: List<Stop> = [],
  latest: List<Size?>,
  step: Size = 0,
}

pub fn follow(plate: Plate, steps: [Step]) -> List<Stop> fails Fault {
  // It refuses just the plans that are too long or can't be carried out.
  claim succeeds == (steps.size <= max_steps and is_possible(plate, steps))
  claim (fails :too_many_steps) == (steps.size > max_steps)
  claim if succeeds { are_stops_of(steps, result) }
  claim if succeeds {
    every stop in result { plate.has(stop.square) }
  }

  if steps.size > max_steps { fail Fault.too_many_steps }

  var follower = Follower { plate, ledger: Ledger(), latest: List.filled(max_droplets, none) }
  for at, step in steps {
    // The stops and the ledger are always those of the steps so far.
    invariant follower.has_followed(steps[..at]) and follower.has_weighed(steps[..at])

    proof begins_possibly(plate, steps, at + 1)
    follower.take_step(step, proof_only(steps[..at]))
  }

  follower.stops
}

fn Follower.take_step(edit self, step: Step, earlier: ProofOnly<List<Step>>) {
  proved require @has_followed(earlier) and @has_weighed(earlier)
  claim @plate == old @plate
  claim succeeds == can_take(@plate, earlier, step)
  claim never fails :too_many_steps
  claim if succeeds { @has_followed(earlier + [step]) }
  claim if succeeds { @has_weighed(earlier + [step]) }

  proof prepare_to_weigh(self, earlier, step)
  match step.action {
    :dispense(dose) => @dispense(step.droplet, dose)
    :move(direction) => @move(step.droplet, direction)
    :wait => @move(step.droplet, none)
    :merge(joiner) => @merge(step.droplet, joiner)
    :split(split) => @split(step.droplet, split)
    :drain => @drain(step.droplet)
  }

  spec steps = earlier + [step]
  prove is_ledger_of(steps, @ledger)
  prove every at in old @stops.size..@stops.size {
    is_mixture_after(steps, @stops[at].droplet, @stops[at].mixture)
  } by {
    weighs_right(steps, @ledger, @stops[at].droplet, @stops[at].mixture)
  }

  @step += 1
}

fn Follower.dispense(edit self, droplet: Droplet, dose: Dose) {
  @check_is_new(droplet)
  if not @plate.has(dose.square) { fail Fault.off_plate(droplet) }
  if dose.is_late_off_edge(@plate) { fail Fault.starts_off_edge(droplet) }
  @ledger.dispense(droplet, dose.reagent, dose.volume)
  @arrive(droplet, dose.square, @weigh(droplet), [], is_wash: dose.reagent == :wash)
}

fn Follower.move(edit self, droplet: Droplet, direction: Direction?) {
  source = @leave(droplet)
  square = if direction is some(way) { @beside(source, way) } else { @stops[source].square }
  @arrive(droplet, square, @stops[source].mixture, [source], is_wash: @stops[source].is_wash)
}

fn Follower.merge(edit self, keeper: Droplet, joiner: Droplet) {
  (kept, joined) = (@leave(keeper), @leave(joiner))
  @check_can_mix(kept)
  @check_can_mix(joined)
  direction = @stops[kept].square.direction_to(@stops[joined].square, distance: 2)
    else fail Fault.not_lined_up(keeper, joiner)

  @ledger.merge(keeper, joiner)
  @arrive(keeper, @beside(kept, direction), @weigh(keeper), [kept, joined])
}

fn Follower.split(edit self, parent: Droplet, split: Split) {
  source = @leave(parent)
  @check_can_mix(source)
  @check_is_new(split.child)
  @ledger.split(parent, split.child, split.share)
  @arrive(parent, @beside(source, split.toward.opposite()), @weigh(parent), [source])
  @arrive(split.child, @beside(source, split.toward), @weigh(split.child), [source])
}

// The ledger goes on counting what the droplet took with it.
fn Follower.drain(edit self, droplet: Droplet) {
  source = @leave(droplet)
  if not @plate.has_on_edge(@stops[source].square) { fail Fault.drains_off_edge(droplet) }
}

fn Follower.check_is_new(self, droplet: Droplet) {
  if @latest[droplet] is not none { fail Fault.name_taken(droplet) }
}

fn Follower.check_can_mix(self, stop: Size) {
  if @stops[stop].is_wash { fail Fault.mixes_wash(@stops[stop].droplet) }
}

fn Follower.weigh(self, droplet: Droplet) -> Frozen<Mixture> { Frozen.of(@ledger.mixture(droplet)) }

fn Follower.beside(self, stop: Size, direction: Direction) -> Square {
  @plate.next_to(@stops[stop].square, direction) else fail Fault.off_plate(@stops[stop].droplet)
}

// Ends the stop that the droplet is at, and returns its position.
fn Follower.leave(edit self, droplet: Droplet) -> Size {
  stop = @latest[droplet] else fail Fault.absent(droplet)
  if @stops[stop].ended_by is not none { fail Fault.absent(droplet) }
  @stops[stop].ended_by = @step
  stop
}

fn Follower.arrive(
  edit self,
  droplet: Droplet,
  square: Square,
  take mixture: Frozen<Mixture>,
  take sources: List<Size>,
  is_wash: Bool = false,
) {
  @latest[droplet] = @stops.size
  @stops.push(Stop { droplet, square, mixture, is_wash, sources, began_by: @step })
}
