// Questions about one droplet's track in a run.
import ./droplet { Droplet, max_droplets }
import ./grid { Square }
import ./meaning { is_unused }
import ./route { Stop }
import ./run { Run }
import ./schedule { Stay, stops_in }

// The droplets in the order in which the plan introduces them.
pub fn droplets(run: Run) -> List<Droplet> {
  claim every stay in run.stays { result.has(stay.stop.droplet) }

  var found = List<Droplet>()
  for stay in run.stays {
    if not found.has(stay.stop.droplet) { found.push(stay.stop.droplet) }
  }

  found
}

pub fn unused_name(run: Run) -> Droplet? {
  claim if result is some(droplet) { is_unused(run.plan.steps, droplet) }

  used = droplets(run)
  proof route.all_have_stops(run.plan.plate, run.plan.steps, stops_in(run.stays))
  for droplet in 0..max_droplets {
    if not used.has(droplet) { return droplet }
  }

  none
}

pub fn stays_of(run: Run, droplet: Droplet) -> List<Stay> {
  run.stays.filter(stay => stay.stop.droplet == droplet)
}

// This is none before the droplet has come on or been split off, and once it's absorbed or drained.
pub fn stay_at(run: Run, droplet: Droplet, tick: Int) -> Stay? {
  // A droplet is never in two places at once, so this is the only stay that it could be.
  claim every stay in run.stays {
    if stay.stop.droplet == droplet and stay.covers(tick) { identical(result, some(stay)) }
  }

  claim if result is some(stay) {
    run.stays.has(stay) and stay.stop.droplet == droplet and stay.covers(tick)
  }

  prove every j in 0..run.stays.size {
    every i in 0..j { is_over_before(run.stays[i], run.stays[j]) }
  } by {
    follow_each_other(run, i, j)
  }

  run.stays.first_where(stay => stay.stop.droplet == droplet and stay.covers(tick))
}

// Where and when a droplet comes on. This is none for one that's split off.
pub fn start_of(run: Run, droplet: Droplet) -> Stay? {
  run.stays.first_where(
    stay => stay.stop.droplet == droplet
      and run.plan.steps[stay.stop.began_by].action is :dispense(_)
  )
}

// Where each droplet that's left at the end comes to rest.
pub fn resting_places(run: Run) -> List<Stay> { run.stays.filter(stay => stay.leaves is none) }

pub fn resting_place(run: Run, droplet: Droplet) -> Stay? {
  run.stays.first_where(stay => stay.stop.droplet == droplet and stay.leaves is none)
}

// The last stays of the droplets that have drained by this tick, by time and then by name.
pub fn drained_by(run: Run, tick: Int) -> List<Stay> {
  claim is_permutation(result, run.stays.filter(stay => stay.has_drained(run.plan.steps, tick)))

  run.stays
    .filter(stay => stay.has_drained(run.plan.steps, tick))
    .sorted_by(stay => (stay.leaves else 0, stay.stop.droplet))
}

// Where other droplets hold for the merges that can't happen until this stop has been left.
pub fn holding_squares(run: Run, stop: Stop) -> List<Square> {
  var squares = List<Square>(), is_later = List<Bool>()
  for stay in run.stays {
    sources = stay.stop.sources
    is_later.push(stay.stop.began_by == stop.ended_by or sources.any(source => is_later[source]))
    if is_later.last() == false { continue }

    for source in sources {
      held = run.stays[source].stop
      if not is_later[source] and held.droplet != stop.droplet { squares.push(held.square) }
    }
  }

  squares
}

// The position in the plan of the last step that the droplet has had a part in by this tick.
pub fn step_by(run: Run, droplet: Droplet, tick: Int) -> Size? {
  for at, step in reverse run.plan.steps {
    if step.involves(droplet) and run.ticks[at] <= tick { return at }
  }

  none
}

spec fn is_over_before(stay: Stay, later: Stay) -> Bool {
  if stay.stop.droplet == later.stop.droplet { stay.leaves is some(gone) and gone <= later.arrives }
}

proof fn follow_each_other(run: Run, i: Int, j: Int) {
  require 0 <= i < j < run.stays.size
  claim is_over_before(run.stays[i], run.stays[j])
  decreases j

  (steps, stops) = (run.plan.steps, stops_in(run.stays))
  if stops[i].droplet != stops[j].droplet { return }

  (droplet, step) = (stops[j].droplet, stops[j].began_by)
  meaning.takes_its_step(run.plan.plate, steps, step)
  route.is_at_a_stop(steps, stops, droplet, step)
  if stops.find_where(stop => stop.droplet == droplet and stop.is_held_after(step))
      is some(previous) {
    if i < previous { follow_each_other(run, i, previous) }
  }
}
