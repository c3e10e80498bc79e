// Questions about one droplet's track in a run.
import ./droplet { Droplet, max_droplets }
import ./meaning { is_unused }
import ./route
import ./run { Run }
import ./schedule { Stay, stops_in }

// The droplets in the order in which the plan introduces them.
pub fn droplets(run: Run) -> List<Droplet> {
  claim every stay in run.stays { result.has(stay.stop.droplet) }

  var found = List<Droplet>()
  for stay in run.stays {
    if not found.has(stay.stop.droplet) { found.push(stay.stop.droplet) }
  }

  found
}

pub fn unused_name(run: Run) -> Droplet? {
  claim if result is some(droplet) { is_unused(run.plan.steps, droplet) }

  used = droplets(run)
  proof route.all_have_stops(run.plan.plate, run.plan.steps, stops_in(run.stays))
  for droplet in 0..max_droplets {
    if not used.has(droplet) { return droplet }
  }

  none
}

pub fn stays_of(run: Run, droplet: Droplet) -> List<Stay> {
  run.stays.filter(stay => stay.stop.droplet == droplet)
}

// This is none before a split has made the droplet, and after a merge has absorbed it.
pub fn stay_at(run: Run, droplet: Droplet, tick: Int) -> Stay? {
  run.stays.first_where(stay => stay.stop.droplet == droplet and stay.covers(tick))
}

// Where each droplet that's left at the end comes to rest.
pub fn resting_places(run: Run) -> List<Stay> { run.stays.filter(stay => stay.leaves is none) }

pub fn resting_place(run: Run, droplet: Droplet) -> Stay? {
  run.stays.first_where(stay => stay.stop.droplet == droplet and stay.leaves is none)
}

// The position in the plan of the last step that the droplet has had a part in by this tick.
pub fn step_by(run: Run, droplet: Droplet, tick: Int) -> Size? {
  for at, step in reverse run.plan.steps {
    if step.involves(droplet) and run.ticks[at] <= tick { return at }
  }

  none
}
