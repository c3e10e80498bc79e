// Puts times on the stops. Time is counted in ticks, which the page calls steps. A droplet is
// dispensed when it's due, and each other step comes one tick after the steps that it depends on,
// so the first droplet to reach a merge holds still for the other.
import ./meaning { is_drain_at }
import ./plan { Step }
import ./route { Stop }

// A droplet is at its stop from the tick at which it `arrives`, and is gone at the one at which it
// `leaves`. It only leaves its last stop to merge or to drain.
pub data Stay { stop: Stop, arrives: Size, leaves: Size? }

pub fn Stay.covers(self, tick: Int) -> Bool {
  claim result == (@arrives <= tick and if @leaves is some(gone) { tick < gone })

  @arrives <= tick and tick < (@leaves else return true)
}

pub fn Stay.has_drained(self, steps: [Step], tick: Int) -> Bool {
  claim result == (is_drain_at(steps, @stop.ended_by) and @leaves is some(gone) and gone <= tick)

  @stop.ends_with_drain(steps) and @leaves is some(gone) and gone <= tick
}

// It begins and ends at the ticks of the steps that begin and end its stop.
pub spec fn Stay.keeps_to(self, ticks: [Size]) -> Bool {
  ticks.get(@stop.began_by) == @arrives and match @stop.ended_by {
    none => @leaves is none
    some(step) => step < ticks.size and @leaves == ticks[step]
  }
}

pub spec fn stops_in(stays: [Stay]) -> [Stop] { stays.map(stay => stay.stop) }

// `waits` has the number of ticks by which to hold back each step of the plan.
pub fn schedule(steps: [Step], stops: [Stop], waits: [Size]) -> List<Stay> {
  // Whatever the waits, the stops are the same, with their squares and their mixtures.
  claim result.size == stops.size
  claim every at, stay in result { identical(stay.stop, stops[at]) }
  claim is_faithful(result)
  claim every stay in result { stay.keeps_to(step_ticks(steps, stops, waits)) }

  ticks = step_ticks(steps, stops, waits)
  stops.map(stop => Stay {
    stop,
    arrives: ticks[stop.began_by],
    leaves: stop.ended_by.map(step => ticks[step]),
  })
}

// Each stop is really visited, in the plan's order, with no gap or overlap before the next one. A
// droplet stays for good at just those that no step ends.
pub spec fn is_faithful(stays: [Stay]) -> Bool {
  every stay in stays {
    stay.covers(stay.arrives)
      and (stay.leaves is none) == (stay.stop.ended_by is none)
      and every next in stays {
        if stay.stop.ended_by == next.stop.began_by { stay.leaves == next.arrives }
      }
  }
}

pub spec fn delays_no_first_dose(waits: [Size], steps: [Step]) -> Bool {
  every at, step in steps {
    if step.action is :dispense(dose) and dose.due == 0 and at < waits.size { waits[at] == 0 }
  }
}

// The tick at which each step is taken.
pub fn step_ticks(steps: [Step], stops: [Stop], waits: [Size]) -> List<Size> {
  require waits.size == steps.size
  claim result.size == waits.size
  claim every stop in stops { is_timed(stop, result) }
  claim every step, tick in result {
    is_earliest(tick - waits[step], step, steps[step].due(), stops, result)
  }

  var ticks = List<Size>()
  for step, wait in waits {
    ticks.push(earliest_tick(step, steps[step].due(), stops, ticks) + wait)
  }

  ticks
}

spec fn is_timed(stop: Stop, ticks: [Size]) -> Bool {
  if stop.ended_by is some(step) and step < ticks.size { ticks[stop.began_by] < ticks[step] }
}

// Whether this is the first tick at which the step is due, and its droplets have all reached the
// stops that it ends.
pub spec fn is_earliest(tick: Int, step: Int, due: Int, stops: [Stop], ticks: [Size]) -> Bool {
  step <= ticks.size
    and due <= tick
    and (every stop in stops {
      if stop.ended_by == step { ticks[stop.began_by] < tick }
    })
    and (tick == due
      or any stop in stops { stop.ended_by == step and ticks[stop.began_by] + 1 == tick })
}

fn earliest_tick(step: Size, due: Size, stops: [Stop], ticks: [Size]) -> Size {
  require step == ticks.size
  claim is_earliest(result, step, due, stops, ticks)

  var earliest = due
  for stop in stops {
    if stop.ended_by == step { earliest = max(earliest, ticks[stop.began_by] + 1) }
  }

  earliest
}

// The last tick at which anything happens. That may be a drain, by which no droplet arrives.
pub fn last_tick(stays: [Stay]) -> Size {
  claim every stay in stays { stay.arrives <= result and (stay.leaves else 0) <= result }
  claim result == 0 or any stay in stays { stay.arrives == result or stay.leaves == result }

  stays.map(stay => max(stay.arrives, stay.leaves else 0)).max() else 0
}
