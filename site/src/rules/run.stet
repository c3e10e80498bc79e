// A plan as it would be carried out, with its times and its warnings. The page draws only from
// this.
import ./contact { near_misses }
import ./meaning { is_possible }
import ./plan { Plan, Step, max_steps }
import ./residue { are_rescues, crossings, rescues, undoes_no_wash }
import ./route { Fault, Stop, are_stops_of, follow }
import ./schedule {
  Stay, delays_no_first_dose, is_faithful, last_tick, schedule, step_ticks, stops_in,
}
import ./waits { propose_waits }
import ./warning { Warning }
import ./wash { Rescue, keeps_rescues }

// `ticks` and `waits` have an entry for each step of the plan: when it's taken, and how many waits
// were inserted just before it. `resolved` is how many fewer near misses those waits leave.
pub type Run {
  pub readonly plan: Plan,
  pub readonly stays: List<Stay>,
  pub readonly ticks: List<Size>,
  pub readonly waits: List<Size>,
  pub readonly end: Size,
  pub readonly near_misses: List<Warning>,
  pub readonly crossings: List<Warning>,
  pub readonly resolved: Size = 0,
}
  // Each droplet has the squares and the mixtures that the plan means it to have.
  claim is_possible(@plan.plate, @plan.steps) and are_stops_of(@plan.steps, stops_in(@stays))
  claim every stay in @stays { @plan.plate.has(stay.stop.square) }
  claim is_faithful(@stays)
  // The ticks and the waits are those of the stays. A droplet never comes on before it's due,
  // and one that's due at tick 0 is never held back. Any other step comes as soon as its droplets
  // are ready and its waits are over.
  claim @ticks.size == @plan.steps.size and @waits.size == @plan.steps.size
  claim every stay in @stays { stay.keeps_to(@ticks) }
  claim every at, step in @plan.steps {
    if step.action is :dispense(dose) {
      @ticks[at] == dose.due + @waits[at] and if dose.due == 0 { @waits[at] == 0 }
    } else {
      comes_when_ready(@stays, at, @ticks[at] - @waits[at])
    }
  }
  // The warnings are those of the very stays that are drawn, with any inserted waits.
  claim @end == last_tick(@stays)
  claim @near_misses == near_misses(@plan.steps, @stays)
    and @crossings == crossings(@plan.steps, @stays)

// Whether this tick comes straight after the last of a step's droplets has got to its square.
spec fn comes_when_ready(stays: [Stay], step: Int, tick: Int) -> Bool {
  (every stay in stays {
    if stay.stop.ended_by == step { stay.arrives < tick }
  }) and any stay in stays { stay.stop.ended_by == step and stay.arrives + 1 == tick }
}

pub fn Run.new(plan: Plan) -> Run fails Fault {
  claim succeeds == (plan.steps.size <= max_steps and is_possible(plan.plate, plan.steps))

  // With or without inserted waits, the routes and the mixtures are those of the student's steps.
  claim if succeeds {
    result.has_stops(follow(plan.plate, plan.steps)) and result.plan == plan
  }

  // Waits are only inserted if the plan asks for them, and if they help. They leave `resolved`
  // fewer near misses, none between two droplets that had none without them, and no touch between
  // two that never touched.
  claim if succeeds {
    no_waits = List.filled(plan.steps.size, Size(0))
    if near_misses(
      plan.steps,
      schedule(plan.steps, follow(plan.plate, plan.steps), no_waits),
    ) returns unhelped {
      result.near_misses.size + result.resolved == unhelped.size
        and adds_no_pair(result.near_misses, unhelped)
    }
  }

  // They never undo a wash.
  claim if succeeds {
    no_waits = List.filled(plan.steps.size, Size(0))
    if schedule(plan.steps, follow(plan.plate, plan.steps), no_waits) returns unhelped {
      undoes_no_wash(plan.steps, unhelped, result.stays)
    }
  }

  claim if succeeds and (result.resolved == 0 or not plan.inserts_waits) {
    every wait in result.waits { wait == 0 }
  }

  stops = follow(plan.plate, plan.steps)
  plain = timed(plan, stops, List.filled(plan.steps.size, 0))
  if not plan.inserts_waits or plain.near_misses.is_empty() { return plain }

  saved = rescues(plan.steps, plain.stays)
  waiting =
    safer_of(plain, timed(plan, stops, propose_waits(plan.steps, stops, saved, _ => true)), saved)
  if waiting.resolved > 0 { return waiting }
  safer_of(
    plain,
    timed(plan, stops, cautious_waits(plan.steps, stops, saved, plain.near_misses)),
    saved,
  )
}

// Waits that clear one place can make another worse. This leaves those out, so that they don't cost
// the other droplets theirs. It finds every near miss again for each place, so it's the second try.
fn cautious_waits(
  steps: [Step],
  stops: [Stop],
  saved: [Rescue],
  unhelped: [Warning],
) -> List<Size> {
  claim delays_no_first_dose(result, steps)

  var fewest = unhelped.size
  propose_waits(steps, stops, saved, waits => {
    left = near_misses(steps, schedule(steps, stops, waits))
    is_no_worse = left.size <= fewest and has_no_new_pair(left, unhelped)
    if is_no_worse { fewest = left.size }
    is_no_worse
  })
}

spec fn Run.has_stops(self, stops: [Stop]) -> Bool {
  @stays.size == stops.size and every at, stay in @stays { stay.stop == stops[at] }
}

fn timed(plan: Plan, stops: [Stop], waits: [Size]) -> Run {
  proved require is_possible(plan.plate, plan.steps) and are_stops_of(plan.steps, stops)
  proved require every stop in stops { plan.plate.has(stop.square) }
  require waits.size == plan.steps.size
  proved require delays_no_first_dose(waits, plan.steps)
  claim result.has_stops(stops) and result.plan == plan

  stays = schedule(plan.steps, stops, waits)
  prove identical(stops_in(stays), stops)
  prove every at, step in plan.steps {
    (step.action is :dispense(_)) == every stop in stops { stop.ended_by != at }
  } by {
    route.only_a_dispense_ends_nothing(plan.plate, plan.steps, stops, at)
  }

  Run {
    plan,
    stays,
    ticks: step_ticks(plan.steps, stops, waits),
    waits,
    end: last_tick(stays),
    near_misses: near_misses(plan.steps, stays),
    crossings: crossings(plan.steps, stays),
  }
}

// Waits are only kept if they leave fewer near misses, bring no two droplets together that were
// apart without them, and undo no wash.
fn safer_of(take plain: Run, take waiting: Run, saved: [Rescue]) -> Run {
  claim result.near_misses.size <= plain.near_misses.size
  claim adds_no_pair(result.near_misses, plain.near_misses)
  claim if are_rescues(plain.plan.steps, plain.stays, saved)
      and waiting.stays.size == plain.stays.size {
    undoes_no_wash(plain.plan.steps, plain.stays, result.stays)
  }

  resolved = plain.near_misses.size - waiting.near_misses.size
  is_safer = resolved > 0
    and has_no_new_pair(waiting.near_misses, plain.near_misses)
    and keeps_rescues(waiting.stays, saved)
  if is_safer { Run { ..waiting, resolved } } else { plain }
}

// Two droplets that only brushed each other were never neighbors, so they mustn't come to touch.
fn has_no_new_pair(warnings: [Warning], earlier: [Warning]) -> Bool {
  warnings.all(warning => earlier.any(before => {
    is_as_close = before.kind == :touch or warning.kind != :touch
    is_as_close and before.is_between(warning.droplet, warning.other)
  }))
}

spec fn adds_no_pair(warnings: [Warning], earlier: [Warning]) -> Bool {
  every warning in warnings {
    any before in earlier {
      before.is_between(warning.droplet, warning.other)
        and if warning.kind == :touch { before.kind == :touch }
    }
  }
}

// The same experiment, with the Insert waits switch on or off.
pub fn Run.with_switch(self, inserts_waits: Bool) -> Run {
  Run(Plan { ..@plan, inserts_waits }) catch _ { panic("the switch can't make a plan impossible") }
}

// Every warning, in the order in which they begin.
pub fn Run.warnings(self) -> List<Warning> {
  claim is_permutation(result, @near_misses + @crossings)

  (@near_misses + @crossings).sorted_by(warning => warning.from)
}

// The waits that were inserted at the end of a stay.
pub fn Run.waits_after(self, stay: Stay) -> Size { @waits[stay.stop.ended_by else return 0] }

// The waits that were inserted before a droplet came on, if that's how this stay begins.
pub fn Run.waits_off_plate(self, stay: Stay) -> Size {
  if stay.stop.sources.is_empty() { @waits[stay.stop.began_by] } else { 0 }
}

// A merge that's put off makes both of its droplets wait, and both waits count.
pub fn Run.inserted_waits(self) -> Int {
  @stays.sum(stay => @waits_off_plate(stay) + @waits_after(stay))
}
