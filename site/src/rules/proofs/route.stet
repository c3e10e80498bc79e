// What a Follower keeps true from one step to the next, and then facts about the stops that it
// finds.
part of route

spec fn Follower.has_followed(self, steps: [Step]) -> Bool {
  @step == steps.size
    and is_possible(@plate, steps)
    and (every stop in @stops { stop.is_in_place(steps) and @plate.has(stop.square) })
    and are_in_order(@stops)
    and none_is_missing(steps, @stops)
    and have_their_sources(steps, @stops)
    and @latest.size == max_droplets
    and (every at, stop in @stops {
      if stop.ended_by is none { @latest[stop.droplet] == at }
    })
    and every droplet: Droplet { @knows_where(droplet, steps) }
}

spec fn Follower.knows_where(self, droplet: Droplet, steps: [Step]) -> Bool {
  spot = spot_after(steps, droplet)
  latest = @latest.get(droplet) else return false
  at = latest else return is_unused(steps, droplet) and spot is none
  stop = @stops.get(at) else return false
  stop.droplet == droplet
    and if stop.ended_by is none {
      spot == spot_of(stop.square) and is_wash_after(steps, droplet) == stop.is_wash
    } else {
      spot is none
    }
}

spec fn Follower.has_weighed(self, steps: [Step]) -> Bool {
  is_ledger_of(steps, @ledger) and every stop in @stops {
    stop.has_its_mixture(steps)
      and if stop.ended_by is none { is_mixture_after(steps, stop.droplet, stop.mixture) }
  }
}

spec fn is_ledger_of(steps: [Step], ledger: Ledger) -> Bool {
  ledger.unit() == drips_per_microliter(steps) and every droplet: Droplet {
    every reagent: Reagent {
      ledger.held(droplet, reagent) == drips_after(steps, droplet, reagent)
    }
  }
}

proof fn weighs_right(steps: [Step], ledger: Ledger, droplet: Droplet, mixture: Mixture) {
  claim if is_ledger_of(steps, ledger) and ledger.gives(droplet, mixture) {
    is_mixture_after(steps, droplet, mixture)
  }
}

// A new droplet starts empty, and the mixtures that a step leaves alone are still right after it.
proof fn prepare_to_weigh(follower: Follower, earlier: [Step], step: Step) {
  require follower.has_weighed(earlier)
  claim every droplet: Droplet {
    every reagent: Reagent {
      if is_unused(earlier, droplet) { follower.ledger.held(droplet, reagent) == 0 }
    }
  } by {
    meaning.unused_is_empty(earlier, droplet, reagent)
  }

  claim every stop in follower.stops { stop.has_its_mixture(earlier + [step]) }
  claim every stop in follower.stops {
    if stop.ended_by is none
        and (not has_part_in(stop.droplet, step) or step.action is :move(_) | :wait) {
      is_mixture_after(earlier + [step], stop.droplet, stop.mixture)
    }
  } by {
    meaning.keeps_mixture(earlier, step, stop.droplet, stop.mixture)
  }
}

// Whether the droplet is at this stop once so many steps have been taken.
pub spec fn Stop.is_held_after(self, count: Int) -> Bool {
  @began_by < count and if @ended_by is some(step) { count <= step }
}

pub proof fn stays_put(steps: [Step], stop: Stop, count: Int) {
  require stop.is_in_place(steps) and stop.is_held_after(count) and count <= steps.size
  claim spot_after(steps[..count], stop.droplet) == spot_of(stop.square)
  claim is_wash_after(steps[..count], stop.droplet) == stop.is_wash

  if count > stop.began_by + 1 { stays_put(steps, stop, count - 1) }
}

// A wash stays a wash, and no other becomes one, for as long as the droplet is on the plate.
pub proof fn keeps_its_bottle(plate: Plate, steps: [Step], stop: Stop, count: Int) {
  require is_possible(plate, steps) and stop.is_in_place(steps)
  require stop.began_by < count <= steps.size
  claim if spot_after(steps[..count], stop.droplet) is not none {
    is_wash_after(steps[..count], stop.droplet) == stop.is_wash
  }

  if count > stop.began_by + 1 {
    keeps_its_bottle(plate, steps, stop, count - 1)
    meaning.takes_its_step(plate, steps, count - 1)
  }
}

pub proof fn is_at_a_stop(steps: [Step], stops: [Stop], droplet: Droplet, count: Int) {
  require (every stop in stops { stop.is_in_place(steps) }) and none_is_missing(steps, stops)
  require 0 <= count <= steps.size
  claim if spot_after(steps[..count], droplet) is not none {
    any stop in stops { stop.droplet == droplet and stop.is_held_after(count) }
  }

  if count > 0 { is_at_a_stop(steps, stops, droplet, count - 1) }
}

pub proof fn is_at_one_stop(steps: [Step], stops: [Stop], count: Int) {
  require are_stops_of(steps, stops)
  claim every i, one in stops {
    every j, another in stops {
      if one.droplet == another.droplet
          and one.is_held_after(count)
          and another.is_held_after(count) {
        i == j
      }
    }
  }
}

pub proof fn only_a_dispense_ends_nothing(plate: Plate, steps: [Step], stops: [Stop], at: Int) {
  require is_possible(plate, steps) and are_stops_of(steps, stops) and 0 <= at < steps.size
  claim (steps[at].action is :dispense(_)) == every stop in stops { stop.ended_by != at }

  claim if steps[at].action is :dispense(_) {
    any stop in stops { stop.began_by == at and stop.sources.is_empty() }
  }

  begins_possibly(plate, steps, at + 1)
  is_at_a_stop(steps, stops, steps[at].droplet, at)
}

pub proof fn all_have_stops(plate: Plate, steps: [Step], stops: [Stop]) {
  require is_possible(plate, steps) and are_stops_of(steps, stops)
  claim every droplet: Droplet {
    is_unused(steps, droplet) or any stop in stops { stop.droplet == droplet }
  }

  prove every at, step in steps {
    (if step.action is :merge(joiner) {
      any stop in stops { stop.droplet == joiner }
    }) and any stop in stops { stop.droplet == step.droplet }
  } by {
    is_at_a_stop(steps, stops, step.droplet, at)
    if step.action is :merge(joiner) { is_at_a_stop(steps, stops, joiner, at) }
  }
}

// Each step that a droplet had a part in, before one of its stops, began an earlier one.
pub proof fn has_an_earlier_stop(plate: Plate, steps: [Step], stops: [Stop], at: Int, step: Int) {
  require is_possible(plate, steps) and are_stops_of(steps, stops)
  require 0 <= at < stops.size and 0 <= step < stops[at].began_by
  claim if has_part_in(stops[at].droplet, steps[step]) {
    any i in 0..at {
      stops[i].droplet == stops[at].droplet and stops[i].began_by == step
    }
  }

  if steps[step].action is :merge(joiner) { meaning.stays_gone(plate, steps, step, joiner) }
  if steps[step].action is :drain { meaning.stays_gone(plate, steps, step, steps[step].droplet) }
}

// An edit that changes nothing before a droplet's next step leaves it the same stop until then.
pub proof fn keeps_stop(original: [Step], stop: Stop, edited: [Step], stops: [Stop], at: Int) {
  require stop.is_in_place(original) and stop.is_held_after(at) and are_stops_of(edited, stops)
  require at <= original.size and at < edited.size and identical(edited[..at], original[..at])
  require edited[at].droplet == stop.droplet
  claim any it in stops {
    (it.droplet, it.square, it.began_by) == (stop.droplet, stop.square, stop.began_by)
      and it.ended_by == at
  }

  stays_put(original, stop, at)
}
