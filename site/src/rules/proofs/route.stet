// What a Follower keeps true from one step to the next.
part of route

spec fn Follower.has_followed(self, steps: [Step]) -> Bool {
  @step == steps.size
    and is_possible(@plate, steps)
    and (every stop in @stops { stop.is_in_place(steps) and @plate.has(stop.square) })
    and are_in_order(@stops)
    and none_is_missing(steps, @stops)
    and have_their_sources(@stops)
    and @latest.size == max_droplets
    and (every at, stop in @stops {
      if stop.ended_by is none { @latest[stop.droplet] == at }
    })
    and every droplet: Droplet { @knows_where(droplet, steps) }
}

spec fn Follower.knows_where(self, droplet: Droplet, steps: [Step]) -> Bool {
  spot = spot_after(steps, droplet)
  at = @latest.get(droplet) else return false
  if at is none { return is_unused(steps, droplet) and spot is none }
  stop = @stops.get(at else 0) else return false
  stop.droplet == droplet
    and if stop.ended_by is none { spot == spot_of(stop.square) } else { spot is none }
}

spec fn Follower.has_weighed(self, steps: [Step]) -> Bool {
  is_ledger_of(steps, @ledger) and every stop in @stops {
    stop.has_its_mixture(steps)
      and if stop.ended_by is none { is_mixture_after(steps, stop.droplet, stop.mixture) }
  }
}

spec fn is_ledger_of(steps: [Step], ledger: Ledger) -> Bool {
  ledger.unit() == drips_per_microliter(steps) and every droplet: Droplet {
    every reagent: Reagent {
      ledger.held(droplet, reagent) == drips_after(steps, droplet, reagent)
    }
  }
}

proof fn weighs_right(steps: [Step], ledger: Ledger, droplet: Droplet, mixture: Mixture) {
  claim if is_ledger_of(steps, ledger) and ledger.gives(droplet, mixture) {
    is_mixture_after(steps, droplet, mixture)
  }
}

proof fn prepare_to_weigh(follower: Follower, earlier: [Step], step: Step) {
  require follower.has_weighed(earlier)
  claim every droplet: Droplet {
    every reagent: Reagent {
      if is_unused(earlier, droplet) { follower.ledger.held(droplet, reagent) == 0 }
    }
  } by {
    meaning.unused_is_empty(earlier, droplet, reagent)
  }

  claim every stop in follower.stops { stop.has_its_mixture(earlier + [step]) }
  claim every stop in follower.stops {
    if stop.ended_by is none
        and (not has_part_in(stop.droplet, step) or step.action is :move(_) | :wait) {
      is_mixture_after(earlier + [step], stop.droplet, stop.mixture)
    }
  } by {
    meaning.keeps_mixture(earlier, step, stop.droplet, stop.mixture)
  }
}
