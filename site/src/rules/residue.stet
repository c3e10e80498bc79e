// Finds the droplets that step onto residue. Every droplet but a wash leaves some on every square
// that it has been on, and it stays until a wash has been there.
import ./lineage { is_part_of, own_trail_at }
import ./meaning { is_own_at, is_wait_at }
import ./mixture { Reagent }
import ./plan { Step }
import ./schedule { Stay }
import ./warning { Warning, combine }
import ./wash { Rescue, are_washing_ticks, is_by, is_washed_by, washing_ticks }

pub fn crossings(steps: [Step], stays: [Stay]) -> List<Warning> {
  claim every stay in stays { is_reported(steps, result, stay, stays) }
  claim every warning in result { is_true_of(steps, warning, stays) }

  washed = washing_ticks(stays)
  var parts = List<Warning>()
  for at, stay in stays {
    invariant every done in stays[..at] { is_reported(steps, parts, done, stays) }
    invariant every part in parts { is_one_crossing(steps, part, stays) }

    parts.append(crossings_of(steps, stay, stays, washed))
  }

  combine(parts)
}

// The rule, written apart from `soils` so that a mistake there is caught. A stay begins on a square
// that has been left by then, with a different concentration of some reagent, and that isn't its
// own trail. A Wait neither steps onto a square nor leaves one, and a wash neither leaves residue
// nor minds it.
spec fn is_on_trail(steps: [Step], stay: Stay, trail: Stay) -> Bool {
  trail.leaves is some(left)
    and not stay.stop.is_wash
    and not trail.stop.is_wash
    and left <= stay.arrives
    and stay.stop.square == trail.stop.square
    and not is_wait_at(steps, stay.stop.began_by)
    and not is_wait_at(steps, trail.stop.ended_by)
    and not (trail.stop.ended_by is some(left_by) and is_own_at(steps, stay.stop.began_by, left_by))
    and any reagent: Reagent {
      ours = stay.stop.mixture.concentration(reagent)
      theirs = trail.stop.mixture.concentration(reagent)
      ours.numerator.value() * theirs.denominator.value()
        != theirs.numerator.value() * ours.denominator.value()
    }
}

spec fn is_soiled(steps: [Step], stay: Stay, trail: Stay, stays: [Stay]) -> Bool {
  is_on_trail(steps, stay, trail) and not is_washed_by(stays, trail, stay.arrives)
}

// Whether there's a warning, for the tick at which this stay begins, about each droplet that has
// soiled its square.
spec fn is_reported(steps: [Step], warnings: [Warning], stay: Stay, stays: [Stay]) -> Bool {
  every trail in stays {
    if is_soiled(steps, stay, trail, stays) {
      any warning in warnings {
        warning.kind == :residue and names(warning, stay, trail) and warning.covers(stay.arrives)
      }
    }
  }
}

spec fn names(warning: Warning, stay: Stay, trail: Stay) -> Bool {
  warning.droplet == stay.stop.droplet and warning.other == trail.stop.droplet
}

// It's no false alarm. The one droplet steps on the other's trail at every tick that it covers, and
// first does so on the square that it names.
spec fn is_true_of(steps: [Step], warning: Warning, stays: [Stay]) -> Bool {
  warning.kind == :residue
    and warning.from <= warning.to
    and warning.other_square == warning.square
    and (any stay in stays {
      crosses(steps, warning, stay, warning.from, stays) and stay.stop.square == warning.square
    })
    and every tick in warning.from..=warning.to {
      any stay in stays { crosses(steps, warning, stay, tick, stays) }
    }
}

spec fn crosses(steps: [Step], warning: Warning, stay: Stay, tick: Int, stays: [Stay]) -> Bool {
  stay.arrives == tick and any trail in stays {
    is_soiled(steps, stay, trail, stays) and names(warning, stay, trail)
  }
}

spec fn is_one_crossing(steps: [Step], part: Warning, stays: [Stay]) -> Bool {
  any stay in stays {
    any trail in stays {
      is_soiled(steps, stay, trail, stays) and part == crossing(trail, stay)
    }
  }
}

fn crossings_of(steps: [Step], stay: Stay, stays: [Stay], washed: [Size?]) -> List<Warning> {
  proved require are_washing_ticks(washed, stays)
  claim is_reported(steps, result, stay, stays)
  claim every part in result {
    any trail in stays {
      is_soiled(steps, stay, trail, stays) and part == crossing(trail, stay)
    }
  }

  own = own_trail_at(steps, stay.stop.began_by)
  var parts = List<Warning>()
  for at, earlier in stays {
    if soils(steps, earlier, stay, own) and not is_by(washed[at], stay.arrives) {
      parts.push(crossing(earlier, stay))
    }
  }

  parts
}

// Every warning that a wash has spared a droplet.
pub fn rescues(steps: [Step], stays: [Stay]) -> List<Rescue> {
  claim are_rescues(steps, stays, result)

  washed = washing_ticks(stays)
  var found = List<Rescue>()
  if washed.all(tick => tick is none) { return found }

  for comer, stay in stays {
    invariant every done in 0..comer { has_rescues_of(steps, found, done, stays) }

    own = own_trail_at(steps, stay.stop.began_by)
    for trail, earlier in stays {
      if is_by(washed[trail], stay.arrives) and soils(steps, earlier, stay, own) {
        found.push(Rescue { trail, comer })
      }
    }
  }

  found
}

pub spec fn are_rescues(steps: [Step], stays: [Stay], found: [Rescue]) -> Bool {
  every comer in 0..stays.size { has_rescues_of(steps, found, comer, stays) }
}

spec fn has_rescues_of(steps: [Step], found: [Rescue], comer: Size, stays: [Stay]) -> Bool {
  comer < stays.size and every trail, earlier in stays {
    if is_on_trail(steps, stays[comer], earlier)
        and is_washed_by(stays, earlier, stays[comer].arrives) {
      found.has(Rescue { trail, comer })
    }
  }
}

// Wherever a wash saves a droplet from a trail in the `plain` timing, the trail is left, a wash
// passes and the droplet comes, in that order, in the other timing too.
pub spec fn undoes_no_wash(steps: [Step], plain: [Stay], other: [Stay]) -> Bool {
  other.size == plain.size and every comer, stay in plain {
    every trail, earlier in plain {
      if is_on_trail(steps, stay, earlier) and is_washed_by(plain, earlier, stay.arrives) {
        is_washed_by(other, other[trail], other[comer].arrives)
      }
    }
  }
}

// A droplet's own trail doesn't count, and nor does one of exactly the same liquid.
fn soils(steps: [Step], earlier: Stay, stay: Stay, own: [Bool]) -> Bool {
  proved require own.size == stay.stop.began_by
  proved require every left_by, is_own in own { is_own == is_own_at(steps, own.size, left_by) }
  claim result == is_on_trail(steps, stay, earlier)

  earlier.stop.square == stay.stop.square
    and not (stay.stop.is_wash or earlier.stop.is_wash)
    and not is_part_of(own, earlier.stop)
    and (earlier.leaves else return false) <= stay.arrives
    and not (stay.stop.begins_with_wait(steps) or earlier.stop.ends_with_wait(steps))
    and not earlier.stop.mixture.is_same_liquid(stay.stop.mixture)
}

fn crossing(earlier: Stay, stay: Stay) -> Warning {
  Warning {
    kind: :residue,
    droplet: stay.stop.droplet,
    other: earlier.stop.droplet,
    from: stay.arrives,
    to: stay.arrives,
    square: stay.stop.square,
    other_square: stay.stop.square,
  }
}
