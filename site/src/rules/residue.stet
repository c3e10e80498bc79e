// Finds the droplets that cross each other's residue. Every droplet leaves some on every square
// that it has been on, and the plate isn't washed during an experiment.
import ./schedule { Stay }
import ./warning { Warning, combine }

pub fn crossings(stays: [Stay]) -> List<Warning> {
  claim every stay in stays { is_reported(result, stay, stays) }

  var parts = List<Warning>()
  for at, stay in stays {
    invariant every done in stays[..at] { is_reported(parts, done, stays) }

    parts.append(crossings_of(stay, stays))
  }

  combine(parts)
}

// Whether there's a warning, for the tick at which this stay begins, about each droplet that has
// soiled its square.
spec fn is_reported(warnings: [Warning], stay: Stay, stays: [Stay]) -> Bool {
  every earlier in stays {
    if soils(earlier, stay) {
      any warning in warnings {
        warning.kind == :residue
          and warning.droplet == stay.stop.droplet
          and warning.other == earlier.stop.droplet
          and warning.covers(stay.arrives)
      }
    }
  }
}

fn crossings_of(stay: Stay, stays: [Stay]) -> List<Warning> {
  claim is_reported(result, stay, stays)

  var parts = List<Warning>()
  for earlier in stays {
    if soils(earlier, stay) { parts.push(crossing(earlier, stay)) }
  }

  parts
}

// A droplet's own trail doesn't count, and nor does one of exactly the same liquid.
pub fn soils(earlier: Stay, stay: Stay) -> Bool {
  earlier.stop.square == stay.stop.square
    and earlier.stop.droplet != stay.stop.droplet
    and (earlier.leaves else return false) <= stay.arrives
    and not earlier.stop.mixture.is_same_liquid(stay.stop.mixture)
}

fn crossing(earlier: Stay, stay: Stay) -> Warning {
  Warning {
    kind: :residue,
    droplet: stay.stop.droplet,
    other: earlier.stop.droplet,
    from: stay.arrives,
    to: stay.arrives,
    square: stay.stop.square,
    other_square: stay.stop.square,
  }
}
