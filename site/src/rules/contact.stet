// Finds the droplets that come too close to each other.
import ./route { Stop }
import ./schedule { Stay, last_tick }
import ./warning { Warning, combine }

pub fn near_misses(stays: [Stay]) -> List<Warning> {
  // Two droplets are never on the same or neighboring squares without a warning for that tick.
  // Those that are meant to merge need no exception, since they go from two squares apart to one.
  claim every at, one in stays {
    every another in stays[..at] {
      every tick in 0..=last_tick(stays) {
        if are_touching(one, another, tick) { is_warned(result, one, another, tick) }
      }
    }
  }

  end = last_tick(stays)
  var parts = List<Warning>()
  for at, one in stays {
    invariant every i in 0..at { is_reported(parts, stays[i], stays[..i], end) }

    parts.append(near_misses_of(one, stays[..at], end))
  }

  combine(parts)
}

spec fn are_touching(one: Stay, another: Stay, tick: Int) -> Bool {
  one.covers(tick) and another.covers(tick) and one.stop.square.is_near(another.stop.square)
}

spec fn is_warned(warnings: [Warning], one: Stay, another: Stay, tick: Int) -> Bool {
  any warning in warnings {
    warning.is_near_miss()
      and warning.is_between(one.stop.droplet, another.stop.droplet)
      and warning.covers(tick)
  }
}

spec fn is_reported(warnings: [Warning], one: Stay, others: [Stay], end: Int) -> Bool {
  every another in others {
    every tick in 0..=end {
      if are_touching(one, another, tick) { is_warned(warnings, one, another, tick) }
    }
  }
}

fn near_misses_of(one: Stay, others: [Stay], end: Size) -> List<Warning> {
  claim is_reported(result, one, others, end)

  others.filter_map(another => near_miss(one, another, end))
}

fn near_miss(one: Stay, another: Stay, end: Size) -> Warning? {
  if not one.stop.square.is_near(another.stop.square) { return none }

  from = max(one.arrives, another.arrives)
  parted = min(one.leaves else end + 1, another.leaves else end + 1)
  if from > parted or (from == parted and are_linked(one.stop, another.stop)) { return none }

  if one.arrives > another.arrives {
    approach(one, another, parted)
  } else {
    approach(another, one, parted)
  }
}

// The warning names the droplet that came second before the one that was already there.
fn approach(comer: Stay, host: Stay, parted: Size) -> Warning {
  Warning {
    kind: if comer.arrives < parted { :touch } else { :brush },
    droplet: comer.stop.droplet,
    other: host.stop.droplet,
    from: comer.arrives,
    to: max(comer.arrives, parted - 1),
    square: comer.stop.square,
    other_square: host.stop.square,
  }
}

// Whether one stop leads straight to the other, by a move, a wait, a merge or a split.
pub fn are_linked(one: Stop, another: Stop) -> Bool {
  one.ended_by == another.began_by or another.ended_by == one.began_by
}
