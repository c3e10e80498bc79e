// Finds the droplets that come too close to each other.
import ./meaning { is_wait_at }
import ./plan { Step }
import ./route { Stop }
import ./schedule { Stay, is_faithful, last_tick }
import ./warning { Warning, combine }

pub fn near_misses(steps: [Step], stays: [Stay]) -> List<Warning> {
  // Two droplets are never on the same or neighboring squares without a warning for that tick.
  // Those that are meant to merge need no exception, since they go from two squares apart to one.
  claim every at, one in stays {
    every another in stays[..at] {
      every tick in 0..=last_tick(stays) {
        if are_touching(one, another, tick) { is_warned_of_touch(result, one, another, tick) }
      }
    }
  }

  // Nor does one step close behind another without a warning.
  claim if is_faithful(stays) {
    every comer in stays {
      every leaver in stays {
        if is_close_behind(steps, comer, leaver, comer.arrives) {
          is_warned(result, comer, leaver, comer.arrives)
        }
      }
    }
  }

  // And there are no other warnings.
  claim if is_faithful(stays) {
    every warning in result { is_true_of(steps, warning, stays) }
  }

  end = last_tick(stays)
  var parts = List<Warning>()
  for at, one in stays {
    invariant every i in 0..at { is_reported(steps, parts, stays[i], stays[..i], end) }
    invariant if is_faithful(stays) {
      every part in parts {
        any i, one in stays {
          any j, another in stays { i != j and is_about(steps, part, one, another) }
        }
      }
    }

    parts.append(near_misses_of(steps, one, stays[..at], end))
  }

  combine(parts)
}

spec fn are_touching(one: Stay, another: Stay, tick: Int) -> Bool {
  one.covers(tick) and another.covers(tick) and one.stop.square.is_near(another.stop.square)
}

// One arrives next to a square at the very tick at which the other leaves it, and not by the same
// step, as it would in a move, a merge or a split. A Wait is neither arriving nor leaving.
spec fn is_close_behind(steps: [Step], comer: Stay, leaver: Stay, tick: Int) -> Bool {
  comer.arrives == tick
    and leaver.leaves == tick
    and comer.stop.square.is_near(leaver.stop.square)
    and leaver.stop.ended_by != comer.stop.began_by
    and not is_wait_at(steps, comer.stop.began_by)
    and not is_wait_at(steps, leaver.stop.ended_by)
}

pub spec fn are_too_close(steps: [Step], one: Stay, another: Stay, tick: Int) -> Bool {
  are_touching(one, another, tick)
    or is_close_behind(steps, one, another, tick)
    or is_close_behind(steps, another, one, tick)
}

spec fn names(warning: Warning, one: Stay, another: Stay) -> Bool {
  named = (warning.droplet, warning.other)
  warning.kind != :residue
    and (named == (one.stop.droplet, another.stop.droplet)
      or named == (another.stop.droplet, one.stop.droplet))
}

spec fn is_warned(warnings: [Warning], one: Stay, another: Stay, tick: Int) -> Bool {
  any warning in warnings { names(warning, one, another) and warning.covers(tick) }
}

spec fn is_warned_of_touch(warnings: [Warning], one: Stay, another: Stay, tick: Int) -> Bool {
  any warning in warnings {
    warning.kind == :touch and names(warning, one, another) and warning.covers(tick)
  }
}

// It's no false alarm. Its two droplets are too close at every tick that it covers, and begin to be
// so on the squares that it names. It's only called a touch if they do touch.
spec fn is_true_of(steps: [Step], warning: Warning, stays: [Stay]) -> Bool {
  warning.from <= warning.to
    and (every tick in warning.from..=warning.to {
      any i, one in stays {
        any j, another in stays {
          i != j and names(warning, one, another) and are_too_close(steps, one, another, tick)
        }
      }
    })
    and (any i, one in stays {
      any j, another in stays { i != j and begins_with(steps, warning, one, another) }
    })
    and if warning.kind == :touch {
      any i, one in stays {
        any j, another in stays {
          i != j
            and names(warning, one, another)
            and warning.covers(one.arrives)
            and are_touching(one, another, one.arrives)
        }
      }
    }
}

spec fn begins_with(steps: [Step], warning: Warning, comer: Stay, host: Stay) -> Bool {
  (warning.droplet, warning.square) == (comer.stop.droplet, comer.stop.square)
    and (warning.other, warning.other_square) == (host.stop.droplet, host.stop.square)
    and warning.from == comer.arrives
    and are_too_close(steps, comer, host, warning.from)
}

// The same, of a warning about just two stays.
spec fn is_about(steps: [Step], part: Warning, comer: Stay, host: Stay) -> Bool {
  part.is_near_miss()
    and part.from <= part.to
    and begins_with(steps, part, comer, host)
    and (if part.kind == :touch { are_touching(comer, host, comer.arrives) })
    and every tick in part.from..=part.to { are_too_close(steps, comer, host, tick) }
}

// What `is_faithful` says of two stays, in an experiment that ends at `end`.
spec fn are_in_order(one: Stay, another: Stay, end: Int) -> Bool {
  one.covers(one.arrives)
    and another.covers(another.arrives)
    and one.arrives <= end
    and another.arrives <= end
    and (if one.stop.ended_by == another.stop.began_by { one.leaves == another.arrives })
    and (if another.stop.ended_by == one.stop.began_by { another.leaves == one.arrives })
}

spec fn is_reported(
  steps: [Step],
  warnings: [Warning],
  one: Stay,
  others: [Stay],
  end: Int,
) -> Bool {
  every another in others {
    (every tick in 0..=end {
      if are_touching(one, another, tick) { is_warned_of_touch(warnings, one, another, tick) }
    })
      and if are_in_order(one, another, end) {
        (if is_close_behind(steps, one, another, one.arrives) {
          is_warned(warnings, one, another, one.arrives)
        })
          and (if is_close_behind(steps, another, one, another.arrives) {
            is_warned(warnings, one, another, another.arrives)
          })
      }
  }
}

fn near_misses_of(steps: [Step], one: Stay, others: [Stay], end: Size) -> List<Warning> {
  claim is_reported(steps, result, one, others, end)
  claim every part in result {
    any another in others {
      if are_in_order(one, another, end) {
        is_about(steps, part, one, another) or is_about(steps, part, another, one)
      }
    }
  }

  others.filter_map(another => near_miss(steps, one, another, end))
}

// Whether two stays touch or brush at one of these ticks.
pub fn come_close(steps: [Step], one: Stay, another: Stay, from: Size, to: Size) -> Bool {
  claim if are_in_order(one, another, max(one.arrives, another.arrives)) {
    result == any tick in from..=to { are_too_close(steps, one, another, tick) }
  }

  near_miss(steps, one, another, to) is some(part) and max(part.from, from) <= min(part.to, to)
}

fn near_miss(steps: [Step], one: Stay, another: Stay, end: Size) -> Warning? {
  if not one.stop.square.is_near(another.stop.square) { return none }

  from = max(one.arrives, another.arrives)
  parted = min(one.leaves else end + 1, another.leaves else end + 1)
  if from > parted or (from == parted and are_linked(one.stop, another.stop)) { return none }

  is_later = one.arrives > another.arrives
    or (one.arrives == another.arrives and another.stop.begins_with_wait(steps))
  if is_later {
    approach(steps, one, another, parted)
  } else {
    approach(steps, another, one, parted)
  }
}

// The warning names the droplet that came second before the one that was already there.
fn approach(steps: [Step], comer: Stay, host: Stay, parted: Size) -> Warning? {
  is_touch = comer.arrives < parted

  // It takes two moving droplets to brush.
  if not is_touch and (comer.stop.begins_with_wait(steps) or host.stop.ends_with_wait(steps)) {
    return none
  }

  Warning {
    kind: if is_touch { :touch } else { :brush },
    droplet: comer.stop.droplet,
    other: host.stop.droplet,
    from: comer.arrives,
    to: max(comer.arrives, parted - 1),
    square: comer.stop.square,
    other_square: host.stop.square,
  }
}

// Whether one stop leads straight to the other, by a move, a wait, a merge or a split.
pub fn are_linked(one: Stop, another: Stop) -> Bool {
  one.ended_by == another.began_by or another.ended_by == one.began_by
}
