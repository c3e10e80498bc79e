// Where on the plate a warning happens. The warning itself only names where it begins.
import ./contact { are_too_close }
import ./grid { Square }
import ./run { Run }
import ./warning { Warning }

// A square that's crossed, or the two on which a near miss's droplets come close. Those are in the
// order of the droplets' names, so it doesn't matter which came second.
pub type Place = crossed(Square) | close(Square, Square)

pub spec fn happens_at(run: Run, warning: Warning, place: Place) -> Bool {
  if warning.is_near_miss() {
    any one in run.stays {
      any another in run.stays {
        one.stop.droplet == min(warning.droplet, warning.other)
          and another.stop.droplet == max(warning.droplet, warning.other)
          and place == :close(one.stop.square, another.stop.square)
          and any tick in warning.from..=warning.to {
            are_too_close(run.plan.steps, one, another, tick)
          }
      }
    }
  } else {
    any stay in run.stays {
      stay.stop.droplet == warning.droplet
        and warning.covers(stay.arrives)
        and place == :crossed(stay.stop.square)
    }
  }
}
