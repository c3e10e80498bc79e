// Where on the plate a warning happens. The warning itself only names where it begins.
import ./contact { are_too_close, come_close }
import ./grid { Square }
import ./run { Run }
import ./schedule { Stay }
import ./warning { Warning }

// A square that's crossed, or the two on which a near miss's droplets come close. Those are in the
// order of the droplets' names, so it doesn't matter which came second.
pub type Place = crossed(Square) | close(Square, Square)

// Whether a later run's warning happens only at places where these of an earlier run did.
pub fn is_within(later: Run, warning: Warning, earlier: Run, others: [Warning]) -> Bool {
  claim result == every place: Place {
    if happens_at(later, warning, place) {
      any other in others { happens_at(earlier, other, place) }
    }
  }

  var unmatched = places_of(later, warning)
  for at, other in others {
    invariant every place: Place {
      unmatched.has(place)
        == (happens_at(later, warning, place)
          and not any done in others[..at] { happens_at(earlier, done, place) })
    }

    places = places_of(earlier, other)
    unmatched.retain(place => not places.has(place))
  }

  unmatched.is_empty()
}

fn places_of(run: Run, warning: Warning) -> List<Place> {
  claim every place: Place { result.has(place) == happens_at(run, warning, place) }

  if not warning.is_near_miss() {
    return run.stays
      .filter(stay => stay.stop.droplet == warning.droplet and warning.covers(stay.arrives))
      .map(stay => :crossed(stay.stop.square))
  }

  first = min(warning.droplet, warning.other)
  var places = List<Place>()
  for at, one in run.stays {
    invariant every place: Place {
      places.has(place) == any done in run.stays[..at] {
        done.stop.droplet == first and is_close_at(run, warning, done, place)
      }
    }

    if one.stop.droplet == first { places.append(places_near(run, warning, one)) }
  }

  places
}

fn places_near(run: Run, warning: Warning, one: Stay) -> List<Place> {
  proved require run.stays.has(one)
  claim every place: Place { result.has(place) == is_close_at(run, warning, one, place) }

  // A stay that ends as the warning begins can still have its tail brushed.
  if one.arrives > warning.to or (one.leaves is some(gone) and gone < warning.from) { return [] }

  second = max(warning.droplet, warning.other)
  run.stays
    .filter(
      another => another.stop.droplet == second
        and come_close(run.plan.steps, one, another, warning.from, warning.to)
    )
    .map(another => :close(one.stop.square, another.stop.square))
}

pub spec fn happens_at(run: Run, warning: Warning, place: Place) -> Bool {
  if warning.is_near_miss() {
    any one in run.stays {
      one.stop.droplet == min(warning.droplet, warning.other)
        and is_close_at(run, warning, one, place)
    }
  } else {
    any stay in run.stays {
      stay.stop.droplet == warning.droplet
        and warning.covers(stay.arrives)
        and place == :crossed(stay.stop.square)
    }
  }
}

spec fn is_close_at(run: Run, warning: Warning, one: Stay, place: Place) -> Bool {
  any another in run.stays {
    another.stop.droplet == max(warning.droplet, warning.other)
      and place == :close(one.stop.square, another.stop.square)
      and any tick in warning.from..=warning.to {
        are_too_close(run.plan.steps, one, another, tick)
      }
  }
}
