// The droplets as they look at a moment, which may be partway between two ticks.
import ../rules/droplet { Droplet }
import ../rules/mixture { Mixture }
import ../rules/run { Run }
import ../rules/schedule { Stay }
import ../rules/wash { is_by, washing_ticks }
import ./color { Color, tint }
import ./layout { Point, center, pitch }

// A droplet is drawn as circles that melt together: its body, and a tail that lags behind it. In a
// merge it has two bodies, which come from either side.
pub data Blob { at: Point, radius: F64, color: Color }

pub data Figure { key droplet: Droplet, bodies: List<Blob>, tails: List<Blob> }

pub fn figures(run: Run, time: F64) -> List<Figure> {
  tick = time.ceil().to_int_clamped(0, run.end)
  progress = min(1.0 - (F64(tick) - time), 1.0)
  is_between = progress < 1.0
  var found = List<Figure>()
  for stay in run.stays {
    if stay.covers(tick) {
      found.push(
        if is_between and stay.arrives == tick {
          arriving(run, stay, progress)
        } else {
          still(stay)
        }
      )
    } else if is_between and stay.leaves == tick and stay.stop.ends_with_drain(run.plan.steps) {
      found.push(draining(stay, progress))
    }
  }

  found.sorted_by(figure => figure.droplet)
}

fn draining(stay: Stay, progress: F64) -> Figure {
  full = blob(stay)
  Figure {
    droplet: stay.stop.droplet,
    bodies: [full.toward(Blob { ..full, radius: 0.0 }, eased(progress))],
    tails: [],
  }
}

fn still(stay: Stay) -> Figure {
  Figure { droplet: stay.stop.droplet, bodies: [blob(stay)], tails: [] }
}

fn arriving(run: Run, stay: Stay, progress: F64) -> Figure {
  goal = blob(stay)
  var sources = stay.stop.sources.map(source => blob(run.stays[source]))

  // One that's coming on swells from nothing.
  if sources.is_empty() { sources.push(Blob { ..goal, radius: 0.0 }) }
  Figure {
    droplet: stay.stop.droplet,
    bodies: sources.map(source => source.toward(goal, eased(progress))),
    tails: sources.map(source => {
      tail = source.toward(goal, eased(progress * progress))
      Blob { ..tail, radius: tail.radius * 0.75 }
    }),
  }
}

fn blob(stay: Stay) -> Blob {
  Blob {
    at: center(stay.stop.square),
    radius: radius_of(stay.stop.mixture),
    color: tint(stay.stop.mixture),
  }
}

// A larger volume is drawn larger, within what leaves room for a name and fits about one square.
fn radius_of(mixture: Mixture) -> F64 {
  pitch * (0.36 * mixture.volume.to_float().pow(0.25)).clamp(0.3, 0.6)
}

fn Blob.toward(self, other: Blob, amount: F64) -> Blob {
  Blob {
    at: @at.toward(other.at, amount),
    radius: @radius + (other.radius - @radius) * amount,
    color: @color.toward(other.color, amount * amount),
  }
}

fn eased(progress: F64) -> F64 { progress * progress * (3.0 - 2.0 * progress) }

// The residue that is on the plate at this tick, as a stay for each smear, oldest first.
pub fn smears(run: Run, tick: Int) -> List<Stay> {
  washed = washing_ticks(run.stays)
  var found = List<Stay>()
  for at, stay in run.stays {
    is_left = stay.leaves is some(left) and left <= tick and not stay.stop.is_wash
    if is_left and not is_by(washed[at], tick) { found.push(stay) }
  }

  found.sorted_by(stay => stay.arrives)
}
