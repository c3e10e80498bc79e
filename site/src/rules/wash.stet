// When residue is washed off. A wash clears its square at each tick that it's there.
import ./schedule { Stay }

// The rule. A wash has been on the trail's square since it was left, and by this tick.
pub spec fn is_washed_by(stays: [Stay], trail: Stay, tick: Int) -> Bool {
  trail.leaves is some(left) and any wash in stays {
    wash.stop.is_wash
      and wash.stop.square == trail.stop.square
      and any moment in left..=tick { wash.covers(moment) }
  }
}

// For each stay, the first tick at which what it left has been washed off, if there is one.
pub fn washing_ticks(stays: [Stay]) -> List<Size?> {
  claim are_washing_ticks(result, stays)

  washes = stays.filter(stay => stay.stop.is_wash)
  stays.map(trail => washing_tick(washes, trail))
}

pub spec fn are_washing_ticks(ticks: [Size?], stays: [Stay]) -> Bool {
  ticks.size == stays.size and every at, trail in stays {
    every tick: Int { is_washed_by(stays, trail, tick) == is_by(ticks[at], tick) }
  }
}

// Whether a washing tick has come.
pub fn is_by(washed: Size?, tick: Int) -> Bool { washed is some(when) and when <= tick }

// Whether the wash's first tick on the trail's square, once that has been left, has come.
spec fn passes(wash: Stay, trail: Stay, tick: Int) -> Bool {
  trail.leaves is some(left)
    and wash.stop.square == trail.stop.square
    and wash.covers(max(wash.arrives, left))
    and max(wash.arrives, left) <= tick
}

fn washing_tick(washes: [Stay], trail: Stay) -> Size? {
  claim every tick: Int {
    is_by(result, tick) == any wash in washes { passes(wash, trail, tick) }
  }

  left = try trail.leaves
  var first: Size? = none
  for wash in washes {
    tick = max(wash.arrives, left)
    if wash.stop.square == trail.stop.square and wash.covers(tick) and not is_by(first, tick) {
      first = tick
    }
  }

  first
}

// A wash that comes between a trail and a droplet that it would have soiled. These are the
// positions of their stays.
pub data Rescue { trail: Size, comer: Size }

// Whether each of the trails is still washed off by the time that its droplet comes.
pub fn keeps_rescues(stays: [Stay], rescues: [Rescue]) -> Bool {
  claim result == every it in rescues {
    it.trail < stays.size
      and it.comer < stays.size
      and is_washed_by(stays, stays[it.trail], stays[it.comer].arrives)
  }

  washed = washing_ticks(stays)
  rescues.all(it => is_by(washed[it.trail], stays[it.comer].arrives))
}
