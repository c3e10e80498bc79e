// A droplet's own trail, which goes by its liquid's history and not by its name. The squares that
// one step leaves share their history, so a trail is told by the steps that left it.
import ./droplet { Droplet, max_droplets }
import ./meaning { is_own_after, is_own_at }
import ./plan { Step }
import ./route { Stop }

// For each of these steps, whether what it left is the own trail of one of the droplets after them
// all.
pub fn own_trail(steps: [Step], droplets: [Droplet]) -> List<Bool> {
  claim result.size == steps.size
  claim every left_by, is_own in result {
    is_own == any droplet in droplets { is_own_after(steps, droplet, left_by) }
  }

  // Going back in time, these are the droplets whose trails will be handed on.
  var hands_on = List.filled_by(max_droplets, droplet => droplets.has(droplet))
  var is_own = List.filled(steps.size, false)
  for at, step in reverse steps {
    invariant every left_by in 0..steps.size {
      (any droplet in droplets { is_own_after(steps, droplet, left_by) })
        == if left_by < at { is_handed_on(steps[..at], hands_on, left_by) } else { is_own[left_by] }
    }

    match step.action {
      :dispense(_) => hands_on[step.droplet] = false
      :split(split) => (hands_on[step.droplet], hands_on[split.child]) = (false, false)
      :merge(joiner) => hands_on[joiner] = hands_on[step.droplet]
      else => {}
    }

    is_own[at] = hands_on[step.droplet]
  }

  is_own
}

spec fn is_handed_on(steps: [Step], hands_on: [Bool], left_by: Int) -> Bool {
  any droplet: Droplet {
    hands_on.get(droplet) == true and is_own_after(steps, droplet, left_by)
  }
}

// The same, for whichever droplets the step at this position puts down. They have the trails of all
// that go into it, even if it's a split.
pub fn own_trail_at(steps: [Step], at: Size) -> List<Bool> {
  claim result.size == at
  claim every left_by, is_own in result { is_own == is_own_at(steps, at, left_by) }

  step = steps[at]
  own_trail(
    steps[..at],
    if step.action is :merge(joiner) { [step.droplet, joiner] } else { [step.droplet] },
  )
}

// Whether a stop's residue is on one of those trails. It isn't if a later step leaves it.
pub fn is_part_of(trail: [Bool], stop: Stop) -> Bool {
  stop.ended_by is some(left_by) and left_by < trail.size and trail[left_by]
}

// The name that a droplet goes by after all of its merges.
pub fn last_name(steps: [Step], droplet: Droplet) -> Droplet {
  var name = droplet
  for step in steps {
    if step.action == :merge(name) { name = step.droplet }
  }

  name
}
