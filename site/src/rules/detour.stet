// Joins an edit that's made partway along a track to the rest of the plan.
import ./droplet { Droplet }
import ./edits { moves_of, position_after }
import ./grid { Square }
import ./meaning { has_part_in, is_possible, is_unaffected, is_wash_after, spot_after, spot_of }
import ./pathfinder { Terrain }
import ./plan { Step }
import ./route { Stop }
import ./run { Run }
import ./schedule { stops_in }
import ./track { holding_squares }

// Puts the rest of the plan after `head`, which is the steps up to `stop` with an edit that brings
// its droplet to `square`. In the middle of a track that's a detour. It rejoins the old route if
// it's on it. Otherwise it finds its own way to where that stretch was leading, if a merge, a
// split or a drain is due there, or with `keeps_goal`. So those still happen where they did.
// That way keeps clear of `new_halves`, which the edit has split off and the run doesn't have yet.
internal fn splice(
  run: Run,
  stop: Stop,
  take head: List<Step>,
  square: Square,
  keeps_goal: Bool = true,
  new_halves: [Square] = [],
) -> List<Step> {
  proved require stop.is_in_place(run.plan.steps)
  claim if is_detour(run, stop, head, square) { is_possible(run.plan.plate, result) }
  claim head.is_prefix_of(result)

  stretch = stretch_from(run, stop)
  rejoined = stretch.find_where(it => it.square == square)
  goal = stretch[rejoined else stretch.size - 1]
  goes_on =
    goal.ended_by is not none or (keeps_goal and stretch.any(it => it.square != stop.square))

  spec (plate, original, is_sound) =
    (run.plan.plate, run.plan.steps, is_detour(run, stop, head, square))
  var steps = head
  if rejoined is none and goes_on {
    partners = holding_squares(run, stop) + new_halves
    moves = Terrain(run, stop, steps).suggest(square, [goal.square], partners)
    added = moves_of(stop.droplet, moves)
    proof if is_sound {
      meaning.takes_walk(plate, steps, stop.droplet, moves, added, spot_of(goal.square))
    }

    steps.append(added)
  }

  // The detour takes the place of the droplet's old steps as far as the goal.
  (from, to) = (position_after(run, stop), position_after(run, goal))
  for at in from..to {
    invariant if is_sound {
      is_possible(plate, steps)
        and (goal.ended_by is none or spot_after(steps, stop.droplet) == spot_of(goal.square))
        and is_wash_after(steps, stop.droplet) == stop.is_wash
        and spares_others(stop.droplet, steps, original, at)
    }

    step = run.plan.steps[at]
    proof meaning.takes_its_step(plate, original, at)
    proof meaning.adds_step(plate, original[..at], step)
    if step.involves(stop.droplet) { continue }
    proof if is_sound { meaning.keeps_step(plate, steps, original[..at], step) }
    steps.push(step)
  }

  proof if is_sound {
    prove has_part_in(stop.droplet, original[..to][goal.began_by])
    meaning.keeps_steps(plate, steps, original, to, original.size)
  }

  steps + run.plan.steps[to..]
}

// Whether `head` can be carried out, brings the stop's droplet to `square`, and affects no other.
spec fn is_detour(run: Run, stop: Stop, head: [Step], square: Square) -> Bool {
  is_possible(run.plan.plate, head)
    and spot_after(head, stop.droplet) == spot_of(square)
    and is_wash_after(head, stop.droplet) == stop.is_wash
    and spares_others(stop.droplet, head, run.plan.steps, stop.ended_by else run.plan.steps.size)
}

// Whether the plan's other droplets are just as they were after its first steps.
spec fn spares_others(droplet: Droplet, edited: [Step], original: [Step], count: Int) -> Bool {
  0 <= count <= original.size and every other: Droplet {
    other == droplet
      or meaning.is_unused(original, other)
      or is_unaffected(other, edited, original[..count])
  }
}

// This stop and those after it, up to the droplet's next merge or split, or the end of its track.
fn stretch_from(run: Run, stop: Stop) -> List<Stop> {
  proved require stop.is_in_place(run.plan.steps)
  claim result.size > 0 and every it in result { is_reached_alone(it, stop, run.plan.steps) }

  var stretch: List<Stop> = [stop]
  for at, stay in run.stays {
    if stay.stop.droplet != stop.droplet or stay.stop.began_by <= stop.began_by { continue }
    if run.plan.steps[stay.stop.began_by].partner() is not none { break }
    prove every step in stop.began_by + 1..stay.stop.began_by {
      if has_part_in(stop.droplet, run.plan.steps[step]) { run.plan.steps[step].partner() is none }
    } by {
      route.has_an_earlier_stop(run.plan.plate, run.plan.steps, stops_in(run.stays), at, step)
    }

    proof route.keeps_its_bottle(run.plan.plate, run.plan.steps, stop, stay.stop.began_by + 1)
    stretch.push(stay.stop)
  }

  stretch
}

// Whether a droplet gets to this stop from the start by steps in which no other has a part.
spec fn is_reached_alone(stop: Stop, start: Stop, steps: [Step]) -> Bool {
  stop.is_in_place(steps)
    and stop.droplet == start.droplet
    and stop.is_wash == start.is_wash
    and start.began_by <= stop.began_by
    and every at in start.began_by + 1..=stop.began_by {
      if has_part_in(stop.droplet, steps[at]) { steps[at].partner() is none }
    }
}
