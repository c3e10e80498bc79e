// The edits that remove or adjust steps that are already in a plan.
import ./droplet { Droplet }
import ./edits { Edit, Refusal, check_start }
import ./ledger { Share, Volume }
import ./meaning { is_idle, is_possible, is_unaffected, spot_after }
import ./mixture { Reagent }
import ./plan { Due, Step }
import ./route
import ./run { Run }
import ./schedule { stops_in }
import ./track { step_by }

pub fn remove_droplet(run: Run, droplet: Droplet) -> Edit {
  claim result.is_sound(run)

  Edit { steps: cut(run, droplet, 0), focus: none }
}

// Removes whatever the droplet does after this tick.
pub fn end_track(run: Run, droplet: Droplet, tick: Int) -> Edit {
  claim if succeeds { result.is_sound(run) }

  last_kept = step_by(run, droplet, tick) else fail Refusal.absent(droplet)
  Edit { steps: cut(run, droplet, last_kept + 1), focus: none }
}

// Removes the droplet's latest step. A move can only go if it's the last, since the route after it
// would otherwise shift.
pub fn remove_step(run: Run, droplet: Droplet, tick: Int) -> Edit {
  claim if succeeds { result.is_sound(run) }

  at = step_by(run, droplet, tick) else fail Refusal.absent(droplet)
  step = run.plan.steps[at]
  focus = run.plan.steps[..at].find_last_where(earlier => earlier.involves(droplet))
  if step.partner() is some(partner) { return Edit { steps: cut(run, partner, at), focus } }
  if step.action is not :wait and has_steps_after(run, droplet, at) { fail Refusal.depended_on }

  var steps = copy run.plan.steps
  _ = steps.remove(at)
  proof meaning.takes_its_step(run.plan.plate, run.plan.steps, at)
  proof meaning.keeps_steps(
    run.plan.plate,
    run.plan.steps[..at],
    run.plan.steps,
    at + 1,
    run.plan.steps.size,
  )
  Edit { steps, focus }
}

pub fn set_dose(run: Run, at: Size, reagent: Reagent, volume: Volume) -> Edit {
  claim if succeeds { result.is_sound(run) }

  droplet = run.plan.steps[at].droplet
  mixes = run.plan.steps.any(step => step.involves(droplet) and step.partner() is not none)
  if reagent == :wash and mixes { fail Refusal.would_cause(:mixes_wash(droplet)) }

  var steps = copy run.plan.steps
  if edit steps[at].action is :dispense(dose) { (dose.reagent, dose.volume) = (reagent, volume) }
  proof meaning.swaps_step(run.plan.plate, run.plan.steps, at, steps[at])
  Edit { steps, focus: none }
}

pub fn set_due(run: Run, at: Size, due: Due) -> Edit {
  claim if succeeds { result.is_sound(run) }

  var steps = copy run.plan.steps
  if edit steps[at].action is :dispense(dose) and dose.due != due {
    dose.due = due
    check_start(run, run.plan.steps[at].droplet, dose)
  }

  proof meaning.swaps_step(run.plan.plate, run.plan.steps, at, steps[at])
  Edit { steps, focus: at }
}

pub fn set_share(run: Run, at: Size, share: Share) -> Edit {
  claim result.is_sound(run)

  var steps = copy run.plan.steps
  if edit steps[at].action is :split(split) { split.share = share }
  proof meaning.swaps_step(run.plan.plate, run.plan.steps, at, steps[at])
  Edit { steps, focus: none }
}

// Removes a droplet's steps from the one at `from` on, with the tracks of those that it would have
// split off. A droplet that loses its partner makes the same move alone, if it has further to go.
fn cut(run: Run, droplet: Droplet, from: Size) -> List<Step> {
  claim is_possible(run.plan.plate, result) and result.size >= from

  spec (plate, original) = (run.plan.plate, run.plan.steps)
  var steps: List<Step> = run.plan.steps[..from], gone: List<Droplet> = [droplet]
  proof meaning.begins_possibly(plate, original, from)
  for at in from..run.plan.steps.size {
    invariant is_possible(plate, steps) and steps.size >= from
    invariant every other: Droplet {
      gone.has(other)
        or is_idle(other, original, at, original.size)
        or is_unaffected(other, steps, original[..at])
    }

    step = run.plan.steps[at]
    proof meaning.takes_its_step(plate, original, at)
    proof meaning.adds_step(plate, original[..at], step)
    if gone.has(step.droplet) {
      if step.action is :split(split) { gone.push(split.child) }
      proof if step.action is :merge(joiner) { meaning.stays_gone(plate, original, at, joiner) }
    } else if not gone.any(other => step.involves(other)) {
      proof meaning.keeps_step(plate, steps, original[..at], step)
      steps.push(step)
    } else if has_steps_after(run, step.droplet, at) {
      alone = as_plain_move(run, at)
      proof meaning.adds_step(plate, steps, alone)
      steps.push(alone)
    }
  }

  steps
}

fn has_steps_after(run: Run, droplet: Droplet, at: Size) -> Bool {
  claim result == not is_idle(droplet, run.plan.steps, at + 1, run.plan.steps.size)

  run.plan.steps[at + 1..].any(step => step.involves(droplet))
}

fn as_plain_move(run: Run, at: Size) -> Step {
  proved require at < run.plan.steps.size and run.plan.steps[at].partner() is not none
  claim result.droplet == run.plan.steps[at].droplet
  claim result.action is :move(direction)
    and spot_after(run.plan.steps[..at], result.droplet) is some(from)
    and from.moved(direction, 1).is_on(run.plan.plate)
    and spot_after(run.plan.steps[..at + 1], result.droplet) == from.moved(direction, 1)

  droplet = run.plan.steps[at].droplet
  stay = run.stays.first_where(it => it.stop.began_by == at and it.stop.droplet == droplet)
    else panic("every step begins a stay of its own droplet")
  direction = run.stays[stay.stop.sources[0]].stop.square.direction_to(stay.stop.square)
    else panic("a merge or a split moves its droplet by one square")
  prove identical(stops_in(run.stays)[stay.stop.sources[0]], run.stays[stay.stop.sources[0]].stop)
  proof route.stays_put(run.plan.steps, run.stays[stay.stop.sources[0]].stop, at)
  Step { droplet, action: :move(direction) }
}
