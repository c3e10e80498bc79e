// The edits that remove or adjust steps that are already in a plan.
import ./compose { Edit, Refusal }
import ./droplet { Droplet }
import ./ledger { Share, Volume }
import ./mixture { Reagent }
import ./plan { Step }
import ./run { Run }
import ./track { step_by }

pub fn remove_droplet(run: Run, droplet: Droplet) -> Edit {
  Edit { steps: cut(run, droplet, 0), focus: none }
}

// Removes whatever the droplet does after this tick.
pub fn end_track(run: Run, droplet: Droplet, tick: Int) -> Edit {
  last_kept = step_by(run, droplet, tick) else fail Refusal.absent(droplet)
  Edit { steps: cut(run, droplet, last_kept + 1), focus: none }
}

// Removes the droplet's latest step. A move can only go if it's the last, since the route after it
// would otherwise shift.
pub fn remove_step(run: Run, droplet: Droplet, tick: Int) -> Edit {
  at = step_by(run, droplet, tick) else fail Refusal.absent(droplet)
  step = run.plan.steps[at]
  focus = run.plan.steps[..at].find_last_where(earlier => earlier.involves(droplet))
  if step.partner() is some(partner) { return Edit { steps: cut(run, partner, at), focus } }
  if step.action is not :wait and has_steps_after(run, droplet, at) { fail Refusal.depended_on }

  var steps = copy run.plan.steps
  _ = steps.remove(at)
  Edit { steps, focus }
}

pub fn set_dose(run: Run, at: Size, reagent: Reagent, volume: Volume) -> Edit {
  var steps = copy run.plan.steps
  if edit steps[at].action is :dispense(dose) { (dose.reagent, dose.volume) = (reagent, volume) }
  Edit { steps, focus: none }
}

pub fn set_share(run: Run, at: Size, share: Share) -> Edit {
  var steps = copy run.plan.steps
  if edit steps[at].action is :split(split) { split.share = share }
  Edit { steps, focus: none }
}

// Removes a droplet's steps from the one at `from` on, with the tracks of those that it would have
// split off. A droplet that loses its partner makes the same move alone, if it has further to go.
fn cut(run: Run, droplet: Droplet, from: Size) -> List<Step> {
  var steps: List<Step> = run.plan.steps[..from], gone: List<Droplet> = [droplet]
  for at in from..run.plan.steps.size {
    step = run.plan.steps[at]
    if gone.has(step.droplet) {
      if step.action is :split(split) { gone.push(split.child) }
    } else if not gone.any(other => step.involves(other)) {
      steps.push(step)
    } else if has_steps_after(run, step.droplet, at) {
      steps.push(as_plain_move(run, at))
    }
  }

  steps
}

fn has_steps_after(run: Run, droplet: Droplet, at: Size) -> Bool {
  run.plan.steps[at + 1..].any(step => step.involves(droplet))
}

fn as_plain_move(run: Run, at: Size) -> Step {
  droplet = run.plan.steps[at].droplet
  stay = run.stays.first_where(it => it.stop.began_by == at and it.stop.droplet == droplet)
    else panic("every step begins a stay of its own droplet")
  direction = run.stays[stay.stop.sources[0]].stop.square.direction_to(stay.stop.square)
    else panic("a merge or a split moves its droplet by one square")
  Step { droplet, action: :move(direction) }
}
