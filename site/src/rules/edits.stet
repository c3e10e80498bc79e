// What every edit shares. An edit returns new steps without changing anything, so the page can
// preview one before it's made. ./compose has those that add to a plan, and ./revise the others.
import ./droplet { Droplet }
import ./grid { Direction, Square }
import ./meaning { is_possible, is_wash_after, spot_after, spot_of }
import ./plan { Dose, Step }
import ./route { Fault, Stop }
import ./run { Run }
import ./schedule { Stay }
import ./track { stay_at }

// `focus` is the position of the step that the playhead should go to afterward.
pub data Edit { steps: List<Step>, focus: Size? }

// What an edit claims. Each step can still be carried out, so only the limit on their number can
// stop the new plan from running.
pub spec fn Edit.is_sound(self, run: Run) -> Bool {
  is_possible(run.plan.plate, @steps) and if @focus is some(step) { step < @steps.size }
}

// Whether the droplet's next step from where it is at this tick is a move, with no change before
// it.
pub spec fn Edit.sends_off(self, run: Run, droplet: Droplet, tick: Int) -> Bool {
  stay = stay_at(run, droplet, tick) else return false
  at = stay.stop.ended_by else run.plan.steps.size
  at < @steps.size
    and at <= run.plan.steps.size
    and identical(@steps[..at], run.plan.steps[..at])
    and @steps[at].droplet == droplet
    and @steps[at].action is :move(_)
}

pub type Refusal =
  | absent(Droplet)
  | already_merges(Droplet)
  | already_drains(Droplet)
  | occupied(Square)
  | no_names_left
  | no_room_to_move(Droplet)
  | no_room_to_split(Droplet)
  | depended_on
  | would_cause(Fault)

// Refuses a new place or tick for a droplet to come on. One that's only passing is left to the
// warnings, since an edit or an inserted wait can change where it is by then.
internal fn check_start(run: Run, droplet: Droplet, dose: Dose) {
  if dose.is_late_off_edge(run.plan.plate) { fail Refusal.would_cause(:starts_off_edge(droplet)) }
  for step in run.plan.steps {
    if step.action is :dispense(other) and (other.square, other.due) == (dose.square, dose.due) {
      fail Refusal.occupied(dose.square)
    }
  }
}

// Where the droplet is at this tick. It can't be given a step unless it's on the plate.
internal fn present(run: Run, droplet: Droplet, tick: Int) -> Stay {
  claim if succeeds { identical(stay_at(run, droplet, tick), some(result)) }
  claim if succeeds {
    run.stays.has(result) and result.stop.droplet == droplet and result.covers(tick)
  }

  stay_at(run, droplet, tick) else fail Refusal.absent(droplet)
}

// Where in the plan a step goes, if it's to follow straight on from this stop.
internal fn position_after(run: Run, stop: Stop) -> Size {
  proved require stop.is_in_place(run.plan.steps)
  claim result == (stop.ended_by else run.plan.steps.size)
  claim is_possible(run.plan.plate, run.plan.steps[..result])
  claim spot_after(run.plan.steps[..result], stop.droplet) == spot_of(stop.square)
  claim is_wash_after(run.plan.steps[..result], stop.droplet) == stop.is_wash

  at = stop.ended_by else run.plan.steps.size
  proof route.stays_put(run.plan.steps, stop, at)
  at
}

internal fn moves_of(droplet: Droplet, moves: [Direction]) -> List<Step> {
  moves.map(direction => Step { droplet, action: :move(direction) })
}

internal fn steps_up_to(run: Run, stop: Stop) -> List<Step> {
  proved require stop.is_in_place(run.plan.steps)
  claim identical(result, run.plan.steps[..(stop.ended_by else run.plan.steps.size)])
  claim is_possible(run.plan.plate, result)
    and spot_after(result, stop.droplet) == spot_of(stop.square)
    and is_wash_after(result, stop.droplet) == stop.is_wash

  run.plan.steps[..position_after(run, stop)]
}
