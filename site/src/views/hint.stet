// The line under the plate that says what a click or a drag will do.
import ../rules/droplet { name_of }
import ../rules/edits { Edit, Refusal }
import ../rules/forecast { arrival, departure }
import ../rules/intent { Intent }
import ../rules/plan { Dose }
import ../rules/route { Fault }
import ../rules/track { stay_at }
import ../state/document
import ../state/editor
import ../state/playhead
import ../state/pointer
import ../state/refusals
import ../state/selection

pub view Hint() {
  <p class="hint">{hint()}</p>
}

fn hint() -> Text {
  if pointer.intent is some(intent) {
    return promise(intent) catch problem {
      match problem {
        Refusal(refusal) => refusals.explain(refusal)
        Fault(fault) => refusals.explain_fault(fault)
      }
    }
  }

  match editor.tool {
    :dispense(reagent) if editor.due > 0 => "Click an edge square to dispense {editor.volume} µL of {document.plan.reagent_name(reagent)} at step {editor.due}."
    :dispense(reagent) =>
      "Click a square to dispense {editor.volume} µL of {document.plan.reagent_name(reagent)}."
    :relocate(droplet) => "Click the square where {name_of(droplet)} should start."
    :route => invitation()
  }
}

fn promise(intent: Intent) -> Text {
  (run, tick) = (document.run, playhead.tick)
  made = intent.to_edit(run, tick)
  match intent {
    :dispense(dose) => "Dispense {dose.volume} µL of {document.plan.reagent_name(dose.reagent)} on {dose.square.name()}{timing(dose, made)}."
    :relocate(droplet, square) => "Start {name_of(droplet)} on {square.name()}."
    :go_to(droplet, square) =>
      "Send {name_of(droplet)} to {square.name()}, from step {departure(run, droplet, tick, made)}."
    :follow(droplet, moves) => "Let go to give {name_of(droplet)} {moves.size.with_noun("move", "moves")}, from step {departure(run, droplet, tick, made)}."
    :merge(keeper, joiner) =>
      "Let go to merge {name_of(joiner)} into {name_of(keeper)}, where their tracks end."
  }
}

fn timing(dose: Dose, made: Edit) -> Text {
  if dose.due == 0 { return "" }

  tick = arrival(document.run, made)
  if tick == dose.due {
    " at step {tick}"
  } else {
    " at step {tick}, held back from step {dose.due}"
  }
}

fn invitation() -> Text {
  if document.plan.steps.is_empty() {
    return "Pick a reagent, and then click a square to dispense a droplet."
  }

  droplet = selection.droplet
    else return "Drag a droplet to draw its route, or drop it on another to merge them."
  if stay_at(document.run, droplet, playhead.tick) is none {
    return refusals.explain(:absent(droplet))
  }

  "Click a square to send {name_of(droplet)} there, or drag to draw the route yourself."
}
