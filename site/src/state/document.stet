// The experiment that's open. It's saved in the browser at each change, and each change can be
// undone.
import json
import storage
import extra/undo
import ../rules/examples { Example }
import ../rules/plan { Plan }
import ../rules/route { follow }
import ../rules/run { Run }

var history = undo.History<Plan>.new(max_steps: 200)

// Undo would otherwise erase what another tab has just done.
live saved = storage.slot(
  "experiment",
  Example.color_wheel.plan(),
  from_text: read_plan,
  on.outside_change: @history.clear(),
)

pub live plan = @saved.value
pub live run = Run(@plan) catch _ { panic("a plan is checked before it's kept") }
pub live can_undo = @history.can_undo()
pub live can_redo = @history.can_redo()

// Returns none unless the text is a plan that can be carried out.
pub fn read_plan(text: Str) -> Plan? {
  found = try json.try_decode<Plan>(text)
  _ = follow(found.plate, found.steps) catch _ { return none }
  found
}

// Fails, and changes nothing, if the new plan couldn't be carried out.
pub fn replace_plan(next: Plan) {
  _ = follow(next.plate, next.steps)
  if next == @plan { return }

  @history.record(@plan)
  @saved.set(next)
}

// For a change that leaves the steps and the plate alone, and so can't be refused.
pub fn change_details(change: fn(edit Plan)) {
  var next = copy @plan
  change(edit next)
  replace_plan(next) catch _ { panic("only a step or the plate can make a plan impossible") }
}

pub fn undo_change() {
  var earlier = copy @plan
  if @history.undo(edit earlier) { @saved.set(earlier) }
}

pub fn redo_change() {
  var later = copy @plan
  if @history.redo(edit later) { @saved.set(later) }
}
