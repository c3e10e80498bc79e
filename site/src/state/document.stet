// The experiment that's open. It's saved in the browser at each change, and each change can be
// undone.
import json
import storage
import extra/undo
import ../rules/dismissal
import ../rules/examples { Example }
import ../rules/plan { Plan, Step }
import ../rules/route { follow }
import ../rules/run { Run }

pub const storage_key = "experiment"

var history = undo.History<Plan>.new(max_steps: 200)

// The plan as it was before the typing that's going on, which isn't yet a step of Undo.
var before_typing: Plan? = none

live saved = storage.slot(
  storage_key,
  Example.color_wheel.plan(),
  from_text: read_plan,
  on.outside_change: forget_history(),
)

pub live plan = @saved.value
pub live is_unreadable = @saved.is_unreadable
pub live run = Run(@plan) catch _ { panic("a plan is checked before it's kept") }
pub live listed_warnings = dismissal.listed(@run)
pub live dismissed_warnings = dismissal.dismissed(@run)
pub live can_undo = @history.can_undo()
pub live can_redo = @history.can_redo()

// Undo would otherwise erase what another tab has just done.
fn forget_history() {
  @history.clear()
  @before_typing = none
}

// Returns none unless the text is a plan that can be carried out.
pub fn read_plan(text: Str) -> Plan? {
  found = try json.try_decode<Plan>(text)
  _ = follow(found.plate, found.steps) catch _ { return none }
  found
}

// Keeps the new plan just as it is, dismissals and all, as one step of Undo. Fails, and changes
// nothing, if it couldn't be carried out.
pub fn replace_plan(next: Plan) {
  _ = follow(next.plate, next.steps)
  if next == @plan { return }

  finish_typing()
  @history.record(@plan)
  @saved.set(next)
}

// An edit to the tracks or a turn of the switch can move the warnings. So these two carry the
// dismissals over, and then replace the plan.
pub fn replace_steps(steps: [Step]) { replace_plan(dismissal.with_steps(@run, steps)) }

pub fn set_inserts_waits(inserts_waits: Bool) {
  replace_plan(dismissal.with_waits(@run, inserts_waits)) catch _ {
    panic("only a step or the plate can make a plan impossible")
  }
}

// While the field is blank, the experiment has the title that it had before.
pub fn type_title(typed: Str) {
  title: Text = if typed.is_blank() { (@before_typing else @plan).title } else { typed.trim() }
  save_typing(Plan { ..@plan, title })
}

pub fn type_notes(notes: Str) { save_typing(Plan { ..@plan, notes }) }

fn save_typing(next: Plan) {
  if @before_typing is none { @before_typing = @plan }
  @saved.set(next)
}

// Makes all of the typing one step of Undo.
pub fn finish_typing() {
  if @before_typing.take() is some(before) and before != @plan { @history.record(before) }
}

pub fn undo_change() {
  finish_typing()
  var earlier = copy @plan
  if @history.undo(edit earlier) { @saved.set(earlier) }
}

pub fn redo_change() {
  finish_typing()
  var later = copy @plan
  if @history.redo(edit later) { @saved.set(later) }
}
