// What's in hand, and carrying out the student's edits.
import ../rules/droplet { Droplet }
import ../rules/edits { Edit, Refusal }
import ../rules/ledger { Volume }
import ../rules/mixture { Reagent }
import ../rules/plan { Due }
import ../rules/revise
import ../rules/track { start_of }
import ./document
import ./playhead
import ./refusals { explain, explain_fault, refuse }
import ./typing

// What a click on the plate does.
pub type Tool = route | dispense(Reagent) | relocate(Droplet)

pub var tool = Tool.route
pub var volume: Volume = 2
pub var due: Due = 0

pub fn pick_up(tool: Tool) {
  @tool = tool
  show_start()
}

// A droplet is placed on the plate as it is when the droplet comes on, so that has to be shown.
fn show_start() {
  match @tool {
    :dispense(_) => playhead.go_to(@due)
    :relocate(droplet) => if start_of(document.run, droplet) is some(start) {
      playhead.go_to(start.arrives)
    }
    :route => {}
  }
}

pub fn put_down_tool() { @tool = :route }

pub fn set_volume(volume: Volume) { @volume = volume }

// The playhead only follows a step that's entered by a key. A press that takes one goes on to act
// at the step that the clock showed.
pub fn set_due(due: Due) {
  @due = due
  if typing.is_entered_by_key { show_start() }
}

// The same, for the droplet that the step at this position dispenses.
pub fn change_due(at: Size, due: Due) {
  apply(() => {
    made = revise.set_due(document.run, at, due)
    if typing.is_entered_by_key { made } else { Edit { ..made, focus: none } }
  })
}

// Makes an edit as one step of Undo, and moves the playhead to it. Returns false if it's refused.
pub fn apply(make_edit: fn() -> Edit fails Refusal) -> ignorable Bool {
  made = make_edit() catch refusal { return refuse(explain(refusal)) }
  document.replace_steps(made.steps) catch fault { return refuse(explain_fault(fault)) }

  playhead.go_to(if made.focus is some(step) { document.run.ticks[step] } else { playhead.tick })
  true
}
