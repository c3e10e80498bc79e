// Carries out the student's edits, and says why when one can't be made.
import widgets/toasts
import ../rules/compose { Edit, Refusal }
import ../rules/droplet { Droplet, max_droplets, name_of }
import ../rules/ledger { Volume, max_volume }
import ../rules/mixture { Reagent }
import ../rules/plan { Due, max_due, max_steps }
import ../rules/revise
import ../rules/route { Fault }
import ../rules/track { start_of }
import ../rules/typed { whole_number }
import ./document
import ./focus
import ./playhead

// What a click on the plate does.
pub type Tool = route | dispense(Reagent) | relocate(Droplet)

pub var tool = Tool.route
pub var volume: Volume = 2
pub var due: Due = 0

pub fn pick_up(tool: Tool) {
  @tool = tool
  show_start()
}

// A droplet is placed on the plate as it is when the droplet comes on, so that has to be shown.
fn show_start() {
  match @tool {
    :dispense(_) => playhead.go_to(@due)
    :relocate(droplet) => if start_of(document.run, droplet) is some(start) {
      playhead.go_to(start.arrives)
    }
    :route => {}
  }
}

pub fn put_down_tool() { @tool = :route }

pub fn set_volume(volume: Volume) { @volume = volume }

// The playhead only follows a step that's entered by a key. A press that takes one goes on to act
// at the step that the clock showed.
pub fn set_due(due: Due) {
  @due = due
  if focus.is_entered_by_key { show_start() }
}

// The same, for the droplet that the step at this position dispenses.
pub fn change_due(at: Size, due: Due) {
  apply(() => {
    made = revise.set_due(document.run, at, due)
    if focus.is_entered_by_key { made } else { Edit { ..made, focus: none } }
  })
}

// If the text isn't a volume, this says what's allowed and returns none.
pub fn read_volume(typed: Str) -> Volume? {
  if whole_number(typed) is some(number) and Volume.of(number) is some(volume) { return volume }
  _ = refuse("Use a whole number from 1 to {max_volume}.")
  none
}

// The same, for the step at which a droplet comes on.
pub fn read_due(typed: Str) -> Due? {
  if whole_number(typed) is some(number) and Due.of(number) is some(due) { return due }
  _ = refuse("Use a whole number from 0 to {max_due}.")
  none
}

// Makes an edit as one step of Undo, and moves the playhead to it. Returns false if it's refused.
pub fn apply(make_edit: fn() -> Edit fails Refusal) -> ignorable Bool {
  made = make_edit() catch refusal { return refuse(explain(refusal)) }
  document.replace_steps(made.steps) catch fault { return refuse(explain_fault(fault)) }

  playhead.go_to(if made.focus is some(step) { document.run.ticks[step] } else { playhead.tick })
  true
}

fn refuse(reason: Str) -> Bool {
  toasts.show(reason, kind: :warning, duration: 4s)
  false
}

pub fn explain(refusal: Refusal) -> Text {
  match refusal {
    :absent(droplet) => "{name_of(droplet)} isn't on the plate at this step."
    :already_merges(droplet) =>
      "{name_of(droplet)}'s track already ends in a merge. Delete that step first."
    :already_drains(droplet) =>
      "{name_of(droplet)}'s track already ends in a drain. Delete that step first."
    :occupied(square) => "Another droplet already starts on {square.name()}."
    :no_names_left => "An experiment can have at most {max_droplets} droplets."
    :no_room_to_move(droplet) => "{name_of(droplet)} would fall off the plate."
    :no_room_to_split(droplet) =>
      "{name_of(droplet)} needs a square on each side to split that way."
    :depended_on => "Later steps depend on this one. Draw a detour, or end the track here."
    :would_cause(fault) => explain_fault(fault)
  }
}

pub fn explain_fault(fault: Fault) -> Text {
  match fault {
    :too_many_steps => "An experiment can have at most {max_steps} moves and other actions."
    :off_plate(droplet) => "{name_of(droplet)} would fall off the plate."
    :starts_off_edge(droplet) =>
      "After step 0, {name_of(droplet)} can only come on at an edge square."
    :drains_off_edge(droplet) => "{name_of(droplet)} can only drain from an edge square."
    :mixes_wash(droplet) => "{name_of(droplet)} can't both be a wash and merge or split."
    // Today's edits are proved never to cause these. Pointing at a square works out an edit's run,
    // so one that's added without that proof mustn't be able to break the page.
    :absent(droplet) | :name_taken(droplet) | :not_lined_up(droplet, _) =>
      "That would break one of {name_of(droplet)}'s later steps, so it can't be done."
  }
}
