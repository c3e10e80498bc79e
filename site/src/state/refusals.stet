// Says why an edit, or a value that's been typed, is refused.
import widgets/toasts
import ../rules/droplet { max_droplets, name_of }
import ../rules/edits { Refusal }
import ../rules/plan { max_steps }
import ../rules/route { Fault }

// Tells the student why, and returns false.
pub fn refuse(reason: Str, duration: Duration = 4s) -> ignorable Bool {
  toasts.show(reason, kind: :warning, duration: duration)
  false
}

pub fn explain(refusal: Refusal) -> Text {
  match refusal {
    :absent(droplet) => "{name_of(droplet)} isn't on the plate at this step."
    :already_merges(droplet) =>
      "{name_of(droplet)}'s track already ends in a merge. Delete that step first."
    :already_drains(droplet) =>
      "{name_of(droplet)}'s track already ends in a drain. Delete that step first."
    :occupied(square) => "Another droplet already starts on {square.name()}."
    :no_names_left => "An experiment can have at most {max_droplets} droplets."
    :no_room_to_move(droplet) => "{name_of(droplet)} would fall off the plate."
    :no_room_to_split(droplet) =>
      "{name_of(droplet)} needs a square on each side to split that way."
    :depended_on => "Later steps depend on this one. Draw a detour, or end the track here."
    :would_cause(fault) => explain_fault(fault)
  }
}

pub fn explain_fault(fault: Fault) -> Text {
  match fault {
    :too_many_steps => "An experiment can have at most {max_steps} moves and other actions."
    :off_plate(droplet) => "{name_of(droplet)} would fall off the plate."
    :starts_off_edge(droplet) =>
      "After step 0, {name_of(droplet)} can only come on at an edge square."
    :drains_off_edge(droplet) => "{name_of(droplet)} can only drain from an edge square."
    :mixes_wash(droplet) => "{name_of(droplet)} can't both be a wash and merge or split."
    // Today's edits are proved never to cause these. Pointing at a square works out an edit's run,
    // so one that's added without that proof mustn't be able to break the page.
    :absent(droplet) | :name_taken(droplet) | :not_lined_up(droplet, _) =>
      "That would break one of {name_of(droplet)}'s later steps, so it can't be done."
  }
}
