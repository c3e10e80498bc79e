// The keyboard's focus.

// The outermost element, which has the focus when no control does.
pub const app_id = "app"

pub fn is_in_menu() -> Bool { not Window.find("[role=menu]:focus-within", "").is_empty() }

// Only a one-line text field can hold text that hasn't been taken, and this page writes those with
// no `type`. That leaves out the slider, the switch and the notes, which act on each change.
pub fn is_in_text_field() -> Bool { not Window.find("input:not([type]):focus", "").is_empty() }
