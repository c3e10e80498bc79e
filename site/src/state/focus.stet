// The keyboard's focus.

// The outermost element, which has the focus when no control does.
pub const app_id = "app"

// Whether what was last typed has been entered by a key. If not, it's a press that takes it.
pub var is_entered_by_key = false

pub fn hear_typing() { @is_entered_by_key = false }

pub fn hear_key(key: Str) { @is_entered_by_key = key is "Enter" | "Tab" }

pub fn is_in_menu() -> Bool { not Window.find("[role=menu]:focus-within", "").is_empty() }

// A field hands over its text when it loses the focus. A finger only takes that once it's lifted,
// and by then the press may have used the old value or removed the field. So a press does this
// first. No other input is heard while it waits.
pub fn leave_field() {
  Window.focus(app_id)

  // The focus moves at the first draw, and the field's text has been taken by the second.
  await next_draw()
  await next_draw()
}

// The same, for a control that should otherwise leave the focus alone.
pub fn leave_any_field() {
  if is_in_field() { await leave_field() }
}

// Going down on a button would take the field's text, and that could move the button before it's
// clicked. This leaves the focus where it is until then.
pub fn stay_in_field(event: PointerEvent) {
  if is_in_field() { event.prevent_default() }
}

fn is_in_field() -> Bool { not Window.find("input:not([type]):focus", "").is_empty() }
