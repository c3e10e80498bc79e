// The keyboard's focus.

// The outermost element, which has the focus when no control does.
pub const app_id = "app"

pub fn is_in_menu() -> Bool { not Window.find("[role=menu]:focus-within", "").is_empty() }

// A field hands over its text when it loses the focus. A finger only takes that once it's lifted,
// and by then the press may have used the old value or removed the field. So a press does this
// first. No other input is heard while it waits.
pub fn leave_field() {
  Window.focus(app_id)
  await next_draw()
}
