// A press takes the text that's being typed, and then acts on what was shown. A field hands over
// its text on Enter, or when it loses the focus. This is what a new control needs for that:
//
// - A text field has no `type`, and calls one of the `read_` functions here in `on.change`.
// - An ordinary button needs nothing, since the field loses the focus before the click.
// - A button that acts at the playhead is a `PlayheadButton`, from views/parts.
// - A button that the text could move or replace, such as a warning's, has `put_off_taking` in
//   `on.mousedown`. Its click notes what was shown, awaits `take_text`, and then acts.
// - A control that acts as the pointer goes down, such as the ruler, first awaits `take_text`. If
//   the keys should then act on the page, as after a press on the plate, it awaits
//   `take_text_and_focus`.
import ../rules/ledger { Share, Volume, max_denominator, max_volume }
import ../rules/plan { Due, max_due }
import ../rules/typed { whole_number }
import ./focus
import ./refusals { refuse }

pub const share_advice: Text =
  "Write a fraction below 1, such as 1/3, with at most {max_denominator} underneath."

// Whether what was last typed has been entered by a key. If not, it's a press that takes it.
pub var is_entered_by_key = false

pub fn hear_input() { @is_entered_by_key = false }

pub fn hear_key(key: Str) { @is_entered_by_key = key is "Enter" | "Tab" }

// A finger only takes the focus once it's lifted, and by then the press may have used the old value
// or removed the field. This takes the text now. If no field is in use, it leaves the focus alone.
pub fn take_text() {
  if focus.is_in_text_field() { await take_text_and_focus() }
}

// This also takes the focus from any other control. No other input is heard while it waits.
pub fn take_text_and_focus() {
  Window.focus(focus.app_id)

  // The focus moves at the first draw, and the field's text has been taken by the second.
  await next_draw()
  await next_draw()
}

// Going down on a button would take the text, and that could move the button before it's clicked.
// This leaves the focus in the field until then.
pub fn put_off_taking(event: PointerEvent) {
  if focus.is_in_text_field() { event.prevent_default() }
}

// If the text isn't what its field takes, each of these says what's allowed and returns none.
pub fn read_volume(typed: Str) -> Volume? {
  if whole_number(typed) is some(number) and Volume.of(number) is some(volume) { return volume }
  refuse("Use a whole number from 1 to {max_volume}.")
  none
}

pub fn read_due(typed: Str) -> Due? {
  if whole_number(typed) is some(number) and Due.of(number) is some(due) { return due }
  refuse("Use a whole number from 0 to {max_due}.")
  none
}

pub fn read_share(typed: Str) -> Share? {
  if Share.parse(typed) is some(share) { return share }
  refuse(share_advice, duration: 5s)
  none
}
