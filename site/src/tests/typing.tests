// Text that's been typed, in a field that still has the focus.
import test_tabs { BoundingBox, BrowserTab, becomes_true, css, role, wait }
import ./helpers { clock, enter, first_visit, open_with, point_at, save, saved, scrub, tap_square }

with test_tabs

test "a tap dispenses the volume that has just been typed" {
  tab = open_with("")
  tab.click("Water")
  tab.type("Volume to dispense", "9")
  tap_square(tab, "H2")
  expect tab.texts(css(".whereabouts")) == ["9 µL on H2"]
}

test "notes that are still being typed are kept when a droplet is tapped" {
  tab = open_with("Ada starts B2 blue 2")
  tab.type(css("textarea"), "Trial run")
  tap_square(tab, "B2")
  tab.press("escape")
  expect tab.value(css("textarea")) == "Trial run"
}

// What's saved, and the volume on the shelf, after typing in a field and then pressing somewhere.
fn kept_after(field: Str, typed: Str, press: fn(BrowserTab)) -> (Text?, Text) {
  tab = open_with("Ada starts C2 blue 2\nAda splits R 1/2 Bo")
  tab.click("Go to the end")
  if field != css("textarea") { tab.click("Select Ada") }
  tab.type(field, typed)
  press(tab)
  tab.click("Water")
  kept = (saved(tab), tab.value("Volume to dispense"))
  tab.close()
  kept
}

test "a finger on the plate or the tracks keeps any field's text, just as Tab does" {
  set_time_limit(120s)
  (field, typed) = each(
    (css("textarea"), "Trial run"),
    (Text("Title"), "Lab 4"),
    (Text("Volume to dispense"), "9"),
    (Text("Starting volume"), "9"),
    (Text("Starting volume"), "150"),
    (Text("Bo's share of this split"), "2/7"),
  )
  expected = kept_after(field, typed, tab => tab.press("tab"))
  expect kept_after(field, typed, tab => tap_square(tab, "D2")) == expected
  expect kept_after(field, typed, tap_second_lane) == expected
}

fn tap_second_lane(tab: BrowserTab) {
  tab.finger_down(css(".lanes"), 78.0, 39.0)
  tab.finger_up()
}

const split_and_go = "Ada starts C2 blue 2\nAda splits R 1/2 Bo\nAda goes DDD"

test "a finger on the ruler or the slider takes the share that's been typed" {
  tab = open_with(split_and_go)
  tab.click("Select Ada")
  scrub(tab, 1)
  tab.type("Bo's share of this split", "2/7")
  (scrubber, x) =
    each((role(:img, "Ruler"), 182.0), (Text("Step"), 0.75 * tab.bounding_box("Step").width))
  tab.finger_down(scrubber, x, 8.0)
  tab.finger_up()
  expect clock(tab) == "Step 3 of 4" and tab.texts(css(".whereabouts")) == ["10/7 µL on B4"]
  tab.click("Select Bo")
  expect tab.texts(css(".whereabouts")) == ["4/7 µL on D2"]
}

test "a finger that has taken a share goes on scrubbing" {
  tab = open_with(split_and_go)
  tab.click("Select Ada")
  scrub(tab, 1)
  tab.type("Bo's share of this split", "2/7")
  scrubber = each(role(:img, "Ruler"), Text("Step"))
  tab.finger_down(scrubber, 78.0, 8.0)
  for x in [120.0, 170.0, 225.0] { tab.finger_move(scrubber, x, 8.0) }
  tab.finger_up()
  expect clock(tab) == "Step 4 of 4" and tab.texts(css(".whereabouts")) == ["10/7 µL on B5"]
}

test "Step forward still steps when the typed share is refused" {
  tab = open_with(split_and_go)
  tab.click("Select Ada")
  scrub(tab, 1)
  tab.type("Bo's share of this split", "1/1001")
  tab.click("Step forward")
  expect tab.is_visible("Write a fraction below 1, such as 1/3, with at most 1000 underneath.")
  expect clock(tab) == "Step 2 of 4" and tab.texts(css(".whereabouts")) == ["1 µL on B3"]
}

test "the reason for refusing a share shows for five seconds, and that for a number for four" {
  tab = open_with(split_and_go)
  tab.click("Select Ada")
  scrub(tab, 1)
  (field, duration) =
    each(("Bo's share of this split", 5s), ("Starting volume", 4s), ("Comes on at step", 4s))
  enter(tab, field, "9/7")
  wait(duration - 400ms)
  expect tab.count(css(".toast")) == 1
  wait(900ms)
  expect tab.count(css(".toast")) == 0
}

// The share's field goes as soon as the playhead or the selection changes. A share that's refused
// shows that it was heard, whatever the control goes on to do.
test "a finger on any control of the page never loses what's been typed" {
  set_time_limit(240s)
  field = "Bo's share of this split"
  tab = open_with(split_and_go)
  tab.set_reduced_motion(true)
  plan = saved(tab)
  begin_typing(tab, field)
  var losers = List<BoundingBox>()
  for box in tab.bounding_boxes(css(":is(button, input, select, svg[role=img]):not([type=file])")) {
    tab.finger_down(css(".app"), box.x + box.width * 0.6, box.y + box.height / 2.0)
    tab.finger_up()
    is_still_typing = tab.count(field) == 1 and tab.is_focused(field) and tab.value(field) == "9/7"
    if not is_still_typing and not tab.has_text(css("body"), "Write a fraction") {
      losers.push(box)
    }

    save(tab, plan)
    tab.reload()
    begin_typing(tab, field)
  }

  expect losers == []
}

fn begin_typing(tab: BrowserTab, field: Str) {
  tab.click("Select Ada")
  tab.type("Step", "1")
  tab.type(field, "9/7")
}

test "playback doesn't take a share's field from under the typing" {
  tab = open_with(split_and_go)
  tab.click("Select Ada")
  scrub(tab, 0)
  tab.click("Play")
  expect becomes_true(1s, () => clock(tab) == "Step 1 of 4")
  tab.type("Bo's share of this split", "2/7")
  wait(2s)
  tab.press("enter")
  expect tab.texts(css(".whereabouts")) == ["10/7 µL on B2"]
}

test "leaving a field doesn't scroll a phone's page from under the finger" {
  tab = open_with("Ada starts B8 blue 2")
  tab.resize(390, 600)
  tab.type("Volume to dispense", "9")

  // The field is below the plate, and pointing scrolls back to that.
  point_at(tab, "B8")
  before = tab.bounding_box(css(".header")).y
  tap_square(tab, "B8")
  expect before < 0.0 and tab.bounding_box(css(".header")).y == before
  expect tab.texts(css(".whereabouts")) == ["2 µL on B8"]
}

test "notes that are still being typed are there after a reload" {
  tab = open_with("")
  tab.type(css("textarea"), "Trial run")
  tab.reload()
  expect tab.value(css("textarea")) == "Trial run"
}

test "the title and the notes are saved at every key, and one Undo takes back a visit's typing" {
  (tab, other_tab) = (first_visit(), first_visit())
  field = each(css(".title"), css("textarea"))
  original = tab.value(field)
  for visit in ["First", "Second"] {
    tab.type(field, visit)
    for key in ["space", "x", "backspace", "g", "o"] {
      tab.press(key)
      expect other_tab.value(field).trim() == tab.value(field).trim()
    }

    tab.press("tab")
    expect other_tab.value(field) == "{visit} go"
  }

  tab.click(role(:button, "Undo"))
  expect tab.value(field) == "First go"
  tab.click(role(:button, "Undo"))
  expect tab.value(field) == original and tab.is_disabled(role(:button, "Undo"))
}

test "a title that's rubbed out a letter at a time comes back whole" {
  tab = first_visit()
  tab.type("Title", "Lab")
  for _ in 0..3 { tab.press("backspace") }
  expect tab.value("Title") == ""
  tab.press("tab")
  expect tab.value("Title") == "Color wheel" and tab.is_disabled(role(:button, "Undo"))
}
