import test_tabs { css, wait }
import ../state/keys
import ./helpers {
  click_square, clock, first_visit, hint, lit_squares, open_with, point_at, saved, track,
}

with test_tabs

test "an experiment can be built with the keyboard" {
  tab = open_with("")
  tab.press_in("Blue dye", "enter")
  for key in ["down", "down", "right", "enter"] { tab.press(key) }
  expect lit_squares(tab) == "B2"

  for key in ["right", "w", "down", "down", "backspace", "shift+right", "n", "up"] {
    tab.press(key)
  }

  expect track(tab, "Ada") == "dispense right wait down split"
  expect track(tab, "Bo") == "- - - - split up" and lit_squares(tab) == "D2 B3"

  tab.press("ctrl+z")
  expect lit_squares(tab) == "B3 D3"
  tab.press("ctrl+shift+z")
  expect track(tab, "Bo") == "- - - - split up"
}

test "keys move the playhead, and Space plays after a click on the plate" {
  tab = first_visit()
  for key in ["end", ",", ",", "."] { tab.press(key) }
  expect clock(tab) == "Step 11 of 12"
  tab.press("home")
  tab.click("Mixtures")
  click_square(tab, "A9")
  tab.press("space")
  wait(200ms)
  expect tab.is_visible("Pause")
  tab.press("p")
  expect clock(tab) == "Step 1 of 12" and tab.is_visible("Play")
}

test "a field, the slider and the tabs keep their own keys" {
  tab = open_with("Ada starts B2 blue 1\nAda goes RR")
  tab.click("Select Ada")
  for key in ["w", "left", "backspace"] { tab.press_in("Title", key) }
  tab.press_in("Step", "left")
  tab.press_in("Warnings", "right")
  expect track(tab, "Ada") == "dispense right right" and clock(tab) == "Step 1 of 2"
}

test "Escape abandons a drag, then the reagent in hand, and then the selection" {
  tab = open_with("Ada starts B2 blue 1")
  point_at(tab, "B2")
  tab.pointer_down()
  point_at(tab, "E2")
  tab.press("escape")
  point_at(tab, "F2")
  tab.pointer_up()
  expect track(tab, "Ada") == "dispense"

  tab.click("Water")
  tab.press("escape")
  expect tab.attribute("Water", "aria-pressed") == "false" and tab.count(css(".inspector")) == 1
  tab.press("escape")
  expect tab.count(css(".inspector")) == 0
}

test "an Undo in the middle of a drag doesn't draw from the wrong square" {
  tab = open_with("Ada starts B2 blue 1")
  click_square(tab, "B2")
  click_square(tab, "D2")
  point_at(tab, "D2")
  tab.pointer_down()
  point_at(tab, "D5")
  tab.press("ctrl+z")
  tab.pointer_up()
  expect track(tab, "Ada") == "dispense"
}

test "the help opens by its key, and keeps the keys from the plate" {
  tab = open_with("Ada starts B2 blue 1")
  tab.click("Select Ada")
  tab.press("?")
  expect tab.is_visible("Near misses")
  tab.press("w")
  tab.click("Close")
  expect not tab.is_visible("Near misses") and track(tab, "Ada") == "dispense"
}

test "a key doesn't split by the start of a share that's refused" {
  tab = open_with("Ada starts B2 blue 2")
  tab.click("Select Ada")
  tab.type("Split off", "1/2000")
  tab.press("tab")
  tab.press("shift+right")
  expect track(tab, "Ada") == "dispense"
}

test "a key splits just as the button does, whatever is in the field" {
  tab = open_with("Ada starts B2 blue 2")
  tab.click("Select Ada")
  for typed in ["1/3", "", "2/7x", "999/1000", "1/1001", "3/2", "1/", "0.5", " 2 / 5 "] {
    tab.type("Split off", typed)
    is_allowed = not tab.is_disabled("Split right")
    if is_allowed { tab.click("Split right") }
    by_button = saved(tab)
    if is_allowed { tab.press("ctrl+z") }

    tab.press_in("Wait", "shift+right")
    expect saved(tab) == by_button
    tab.press("ctrl+z")
  }
}

test "after aiming one reagent, Tab and Enter pick up the next" {
  tab = open_with("")
  tab.press_in("Blue dye", "enter")
  for key in ["down", "tab", "enter"] { tab.press(key) }
  expect lit_squares(tab) == "" and tab.attribute("Yellow dye", "aria-pressed") == "true"
}

test "Backspace in an open menu deletes no step" {
  tab = open_with("Ada starts B2 blue 2\nAda goes D\nBo starts H2 red 1")
  tab.click("Select Ada")
  tab.press_in("Merge into", "enter")
  tab.press("backspace")
  expect track(tab, "Ada") == "dispense down"
}

test "a square that the arrows aimed at isn't offered as a route afterward" {
  tab = open_with("Ada starts B2 blue 2")
  tab.click("Select Ada")
  tab.press_in("Blue dye", "enter")
  for key in ["down", each("escape", "w")] { tab.press(key) }
  expect hint(tab) == "Click a square to send Ada there, or drag to draw the route yourself."
}

test "no shortcut edits the experiment or moves the playhead from inside a menu" {
  tab = open_with("Ada starts B2 blue 2\nAda goes D\nBo starts H2 red 1")
  tab.click("Select Ada")
  before = (saved(tab), clock(tab))
  tab.press_in(each("Merge into", "Examples"), "enter")
  for command in keys.all {
    if command.keys is "enter" | "escape" { continue }
    tab.press(command.keys.replace("mod", "ctrl"))
    expect (saved(tab), clock(tab)) == before
  }
}

test "Enter places nothing once the focus has moved on, whatever is in hand and however it's aimed" {
  tab = open_with("Ada starts B2 blue 2")
  tab.click("Select Ada")
  tab.press_in(each("Red dye", "Move start"), "enter")
  if each(true, false) { tab.press("down") } else { point_at(tab, "F6") }
  for key in ["tab", "shift+tab", "enter"] { tab.press(key) }
  expect lit_squares(tab) == "B2" and tab.count(css(".tools [aria-pressed=true]")) == 0
}

test "whatever has a tip can take the focus" {
  tab = first_visit()
  tab.click("Select Ada")
  for part in ["Warnings 3", "Mixtures", "Electrodes"] {
    tab.click(part)
    expect tab.count(css("[data-tip]")) > 0
    expect tab.count(css("[data-tip]:not(button, [tabindex='0'])")) == 0
  }
}

test "the shortcuts work again once a menu has closed" {
  tab = open_with("Ada starts B2 blue 2\nBo starts D2 red 1")
  tab.click("Select Ada")
  tab.press_in("Merge into", "enter")
  (closing, expected) = each(("escape", "Step 1 of 1"), ("enter", "Step 2 of 2"))
  for key in [closing, "w"] { tab.press(key) }
  expect clock(tab) == expected
}
