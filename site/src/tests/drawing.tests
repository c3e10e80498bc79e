import test_tabs { css, wait }
import ./helpers {
  click_square, clock, drag_over, hint, lit_squares, open_with, point_at, scrub, track,
}

with test_tabs

test "a student dispenses two droplets, sends one across, and drops it on the other" {
  tab = open_with("")
  expect hint(tab) == "Pick a reagent, and then click a square to dispense a droplet."
  tab.click("Yellow dye")
  click_square(tab, "H2")
  tab.type("Volume to dispense", "5")
  tab.click("Blue dye")
  click_square(tab, "B4")
  click_square(tab, "D4")
  expect track(tab, "Bo") == "dispense right right" and clock(tab) == "Step 2 of 2"

  drag_over(tab, "D4 H2")
  expect track(tab, "Ada") == "dispense hold hold hold hold hold hold merge"
  expect tab.attribute("Select Ada", "aria-pressed") == "true"
  tab.click("Mixtures")
  expect tab.texts(css(".mixture b")) == ["7 µL", "5/7", "2/7"]
}

test "a hover previews the route that a click then makes" {
  tab = open_with("Ada starts A1 blue 1")
  click_square(tab, "A1")
  expect tab.is_disabled("Undo") and tab.count(css(".preview")) == 0
  point_at(tab, "C1")
  expect hint(tab) == "Send Ada to C1, from step 0."
  expect tab.attribute(css(".preview"), "points") == "46,46 86,46 126,46"

  click_square(tab, "C1")
  scrub(tab, 1)
  expect tab.attribute(css(".route"), "points") == "86,46 126,46"
}

test "a drag draws its own route, and going back rubs some out" {
  tab = open_with("Ada starts B2 blue 1")
  drag_over(tab, "B2 B4 E4 C4")
  expect track(tab, "Ada") == "dispense down down right" and lit_squares(tab) == "C4"
  tab.click("Undo")
  expect track(tab, "Ada") == "dispense"
}

test "the head-on example is solved by the detour that its notes suggest" {
  tab = open_with("")
  tab.click("Examples")
  tab.click("Head on")
  drag_over(tab, "C5 C2 N2 N4")
  expect tab.count(css(".warning-row")) == 0 and lit_squares(tab) == "N4 C6"
}

test "a droplet can't be dispensed on another, and the reagent stays in hand" {
  tab = open_with("Ada starts B2 blue 1\nAda goes RR")
  scrub(tab, 2)
  tab.click("Red dye")
  expect clock(tab) == "Step 0 of 2"
  click_square(tab, "B2")
  expect tab.has_text(css(".toast"), "Another droplet already starts on B2.")
  expect hint(tab) == "Click a square to dispense 2 µL of Red dye."
  tab.click("Red dye")
  click_square(tab, "F6")
  expect lit_squares(tab) == "B2"
}

test "a volume that makes no sense isn't used" {
  tab = open_with("")
  tab.type("Volume to dispense", each("0", "lots"))
  tab.click("Water")
  expect hint(tab) == "Click a square to dispense 2 µL of Water."
}

test "a touch that's interrupted changes nothing, and the next one works" {
  tab = open_with("Ada starts A1 blue 1")
  tab.finger_down(css(".plate"), 46.0, 46.0)
  tab.finger_move(css(".plate"), 126.0, 46.0)
  expect hint(tab) == "Let go to give Ada 2 moves, from step 0."
  tab.cancel_touch()
  expect track(tab, "Ada") == "dispense"

  tab.finger_down(css(".plate"), 46.0, 86.0)
  tab.finger_up()
  expect track(tab, "Ada") == "dispense down"
}

test "dropping a droplet on one that's already due to merge is refused" {
  tab = open_with("Ada starts B2 blue 1\nBo starts D2 red 1\nAda absorbs Bo\nCy starts H2 red 1")
  drag_over(tab, each("H2 D2", "D2 H2"))
  expect tab.has_text(css(".toast"), "Bo's track already ends in a merge.")
    and tab.is_disabled("Undo")
}

test "a click during playback pauses it, and edits nothing" {
  tab = open_with("Ada starts B2 blue 1\nAda goes RRRRRR")
  tab.click("Select Ada")
  tab.click("Play")
  wait(600ms)
  click_square(tab, "H8")
  expect tab.is_visible("Play") and tab.is_disabled("Undo")
}

test "a click beside the squares deselects" {
  tab = open_with("Ada starts B2 blue 1")
  click_square(tab, "B2")
  expect tab.count(css(".inspector")) == 1
  tab.point_at(css(".plate"), 10.0, 100.0)
  tab.pointer_down()
  tab.pointer_up()
  expect tab.count(css(".inspector")) == 0 and tab.is_disabled("Undo")
}
