// Droplets that come on after step 0.
import test_tabs { css }
import ./helpers {
  click_square, clock, csv_line, enter, expect_refused, hint, lit_squares, open_with, point_at,
  scrub, track, warnings,
}

with test_tabs

const leader = "Ada starts A5 blue 2\nAda goes RRRR"
const follower = "{leader}\nBo starts A5 blue 2 at 3"
const edge_advice = "After step 0, Bo can only come on at an edge square."

test "a droplet is dispensed at a later step, on a square that was used earlier" {
  tab = open_with(leader)
  expect tab.value("Step to dispense at") == "0"
  enter(tab, "Step to dispense at", "3")
  tab.click("Blue dye")
  expect hint(tab) == "Click an edge square to dispense 2 µL of Blue dye at step 3."
  scrub(tab, 1)
  point_at(tab, "A5")
  expect hint(tab) == "Dispense 2 µL of Blue dye on A5 at step 3."

  click_square(tab, "A5")
  expect clock(tab) == "Step 3 of 4" and lit_squares(tab) == "A5 D5" and warnings(tab) == []
  expect track(tab, "Bo") == "- - - dispense" and csv_line(tab, 3) == "3,A5 D5,A5 D5,C5"
  scrub(tab, 2)
  expect lit_squares(tab) == "C5" and tab.count(css(".droplet")) == 1
}

test "the droplet's panel changes the step, even while it isn't on the plate" {
  tab = open_with(follower)
  tab.click("Select Bo")
  scrub(tab, 0)
  enter(tab, "Comes on at step", "2")
  expect clock(tab) == "Step 2 of 4" and warnings(tab) == ["Bo brushes Ada's tail: Step 2, at A5"]

  tab.click("Undo")
  tab.type("Starting reagent", "Red dye")
  expect warnings(tab) == ["Bo crosses Ada's residue: Step 3, at A5"]
}

test "a start that's held back is named, and marked on the timeline" {
  tab = open_with(leader)
  tab.click("Insert waits")
  tab.click("Blue dye")
  enter(tab, "Step to dispense at", "1")
  expect clock(tab) == "Step 1 of 4"
  point_at(tab, "A5")
  expect hint(tab) == "Dispense 2 µL of Blue dye on A5 at step 3, held back from step 1."

  click_square(tab, "A5")
  expect clock(tab) == "Step 3 of 4" and track(tab, "Bo") == "- inserted inserted dispense"
  expect tab.is_visible("2 waits inserted, to resolve 1 near miss.")
}

test "a droplet can't be dispensed late off the edge" {
  tab = open_with(leader)
  enter(tab, "Step to dispense at", "3")
  tab.click("Blue dye")
  point_at(tab, "C5")
  expect hint(tab) == edge_advice
  expect_refused(tab, edge_advice, () => click_square(tab, "C5"))
}

test "a late start can be moved along the edge, but not off it" {
  tab = open_with(follower)
  tab.click("Select Bo")
  scrub(tab, 0)
  tab.click("Move start")
  expect clock(tab) == "Step 3 of 4"
  expect_refused(tab, edge_advice, () => click_square(tab, "B5"))
  click_square(tab, "A1")
  expect lit_squares(tab) == "A1 D5" and track(tab, "Bo") == "- - - dispense"
}

test "a droplet that starts off the edge can't be made late" {
  tab = open_with("{leader}\nBo starts H2 blue 2")
  tab.click("Select Bo")
  expect_refused(tab, edge_advice, () => enter(tab, "Comes on at step", "3"))
  expect tab.value("Comes on at step") == "0"
}

test "a step that's refused gives the range" {
  tab = open_with(follower)
  tab.click("Select Bo")
  (field, before) = each(("Step to dispense at", "0"), ("Comes on at step", "3"))
  typed = each("601", "-1", "1.5")
  expect_refused(tab, "Use a whole number from 0 to 600.", () => enter(tab, field, typed))
  expect tab.value(field) == before
}

test "the totals leave out what hasn't come on yet" {
  tab = open_with("Ada starts A1 blue 2 at 600")
  tab.click("Mixtures")
  expect tab.is_visible("No droplets are on the plate at this step.")
  expect tab.texts(css(".totals td")) == ["Blue dye", "0 µL", "0 µL", "0 µL"]
  tab.click("Go to the end")
  expect tab.texts(css(".totals td")) == ["Blue dye", "2 µL", "2 µL", "0 µL"]
}
