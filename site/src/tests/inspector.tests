import test_tabs { BrowserTab, css, role }
import ./helpers {
  click_square, clock, first_visit, lit_squares, open_with, scrub, square_at, track, warnings,
}

with test_tabs

const walk = "Ada starts B3 blue 3\nAda goes RR"

fn whereabouts(tab: BrowserTab) -> Text { tab.texts(css(".whereabouts"))[0] }

test "a split gives the new droplet its share, which can be changed afterward" {
  tab = open_with(walk)
  tab.click("Select Ada")
  tab.type("Split off", "1/4")
  tab.click("Split down")
  expect lit_squares(tab) == "D2 D4" and whereabouts(tab) == "9/4 µL on D2"

  tab.click("Select Bo")
  expect whereabouts(tab) == "3/4 µL on D4"
  tab.type("Bo's share of this split", "2/3")
  tab.press("enter")
  expect whereabouts(tab) == "2 µL on D4"

  tab.type("Bo's share of this split", "3/2")
  tab.press("enter")
  expect tab.value("Bo's share of this split") == "2/3" and whereabouts(tab) == "2 µL on D4"
}

test "nothing is split by a half-typed share, or off the edge of the plate" {
  tab = open_with("Ada starts A3 blue 3")
  tab.click("Select Ada")
  tab.type("Split off", "1/")
  expect tab.is_disabled("Split up") and tab.has_text(role(:alert), "Write a fraction below 1")
  tab.type("Split off", "1/2")
  tab.click("Split right")
  expect tab.has_text(css(".toast"), "Ada needs a square on each side to split that way.")
  expect track(tab, "Ada") == "dispense"
}

test "waits go in at the playhead, and come out again" {
  tab = open_with(walk)
  tab.click("Select Ada")
  scrub(tab, 1)
  tab.click("Wait")
  tab.click("Wait")
  expect track(tab, "Ada") == "dispense right wait wait right" and clock(tab) == "Step 3 of 4"

  for _ in 0..3 { tab.click("Delete step") }
  expect track(tab, "Ada") == "dispense right right"
  expect tab.has_text(css(".toast"), "Later steps depend on this one.")
  tab.click("End track here")
  expect track(tab, "Ada") == "dispense right" and tab.is_disabled("End track here")
}

test "a droplet that has merged into another can take no more steps" {
  tab = open_with("{walk}\nBo starts D7 red 1")
  tab.click("Select Bo")
  tab.click("Merge into")
  tab.click(role(:menuitem, "Ada"))
  expect whereabouts(tab) == "4 µL on D4" and tab.is_disabled("Merge into")

  tab.click("Select Bo")
  tab.click("Step forward")
  expect whereabouts(tab) == "isn't on the plate now"
  expect tab.is_disabled("Wait") and tab.is_disabled("Split up") and tab.is_disabled("Merge into")
  tab.click("Delete step")
  expect lit_squares(tab) == "D3 D5"
}

test "a dose can be changed, and a droplet removed" {
  tab = open_with(walk)
  tab.click("Select Ada")
  tab.type("Starting volume", "8")
  tab.press("enter")
  tab.type("Starting reagent", "Green dye")
  expect tab.texts(css(".recipe li > :not(.swatch)")) == ["Green dye", "1", "8 µL"]

  tab.click("Remove Ada")
  expect lit_squares(tab) == "" and tab.count(css(".inspector")) == 0
}

test "the first example is cleared of warnings as its notes suggest" {
  tab = first_visit()
  tab.click("Insert waits")
  tab.click("Select Hal")
  tab.click("Move start")
  click_square(tab, "K5")
  expect tab.is_visible("No droplets come too close, and none crosses another's residue.")
  expect lit_squares(tab) == "H1 B5 K5 O5 H6"
}

test "notes that are still being typed are kept when a droplet is pressed" {
  tab = open_with(walk)
  tab.type(css("textarea"), "Trial run")
  click_square(tab, "B3")
  tab.reload()
  expect tab.value(css("textarea")) == "Trial run"
}

test "a droplet whose start is moved beyond its partner goes round it to their merge" {
  tab = open_with("Ada starts D5 blue 2\nBo starts F5 yellow 2\nAda absorbs Bo")
  tab.click("Select Ada")
  tab.click("Move start")
  click_square(tab, "J5")
  expect track(tab, "Ada") == "dispense up up left left left left left left down down merge"
  scrub(tab, 11)
  expect lit_squares(tab) == "E5" and tab.count(css(".warning-row")) == 0
}

test "a merge goes round to a clean side while waits are inserted elsewhere" {
  tab = open_with("""
    Ada starts H5 blue 2
    Ada splits R 1/2 Bo
    Cy starts I1 clear 2
    Cy goes DD
    Bo absorbs Cy
    Dot starts A9 green 2
    Dot goes RRR
    Eli starts C9 green 2
    Eli goes RRR
    """)
  tab.click("Insert waits")
  expect tab.is_visible("1 wait inserted, to resolve 1 near miss.")

  tab.click("Select Bo")
  tab.click("Merge into")
  tab.click(role(:menuitem, "Ada"))
  expect clock(tab) == "Step 7 of 7" and whereabouts(tab) == "4 µL on G4" and warnings(tab) == []
  expect [4, 5, 6].map(tick => square_at(tab, "Bo", tick)) == ["I3", "H3", "G3"]
}
