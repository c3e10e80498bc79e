// Droplets that leave the plate.
import test_tabs { BrowserTab, css, role }
import ./helpers {
  click_square, clock, csv_line, drag_over, enter, expect_refused, lit_squares, mixture_of,
  open_with, scrub, track, warnings,
}

with test_tabs

const spent = "Ada starts N5 blue 2\nAda goes RR\nAda drains"

fn totals(tab: BrowserTab) -> Text { tab.texts(css(".totals td")).join(" | ") }

test "a drained droplet is listed with its step and its contents, and counts in the totals" {
  tab = open_with("""
    Ada starts A5 red 1
    Bo starts A3 clear 2 at 2
    Ada absorbs Bo
    Ada splits U 1/3 Cy
    """)
  tab.click("Select Cy")
  tab.click("Drain")
  expect clock(tab) == "Step 5 of 5" and warnings(tab) == []

  tab.click("Mixtures")
  expect mixture_of(tab, "Cy")
    == "Cy | drained at step 5 | 1 µL | Water | 2/3 | 2/3 µL | Red dye | 1/3 | 1/3 µL"
  expect totals(tab) == "Water | 2 µL | 4/3 µL | 2/3 µL | Red dye | 1 µL | 2/3 µL | 1/3 µL"

  scrub(tab, 4)
  expect mixture_of(tab, "Cy").starts_with("Cy | on A3 |")
  scrub(tab, 1)
  expect tab.count(css(".mixture")) == 1
  expect totals(tab) == "Water | 0 µL | 0 µL | 0 µL | Red dye | 1 µL | 1 µL | 0 µL"
  expect csv_line(tab, 5) == "5,A5,,A3"
}

test "Drain takes a droplet to the edge and off it, and can be deleted" {
  tab = open_with("Ada starts N5 blue 2")
  tab.click("Select Ada")
  tab.click("Drain")
  scrub(tab, 3)
  expect track(tab, "Ada") == "dispense right right drain" and tab.is_disabled("Drain")
  expect lit_squares(tab) == "" and tab.count(css(".droplet")) == 0

  tab.click("Delete step")
  expect track(tab, "Ada") == "dispense right right" and lit_squares(tab) == "P5"
}

test "coming on beside a drain is too close, until it's a step later" {
  tab = open_with("{spent}\nBo starts P4 red 2 at 3")
  expect warnings(tab) == ["Bo brushes Ada's tail: Step 3, at P4"]
  tab.click("Insert waits")
  expect warnings(tab) == [] and track(tab, "Bo") == "- - - inserted dispense"

  tab.click("Insert waits")
  tab.click("Select Bo")
  enter(tab, "Comes on at step", "4")
  expect warnings(tab) == []
}

test "a droplet finds its way back to its drain, and can't be merged with" {
  tab = open_with("{spent}\nBo starts A1 red 2")
  reason = "Ada's track already ends in a drain."
  expect_refused(tab, reason, () => drag_over(tab, "A1 N5"))
  click_square(tab, "N5")
  click_square(tab, "P3")
  expect track(tab, "Ada").ends_with("down down drain")
}

test "the plate can't grow away from a drain or a late start" {
  (script, reason) = each(
    ("{spent}\nBo starts P4 red 2 at 4", "Ada can only drain from an edge square."),
    ("Bo starts P4 red 2 at 4", "After step 0, Bo can only come on at an edge square."),
  )
  tab = open_with(script)
  tab.click("Plate and reagents")
  tab.type("Columns", "20")
  expect_refused(tab, reason, () => tab.click("Save"))

  tab.type("Columns", "16")
  tab.type("Rows", "12")
  tab.click("Save")
  expect tab.count(css(".electrode")) == 16 * 12 and tab.count(role(:dialog)) == 0
}
