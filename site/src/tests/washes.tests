// Droplets of wash, and the residue that they clear.
import json
import test_tabs { css, role }
import ../rules/plan { Plan }
import ../rules/script { steps_from }
import ./helpers {
  choose_file, choose_last_download, click_square, drag_over, enter, expect_refused, first_visit,
  lit_squares, marked_squares, open_with, saved, scrub, square_under, track, warnings,
}

with test_tabs

const ada = "Ada starts A5 blue 2\nAda goes RRRRRRRRRRRRRRR\nAda drains"
const washed = "{ada}\nBo starts K1 wash 2 at 10\nBo goes DDDDDDDD\nBo drains"
const crossed = "{washed}\nCy starts K1 red 2 at 20\nCy goes DDDDDDDD"
const bo_advice = "Bo can't both be a wash and merge or split."

test "a wash is dispensed from the seventh bottle, and sent straight over a trail" {
  tab = open_with(ada)
  expect tab.texts(css(".bottles button")).size == 7
  enter(tab, "Step to dispense at", "10")
  tab.click(css(".bottles button", text: "Wash"))
  for square in ["K1", "K9"] { click_square(tab, square) }
  tab.click("Drain")
  expect saved(tab) == json.encode(Plan { steps: steps_from(washed) })
  expect track(tab, "Bo") == "{"- ".repeat(10)}dispense{" down".repeat(8)} drain"
  expect tab.count(css(".names .wash")) == 1
    and tab.count(css("[aria-label='Select Bo'] .wash")) == 1
}

test "the plate shows residue until it's washed, and a wash that comes too soon is no help" {
  tab = open_with(crossed)
  expect warnings(tab) == []
  scrub(tab, 13)
  expect marked_squares(tab, ".residue circle") == "A5 B5 C5 D5 E5 F5 G5 H5 I5 J5 K5 L5 M5"
  scrub(tab, 15)
  expect marked_squares(tab, ".residue circle") == "A5 B5 C5 D5 E5 F5 G5 H5 I5 J5 L5 M5 N5 O5"

  tab.click("Select Bo")
  enter(tab, "Comes on at step", "0")
  expect warnings(tab) == ["Cy crosses Ada's residue: Step 24, at K5"]
}

test "a suggested route crosses where it's been washed, and a dragged one is warned" {
  tab = open_with("{washed}\nCy starts M1 red 2 at 20")
  tab.click("Select Cy")
  click_square(tab, "M9")
  scrub(tab, 26)
  expect square_under(tab, "Cy") == "K5" and warnings(tab) == []

  tab.click("Undo")
  drag_over(tab, "M1 M9")
  expect warnings(tab) == ["Cy crosses Ada's residue: Step 24, at M5"]
}

test "late starts, drains and washes outlast a reload, and a download and Open" {
  tab = open_with("{washed}\nCy starts M1 red 2 at 20")
  tab.click("Select Cy")
  drag_over(tab, "M1 M9")
  before = (saved(tab), track(tab, "Bo"), warnings(tab))
  tab.reload()
  expect (saved(tab), track(tab, "Bo"), warnings(tab)) == before

  tab.click("Download")
  tab.click("New")
  choose_last_download(tab)
  expect (saved(tab), track(tab, "Bo"), warnings(tab)) == before
}

test "inserted waits hold back a wash, and the droplet that needs it" {
  tab = open_with("""
    Ada starts H5 blue 2
    Ada goes RRRRRRRR
    Ada drains
    Bo starts A5 wash 2
    Bo goes RRRRRRRRRRRRRRR
    Bo drains
    Cy starts K1 red 2 at 10
    Cy goes DDDDDDDD
    Dot starts D6 clear 2
    Dot goes ................DD
    """)
  expect warnings(tab) == ["Bo comes too close to Dot: Steps 2–4, at C5"]
  tab.click("Insert waits")
  scrub(tab, 26)
  expect warnings(tab) == [] and lit_squares(tab) == "K3 K5 D8"
}

test "a wash isn't split or merged" {
  tab = open_with(crossed)
  scrub(tab, 12)
  click_square(tab, "K3")
  splits = each(true, false)
  expect_refused(tab, bo_advice, () => if splits {
    tab.click("Split left")
  } else {
    drag_over(tab, "K3 M5")
  })
}

test "a droplet that merges can't be made a wash" {
  tab = open_with("Ada starts A5 red 1\nBo starts A3 clear 2 at 2\nAda absorbs Bo")
  tab.click("Select Bo")
  expect_refused(tab, bo_advice, () => tab.type("Starting reagent", "Wash"))
  expect tab.value("Starting reagent") == "clear"
}

fn file_of(script: Str) -> Text { json.encode(Plan { steps: steps_from(script) }) }

test "a file that breaks a rule of late starts, drains or washes is a bad file" {
  tab = first_visit()
  file = each(
    file_of("Ada starts C5 blue 2 at 3"),
    file_of("Ada starts A5 blue 2 at 600").replace("600", "601"),
    file_of("Ada starts C5 blue 2\nAda drains"),
    file_of("Ada starts C5 wash 2\nAda splits U 1/2 Bo"),
  )
  expect_refused(
    tab,
    "That file isn't an experiment that this page can run.",
    () => choose_file(tab, file.bytes),
  )
}

test "the fifth example uses all three, and the help explains them" {
  tab = first_visit()
  tab.click("Examples")
  tab.click(role(:menuitem, "Wash and drain"))
  expect track(tab, "Cy") == "{"- ".repeat(12)}dispense{" down".repeat(8)} drain"
  expect tab.count(css(".names .wash")) == 1 and warnings(tab) == []

  tab.click("Help")
  for topic in ["Coming on later", "Draining", "Washing"] { expect tab.is_visible(topic) }
}
