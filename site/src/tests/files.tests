import json
import test_tabs
import ../rules/examples { Example }
import ../rules/grid { Plate }
import ../rules/plan { Plan }
import ../rules/script { steps_from }
import ./helpers {
  choose_file, choose_last_download, clock, first_visit, lit_squares, open_saved, open_with, saved,
  scrub, track, warnings,
}

with test_tabs

test "an example replaces the experiment, and Undo brings that back" {
  tab = open_with("Ada starts B2 blue 1\nAda goes RR")
  scrub(tab, 2)
  tab.click("Examples")
  tab.click("Head on")
  tab.click("Replace")
  expect tab.value("Title") == "Head on"
    and clock(tab) == "Step 0 of 12"
    and lit_squares(tab) == "C5 N5"

  tab.click("Undo")
  expect lit_squares(tab) == "B2" and tab.is_disabled("Undo")
  tab.click("Redo")
  expect lit_squares(tab) == "C5 N5" and tab.is_disabled("Redo")
}

test "the experiment is still there after a reload, and a blank title is turned down" {
  tab = first_visit()
  tab.click("New")
  tab.type("Title", " Lab 4 ")
  tab.press("enter")
  tab.type("Title", " ")
  tab.press("enter")
  expect tab.value("Title") == "Lab 4"
  tab.reload()
  expect tab.value("Title") == "Lab 4" and clock(tab) == "Step 0 of 0" and tab.is_disabled("Play")
}

test "a download can be opened again" {
  tab = first_visit()
  tab.click("Download")
  expect tab.downloads()[0].name == "Color wheel.json"

  tab.click("New")
  choose_last_download(tab)
  expect tab.value("Title") == "Color wheel" and lit_squares(tab) == "H1 B5 O5 H6 P8"
}

// As the page wrote it before there were late starts, drains and washes.
const earlier_plan = `{"title":"Lab 2","notes":"","plate":{"columns":16,"rows":9},"reagent_names":["Water","Wash","Yellow dye","Red dye","Green dye","Violet dye"],"steps":[{"droplet":0,"action":{"dispense":{"square":{"column":2,"row":0},"reagent":"blue","volume":1}}},{"droplet":0,"action":{"move":"right"}},{"droplet":0,"action":{"move":"right"}},{"droplet":1,"action":{"dispense":{"square":{"column":0,"row":0},"reagent":"red","volume":1}}},{"droplet":1,"action":{"move":"right"}},{"droplet":1,"action":{"move":"right"}}],"inserts_waits":true}`

test "an experiment from before washes opens as it did, even with a dye that's named Wash" {
  tab = open_saved(earlier_plan)
  expect track(tab, "Bo") == "dispense inserted right right"
  expect warnings(tab) == ["Bo crosses Ada's residue: Step 3, at C1"]
}

fn impossible_plan() -> Text {
  json.encode(Plan { steps: steps_from("Ada starts A1 red 1\nAda goes U") })
}

test "a file that can't be run is refused" {
  tab = first_visit()
  choose_file(tab, each("", "\{}", impossible_plan()).bytes)
  expect tab.is_visible("That file isn't an experiment that this page can run.")
  expect tab.value("Title") == "Color wheel"
}

test "a saved experiment that can't be run gives way to the first example" {
  tab = open_saved(impossible_plan())
  expect tab.value("Title") == "Color wheel"
    and tab.is_visible("The saved experiment couldn't be read.")
}

test "a second tab follows the first, and can't undo its work" {
  (first, second) = (first_visit(), first_visit())
  second.type("Title", "Mine")
  second.press("enter")
  scrub(second, 9)
  first.click("New")
  first.click("Replace")
  expect clock(second) == "Step 0 of 0" and second.is_disabled("Undo")
}

test "work goes on if the browser can't save it" {
  tab = first_visit()
  tab.set_storage_full(true)
  tab.click("New")
  expect clock(tab) == "Step 0 of 0"
}

// Downloads the experiment, starts a new one and opens the download.
fn comes_back(plan: Plan) -> Bool {
  tab = open_saved(json.encode(plan))
  tab.click("Download")
  tab.click("New")
  choose_last_download(tab)
  saved(tab) == json.encode(plan)
}

test "a download can be opened again with a long log in its notes" {
  set_time_limit(120s)
  expect comes_back(Plan { notes: "1234567,89 ".repeat(95_000), steps: [] })
}

test "a download brings back all of an experiment, whatever its text takes in a file" {
  set_time_limit(120s)
  text = each("測", "\"\\", "🧪")
  expect comes_back(Plan {
    title: text,
    notes: "{text.repeat(20)} ".repeat(20_000),
    plate: Plate { columns: 26, rows: 16 },
    reagent_names: List.filled(6, Text(text)),
    steps: Example.dilution.plan().steps,
    inserts_waits: true,
  })
}
