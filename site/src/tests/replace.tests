// The question that New, Open and the examples ask before they replace work.
import json
import test_tabs { BrowserTab, css }
import ../rules/examples { Example }
import ../rules/plan { Plan }
import ../rules/script { steps_from }
import ../state/keys
import ./helpers {
  choose_file, choose_last_download, click_square, clock, first_visit, lit_squares, open_with,
  saved, scrub,
}

with test_tabs

const work = "Ada starts B2 blue 1\nAda goes RR"

type Way = new | example | file

fn question(tab: BrowserTab) -> Text? { tab.texts(css("dialog h2")).first() }

fn choose_example(tab: BrowserTab, title: Str) {
  tab.click("Examples")
  tab.click(title)
}

fn lab_plan() -> Plan {
  Plan { title: "Lab 4", steps: steps_from("Ada starts H8 red 3") }
}

// Returns the plan that it asks for.
fn ask_for(tab: BrowserTab, way: Way) -> Plan {
  match way {
    :new => {
      tab.click("New")
      Plan { steps: [] }
    }
    :example => {
      choose_example(tab, "Head on")
      Example.head_on.plan()
    }
    :file => {
      choose_file(tab, json.encode(lab_plan()).bytes)
      lab_plan()
    }
  }
}

test "work is only replaced once that's agreed, and Undo brings it back" {
  way = each(Way.new, :example, :file)
  tab = open_with(work)
  before = saved(tab)
  wanted = ask_for(tab, way)
  expect question(tab) == "Replace “Untitled experiment”?" and saved(tab) == before
  expect tab.texts(css("dialog button")) == ["Cancel", "Replace", "Download and replace"]

  (choice, files) = each(("Replace", 0), ("Download and replace", 1))
  tab.click(choice)
  expect question(tab) is none and saved(tab) == json.encode(wanted)
  expect tab.downloads().size == files
  tab.click("Undo")
  expect saved(tab) == before
}

test "cancelling changes nothing, and the question is asked again next time" {
  way = each(Way.new, :example, :file)
  tab = open_with(work)
  tab.click("Select Ada")
  scrub(tab, 1)
  before = (saved(tab), tab.screen())

  _ = ask_for(tab, way)
  if each(true, false) { tab.press("escape") } else { tab.click("Cancel") }
  expect (saved(tab), tab.screen()) == before and tab.downloads().is_empty()
  expect tab.is_disabled("Undo")

  _ = ask_for(tab, way)
  expect question(tab) is not none
}

test "no shortcut acts behind the question, and Enter cancels" {
  way = each(Way.new, :example, :file)
  tab = open_with(work)
  tab.click("Select Ada")
  tab.click("Wait")
  before = (saved(tab), clock(tab))
  _ = ask_for(tab, way)
  for command in keys.all {
    if command.keys is "enter" | "escape" { continue }
    tab.press(command.keys.replace("mod", "ctrl"))
    expect (saved(tab), clock(tab)) == before and tab.count(css("dialog")) == 1
  }

  tab.press("enter")
  expect question(tab) is none and saved(tab) == before.0
}

test "an example with a droplet added is asked about until it has been downloaded" {
  tab = first_visit()
  tab.click("Insert waits")
  choose_example(tab, "Head on")
  expect question(tab) is none and tab.value("Title") == "Head on"

  tab.click("Red dye")
  click_square(tab, "H1")
  tab.click("New")
  expect question(tab) == "Replace “Head on”?"
  tab.press("escape")
  tab.reload()
  expect lit_squares(tab) == "H1 C5 N5"

  tab.click("New")
  tab.click("Download and replace")
  expect lit_squares(tab) == "" and tab.downloads()[0].name == "Head on.json"
  choose_last_download(tab)
  expect question(tab) is none and lit_squares(tab) == "H1 C5 N5"
  tab.click("New")
  expect question(tab) is none and lit_squares(tab) == ""
}

test "notes are work, and so is an example's new title, but not a title alone" {
  tab = first_visit()
  (is_empty, field, asks) = each(
    (true, "Notes", true),
    (true, "Title", false),
    (false, "Notes", true),
    (false, "Title", true),
  )
  if is_empty { tab.click("New") }
  tab.type(field, "Mine")
  choose_example(tab, "Head on")
  expect (question(tab) is not none) == asks
}

test "what's been downloaded or opened is asked about only while it's changed" {
  tab = open_with(if each(true, false) { work } else { "" })
  if lit_squares(tab) == "" { _ = ask_for(tab, :file) } else { tab.click("Download") }
  tab.click("Insert waits")
  tab.click("New")
  tab.click("Cancel")

  tab.click("Undo")
  tab.click("New")
  expect question(tab) is none and lit_squares(tab) == ""
}

test "the electrodes' CSV is no copy of the experiment" {
  tab = open_with(work)
  tab.click("Electrodes")
  tab.click("Download as CSV")
  tab.click("New")
  expect tab.downloads().size == 1 and question(tab) is not none
}

test "a bad file is refused without the question" {
  tab = open_with(work)
  choose_file(tab, "\{}".bytes)
  expect tab.is_visible("That file isn't an experiment that this page can run.")
  expect question(tab) is none and lit_squares(tab) == "B2"
}

test "the question follows another tab's edit, and that's what is downloaded" {
  (first, second) = (open_with(work), first_visit())
  first.click("New")
  second.type("Title", "Theirs")
  expect question(first) == "Replace “Theirs”?"
  first.click("Download and replace")
  expect first.downloads()[0].name == "Theirs.json"
}
