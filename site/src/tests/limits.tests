import json
import test_tabs { css, wait }
import ../rules/droplet { name_of }
import ../rules/grid { Plate, column_letter }
import ../rules/plan { Plan }
import ../rules/run { Run }
import ../rules/script { steps_from }
import ./helpers { click_square, clock, enter, first_visit, open_saved, open_with, point_at }

with test_tabs

const largest_plate = Plate { columns: 26, rows: 16 }

// Six droplets cross the plate and come back, while eleven cross their paths. That's 600 steps.
fn gridlock() -> Text {
  var lines = List<Text>()
  for at in 0..6 {
    lines.push("{name_of(at)} starts A{3 + 2 * at} blue 1")
    lines.push("{name_of(at)} goes {"R".repeat(25)}{"L".repeat(25)}")
  }

  for at in 0..11 {
    name = name_of(6 + at)
    lines.push("{name} starts {column_letter(2 + 2 * at)}1 blue 2")
    lines.push("{name} goes {"D".repeat(15)}{"U".repeat(if at < 7 { 15 } else { 0 })}")
  }

  lines.push("Ada goes {".".repeat(13)}")
  lines.join("\n")
}

test "the largest experiment is untangled, and takes no more steps" {
  set_time_limit(120s)
  tab = open_with(gridlock(), plate: largest_plate)
  expect tab.count(css(".warning-row")) == 17
  tab.click("Insert waits")
  expect tab.count(css(".warning-row")) == 0

  tab.click("Select Bo")
  wait(1s)
  point_at(tab, "Z16")
  before = clock(tab)
  tab.click("Wait")
  expect tab.has_text(css(".toast"), "An experiment can have at most 600 moves and other actions.")
  expect clock(tab) == before

  tab.click("Delete step")
  tab.click("Play")
  wait(1s)
}

test "there's no twenty-seventh droplet" {
  lines = List.filled_by(26, at => "{name_of(at)} starts {column_letter(at)}{1 + at % 2 * 2} red 1")
  tab = open_with(lines.join("\n"), plate: largest_plate)
  tab.click("Water")
  click_square(tab, "C9")
  expect tab.has_text(css(".toast"), "An experiment can have at most 26 droplets.")
}

// Dyes and washes come on too close together, and the last is due at step 600. That's 598 actions.
fn long_queue() -> Text {
  lines = List.filled_by(26, at => {
    (name, reagent) = (name_of(at), ["red", "wash", "blue", "wash"][at % 4])
    due = if at < 13 { 2 * at } else { 550 + 2 * at }
    "{name} starts A1 {reagent} 1 at {due}\n{name} goes {"R".repeat(21)}\n{name} drains"
  })

  lines.join("\n")
}

test "the longest queue is spaced out, and its drained droplets still count toward the limit" {
  set_time_limit(120s)
  tab = open_with(long_queue(), plate: largest_plate)
  tab.set_reduced_motion(true)
  expect tab.count(css(".warning-row")) == 24
  tab.click("Insert waits")
  expect tab.count(css(".warning-row")) == 0

  tab.click("Go to the end")
  tab.click("Mixtures")
  expect clock(tab) == "Step 634 of 634" and tab.count(css(".mixture")) == 26
  expect tab.texts(css(".totals td"))[8..] == ["Wash", "13 µL", "0 µL", "13 µL"]

  tab.click("Water")
  click_square(tab, "C9")
  expect tab.has_text(css(".toast"), "An experiment can have at most 26 droplets.")
}

// Each droplet zigzags along the same route, and the dyes' trails are stepped on at every other
// tick. That's 598 actions, and about as many warnings as there can be.
fn procession() -> Text {
  lines = List.filled_by(26, at => {
    (name, reagent) = (name_of(at), ["red", "blue", "green", "yellow", "violet", "clear"][at % 6])
    "{name} starts A1 {reagent} 1 at {20 * at}\n{name} goes {"R.".repeat(10)}R\n{name} drains"
  })

  lines.join("\n")
}

test "thousands of dismissals are carried through an edit and the switch" {
  set_time_limit(120s)
  run = Run(Plan { plate: largest_plate, steps: steps_from(procession()) })
  plan = Plan { ..run.plan, dismissed: Set.of(run.warnings()[1..]) }
  tab = open_saved(json.encode(plan))
  tab.set_reduced_motion(true)
  tab.click("Select Ada")
  enter(tab, "Comes on at step", "1")
  tab.click("Insert waits")
  expect run.warnings().size > 3000
  expect tab.texts(css("summary")) == ["Dismissed {run.warnings().size - 1}"]
}

test "clicking and typing at random never breaks the page" {
  set_time_limit(120s)
  tab = first_visit()
  tab.click("Select Ada")
  tab.run_random_steps(120)
}
