// The step that the line under the plate names, against what the edit then does.
import random
import test_tabs { BrowserTab, css }
import ../rules/grid { Plate }
import ./helpers {
  click_square, first_visit, hint, open_with, point_at, saved, scrub, square_at, square_under,
  track,
}

with test_tabs

const crossing = "Ada starts E1 blue 2\nBo starts A5 blue 2\nBo goes RRRRRRRRRR"

// Selects the droplet that's on `from` at this tick, and points at `to`.
fn aim(tab: BrowserTab, tick: Int, from: Str, to: Str) {
  scrub(tab, tick)
  click_square(tab, from)
  point_at(tab, to)
}

test "an idle droplet sets off from where it became idle" {
  tab = open_with(crossing)
  aim(tab, 8, "E1", "E9")
  expect hint(tab) == "Send Ada to E9, from step 0."

  click_square(tab, "E9")
  expect square_at(tab, "Ada", 1) == "E2" and square_at(tab, "Ada", 8) == "E9"
  expect tab.texts(css(".warning-row strong")) == ["Bo comes too close to Ada"]
  expect tab.has_text(css(".when"), "Steps 3–5,")
}

test "a droplet that's on the move sets off from the playhead" {
  tab = open_with(crossing)
  aim(tab, 3, "D5", "D8")
  expect hint(tab) == "Send Bo to D8, from step 3."

  click_square(tab, "D8")
  expect square_at(tab, "Bo", 3) == "D5" and square_at(tab, "Bo", 4) == "D6"
}

test "a drag names the step too, and changes nothing until it's let go" {
  tab = open_with("Ada starts E1 blue 2\nAda goes DD\nBo starts A7 blue 2\nBo goes RRRRRRRRRR")
  untouched = saved(tab)
  scrub(tab, 8)
  point_at(tab, "E3")
  tab.pointer_down()
  for square in ["F3", "G3"] { point_at(tab, square) }
  expect hint(tab) == "Let go to give Ada 2 moves, from step 2."
  expect track(tab, "Ada") == "dispense down down" and tab.is_disabled("Undo")
  expect saved(tab) == untouched

  tab.pointer_up()
  expect square_at(tab, "Ada", 3) == "F3"
}

test "a droplet that's holding for a merge sets off from where it began to hold" {
  tab = open_with(
    "Ada starts C5 blue 2\nAda goes RR\nBo starts P5 blue 2\nBo goes LLLLLLLLL\nAda absorbs Bo"
  )
  aim(tab, 6, "E5", "E7")
  expect hint(tab) == "Send Ada to E7, from step 2."

  click_square(tab, "E7")
  expect square_at(tab, "Ada", 4) == "E7"
  expect track(tab, "Ada") == "dispense right right down down up up hold hold hold merge"
}

test "the step counts the waits that an edit brings, and not those that it removes" {
  tab = open_with("Ada starts E3 blue 2\nBo starts C5 blue 2\nBo goes RRRRRRRR")
  tab.click("Insert waits")
  untouched = saved(tab)
  aim(tab, 8, "E3", "E9")
  expect hint(tab) == "Send Ada to E9, from step 4."
  expect track(tab, "Ada") == "dispense" and saved(tab) == untouched

  click_square(tab, "E9")
  expect track(tab, "Ada") == "dispense{" inserted".repeat(4)}{" down".repeat(6)}"
  expect square_at(tab, "Ada", 5) == "E4" and square_at(tab, "Ada", 10) == "E9"
  expect tab.count(css(".warning-row")) == 0

  aim(tab, 3, "E3", "E1")
  expect hint(tab) == "Send Ada to E1, from step 0."
  click_square(tab, "E1")
  expect track(tab, "Ada") == "dispense up up"
}

test "an idle droplet leaves a step later for each wait that it's given, as the help says" {
  tab = open_with(crossing)
  tab.click("Help")
  expect tab.has_text(css(".help"), "from its last action, even if the playhead is later.")
  expect tab.has_text(css(".help"), "To make it leave later, press Wait once for each step")
  tab.click("Close")

  aim(tab, 8, "E1", "E3")
  for _ in 0..2 { tab.press("w") }
  expect hint(tab) == "Send Ada to E3, from step 2."

  click_square(tab, "E3")
  expect track(tab, "Ada") == "dispense wait wait down down"
}

test "no step is named for moves that the experiment has no room for" {
  tab = open_with("Ada starts A1 blue 2\nBo starts A9 blue 2\nBo goes {".".repeat(597)}")
  click_square(tab, "A1")
  point_at(tab, "B1")
  expect hint(tab) == "Send Ada to B1, from step 0."
  point_at(tab, "C1")
  expect hint(tab) == "An experiment can have at most 600 moves and other actions."
}

const too_many = "An experiment can have at most 600 moves and other actions."

test "no dispense is offered that the experiment has no room for" {
  tab = open_with("Ada starts A1 blue 2\nAda goes {".".repeat(599)}")
  tab.click("Red dye")
  point_at(tab, "K5")
  expect hint(tab) == too_many
}

test "the last action can be a dispense, and then no merge is offered" {
  tab = open_with("Ada starts A1 blue 2\nAda goes {".".repeat(598)}")
  tab.click("Red dye")
  point_at(tab, "K5")
  expect hint(tab) == "Dispense 2 µL of Red dye on K5."
  click_square(tab, "K5")
  expect square_under(tab, "Bo") == "K5"

  point_at(tab, "K5")
  tab.pointer_down()
  point_at(tab, "A1")
  expect hint(tab) == too_many
}

test "a new start is only offered if there's room for the way from it" {
  tab = open_with(
    "Ada starts A1 blue 2\nAda goes RR\nBo starts A9 blue 2\nBo goes {".".repeat(596)}"
  )
  click_square(tab, "A1")
  tab.click("Move start")
  point_at(tab, "C3")
  expect hint(tab) == "Start Ada on C3."
  point_at(tab, "C4")
  expect hint(tab) == too_many
}

// The ticks at which the timeline shows a droplet doing something that's in the plan.
fn action_ticks(tab: BrowserTab, name: Str) -> List<Int> {
  var ticks = List<Int>()
  for tick, mark in track(tab, name).words().list() {
    if mark is not "-" | "hold" | "inserted" { ticks.push(tick) }
  }

  ticks
}

test "whatever is clicked or dragged, the timeline then agrees with the step that was named" {
  set_time_limit(120s)
  (inserts_waits, drags) = (each(false, true), each(false, true))
  tab = first_visit()
  tab.set_reduced_motion(true)
  if inserts_waits { tab.click("Insert waits") }

  var rng = random.new(1), checked = 0
  squares = Plate {}.squares()
  for name in ["Ada", "Bo", "Cy", "Dot", "Eli", "Fay", "Gus", "Hal"] {
    before = action_ticks(tab, name)
    tick = before[rng.below(before.size)] + rng.below(4)
    scrub(tab, tick)
    if tab.count(css(".droplet[data-droplet={name}]")) == 0 { continue }

    untouched = saved(tab)
    point_at(tab, square_under(tab, name) else panic("the droplet is between squares"))
    tab.pointer_down()
    if not drags { tab.pointer_up() }
    point_at(tab, squares[rng.below(squares.size)].name())
    line = hint(tab)
    expect saved(tab) == untouched

    if not drags { tab.pointer_down() }
    tab.pointer_up()
    if line.contains(name) and line.cut_text("from step ") is (_, some(step)) {
      // The new moves come after whatever the droplet had done by the playhead.
      first_move = action_ticks(tab, name)[before.count(done => done <= tick)]
      expect step == "{first_move - 1}."
      checked += 1
    }
  }

  expect checked >= 4
}
