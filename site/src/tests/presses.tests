// What a button acts on, when the press itself changes the page.
import random
import test_tabs { BrowserTab, css, wait }
import ./helpers {
  bo_crossing, click_square, clock, counts, cy_crossing, dismissed, enter, mixture_of, open_with,
  save, saved, scrub, square_at, tap_square, track, two_crossings, warnings,
}

with test_tabs

type Pointer = mouse | finger

// The mouse goes down and up where the control was, whatever has moved in between.
fn press(tab: BrowserTab, pointer: Pointer, control: Str) {
  if pointer == :finger { return tab.tap(control) }
  tab.hover(control)
  tab.pointer_down()
  tab.pointer_up()
}

test "Dismiss takes the step that's been typed, and dismisses the warning that it was beside" {
  tab = open_with(two_crossings)
  tab.click("Select Bo")
  tab.type("Comes on at step", "30")
  press(tab, each(Pointer.mouse, :finger), "Dismiss {bo_crossing}")
  expect warnings(tab) == [cy_crossing]
    and dismissed(tab) == ["Bo crosses Ada's residue: Step 34, at D5"]

  tab.click("Undo")
  expect warnings(tab) == [cy_crossing, "Bo crosses Ada's residue: Step 34, at D5"]
}

test "nothing is dismissed if the typed step cures the warning" {
  tab = open_with(two_crossings)
  tab.click("Select Ada")
  tab.type("Comes on at step", "40")
  press(tab, each(Pointer.mouse, :finger), "Dismiss {bo_crossing}")
  expect counts(tab) == "Warnings 2"
  expect warnings(tab)
    == ["Ada crosses Bo's residue: Step 43, at D5", "Ada crosses Cy's residue: Step 50, at K5"]
}

const head_on = """
  Ada starts A5 blue 2
  Ada goes RRRRRRRRRRRRRRR
  Bo starts P6 red 2
  Bo goes LLLLLLLLLLLLLLL
  """

test "nothing is dismissed if the typed step brings the warning to another place" {
  tab = open_with(head_on)
  tab.click("Select Ada")
  tab.type("Comes on at step", "10")
  press(tab, each(Pointer.mouse, :finger), "Dismiss Ada comes too close to Bo: Steps 7–8, at H5")
  expect warnings(tab) == ["Ada comes too close to Bo: Steps 12–13, at C5"]
}

test "a warning's row follows a near miss that the typed step slides along two routes" {
  tab = open_with(head_on)
  tab.click("Select Ada")
  tab.type("Comes on at step", "10")
  press(tab, each(Pointer.mouse, :finger), css(".warning-row"))
  expect warnings(tab) == ["Ada comes too close to Bo: Steps 12–13, at C5"]
  expect clock(tab) == "Step 12 of 25"
}

// A droplet that goes down a column, over Ada's trail.
data Crosser { name: Str, column: Str, due: Int, is_dismissed: Bool = false }

fn Crosser.warning(self) -> Text {
  "{@name} crosses Ada's residue: Step {@due + 4}, at {@column}5"
}

test "whatever step is being typed, each button in the lists acts on its own warning" {
  set_time_limit(120s)
  pointer = each(Pointer.mouse, :finger)
  var rng = random.new(1)
  var crossers: List<Crosser> = [
    Crosser { name: "Bo", column: "D", due: 10 },
    Crosser { name: "Cy", column: "K", due: 20 },
    Crosser { name: "Dot", column: "G", due: 30 },
  ]
  tab = open_with("{two_crossings}\nDot starts G1 green 2 at 30\nDot goes DDDDDDDD")
  tab.set_reduced_motion(true)
  for round in 0..24 {
    (typed_for, pressed, due) = (rng.below(3), rng.below(3), 20 + rng.below(40))
    target = copy crossers[pressed]
    tab.click("Select {crossers[typed_for].name}")
    tab.type("Comes on at step", "{due}")
    crossers[typed_for].due = due
    if round % 3 == 2 {
      press(tab, pointer, css(".warning-row", showing: "{target.name} crosses"))
      expect clock(tab).starts_with("Step {crossers[pressed].due + 4} of")
    } else {
      verb = if target.is_dismissed { "Restore" } else { "Dismiss" }
      press(tab, pointer, "{verb} {target.warning()}")
      crossers[pressed].is_dismissed = not target.is_dismissed
    }

    wait(1s)
    listed = crossers.filter(it => not it.is_dismissed).map(it => it.warning())
    aside = crossers.filter(it => it.is_dismissed).map(it => it.warning())
    expect warnings(tab).sorted() == listed.sorted()
    expect aside.is_empty() or dismissed(tab).sorted() == aside.sorted()
  }
}

// Bo is on D7 at step 16, and a new step has been typed for him.
fn typing_at_step_16(due: Str) -> BrowserTab {
  tab = open_with(two_crossings)
  tab.click("Select Bo")
  scrub(tab, 16)
  tab.type("Comes on at step", due)
  tab
}

test "End track here takes the step that's been typed, and ends the track where the clock was" {
  tab = typing_at_step_16("11")
  press(tab, each(Pointer.mouse, :finger), "End track here")
  expect track(tab, "Bo") == "{"- ".repeat(11)}dispense{" down".repeat(5)}"
  expect square_at(tab, "Bo", 16) == "D6"
}

test "Wait takes the step that's been typed, and goes in where the clock was" {
  tab = typing_at_step_16("11")
  press(tab, each(Pointer.mouse, :finger), "Wait")
  expect [16, 17, 19, 20].map(tick => square_at(tab, "Bo", tick)) == ["D6", "D6", "D8", "D9"]
}

test "neither does any more, if the typed step takes the droplet off the plate at the clock's" {
  tab = typing_at_step_16("30")
  press(tab, each(Pointer.mouse, :finger), each("End track here", "Wait"))
  expect track(tab, "Bo") == "{"- ".repeat(30)}dispense{" down".repeat(8)}"
}

const step_advice = "Use a whole number from 0 to 600."

test "End track here still acts when the typed step is refused" {
  tab = typing_at_step_16("900")
  press(tab, each(Pointer.mouse, :finger), "End track here")
  expect tab.has_text(css(".toast"), step_advice) and tab.value("Comes on at step") == "10"
  expect track(tab, "Bo") == "{"- ".repeat(10)}dispense{" down".repeat(6)}"
  expect square_at(tab, "Bo", 16) == "D7"
}

test "Dismiss still acts when the typed step is refused" {
  tab = typing_at_step_16("900")
  press(tab, each(Pointer.mouse, :finger), "Dismiss {bo_crossing}")
  expect tab.has_text(css(".toast"), step_advice) and tab.value("Comes on at step") == "10"
  expect warnings(tab) == [cy_crossing] and dismissed(tab) == [bo_crossing]
}

test "Drain takes the volume that's been typed, and each is its own step of Undo" {
  tab = open_with(two_crossings)
  tab.click("Mixtures")
  tab.click("Select Bo")
  tab.type("Starting volume", "7")
  press(tab, each(Pointer.mouse, :finger), "Drain")
  expect mixture_of(tab, "Bo").starts_with("Bo | drained at step 19 | 7 µL |")

  for volume in [7, 2] {
    tab.click("Undo")
    expect mixture_of(tab, "Bo").starts_with("Bo | on D9 | {volume} µL |")
  }
}

const at_the_playhead: List<Str> = [
  "Wait", "Split left", "Delete step", "End track here", "Step back", "Step forward",
]

// Starts again at step 16 with Bo selected, and gives what's saved and the clock after these steps.
fn outcome(tab: BrowserTab, plan: Text?, steps: fn()) -> (Text?, Text) {
  save(tab, plan)
  tab.click("Select Bo")
  tab.type("Step", "16")
  steps()
  (saved(tab), clock(tab))
}

test "whatever is pressed while a step is typed does just what it would at the step that's shown" {
  set_time_limit(120s)
  (pointer, field) = (each(Pointer.mouse, :finger), each("Comes on at step", "Step to dispense at"))
  tab = open_with(two_crossings)
  tab.set_reduced_motion(true)
  plan = saved(tab)
  for control in at_the_playhead + ["A9"] {
    results = [false, true].map(is_entered => outcome(tab, plan, () => {
      // With a bottle in hand, the playhead follows the step that it's dispensed at.
      if field == "Step to dispense at" {
        enter(tab, field, "16")
        if tab.attribute("Water", "aria-pressed") != "true" { tab.click("Water") }
      }

      tab.type(field, "11")
      if is_entered {
        tab.press("enter")
        tab.type("Step", "16")
      }

      match (control, pointer) {
        ("A9", :mouse) => click_square(tab, control)
        ("A9", :finger) => tap_square(tab, control)
        else => press(tab, pointer, control)
      }
    }))

    expect (control, results[0]) == (control, results[1])
  }
}

test "a button that's held down during playback acts at the step that it was pressed at" {
  set_time_limit(120s)
  tab = open_with(two_crossings)
  tab.set_reduced_motion(true)
  plan = saved(tab)
  for control in at_the_playhead {
    var pressed_at = ""
    held = outcome(tab, plan, () => {
      tab.type("Step", "11")
      tab.click("Play")
      tab.hover(control)
      tab.pointer_down()
      pressed_at = tab.value("Step")
      wait(1s)
      tab.pointer_up()
    })

    expect held == outcome(tab, plan, () => {
      tab.type("Step", pressed_at)
      tab.click(control)
    })
  }
}

test "Enter and Tab still take the playhead to the step that's been typed" {
  tab = typing_at_step_16("11")
  tab.press(each("enter", "tab"))
  expect clock(tab) == "Step 11 of 28"
}

test "a double click on Dismiss counts once, and a click a second later counts again" {
  tab = open_with(two_crossings)
  tab.hover("Dismiss {bo_crossing}")
  tab.double_click("Dismiss {bo_crossing}")
  expect warnings(tab) == [cy_crossing] and counts(tab) == "Warnings 1, Dismissed 1"

  wait(1s)
  tab.pointer_down()
  tab.pointer_up()
  expect counts(tab) == "Warnings, Dismissed 2"
}

fn press_twice(tab: BrowserTab, pointer: Pointer, control: Str) {
  if pointer == :mouse { return tab.double_click(control) }
  box = tab.bounding_box(control)
  for _ in 0..2 {
    tab.finger_down(css(".app"), box.x + box.width / 2.0, box.y + box.height / 2.0)
    tab.finger_up()
  }
}

// Between them, these orders put each kind of control under the second press.
test "a double click or tap on any Dismiss or Restore moves just its own warning" {
  set_time_limit(120s)
  (pointer, order) = (each(Pointer.mouse, :finger), each([0, 1, 2], [2, 1, 0], [1, 0, 2]))
  tab = open_with("{two_crossings}\nDot starts G1 green 2 at 30\nDot goes DDDDDDDD")
  all = warnings(tab)
  var aside = Set<Text>()
  for verb in ["Dismiss", "Restore"] {
    for at in order {
      press_twice(tab, pointer, "{verb} {all[at]}")
      if verb == "Dismiss" { aside.add(all[at]) } else { aside.swap_remove(all[at]) }
      wait(1s)
      expect warnings(tab) == all.filter(it => not aside.has(it)) and clock(tab) == "Step 0 of 38"
      expect tab.count(css("details[open]")) == Int(verb == "Restore" and not aside.is_empty())
    }

    if verb == "Dismiss" { expect dismissed(tab) == all }
  }
}
