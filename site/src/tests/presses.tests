// What a button acts on, when the press itself changes the page.
import test_tabs { BrowserTab, css }
import ./helpers { clock, counts, dismissed, open_with, two_crossings, warnings }

with test_tabs

const bo = "Bo crosses Ada's residue: Step 14, at D5"
const cy = "Cy crosses Ada's residue: Step 24, at K5"

type Pointer = mouse | finger

// The mouse goes down and up where the control was, whatever has moved in between.
fn press(tab: BrowserTab, pointer: Pointer, control: Str) {
  if pointer == :finger { return tab.tap(control) }
  tab.hover(control)
  tab.pointer_down()
  tab.pointer_up()
}

test "Dismiss takes the step that's been typed, and dismisses the warning that it was beside" {
  tab = open_with(two_crossings)
  tab.click("Select Bo")
  tab.type("Comes on at step", "30")
  press(tab, each(Pointer.mouse, :finger), "Dismiss {bo}")
  expect warnings(tab) == [cy] and dismissed(tab) == ["Bo crosses Ada's residue: Step 34, at D5"]

  tab.click("Undo")
  expect warnings(tab) == [cy, "Bo crosses Ada's residue: Step 34, at D5"]
}

test "nothing is dismissed if the typed step cures the warning" {
  tab = open_with(two_crossings)
  tab.click("Select Ada")
  tab.type("Comes on at step", "40")
  press(tab, each(Pointer.mouse, :finger), "Dismiss {bo}")
  expect counts(tab) == "Warnings 2"
  expect warnings(tab)
    == ["Ada crosses Bo's residue: Step 43, at D5", "Ada crosses Cy's residue: Step 50, at K5"]
}

const head_on = """
  Ada starts A5 blue 2
  Ada goes RRRRRRRRRRRRRRR
  Bo starts P6 red 2
  Bo goes LLLLLLLLLLLLLLL
  """

test "nothing is dismissed if the typed step brings the warning to another place" {
  tab = open_with(head_on)
  tab.click("Select Ada")
  tab.type("Comes on at step", "10")
  press(tab, each(Pointer.mouse, :finger), "Dismiss Ada comes too close to Bo: Steps 7–8, at H5")
  expect warnings(tab) == ["Ada comes too close to Bo: Steps 12–13, at C5"]
}
