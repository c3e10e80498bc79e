// Dismissing and restoring warnings.
import test_tabs { BrowserTab, css }
import ./helpers {
  bo_crossing, choose_last_download, click_square, clock, counts, csv, cy_crossing, dismissed,
  drag_over, enter, first_visit, marked_squares, open_with, save, saved, scrub, two_crossings,
  warnings,
}

with test_tabs

const all_clear = "No droplets come too close, and none crosses another's residue."

fn with_bo_dismissed() -> BrowserTab {
  tab = open_with(two_crossings)
  tab.click("Dismiss {bo_crossing}")
  tab
}

test "a dismissed warning moves to a closed section, and still leads to its step" {
  tab = open_with(two_crossings)
  scrub(tab, 3)
  before = csv(tab)
  expect warnings(tab) == [bo_crossing, cy_crossing] and counts(tab) == "Warnings 2"

  tab.click("Dismiss {bo_crossing}")
  expect warnings(tab) == [cy_crossing] and counts(tab) == "Warnings 1, Dismissed 1"
  expect not tab.is_visible("Bo crosses Ada's residue")
  expect clock(tab) == "Step 3 of 28" and csv(tab) == before

  expect dismissed(tab) == [bo_crossing] and tab.is_visible("Bo crosses Ada's residue")
  tab.click(css(".warning-row", showing: "Bo crosses"))
  expect clock(tab) == "Step 14 of 28"
}

// The lanes that have a flag of this sort.
fn flagged(tab: BrowserTab, flag: Str) -> List<Str> {
  ["Ada", "Bo", "Cy"].filter(name => tab.count(css(".lane[data-droplet={name}] > {flag}")) > 0)
}

test "a dismissed warning's marks are faint, and the others' aren't" {
  tab = with_bo_dismissed()
  expect marked_squares(tab, ".hazard") == "D5 K5" and marked_squares(tab, ".faint .hazard") == "D5"
  expect flagged(tab, ".faint .flag") == ["Bo"] and flagged(tab, ".flag") == ["Cy"]

  scrub(tab, 14)
  expect tab.count(css(".alarm.faint[data-droplet=Bo]")) == 1
  scrub(tab, 24)
  expect tab.count(css(".alarm:not(.faint)[data-droplet=Cy]")) == 1
}

test "a droplet that also has a listed warning keeps that one's ring" {
  tab = open_with("{two_crossings}\nDot starts C6 red 2")
  tab.click("Dismiss Bo comes too close to Dot: Steps 14–16, at D5")
  scrub(tab, 14)
  expect tab.count(css(".alarm.soiled:not(.faint)[data-droplet=Bo]")) == 1
  expect tab.count(css(".alarm.faint:not(.soiled)[data-droplet=Dot]")) == 1
}

test "the help explains dismissing" {
  tab = first_visit()
  tab.click("Help")
  expect tab.is_visible("Dismissing a warning")
}

test "restoring leaves the experiment as it was, and can be undone and redone" {
  tab = open_with(two_crossings)
  before = saved(tab)
  tab.click("Dismiss {bo_crossing}")
  expect dismissed(tab) == [bo_crossing] and saved(tab) != before
  tab.click("Restore {bo_crossing}")
  expect warnings(tab) == [bo_crossing, cy_crossing]
    and counts(tab) == "Warnings 2"
    and saved(tab) == before

  tab.click("Undo")
  expect warnings(tab) == [cy_crossing] and dismissed(tab) == [bo_crossing]
  tab.click("Redo")
  expect warnings(tab) == [bo_crossing, cy_crossing] and counts(tab) == "Warnings 2"
}

test "a dismissal outlasts a reload, and comes back with its file" {
  tab = with_bo_dismissed()
  tab.reload()
  expect warnings(tab) == [cy_crossing] and dismissed(tab) == [bo_crossing]

  tab.click("Download")
  tab.click("New")
  expect counts(tab) == "Warnings"
  choose_last_download(tab)
  expect warnings(tab) == [cy_crossing] and dismissed(tab) == [bo_crossing]
}

test "a warning stays dismissed when an edit moves it to another step" {
  tab = with_bo_dismissed()
  tab.click("Select Bo")
  enter(tab, "Comes on at step", "12")
  expect dismissed(tab) == ["Bo crosses Ada's residue: Step 16, at D5"]
  expect warnings(tab) == [cy_crossing] and counts(tab) == "Warnings 1, Dismissed 1"
}

test "a new droplet's warning is listed" {
  tab = with_bo_dismissed()
  enter(tab, "Step to dispense at", "30")
  tab.click("Green dye")
  click_square(tab, "G1")
  drag_over(tab, "G1 G9")
  expect warnings(tab) == [cy_crossing, "Dot crosses Ada's residue: Step 34, at G5"]
  expect counts(tab) == "Warnings 2, Dismissed 1"
}

test "a cured warning leaves the section, and only Undo brings it back there" {
  tab = with_bo_dismissed()
  tab.click("Select Bo")
  tab.type("Starting reagent", "Blue dye")
  expect warnings(tab) == [cy_crossing] and counts(tab) == "Warnings 1"
  tab.click("Undo")
  expect warnings(tab) == [cy_crossing] and dismissed(tab) == [bo_crossing]

  tab.click("Redo")
  tab.type("Starting reagent", "Red dye")
  expect warnings(tab) == [bo_crossing, cy_crossing] and counts(tab) == "Warnings 2"
}

test "a warning stays dismissed when inserted waits move it to another step" {
  tab = open_with("{two_crossings}\nDot starts D2 red 2\nDot goes ..........RRR")
  tab.click("Dismiss {bo_crossing}")
  tab.click("Insert waits")
  expect dismissed(tab) == ["Bo crosses Ada's residue: Step 17, at D5"]
    and warnings(tab) == [cy_crossing]
  tab.click("Insert waits")
  expect dismissed(tab) == [bo_crossing]
}

test "a file opens with its own dismissals, and not those of what it replaces" {
  tab = open_with(two_crossings)
  tab.click("Download")
  tab.click("Dismiss {bo_crossing}")
  choose_last_download(tab)
  tab.click("Replace")
  expect warnings(tab) == [bo_crossing, cy_crossing]
}

test "dismissed warnings keep their order, and the page doesn't say that all is clear" {
  tab = open_with(two_crossings)
  tab.click("Dismiss {cy_crossing}")
  tab.click("Dismiss {bo_crossing}")
  expect counts(tab) == "Warnings, Dismissed 2" and dismissed(tab) == [bo_crossing, cy_crossing]
  expect not tab.is_visible(all_clear)

  tab.click("Select Ada")
  tab.click("Remove Ada")
  expect counts(tab) == "Warnings" and tab.is_visible(all_clear)
}

test "the keyboard dismisses and restores, and keeps its place" {
  tab = open_with(two_crossings)
  key = each("enter", "space")
  tab.press_in(css(".warning-row", showing: "Bo crosses"), "tab")
  tab.press(key)
  expect warnings(tab) == [cy_crossing] and tab.is_focused("Dismiss {cy_crossing}")
  tab.press(key)
  expect counts(tab) == "Warnings, Dismissed 2"

  for next in ["tab", key, "tab", "tab", key] { tab.press(next) }
  expect warnings(tab) == [bo_crossing]
    and tab.is_focused("Restore {cy_crossing}")
    and clock(tab) == "Step 0 of 28"
}

test "a finger dismisses and restores on a phone" {
  tab = open_with(two_crossings)
  tab.resize(390, 844)
  tab.tap("Dismiss {bo_crossing}")
  tab.tap(css("summary"))
  expect warnings(tab) == [cy_crossing] and not tab.overflows_horizontally(css("html"))
  tab.tap("Restore {bo_crossing}")
  expect warnings(tab) == [bo_crossing, cy_crossing]
}

test "an example with a dismissal is work that New asks about" {
  tab = first_visit()
  tab.click("Dismiss Bo comes too close to Gus: Steps 2–3, at H3")
  tab.click("New")
  expect tab.is_visible("Replace “Color wheel”?")
}

test "two tabs keep each other's dismissals" {
  (first, second) = (open_with(two_crossings), first_visit())
  first.click("Dismiss {bo_crossing}")
  second.click("Dismiss {cy_crossing}")
  expect dismissed(first) == [bo_crossing, cy_crossing]
    and dismissed(second) == [bo_crossing, cy_crossing]
}

const corner = "Ada starts H4 blue 2\nBo starts A5 red 2\nBo goes RRRRRR"
const at_corner = "Bo comes too close to Ada: Step 6, at G5"

test "a dismissed near miss is listed again, whole, when it goes on to a collision" {
  tab = open_with(corner)
  tab.click("Dismiss {at_corner}")
  tab.click("Select Bo")
  for key in ["up", "right"] { tab.press(key) }
  expect warnings(tab) == ["Bo comes too close to Ada: Steps 6–8, at G5"]
  expect counts(tab) == "Warnings 1"

  for _ in 0..2 { tab.click("Undo") }
  expect warnings(tab) == [] and dismissed(tab) == [at_corner]
}

test "a near miss that comes later and lasts longer in the same place stays dismissed" {
  tab = open_with(corner)
  tab.click("Dismiss {at_corner}")
  tab.click("Select Bo")
  for _ in 0..2 { tab.click("Wait") }
  enter(tab, "Comes on at step", "3")
  expect warnings(tab) == [] and dismissed(tab) == ["Bo comes too close to Ada: Steps 9–11, at G5"]
}

const along_row_5 = "Ada starts A5 blue 2\nAda goes RRRRRRRRRRRRRRR"

test "a dismissed crossing is listed again when it spreads along the trail" {
  tab = open_with("{along_row_5}\nAda drains\nBo starts D1 red 2 at 20\nBo goes DDDD")
  tab.click("Dismiss Bo crosses Ada's residue: Step 24, at D5")
  scrub(tab, 24)
  drag_over(tab, "D5 M5")
  expect warnings(tab) == ["Bo crosses Ada's residue: Steps 24–33, at D5"]
  expect counts(tab) == "Warnings 1"
}

test "a dismissed near miss is listed again when it slides along two routes" {
  tab = open_with("{along_row_5}\nBo starts P6 red 2\nBo goes LLLLLLLLLLLLLLL")
  tab.click("Dismiss Ada comes too close to Bo: Steps 7–8, at H5")
  tab.click("Select Ada")
  enter(tab, "Comes on at step", "10")
  expect warnings(tab) == ["Ada comes too close to Bo: Steps 12–13, at C5"]
  expect counts(tab) == "Warnings 1"
}

const crossroads =
  "Ada starts A5 blue 2\nAda goes RRRRRRRRRR\nBo starts E1 blue 2\nBo goes DDDDDDDD"

const at_crossroads = "Ada comes too close to Bo: Steps 3–5, at D5"

type Interlude = reload | download_and_open | settings

fn go_through(tab: BrowserTab, interlude: Interlude) {
  match interlude {
    :reload => tab.reload()
    :download_and_open => {
      for button in ["Download", "New"] { tab.click(button) }
      choose_last_download(tab)
    }
    :settings => {
      tab.click("Plate and reagents")
      tab.type("Columns", "20")
      tab.type("Name of the blue reagent", "Enzyme")
      tab.click("Save")
      enter(tab, "Title", "Lab 4")
    }
  }
}

test "a dismissal that waits for the switch outlasts whatever leaves the tracks alone" {
  tab = open_with(crossroads)
  tab.click("Dismiss {at_crossroads}")
  tab.click("Insert waits")
  expect counts(tab) == "Warnings"

  go_through(tab, each(Interlude.reload, :download_and_open, :settings))
  tab.click("Insert waits")
  expect warnings(tab) == [] and dismissed(tab) == [at_crossroads]
}

test "so does one that an older save has among its other dismissals" {
  tab = open_with(crossroads)
  tab.click("Dismiss {at_crossroads}")
  older = saved(tab)
    ?.replace(`"inserts_waits":false`, `"inserts_waits":true`)
    .replace(`,"dismissed_if_switched":[]`, "")
  expect older?.contains("dismissed_if_switched") == false
  save(tab, older)
  expect counts(tab) == "Warnings"

  go_through(tab, each(Interlude.reload, :download_and_open, :settings))
  tab.click("Insert waits")
  expect warnings(tab) == [] and dismissed(tab) == [at_crossroads]
}
