import json
import test_tabs { BrowserTab, TestFile, css, open_blank_tab, wait }
import ../picture/layout { center }
import ../rules/grid { Plate, Square }
import ../rules/plan { Plan }
import ../rules/script { steps_from }

// Every frame is really drawn, so a low rate keeps the tests quick.
const frame_rate = 10

// This isn't imported from the page, so that a change to it there can't lose saved work unnoticed.
const storage_key = "experiment"

pub const two_crossings = """
  Ada starts A5 blue 2
  Ada goes RRRRRRRRRRRRRRR
  Ada drains
  Bo starts D1 red 2 at 10
  Bo goes DDDDDDDD
  Cy starts K1 yellow 2 at 20
  Cy goes DDDDDDDD
  """

// The warnings of `two_crossings`.
pub const bo_crossing = "Bo crosses Ada's residue: Step 14, at D5"
pub const cy_crossing = "Cy crosses Ada's residue: Step 24, at K5"

pub fn saved(tab: BrowserTab) -> Text? { tab.stored(:local, storage_key) }

// A page that's open takes this for another tab's save.
pub fn save(tab: BrowserTab, text: Str?) { tab.store(:local, storage_key, text) }

// Opens the page in a new tab, after saving this text if there is any. Tabs share their storage.
pub fn open_saved(text: Str?, is_storage_full: Bool = false) -> BrowserTab {
  tab = open_blank_tab()
  tab.set_frame_rate(frame_rate)
  if text is not none { save(tab, text) }
  if is_storage_full { tab.set_storage_full(true) }
  tab.visit("/")
  tab
}

pub fn first_visit() -> BrowserTab { open_saved(none) }

// Opens the page as someone who had left it with these steps.
pub fn open_with(script: Str, plate: Plate = Plate {}) -> BrowserTab {
  open_saved(json.encode(Plan { plate, steps: steps_from(script) }))
}

// Picks a file for the Open button.
pub fn choose_file(tab: BrowserTab, contents: [u8], name: Str = "chosen.json") {
  tab.add_file(name, "application/json", contents)
  tab.type(css("input[type=file]"), name)
}

pub fn choose_last_download(tab: BrowserTab) {
  file = last_download(tab)
  choose_file(tab, file.body, name: file.name)
}

fn last_download(tab: BrowserTab) -> TestFile {
  tab.downloads().last() else panic("nothing has been downloaded")
}

// Moves the playhead, and waits for the droplets to glide there.
pub fn scrub(tab: BrowserTab, tick: Int) {
  tab.type("Step", "{tick}")
  wait(1s)
}

pub fn clock(tab: BrowserTab) -> Text { tab.texts(css(".clock"))[0] }

// The squares that are drawn as switched on, in reading order.
pub fn lit_squares(tab: BrowserTab) -> Text { marked_squares(tab, ".electrode.on") }

pub fn marked_squares(tab: BrowserTab, selector: Str) -> Text {
  names = Plate {}.squares().map(square => square.name())
  names.filter(name => tab.count(css("{selector}[data-square={name}]")) > 0).join(" ")
}

// The square at whose center a droplet is drawn.
pub fn square_under(tab: BrowserTab, name: Str) -> Text? {
  place = tab.attribute(css(".droplet[data-droplet={name}]"), "transform")
  Plate {}.squares()
    .first_where(it => place == "translate({center(it).x.to_fixed(0)} {center(it).y.to_fixed(0)})")
    ?.name()
}

// The same, after scrubbing to this tick.
pub fn square_at(tab: BrowserTab, name: Str, tick: Int) -> Text? {
  scrub(tab, tick)
  square_under(tab, name)
}

// A droplet's lane from tick 0 to its last cell, with "-" for each tick before it exists.
pub fn track(tab: BrowserTab, name: Str) -> Text {
  lane = ".lane[data-droplet={name}]"
  var marks = List<Text>(), unread = tab.count(css("{lane} .cell"))
  while unread > 0 {
    cell = css("{lane} .cell[data-tick='{marks.size}']")
    if tab.count(cell) == 0 {
      marks.push("-")
    } else {
      marks.push(tab.attribute(cell, "data-mark") else "?")
      unread -= 1
    }
  }

  marks.join(" ")
}

pub fn point_at(tab: BrowserTab, name: Str) {
  at = center(Square.parse(name) else panic("no square has this name"))
  tab.point_at(css(".plate"), at.x, at.y)
}

// Presses on the first square, passes over the others, and lets go on the last.
pub fn drag_over(tab: BrowserTab, names: Str) {
  for at, name in names.words().list() {
    point_at(tab, name)
    if at == 0 { tab.pointer_down() }
  }

  tab.pointer_up()
}

pub fn click_square(tab: BrowserTab, name: Str) { drag_over(tab, name) }

pub fn tap_square(tab: BrowserTab, name: Str) {
  at = center(Square.parse(name) else panic("no square has this name"))
  tab.finger_down(css(".plate"), at.x, at.y)
  tab.finger_up()
}

pub fn hint(tab: BrowserTab) -> Text { tab.texts(css(".hint"))[0] }

// Each warning in the list, with its steps and its square.
pub fn warnings(tab: BrowserTab) -> List<Text> { warnings_in(tab, ".part > .warnings") }

fn warnings_in(tab: BrowserTab, list: Str) -> List<Text> {
  (headlines, times) = (tab.texts(css("{list} strong")), tab.texts(css("{list} .when")))
  List.filled_by(times.size, at => "{headlines[at]}: {times[at]}")
}

// The Warnings tab's label, and the heading of the section if there is one.
pub fn counts(tab: BrowserTab) -> Text {
  ([tab.texts(css("[role=tab]"))[0]] + tab.texts(css("summary"))).join(", ")
}

// Opens the section if it's closed, and reads it.
pub fn dismissed(tab: BrowserTab) -> List<Text> {
  if tab.count(css("details[open]")) == 0 { tab.click(css("summary")) }
  warnings_in(tab, "details")
}

pub fn mixture_of(tab: BrowserTab, name: Str) -> Text {
  parts = tab.texts(css(".mixture[data-droplet={name}] :is(h3, li) > :not(.swatch)"))
  parts.join(" | ")
}

// Downloads the electrodes, and goes back to the warnings.
pub fn csv(tab: BrowserTab) -> Text {
  tab.click("Electrodes")
  tab.click("Download as CSV")
  tab.click(css("[role=tab]", showing: "Warnings"))
  last_download(tab).text()
}

pub fn csv_line(tab: BrowserTab, tick: Int) -> Text { csv(tab).lines()[tick + 1] }

pub fn enter(tab: BrowserTab, field: Str, typed: Str) {
  tab.type(field, typed)
  tab.press("enter")
}

// The attempt has to give this reason, and change nothing.
pub fn expect_refused(tab: BrowserTab, reason: Str, attempt: fn()) {
  before = saved(tab)
  attempt()
  expect tab.has_text(css("body"), reason) and saved(tab) == before
}
