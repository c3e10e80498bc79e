import json
import test_tabs { BrowserTab, css, open_blank_tab, wait }
import ../picture/layout { center }
import ../rules/grid { Plate, Square }
import ../rules/plan { Plan }
import ../rules/script { steps_from }

// Every frame is really drawn, so a low rate keeps the tests quick.
const frame_rate = 10

pub const two_crossings = """
  Ada starts A5 blue 2
  Ada goes RRRRRRRRRRRRRRR
  Ada drains
  Bo starts D1 red 2 at 10
  Bo goes DDDDDDDD
  Cy starts K1 yellow 2 at 20
  Cy goes DDDDDDDD
  """

pub fn first_visit() -> BrowserTab {
  tab = open_blank_tab()
  tab.set_frame_rate(frame_rate)
  tab.visit("/")
  tab
}

// Opens the page as someone who had left it with these steps.
pub fn open_with(script: Str, plate: Plate = Plate {}) -> BrowserTab {
  tab = open_blank_tab()
  tab.set_frame_rate(frame_rate)
  tab.store(:local, "experiment", json.encode(Plan { plate, steps: steps_from(script) }))
  tab.visit("/")
  tab
}

// Moves the playhead, and waits for the droplets to glide there.
pub fn scrub(tab: BrowserTab, tick: Int) {
  tab.type("Step", "{tick}")
  wait(1s)
}

pub fn clock(tab: BrowserTab) -> Text { tab.texts(css(".clock"))[0] }

// The squares that are drawn as switched on, in reading order.
pub fn lit_squares(tab: BrowserTab) -> Text { marked_squares(tab, ".electrode.on") }

pub fn marked_squares(tab: BrowserTab, selector: Str) -> Text {
  names = Plate {}.squares().map(square => square.name())
  names.filter(name => tab.count(css("{selector}[data-square={name}]")) > 0).join(" ")
}

// The square at whose center a droplet is drawn.
pub fn square_under(tab: BrowserTab, name: Str) -> Text? {
  place = tab.attribute(css(".droplet[data-droplet={name}]"), "transform")
  Plate {}.squares()
    .first_where(it => place == "translate({center(it).x.to_fixed(0)} {center(it).y.to_fixed(0)})")
    ?.name()
}

// A droplet's lane from tick 0 to its last cell, with "-" for each tick before it exists.
pub fn track(tab: BrowserTab, name: Str) -> Text {
  lane = ".lane[data-droplet={name}]"
  var marks = List<Text>(), unread = tab.count(css("{lane} .cell"))
  while unread > 0 {
    cell = css("{lane} .cell[data-tick='{marks.size}']")
    if tab.count(cell) == 0 {
      marks.push("-")
    } else {
      marks.push(tab.attribute(cell, "data-mark") else "?")
      unread -= 1
    }
  }

  marks.join(" ")
}

pub fn point_at(tab: BrowserTab, name: Str) {
  at = center(Square.parse(name) else panic("no square has this name"))
  tab.point_at(css(".plate"), at.x, at.y)
}

// Presses on the first square, passes over the others, and lets go on the last.
pub fn drag_over(tab: BrowserTab, names: Str) {
  for at, name in names.words().list() {
    point_at(tab, name)
    if at == 0 { tab.pointer_down() }
  }

  tab.pointer_up()
}

pub fn click_square(tab: BrowserTab, name: Str) { drag_over(tab, name) }

pub fn tap_square(tab: BrowserTab, name: Str) {
  at = center(Square.parse(name) else panic("no square has this name"))
  tab.finger_down(css(".plate"), at.x, at.y)
  tab.finger_up()
}

pub fn hint(tab: BrowserTab) -> Text { tab.texts(css(".hint"))[0] }

// Each warning in the list, with its steps and its square.
pub fn warnings(tab: BrowserTab) -> List<Text> { warnings_in(tab, ".part > .warnings") }

fn warnings_in(tab: BrowserTab, list: Str) -> List<Text> {
  (headlines, times) = (tab.texts(css("{list} strong")), tab.texts(css("{list} .when")))
  List.filled_by(times.size, at => "{headlines[at]}: {times[at]}")
}

// The Warnings tab's label, and the heading of the section if there is one.
pub fn counts(tab: BrowserTab) -> Text {
  ([tab.texts(css("[role=tab]"))[0]] + tab.texts(css("summary"))).join(", ")
}

// Opens the section if it's closed, and reads it.
pub fn dismissed(tab: BrowserTab) -> List<Text> {
  if tab.count(css("details[open]")) == 0 { tab.click(css("summary")) }
  warnings_in(tab, "details")
}

pub fn mixture_of(tab: BrowserTab, name: Str) -> Text {
  parts = tab.texts(css(".mixture[data-droplet={name}] :is(h3, li) > :not(.swatch)"))
  parts.join(" | ")
}

pub fn csv_line(tab: BrowserTab, tick: Int) -> Text {
  tab.click("Electrodes")
  tab.click("Download as CSV")
  tab.downloads()[0].text().lines()[tick + 1]
}

pub fn enter(tab: BrowserTab, field: Str, typed: Str) {
  tab.type(field, typed)
  tab.press("enter")
}

// The attempt has to give this reason, and change nothing.
pub fn expect_refused(tab: BrowserTab, reason: Str, attempt: fn()) {
  saved = tab.stored(:local, "experiment")
  attempt()
  expect tab.has_text(css("body"), reason) and tab.stored(:local, "experiment") == saved
}
