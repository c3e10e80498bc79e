import test_tabs { BoundingBox, BrowserTab, css }
import ../rules/droplet { name_of }
import ../rules/grid { Plate, Square, column_letter }
import ./helpers { click_square, enter, first_visit, mixture_of, open_with }

with test_tabs

test "the page fits a phone, a tablet and a laptop, with most of the room for the plate" {
  tab = first_visit()
  (width, height, least_plate_width) =
    each((360, 740, 340.0), (820, 1000, 780.0), (1280, 720, 600.0))
  tab.resize(width, height)
  tab.click("Select Ada")
  for part in ["Mixtures", "Electrodes"] {
    tab.click(part)
    expect not tab.overflows_horizontally(css("html"))
  }

  expect tab.bounding_box(css(".plate")).width > least_plate_width
}

test "the largest volume and step can be read, and so can every column of the totals" {
  tab = open_with("Ada starts A5 blue 100\nAda splits U 999/1000 Bo\nBo drains")
  tab.resize(each(360, 1280), 720)
  for (field, largest) in [("Volume to dispense", "100"), ("Step to dispense at", "600")] {
    enter(tab, field, largest)
    expect not tab.overflows_horizontally(field)
  }

  tab.click("Go to the end")
  tab.click("Mixtures")
  panel = tab.bounding_box(css(".report"))
  cells = tab.bounding_boxes(css(".totals td"))
  expect cells.size == 4 and cells.all(cell => cell.x + cell.width <= panel.x + panel.width)
}

// Ada is diluted with 99 µL of water this many times. All but 1/`whole` is drained in between.
fn diluted(times: Int, whole: Int, width: Int, height: Int) -> BrowserTab {
  var lines: List<Text> = ["Ada starts A3 red 1"]
  for round in 0..times {
    (water, waste) = (name_of(2 * round + 1), name_of(2 * round + 2))
    lines.push("{water} starts {column_letter(round + 2)}3 clear 99\nAda absorbs {water}")
    if round == times - 1 { break }
    lines.push("Ada goes U\nAda splits U {whole - 1}/{whole} {waste}\n{waste} drains")
  }

  tab = open_with(lines.join("\n"))
  tab.resize(width, height)
  tab.click("Select Ada")
  tab.click("Mixtures")
  tab
}

// In pixels, this is more than any one line of figures takes, and less than any two.
const two_lines = 24.0

// No number sticks out of its place, and each of up to `longest` characters is on one line.
fn expect_whole_numbers(tab: BrowserTab, place: Str, longest: Int) {
  (frames, numbers) = (tab.bounding_boxes(css(place)), tab.texts(css("{place} .digits")))
  boxes = tab.bounding_boxes(css("{place} .digits"))
  expect not numbers.is_empty() and boxes.size == numbers.size
  for at, box in boxes {
    expect frames.any(frame => contains(frame, box))
    expect numbers[at].size > longest or box.height < two_lines
  }
}

test "a long fraction is only broken after its slash" {
  (width, height) = each((1280, 720), (390, 844))
  tab = diluted(3, 100, width, height)
  expect mixture_of(tab, "Ada").contains("Water | 999999/1000000 | 999999/10000 µL")
  expect tab.texts(css(".totals td")).join(" | ")
    == "Water | 297 µL | 999999/10000 µL | 1970001/10000 µL | Red dye | 1 µL | 1/10000 µL | 9999/10000 µL"
  for place in [".mixture", ".totals td", ".tools section"] { expect_whole_numbers(tab, place, 8) }
}

test "a number that's too wide for its place is broken, and isn't cut off" {
  (width, height) = each((1280, 720), (390, 844))
  tab = diluted(12, 997, width, height)
  expect tab.bounding_boxes(css(".totals .digits")).any(box => box.height >= two_lines)
  for (place, longest) in [(".mixture", 24), (".totals td", 8), (".tools section", 12)] {
    expect_whole_numbers(tab, place, longest)
  }

  for panel in [".part", ".tools", "html"] { expect not tab.overflows_horizontally(css(panel)) }
}

const laptop = BoundingBox { x: 0.0, y: 0.0, width: 1280.0, height: 720.0 }

// The box around a line of type is up to this many times as high as the type's size.
const line_height = 1.2

fn contains(outer: BoundingBox, inner: BoundingBox) -> Bool {
  outer.x <= inner.x
    and inner.x + inner.width <= outer.x + outer.width
    and outer.y <= inner.y
    and inner.y + inner.height <= outer.y + outer.height
}

fn are_apart(one: BoundingBox, another: BoundingBox) -> Bool {
  one.x + one.width <= another.x
    or another.x + another.width <= one.x
    or one.y + one.height <= another.y
    or another.y + another.height <= one.y
}

fn expect_readable_on_laptop(tab: BrowserTab, label_count: Int) {
  tab.resize(1280, 720)
  board = tab.bounding_box(css(".board"))
  expect contains(laptop, board)

  labels = tab.bounding_boxes(css(".plate text"))
  expect labels.size == label_count
  for at, label in labels {
    expect label.height / line_height >= 9.0
    expect contains(board, label) and labels[..at].all(other => are_apart(label, other))
  }

  timeline = tab.bounding_box(css("#timeline"))
  expect contains(timeline, tab.bounding_box("Select Ada")) and contains(laptop, timeline)
  expect are_apart(board, timeline)
}

test "the largest plate can be read on a laptop, and a click lands on its square" {
  tab = open_with("Ada starts A1 blue 2\nBo starts Z16 blue 2", plate: Plate {
    columns: 26,
    rows: 16,
  })

  expect_readable_on_laptop(tab, 26 + 16 + 2)

  for square in ["A1", "M8"] { click_square(tab, square) }
  expect tab.texts(css(".whereabouts")) == ["2 µL on M8"]
}

const widest_names: List<Text> = ["Ada", "Quin", "Uma", "Sam", "Wes", "Max"]

// The names are side by side in the last row, next to the widest number.
test "a plate of any shape can be read on a laptop, even with its droplets touching" {
  set_time_limit(120s)
  plate = Plate { columns: each(6, 16, 21, 26), rows: each(4, 9, 12, 14, 16) }
  lines = List.filled_by(widest_names.size, column => {
    "{widest_names[column]} starts {Square { column, row: plate.rows - 1 }.name()} blue 1"
  })

  tab = open_with(lines.join("\n"), plate: plate)
  expect_readable_on_laptop(tab, plate.columns + plate.rows + widest_names.size)
}
