import test_tabs { css }
import ./helpers { first_visit }

with test_tabs

test "the page fits a phone, a tablet and a laptop, with most of the room for the plate" {
  tab = first_visit()
  (width, height, least_plate_width) =
    each((360, 740, 340.0), (820, 1000, 780.0), (1280, 720, 600.0))
  tab.resize(width, height)
  tab.click("Select Ada")
  for part in ["Mixtures", "Electrodes"] {
    tab.click(part)
    expect not tab.overflows_horizontally(css("html"))
  }

  expect tab.bounding_box(css(".plate")).width > least_plate_width
}
