import colors
import test_tabs { BrowserTab, css, wait }
import ./helpers { first_visit, mixture_of, open_with, scrub }

with test_tabs

test "the color wheel's mixtures are those that were worked out by hand" {
  tab = first_visit()
  tab.click("Mixtures")
  scrub(tab, 3)
  expect mixture_of(tab, "Fay") == "Fay | on M4 | 1 µL | Red dye | 1 | 1 µL"

  scrub(tab, 12)
  expect tab.count(css(".mixture")) == 3
  expect mixture_of(tab, "Fay")
    == "Fay | on O2 | 3 µL | Yellow dye | 2/3 | 2 µL | Red dye | 1/3 | 1 µL"
  expect mixture_of(tab, "Dot")
    == "Dot | on B3 | 5 µL | Water | 1/5 | 1 µL | Blue dye | 2/5 | 2 µL | Yellow dye | 2/5 | 2 µL"
  expect mixture_of(tab, "Ada")
    == "Ada | on H7 | 6 µL | Water | 1/3 | 2 µL | Blue dye | 1/3 | 2 µL | Red dye | 1/3 | 2 µL"
}

test "inserted waits leave the final mixtures and squares as they were" {
  tab = first_visit()
  tab.click("Go to the end")
  tab.click("Mixtures")
  before = tab.texts(css(".mixture"))
  tab.click("Warnings 3")
  tab.click("Insert waits")
  tab.click("Go to the end")
  tab.click("Mixtures")
  expect before.size == 3 and tab.texts(css(".mixture")) == before
}

test "uneven splits show exact fractions, which add up to what was dispensed" {
  tab = open_with("Ada starts B3 blue 2\nBo starts D3 clear 3\nAda absorbs Bo\nAda splits D 2/7 Cy")
  tab.click("Mixtures")
  scrub(tab, 2)
  expect mixture_of(tab, "Cy")
    == "Cy | on C4 | 10/7 µL | Water | 3/5 | 6/7 µL | Blue dye | 2/5 | 4/7 µL"
  expect tab.texts(css(".totals td"))
    == ["Water", "3 µL", "3 µL", "0 µL", "Blue dye", "2 µL", "2 µL", "0 µL"]
}

test "an empty plate has no mixtures" {
  tab = open_with("")
  tab.click("Mixtures")
  expect tab.is_visible("There are no droplets yet.")
}

fn fill_of(tab: BrowserTab, selector: Str) -> colors.Color? {
  colors.parse(try tab.attribute(css(selector), "fill"))
}

test "a droplet, its cell in the timeline and its bar are drawn from its mixture" {
  tab = open_with("Ada starts B3 blue 1\nBo starts D3 yellow 3\nAda absorbs Bo")
  tab.click("Mixtures")
  scrub(tab, 1)

  // Each channel is blue's to the power 1/4, times yellow's to the power 3/4.
  expect fill_of(tab, ".liquid circle") == colors.rgb(164, 205, 68)
  expect tab.attribute(css(".cell[data-mark=merge]"), "style")?.contains("164, 205, 68") == true
  expect fill_of(tab, ".residue [data-square=D3]") == colors.rgb(255, 222, 44)

  widths = tab.bounding_boxes(css(".bar span")).map(box => box.width)
  expect (widths[1] / widths[0]).round() == 3.0
}

test "a concentration's percentage can be read with the keyboard" {
  tab = open_with("Ada starts B3 blue 2\nBo starts D3 clear 1\nAda absorbs Bo")
  tab.click("Select Ada")
  tab.press_in("Starting reagent", "tab")
  wait(1s)
  expect tab.is_visible("About 33.33% of the droplet")
}
