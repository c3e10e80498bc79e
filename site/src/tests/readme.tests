// The example in README.md, step by step.
import test_tabs { css }
import ./helpers { click_square, clock, counts, csv, drag_over, first_visit, mixture_of }

with test_tabs

test "the README's first experiment works as it's shown" {
  tab = first_visit()
  tab.click("New")
  for (volume, reagent, square) in [("1", "Red dye", "C5"), ("3", "Water", "I5")] {
    tab.type("Volume to dispense", volume)
    tab.click(reagent)
    click_square(tab, square)
  }

  drag_over(tab, "I5 C5")
  expect clock(tab) == "Step 5 of 5" and tab.texts(css(".whereabouts")) == ["4 µL on D5"]

  tab.type("Split off", "1/4")
  tab.click("Split down")
  expect clock(tab) == "Step 6 of 6" and counts(tab) == "Warnings"

  tab.click("Mixtures")
  expect mixture_of(tab, "Ada")
    == "Ada | on D4 | 3 µL | Water | 3/4 | 9/4 µL | Red dye | 1/4 | 3/4 µL"
  expect mixture_of(tab, "Cy")
    == "Cy | on D6 | 1 µL | Water | 3/4 | 3/4 µL | Red dye | 1/4 | 1/4 µL"
  expect csv(tab).lines()[6..] == ["5,D5,D5,C5 E5", "6,D4 D6,D4 D6,D5"]
}
