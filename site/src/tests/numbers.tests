// The fields that take a whole number, and what they say when they refuse one.
import test_tabs { css }
import ./helpers { hint, open_with }

with test_tabs

const volume_advice = "Use a whole number from 1 to 100."

test "a refused volume says what's allowed, and the volume stays" {
  tab = open_with("Ada starts B2 blue 2")
  tab.click("Select Ada")
  field = each("Volume to dispense", "Starting volume")
  tab.type(field, each("0.5", "150"))
  tab.click("Water")
  expect tab.has_text(css("body"), volume_advice)
  expect tab.value(field) == "2" and tab.texts(css(".whereabouts")) == ["2 µL on B2"]
  expect hint(tab) == "Click a square to dispense 2 µL of Water."
}
