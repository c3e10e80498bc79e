// Text that's been typed, in a field that still has the focus.
import test_tabs { css }
import ./helpers { open_with, tap_square }

with test_tabs

test "a tap dispenses the volume that has just been typed" {
  tab = open_with("")
  tab.click("Water")
  tab.type("Volume to dispense", "9")
  tap_square(tab, "H2")
  expect tab.texts(css(".whereabouts")) == ["9 µL on H2"]
}

test "notes that are still being typed are kept when a droplet is tapped" {
  tab = open_with("Ada starts B2 blue 2")
  tab.type(css("textarea"), "Trial run")
  tap_square(tab, "B2")
  tab.press("escape")
  expect tab.value(css("textarea")) == "Trial run"
}
