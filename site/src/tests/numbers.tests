// The fields that take a whole number, and what they say when they refuse one.
import test_tabs { css, role, wait }
import ./helpers { hint, open_with, saved }

with test_tabs

const volume_advice = "Use a whole number from 1 to 100."

test "a refused volume says what's allowed, and the volume stays" {
  tab = open_with("Ada starts B2 blue 2")
  tab.click("Select Ada")
  field = each("Volume to dispense", "Starting volume")
  tab.type(field, each("0.5", "150"))
  tab.click("Water")
  expect tab.has_text(css("body"), volume_advice)
  expect tab.value(field) == "2" and tab.texts(css(".whereabouts")) == ["2 µL on B2"]
  expect hint(tab) == "Click a square to dispense 2 µL of Water."
}

const never_allowed: List<Text> = [
  "4.5", "6.0", "-5", "0", "101", "1e1", "1/2", "5 µL", "lots", "", "99999999999999999999",
]

test "each volume says what's allowed, whatever it refuses" {
  tab = open_with("Ada starts B2 blue 2")
  tab.click("Select Ada")
  untouched = saved(tab)
  field = each("Volume to dispense", "Starting volume")
  for typed in never_allowed {
    tab.type(field, typed)
    tab.press("enter")
    expect tab.has_text(css(".toast"), volume_advice) and tab.value(field) == "2"
    wait(6s)
    expect tab.count(css(".toast")) == 0
  }

  expect saved(tab) == untouched
}

test "the plate's size says what's allowed, whatever it refuses" {
  tab = open_with("")
  field = each("Columns", "Rows")
  for typed in never_allowed {
    tab.click("Plate and reagents")
    tab.type(field, typed)
    tab.click("Save")
    expect tab.texts(role(:alert)) == ["A plate has 4 to 26 columns and 4 to 16 rows."]
    tab.click("Cancel")
  }

  expect tab.is_disabled("Undo")
}

test "a volume that's allowed is taken, in any keyboard's digits" {
  tab = open_with("Ada starts B2 blue 2")
  tab.click("Select Ada")
  for (typed, volume) in [("1", 1), ("100", 100), (" 5 ", 5), ("+07", 7), ("１２", 12), ("٣", 3)] {
    for field in ["Volume to dispense", "Starting volume"] { tab.type(field, typed) }
    tab.click("Water")
    expect hint(tab) == "Click a square to dispense {volume} µL of Water."
    expect tab.texts(css(".whereabouts")) == ["{volume} µL on B2"] and tab.count(css(".toast")) == 0
    tab.press("escape")
  }
}
