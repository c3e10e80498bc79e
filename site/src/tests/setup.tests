import test_tabs { css, role }
import ./helpers { first_visit, open_with }

with test_tabs

const open_setup = "Plate and reagents"

test "the plate can be resized, but not out from under a route" {
  tab = open_with("Ada starts B2 blue 1\nAda goes RRRRL")
  tab.click(open_setup)
  tab.type("Columns", "5")
  tab.type("Rows", "4")
  tab.click("Save")
  expect tab.texts(role(:alert)) == ["Ada would fall off the plate."]

  tab.type("Columns", each("", "3", "27"))
  tab.click("Save")
  expect tab.texts(role(:alert)) == ["A plate has 4 to 26 columns and 4 to 16 rows."]

  tab.type("Columns", "6")
  tab.click("Save")
  expect tab.count(css(".electrode")) == 24 and tab.count(role(:dialog)) == 0
}

test "reagents can be renamed, and a dialog that's canceled changes nothing" {
  tab = open_with("Ada starts B2 blue 1")
  tab.click(open_setup)
  tab.type("Name of the blue reagent", "Enzyme")
  tab.click("Cancel")
  expect tab.is_disabled("Undo")

  tab.click(open_setup)
  expect tab.value("Name of the blue reagent") == "Blue dye"
  tab.type("Name of the blue reagent", "Enzyme")
  tab.type("Name of the red reagent", " ")
  tab.click("Save")
  tab.click("Mixtures")
  expect tab.texts(css(".reagent")) == ["Enzyme"] and tab.is_visible("The red reagent")
}

test "resizing the plate keeps a name that another tab gave while the dialog was open" {
  (first, second) = (first_visit(), first_visit())
  first.click(open_setup)
  second.click(open_setup)
  second.type("Name of the blue reagent", "Enzyme")
  second.click("Save")
  first.type("Columns", "20")
  first.click("Save")
  expect second.is_visible("Enzyme") and second.count(css(".electrode")) == 20 * 9
}

test "a dialog saves just the fields that were changed in it" {
  fields = ["Columns", "Rows", "Name of the clear reagent", "Name of the violet reagent"]
  (first, second) = (first_visit(), first_visit())
  first.click("New")
  at = each(0..4)
  (ours, theirs) = (fields[at], fields[(at + 1) % 4])

  first.click(open_setup)
  first.type(ours, "11")
  second.click(open_setup)
  for field in [ours, theirs] { second.type(field, "12") }
  second.click("Save")
  first.click("Save")

  second.click(open_setup)
  expect second.value(ours) == "11" and second.value(theirs) == "12"
}
