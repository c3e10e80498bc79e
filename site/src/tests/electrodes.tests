import test_tabs { css }
import ./helpers { clock, lit_squares, open_with }

with test_tabs

test "the list has the squares of each step, and leads to that step" {
  tab = open_with(
    "Ada starts D2 blue 1\nBo starts A2 red 1\nBo goes R\nAda absorbs Bo\nAda splits U 1/2 Cy"
  )
  tab.click("Electrodes")
  expect tab.texts(css(".squares")) == ["A2 D2", "B2 D2", "C2", "C1 C3"]
  expect tab.texts(css(".switching dd")) == ["A2 D2", "A2 D2", "nothing"]

  tab.click("Go to step 1")
  expect clock(tab) == "Step 1 of 3" and lit_squares(tab) == "B2 D2"
  expect tab.texts(css(".switching dd")) == ["B2 D2", "B2", "A2"]
}

test "the download has the inserted waits" {
  tab = open_with("Ada starts C1 blue 1\nAda goes R\nBo starts A1 blue 1\nBo goes R")
  tab.click("Insert waits")
  tab.click("Electrodes")
  tab.click("Download as CSV")
  file = tab.downloads()[0]
  expect file.name == "Untitled experiment electrodes.csv"
  expect file.text().lines()
    == ["step,energized,switch_on,switch_off", "0,A1 C1,A1 C1,", "1,A1 D1,D1,C1", "2,B1 D1,B1,A1"]
}
