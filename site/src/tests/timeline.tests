import test_tabs { css }
import ./helpers { clock, first_visit, open_with, track }

with test_tabs

const meeting =
  "Ada starts A2 blue 1\nAda goes R.R\nBo starts E2 red 1\nAda absorbs Bo\nAda splits D 1/2 Cy"

test "each lane shows what its droplet does at each step, with a child below its parent" {
  tab = open_with(meeting)
  expect tab.texts(css(".names button")) == ["Ada", "Cy", "Bo"]
  expect track(tab, "Ada") == "dispense right wait right merge split"
  expect track(tab, "Bo") == "dispense hold hold hold"
  expect track(tab, "Cy") == "- - - - - split"
  expect tab.count(css(".transfer")) == 2
}

test "inserted waits are marked as such, and a warning is flagged in the lanes that it concerns" {
  tab = first_visit()
  expect tab.count(css(".lane[data-droplet=Gus] .flag")) == 2 and tab.count(css(".flag")) == 6
  tab.click("Insert waits")
  expect track(tab, "Gus") == "dispense up inserted inserted inserted up left left"
  expect tab.count(css("[data-mark=inserted][data-tick]")) == 7
  expect tab.count(css(".lane[data-droplet=Hal] .flag.soiled")) == 1
    and tab.count(css(".flag")) == 1
}

test "a press on a lane selects its droplet, and a drag scrubs until it's let go" {
  tab = open_with(meeting)
  tab.point_at(css(".lanes"), 130.0, 65.0)
  tab.pointer_down()
  expect clock(tab) == "Step 2 of 5" and tab.attribute("Select Bo", "aria-pressed") == "true"
  tab.point_at(css(".lanes"), 900.0, 10.0)
  tab.pointer_up()
  tab.point_at(css(".lanes"), 20.0, 10.0)
  expect clock(tab) == "Step 5 of 5" and tab.attribute("Select Bo", "aria-pressed") == "true"

  tab.click("Select Bo")
  expect clock(tab) == "Step 3 of 5"
}

test "a long timeline scrolls to keep the playhead in sight" {
  tab = open_with("Ada starts A1 blue 1\nAda goes {"RL".repeat(40)}")
  tab.set_reduced_motion(true)
  tab.click("Go to the end")
  (frame, last) =
    (tab.bounding_box(css("#timeline")), tab.bounding_box(css(".cell[data-tick='80']")))
  expect last.x > frame.x and last.x + last.width < frame.x + frame.width
}

// A step is 52 pixels wide, and a lane is 26 high.
test "a merge's curve and a warning's flag are drawn at their steps" {
  tab = open_with("Ada starts B2 blue 1\nBo starts D2 red 1\nBo goes L.R\nAda absorbs Bo")
  expect tab.attribute(css(".transfer"), "d") == "M 182 39 C 234 39 182 13 234 13"

  flag = css(".lane[data-droplet=Bo] .flag")
  expect tab.texts(css(".when")) == ["Steps 1–2, at C2"]
  expect tab.attribute(flag, "x") == "55" and tab.attribute(flag, "width") == "98"
}
