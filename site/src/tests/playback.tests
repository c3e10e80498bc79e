import test_tabs { css, wait }
import ./helpers { clock, first_visit, lit_squares, marked_squares, scrub, square_under }

with test_tabs

test "the plate shows the droplets, electrodes and residue of the step that's chosen" {
  tab = first_visit()
  expect clock(tab) == "Step 0 of 12"
  expect lit_squares(tab) == "H1 B5 O5 H6 P8"
  expect marked_squares(tab, ".residue *") == ""

  scrub(tab, 3)
  expect tab.texts(css(".droplet")) == ["Ada", "Bo", "Cy", "Dot", "Eli", "Fay", "Gus", "Hal"]
  expect square_under(tab, "Dot") == "D4" and square_under(tab, "Ada") == "D6"
  expect lit_squares(tab) == "G3 I3 D4 G4 M4 D6 M6 N7"
  expect marked_squares(tab, ".residue *") == "H1 H2 H3 H4 B5 C5 D5 H5 M5 N5 O5 H6 O7 P7 P8"
}

test "playing runs to the end, and starts over from there" {
  tab = first_visit()
  tab.click("Play")
  wait(1s)
  expect clock(tab) == "Step 3 of 12"
  wait(5s)
  expect clock(tab) == "Step 12 of 12" and tab.texts(css(".droplet")) == ["Ada", "Dot", "Fay"]
  expect tab.is_disabled("Step forward")

  tab.click("Play")
  wait(200ms)
  expect clock(tab) == "Step 1 of 12"
}

test "a pause lets the droplets finish their step, and stepping stops the playback" {
  tab = first_visit()
  tab.click("Play")
  wait(600ms)
  tab.click("Pause")
  wait(2s)
  expect clock(tab) == "Step 2 of 12" and square_under(tab, "Ada") == "D5"

  tab.click("Play")
  wait(200ms)
  tab.click("Step back")
  wait(2s)
  expect clock(tab) == "Step 2 of 12" and tab.is_visible("Play")
}
