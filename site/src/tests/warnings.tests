import test_tabs { BrowserTab, css, wait }
import ./helpers { clock, first_visit, marked_squares, open_with, scrub, square_under }

with test_tabs

fn headlines(tab: BrowserTab) -> List<Text> { tab.texts(css(".warning-row strong")) }

fn is_ringed(tab: BrowserTab, name: Str) -> Bool {
  tab.count(css(".alarm[data-droplet={name}]")) == 1
}

test "each near miss is listed, and leads to the step where its droplets are ringed" {
  tab = first_visit()
  expect headlines(tab)
    == ["Bo comes too close to Gus", "Eli comes too close to Gus", "Cy comes too close to Hal"]
  expect tab.texts(css(".when")) == ["Steps 2–3, at H3", "Steps 3–4, at G3", "Steps 3–6, at M6"]
  expect tab.count(css(".alarm")) == 0 and marked_squares(tab, ".hazard") == "G3 H3 M6"

  tab.click(css(".warning-row", showing: "Bo comes too close to Gus"))
  wait(1s)
  expect clock(tab) == "Step 2 of 12"
  expect is_ringed(tab, "Bo") and is_ringed(tab, "Gus") and tab.count(css(".alarm")) == 2
}

test "inserted waits resolve the near misses, and go again when they're switched off" {
  tab = first_visit()
  tab.click("Insert waits")
  expect tab.is_visible("7 waits inserted, to resolve 3 near misses.")
  expect headlines(tab) == ["Hal crosses Cy's residue"] and clock(tab) == "Step 0 of 15"

  scrub(tab, 8)
  expect square_under(tab, "Hal") == "M7" and is_ringed(tab, "Hal") and not is_ringed(tab, "Cy")

  tab.click("Insert waits")
  expect headlines(tab).size == 3 and clock(tab) == "Step 8 of 12"
}

test "a near miss that waits can't resolve keeps its warning" {
  tab = open_with("Ada starts A1 blue 1\nAda goes RRRRR\nBo starts F1 blue 1\nBo goes LLLLL")
  tab.click("Insert waits")
  expect tab.is_visible("None were found that would help.")
    and tab.is_visible("Try another route or start.")
  expect headlines(tab) == ["Ada comes too close to Bo"]
}

test "following too closely is a warning, and one wait clears it" {
  tab = open_with("Ada starts C1 blue 1\nAda goes R\nBo starts A1 blue 1\nBo goes R")
  expect headlines(tab) == ["Bo brushes Ada's tail"]
    and tab.texts(css(".when")) == ["Step 1, at B1"]
  tab.click("Insert waits")
  expect tab.is_visible("1 wait inserted, to resolve 1 near miss.")
  expect tab.is_visible("No droplets come too close, and none crosses another's residue.")
}

test "residue that was left under a droplet's own name is called its own" {
  (keeper, joiner, expected) = each(
    ("Ada", "Bo", "Ada crosses its own earlier residue"),
    ("Bo", "Ada", "Bo crosses Ada's residue"),
  )
  tab = open_with("""
    Ada starts C5 red 1
    Bo starts E5 clear 99
    {keeper} absorbs {joiner}
    {keeper} splits U 1/2 Cy
    Cy goes UU
    {keeper} goes LU
    """)
  expect headlines(tab) == [expected] and tab.texts(css(".when")) == ["Step 4, at C5"]
  scrub(tab, 4)
  expect is_ringed(tab, keeper) and tab.count(css(".alarm")) == 1
}
