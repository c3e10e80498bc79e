import ./helpers { run_of, summary }
import ./script { steps_from }

const trail = "Ada starts A5 blue 2\nAda goes RRRRRRRRRRRRRRR\nAda drains"

// Each warning, with a minus before those that are dismissed.
fn shown(run: Run) -> List<Text> {
  aside = dismissed(run)
  run.warnings().map(it => "{if aside.has(it) { "-" } else { "" }}{summary(it)}")
}

fn dismissing(run: Run, position: Size) -> Run { Run(dismiss(run.plan, run.warnings()[position])) }

fn edited(run: Run, script: Str) -> Run { Run(with_steps(run, steps_from(script))) }

fn switched(run: Run) -> Run { Run(with_waits(run, not run.plan.inserts_waits)) }

// Bo comes on above Ada's trail, once she has passed.
fn bo_goes(moves: Str, start: Str = "D1", due: Int = 20) -> Text {
  "{trail}\nBo starts {start} red 2 at {due}\nBo goes {moves}"
}

test "a crossing at another square is another warning" {
  run = dismissing(run_of(bo_goes("DDDDD")), 0)
  expect shown(edited(run, bo_goes("DDDDDRRUU")))
    == ["-residue Bo Ada 24-24 D5", "residue Bo Ada 28-28 F5"]
  expect shown(edited(run, bo_goes("DDDDD", start: "F1"))) == ["residue Bo Ada 24-24 F5"]
}

test "each pass over a square is its own warning, even if one takes the other's step" {
  run = dismissing(run_of(bo_goes("DDDDDUU")), 1)
  expect shown(run) == ["residue Bo Ada 24-24 D5", "-residue Bo Ada 26-26 D5"]
  expect shown(edited(run, bo_goes("DDDDDUU", due: 22)))
    == ["residue Bo Ada 26-26 D5", "-residue Bo Ada 28-28 D5"]
  expect shown(edited(run, bo_goes("DDDDD"))) == ["residue Bo Ada 24-24 D5"]

  // Here the first pass goes round by F5, and the second is left alone.
  expect shown(edited(run, bo_goes("DDDRRDDLLUU")))
    == ["residue Bo Ada 26-26 F5", "-residue Bo Ada 30-30 D5"]
}

test "curing one pass doesn't hand its dismissal to the next" {
  late = "Ada starts A5 blue 2 at 25\nAda goes RRRRRRR\nBo starts D1 red 2 at 20"
  run = dismissing(run_of(bo_goes("DDDDDDDD..UUUUU")), 0)
  expect shown(edited(run, "{late}\nBo goes DDDDDDDD..UUUUU"))
    == ["residue Ada Bo 28-28 D5", "residue Bo Ada 34-34 D5"]
}

test "a warning stays dismissed through a detour, and as it grows, shrinks or is cut in two" {
  run = dismissing(run_of(bo_goes("DDDDRRD")), 0)
  (script, expected) = each(
    (bo_goes("LDDRDDRRD"), "-residue Bo Ada 26-28 D5"),
    (bo_goes("DDDDRRRRD"), "-residue Bo Ada 24-28 D5"),
    (bo_goes("DDDRDRD"), "-residue Bo Ada 25-26 E5"),
    (bo_goes("DDDD.RRD"), "-residue Bo Ada 24-24 D5, -residue Bo Ada 26-27 E5"),
  )
  expect shown(edited(run, script)).join(", ") == expected
}

test "two warnings that run together are listed, unless both were dismissed" {
  run = dismissing(run_of(bo_goes("DDDD.RRD")), each(0, 1))
  expect shown(edited(run, bo_goes("DDDDRRD"))) == ["residue Bo Ada 24-26 D5"]
  expect shown(edited(dismissing(dismissing(run, 0), 1), bo_goes("DDDDRRD")))
    == ["-residue Bo Ada 24-26 D5"]
}

test "a droplet that takes a removed one's name doesn't take its dismissals" {
  run = edited(dismissing(run_of(bo_goes("DDDDD")), 0), trail)
  expect run.plan == run_of(trail).plan
  expect shown(edited(run, bo_goes("DDDDD"))) == ["residue Bo Ada 24-24 D5"]
}

test "a brush that becomes a touch is listed, but not the other way round" {
  brush = "Ada starts C1 blue 1\nAda goes R\nBo starts A1 blue 1\nBo goes R"
  touch = brush.replace("Ada goes R", "Ada goes .R")
  expect shown(edited(dismissing(run_of(brush), 0), touch)) == ["touch Bo Ada 1-1 B1"]
  expect shown(edited(dismissing(run_of(touch), 0), brush)) == ["-brush Bo Ada 1-1 B1"]
}

fn head_on(due: Int) -> Text {
  moves = "Ada goes {"R".repeat(15)}\nBo goes {"L".repeat(15)}"
  "Ada starts A5 blue 1 at {due}\nBo starts P5 blue 1\n{moves}"
}

test "a near miss stays dismissed when a delay slides it along the routes" {
  run = dismissing(run_of(head_on(0)), 0)
  expect shown(run) == ["-touch Ada Bo 7-8 H5"]
  expect shown(edited(run, head_on(10))) == ["-touch Ada Bo 12-13 C5"]
}

// Bo's route crosses Ada's at C5 and again at M5.
fn crossing_twice(due: Int) -> Text {
  moves = "Ada goes {"R".repeat(15)}\nBo goes DDDDDDDDRRRRRRRRRRUUUUUUUU"
  "Ada starts A5 blue 1 at {due}\nBo starts C1 blue 1\n{moves}"
}

test "a near miss at another place is listed, though the edit cures the one that was dismissed" {
  run = dismissing(run_of(crossing_twice(2)), 0)
  expect shown(run) == ["-touch Ada Bo 3-5 B5"]
  expect shown(edited(run, crossing_twice(10))) == ["touch Ada Bo 21-23 L5"]
}

test "a near miss that only the switch cures is still dismissed when that's turned back" {
  run = dismissing(run_of(crossing_twice(2)), 0)
  waiting = switched(run)
  expect shown(waiting).is_empty() and switched(waiting).plan == run.plan
  expect edited(waiting, crossing_twice(2)).plan == waiting.plan
  expect edited(waiting, crossing_twice(3)).plan.dismissed.is_empty()
}
