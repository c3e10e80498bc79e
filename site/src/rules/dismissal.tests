import random
import ./edits { Refusal }
import ./generator { random_edit, random_plan }
import ./helpers { run_of, summary }
import ./model
import ./script { steps_from }
import ./track { stays_of }

const trail = "Ada starts A5 blue 2\nAda goes RRRRRRRRRRRRRRR\nAda drains"

// Each warning, with a minus before those that are dismissed.
fn shown(run: Run) -> List<Text> {
  aside = dismissed(run)
  run.warnings().map(it => "{if aside.has(it) { "-" } else { "" }}{summary(it)}")
}

fn dismissing(run: Run, position: Size) -> Run { Run(dismiss(run.plan, run.warnings()[position])) }

fn edited(run: Run, script: Str) -> Run { Run(with_steps(run, steps_from(script))) }

fn switched(run: Run) -> Run { Run(with_waits(run, not run.plan.inserts_waits)) }

// Bo comes on above Ada's trail, once she has passed.
fn bo_goes(moves: Str, start: Str = "D1", due: Int = 20) -> Text {
  "{trail}\nBo starts {start} red 2 at {due}\nBo goes {moves}"
}

test "a crossing at another square is another warning" {
  run = dismissing(run_of(bo_goes("DDDDD")), 0)
  expect shown(edited(run, bo_goes("DDDDDRRUU")))
    == ["-residue Bo Ada 24-24 D5", "residue Bo Ada 28-28 F5"]
  expect shown(edited(run, bo_goes("DDDDD", start: "F1"))) == ["residue Bo Ada 24-24 F5"]
}

test "each pass over a square is its own warning, even if one takes the other's step" {
  run = dismissing(run_of(bo_goes("DDDDDUU")), 1)
  expect shown(run) == ["residue Bo Ada 24-24 D5", "-residue Bo Ada 26-26 D5"]
  expect shown(edited(run, bo_goes("DDDDDUU", due: 22)))
    == ["residue Bo Ada 26-26 D5", "-residue Bo Ada 28-28 D5"]
  expect shown(edited(run, bo_goes("DDDDD"))) == ["residue Bo Ada 24-24 D5"]

  // Here the first pass goes round by F5, and the second is left alone.
  expect shown(edited(run, bo_goes("DDDRRDDLLUU")))
    == ["residue Bo Ada 26-26 F5", "-residue Bo Ada 30-30 D5"]
}

test "curing one pass doesn't hand its dismissal to the next" {
  late = "Ada starts A5 blue 2 at 25\nAda goes RRRRRRR\nBo starts D1 red 2 at 20"
  run = dismissing(run_of(bo_goes("DDDDDDDD..UUUUU")), 0)
  expect shown(edited(run, "{late}\nBo goes DDDDDDDD..UUUUU"))
    == ["residue Ada Bo 28-28 D5", "residue Bo Ada 34-34 D5"]
}

test "a warning stays dismissed through a detour, and as it shrinks or is cut in two" {
  run = dismissing(run_of(bo_goes("DDDDRRD")), 0)
  (script, expected) = each(
    (bo_goes("LDDRDDRRD"), "-residue Bo Ada 26-28 D5"),
    (bo_goes("DDDRDRD"), "-residue Bo Ada 25-26 E5"),
    (bo_goes("DDDD.RRD"), "-residue Bo Ada 24-24 D5, -residue Bo Ada 26-27 E5"),
  )
  expect shown(edited(run, script)).join(", ") == expected
}

test "a crossing that grows is listed, even onto a square that it once had" {
  run = dismissing(run_of(bo_goes("DDDDRRD")), 0)
  expect shown(edited(run, bo_goes("DDDDRRRRD"))) == ["residue Bo Ada 24-28 D5"]
  expect shown(edited(edited(run, bo_goes("DDDDRD")), bo_goes("DDDDRRD")))
    == ["residue Bo Ada 24-26 D5"]
}

test "two warnings that run together are listed, unless both were dismissed" {
  run = dismissing(run_of(bo_goes("DDDD.RRD")), each(0, 1))
  expect shown(edited(run, bo_goes("DDDDRRD"))) == ["residue Bo Ada 24-26 D5"]
  expect shown(edited(dismissing(dismissing(run, 0), 1), bo_goes("DDDDRRD")))
    == ["-residue Bo Ada 24-26 D5"]
}

test "a droplet that takes a removed one's name doesn't take its dismissals" {
  run = edited(dismissing(run_of(bo_goes("DDDDD")), 0), trail)
  expect run.plan == run_of(trail).plan
  expect shown(edited(run, bo_goes("DDDDD"))) == ["residue Bo Ada 24-24 D5"]
}

test "a brush that becomes a touch is listed, but not the other way round" {
  brush = "Ada starts C1 blue 1\nAda goes R\nBo starts A1 blue 1\nBo goes R"
  touch = brush.replace("Ada goes R", "Ada goes .R")
  expect shown(edited(dismissing(run_of(brush), 0), touch)) == ["touch Bo Ada 1-1 B1"]
  expect shown(edited(dismissing(run_of(touch), 0), brush)) == ["-brush Bo Ada 1-1 B1"]
}

fn head_on(due: Int) -> Text {
  moves = "Ada goes {"R".repeat(15)}\nBo goes {"L".repeat(15)}"
  "Ada starts A5 blue 1 at {due}\nBo starts P5 blue 1\n{moves}"
}

test "a near miss is listed when a delay slides it along the routes" {
  run = dismissing(run_of(head_on(0)), 0)
  expect shown(run) == ["-touch Ada Bo 7-8 H5"]
  expect shown(edited(run, head_on(10))) == ["touch Ada Bo 12-13 C5"]
}

// Bo goes to and fro below the square where Ada comes on and drains.
fn to_and_fro(due: Int) -> Text {
  "Ada starts C1 blue 1 at {due}\nAda drains\nBo starts C2 blue 1\nBo goes {"RL".repeat(6)}"
}

test "a near miss stays dismissed when a delay slides it round to the same places" {
  run = dismissing(run_of(to_and_fro(2)), 0)
  expect shown(edited(run, to_and_fro(8))) == ["-touch Ada Bo 8-9 C1"]
}

test "a near miss is listed if the same squares are paired in another way" {
  passing = "Ada starts C4 blue 1\nAda goes R\nBo starts C5 blue 1\nBo goes R"
  run = dismissing(run_of(passing), 0)
  swapped = "Ada starts C5 blue 1\nAda goes R\nBo starts C4 blue 1\nBo goes R"
  expect shown(edited(run, swapped)) == ["touch Ada Bo 0-1 C5"]
}

// Bo's route crosses Ada's at C5 and again at M5.
fn crossing_twice(due: Int) -> Text {
  moves = "Ada goes {"R".repeat(15)}\nBo goes DDDDDDDDRRRRRRRRRRUUUUUUUU"
  "Ada starts A5 blue 1 at {due}\nBo starts C1 blue 1\n{moves}"
}

test "a near miss at another place is listed, though the edit cures the one that was dismissed" {
  run = dismissing(run_of(crossing_twice(2)), 0)
  expect shown(run) == ["-touch Ada Bo 3-5 B5"]
  expect shown(edited(run, crossing_twice(10))) == ["touch Ada Bo 21-23 L5"]
}

test "a near miss that only the switch cures is still dismissed when that's turned back" {
  run = dismissing(run_of(crossing_twice(2)), 0)
  waiting = switched(run)
  expect shown(waiting).is_empty() and switched(waiting).plan == run.plan
  expect edited(waiting, crossing_twice(2)).plan == waiting.plan
  expect edited(waiting, crossing_twice(3)).plan == run_of(crossing_twice(3), true).plan
}

test "an older save has that dismissal among the others, and it still comes back" {
  run = dismissing(run_of(crossing_twice(2)), 0)
  expect switched(Run(Plan { ..run.plan, inserts_waits: true })).plan == run.plan
}

test "a near miss that the switch brings to a new place is listed, though it reads the same" {
  starts = "Ada starts A2 blue 1\nBo starts D4 blue 1\nCy starts B3 blue 1"
  run = dismissing(run_of("{starts}\nAda goes RRLR\nBo goes DD\nCy goes R"), 0)
  expect shown(run) == ["-touch Ada Cy 0-4 A2", "brush Cy Bo 1-1 C3"]
  expect shown(switched(run)) == ["touch Ada Cy 0-4 A2"]
  expect switched(switched(run)).plan == run.plan
}

test "a near miss that the switch shrinks is dismissed on both sides, until it's restored" {
  starts = "Ada starts B3 blue 1\nBo starts C3 blue 1\nCy starts E2 blue 1"
  run = dismissing(run_of("{starts}\nAda goes ULU\nBo goes DUL\nCy goes LR"), 0)
  waiting = switched(run)
  expect shown(waiting) == ["-touch Ada Bo 0-1 B3"]
  expect shown(switched(waiting)) == ["-touch Ada Bo 0-3 B3", "brush Cy Bo 1-2 D2"]

  restored = Run(restore(waiting.plan, waiting.warnings()[0]))
  expect shown(switched(restored)) == ["touch Ada Bo 0-3 B3", "brush Cy Bo 1-2 D2"]
}

// A generated run, with about half of its warnings dismissed.
fn with_dismissals(seed: u64, inserts_waits: Bool) -> Run {
  var rng = random.new(seed)
  run = Run(Plan { ..random_plan(seed), inserts_waits })
  Run(Plan { ..run.plan, dismissed: Set.of(run.warnings().filter(_ => rng.below(2) == 0)) })
}

test "dismissing moves just that warning and changes no run, and restoring undoes it" (
  seed: u64,
  inserts_waits: Bool,
) {
  run = with_dismissals(seed, inserts_waits)
  before = listed(run)
  warning = before.first() else return
  after = Run(dismiss(run.plan, warning))
  expect listed(after) == before[1..] and after.warnings() == run.warnings()
  expect (after.stays, after.ticks, after.waits) == (run.stays, run.ticks, run.waits)
  expect restore(after.plan, warning) == run.plan
}

test "turning the switch and back leaves the dismissals as they were" (
  seed: u64,
  inserts_waits: Bool,
) {
  run = with_dismissals(seed, inserts_waits)
  expect with_waits(switched(run), inserts_waits) == run.plan
}

test "dismissals follow their warnings when every droplet is given a wait at its start" (
  seed: u64,
) {
  run = with_dismissals(seed, false)
  var steps = List<Step>()
  for step in run.plan.steps {
    steps.push(step)
    if edit steps[steps.size - 1].action is :dispense(dose) {
      if dose.due > 0 { dose.due += 1 } else { steps.push(Step { ..step, action: :wait }) }
    }
  }

  later = Run(with_steps(run, steps))
  expect later.warnings().map(it => later.plan.dismissed.has(it))
    == run.warnings().map(it => run.plan.dismissed.has(it))
}

// Where the dismissed warnings happen, by the model's account and not by ./place.
fn hidden_places(run: Run) -> Set<model.Encounter> {
  frames = model.play(run.plan.steps, run.waits)
  var places = Set<model.Encounter>()
  for warning in dismissed(run) { places = places.union(model.encounters_of(frames, warning)) }
  places
}

test "no run of edits and turns of the switch hides a place that hasn't been dismissed" (
  seed: u64,
  inserts_waits: Bool,
) {
  var run = with_dismissals(seed, inserts_waits), rng = random.new(seed)
  var seen = hidden_places(run)
  for _ in 0..8 {
    if rng.below(3) == 0 {
      run = Run(with_waits(run, not run.plan.inserts_waits))
    } else {
      made = random_edit(run, edit rng) catch Refusal(_) { continue }
      run = Run(with_steps(run, made.steps))
    }

    expect hidden_places(run).difference(seen) == Set()
    if listed(run).first() is some(warning) {
      run = Run(dismiss(run.plan, warning))
      seen = seen.union(model.encounters_of(model.play(run.plan.steps, run.waits), warning))
    }
  }
}

test "no edit hides a new place, or changes a warning that it leaves alone" (
  seed: u64,
  inserts_waits: Bool,
) {
  run = with_dismissals(seed, inserts_waits)
  var rng = random.new(seed)
  for _ in 0..5 {
    made = random_edit(run, edit rng) catch Refusal(_) { continue }
    after = Run(with_steps(run, made.steps))
    expect after.plan.dismissed == Set.of(dismissed(after))
    expect hidden_places(after).difference(hidden_places(run)) == Set()
    for warning in after.warnings() {
      is_dismissed = after.plan.dismissed.has(warning)
      cast = [warning.droplet, warning.other]
      if run.warnings().has(warning) and cast.all(it => stays_of(after, it) == stays_of(run, it)) {
        expect is_dismissed == run.plan.dismissed.has(warning)
      }
    }
  }
}
