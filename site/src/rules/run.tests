import ./helpers { run_of, summary }

fn waiting_run_of(script: Str) -> Run { run_of(script, inserts_waits: true) }

const crossroads = "Ada starts A4 blue 1\nAda goes RRRRRR\nBo starts D1 red 1\nBo goes DDDDDD"

test "no waits are inserted unless the plan asks for them" {
  run = run_of(crossroads)
  expect run.near_misses.size == 1 and run.waits.sum() == 0 and run.end == 6
}

test "at a crossing, one droplet lets the other by" {
  run = waiting_run_of(crossroads)
  expect run.near_misses == [] and run.resolved == 1
  expect run.waits.sum() == 4 and run.end == 10
}

test "a follower drops back by one tick" {
  run = waiting_run_of("Ada starts C1 blue 1\nAda goes RRR\nBo starts A1 blue 1\nBo goes RRR")
  expect run.near_misses == [] and run.waits == [0, 0, 0, 0, 0, 1, 0, 0]
}

test "a droplet that would park in the way goes second" {
  run = waiting_run_of("Ada starts F1 blue 1\nAda goes DD\nBo starts A4 red 1\nBo goes RRRRRRRR")
  expect run.near_misses == [] and run.waits == [0, 0, 6, 0, 0, 0, 0, 0, 0, 0, 0, 0]
}

test "no wait can help droplets that meet head on" {
  run = waiting_run_of("Ada starts A1 blue 1\nAda goes RRRRR\nBo starts F1 blue 1\nBo goes LLLLL")
  expect run.near_misses.map(summary) == ["touch Ada Bo 2-3 C1"] and run.waits.sum() == 0
}

test "a near miss that can't be resolved doesn't stop one that can" {
  run = waiting_run_of("Cy starts M1 red 1\nDot starts N1 red 1\n{crossroads}")
  expect run.near_misses.map(summary) == ["touch Cy Dot 0-10 M1"] and run.resolved == 1
}

test "a split is put off until its child has room" {
  run = waiting_run_of(
    "Ada starts C2 blue 2\nAda splits D 1/2 Cy\nBo starts B4 red 1\nBo goes RRRR"
  )
  expect run.near_misses == [] and run.ticks[1] == 4
}

test "a near miss that waits would only cut in two doesn't stop one that they can resolve" {
  run = waiting_run_of("""
    Ada starts D2 blue 1
    Ada goes LLLDDUDDDRRRRR
    Bo starts A1 blue 1
    Bo goes DDDDDU
    Cy starts N1 blue 1
    Cy goes R
    Dot starts L1 blue 1
    Dot goes R
    """)
  expect run.near_misses.map(summary) == ["touch Ada Bo 2-10 B2"] and run.inserted_waits() == 1
}

test "waits don't turn a brush into a touch" {
  script = """
    Ada starts D2 blue 1
    Ada goes DDRRRR
    Bo starts G1 blue 1
    Bo goes RDDDDDDD
    Cy starts E6 blue 1
    Cy goes DDUUUU
    Dot starts H7 blue 1
    Dot goes LLLLLLL
    """
  expect run_of(script).near_misses.map(summary)
    == ["touch Dot Cy 2-4 F7", "touch Ada Bo 5-6 G4", "brush Cy Ada 5-5 E5"]

  run = waiting_run_of(script)
  expect not run.near_misses.any(warning => warning.kind == :touch and warning.is_between(0, 2))
  expect run.resolved > 0
}

test "one droplet waits while another is mixed, even for a long time" {
  run = waiting_run_of("""
    Ada starts C7 blue 1
    Ada goes UUUU{"RL".repeat(110)}DDDD
    Bo starts H3 blue 1
    Bo goes LLLL{"LR".repeat(110)}RRRR
    """)
  expect run.near_misses == []
}

const leader = "Ada starts A5 blue 2\nAda goes RRRR"

test "coming on counts as stepping onto a square" {
  (dose, expected) = each(
    ("blue 2 at 3", ""),
    ("blue 2 at 2", "brush Bo Ada 2-2 A5"),
    ("red 2 at 3", "residue Bo Ada 3-3 A5"),
  )
  expect run_of("{leader}\nBo starts A5 {dose}").warnings().map(summary).join(", ") == expected
}

test "a late start is held back until its square is clear" {
  run = waiting_run_of("{leader}\nBo starts A5 blue 2 at 1")
  expect run.near_misses == [] and run.ticks[5] == 3 and run.inserted_waits() == 2
}

test "a droplet that's due at step 0 isn't held back" {
  run = waiting_run_of("{leader}\nBo starts A4 blue 2")
  expect run.near_misses.size == 1 and run.ticks[5] == 0
}

const spent = "Ada starts N5 blue 2\nAda goes RR\nAda drains"

test "draining counts as leaving a square" {
  expect run_of(spent).end == 3
  (start, expected) = each(
    ("P4 red 2 at 3", "brush Bo Ada 3-3 P4"),
    ("P4 red 2 at 4", ""),
    ("P5 red 2 at 4", "residue Bo Ada 4-4 P5"),
  )
  expect run_of("{spent}\nBo starts {start}").warnings().map(summary).join(", ") == expected
}

test "a late start is held back for a drain" {
  run = waiting_run_of("{spent}\nBo starts P4 red 2 at 3")
  expect run.warnings() == [] and run.ticks[4] == 4
}

// Dot is in the wash's way, and Cy needs the wash to have cleared Ada's trail from K5.
const held_wash = """
  Ada starts H5 blue 2
  Ada goes RRRRRRRR
  Ada drains
  Bo starts A5 wash 2
  Bo goes RRRRRRRRRRRRRRR
  Bo drains
  Cy starts K1 red 2 at 10
  Cy goes DDDDDDDD
  Dot starts D6 clear 2
  Dot goes ................DD
  """

test "a droplet is held back for a wash that's held back" {
  expect run_of(held_wash).warnings().map(summary) == ["touch Bo Dot 2-4 C5"]

  run = waiting_run_of(held_wash)
  on_k5 = run.stays.filter(stay => stay.stop.square.name() == "K5")
  expect run.warnings() == [] and on_k5.map(stay => stay.arrives) == [3, 26, 30]
}

test "it needn't be if another wash passes in time" {
  run = waiting_run_of(
    "{held_wash}\nEli starts K9 wash 2 at 3\nEli goes UUUULUUUU\nEli drains".replace(
      "at 10",
      "at 14",
    )
  )
  expect run.warnings() == []
    and run.stays.all(stay => stay.stop.droplet != 2 or run.waits_after(stay) == 0)
}

test "a wash is held back for the trail that it's to clear" {
  script = """
    Ada starts A5 blue 2
    Ada goes RRRRRRRRRRRRRRR
    Ada drains
    Bo starts K1 wash 2 at 10
    Bo goes DDDDDDDD
    Bo drains
    Cy starts K1 red 2 at 20
    Cy goes DDDDDDDD
    Dot starts D6 clear 2
    Dot goes {".".repeat(30)}DD
    """
  run = waiting_run_of(script)
  on_k5 = run.stays.filter(stay => stay.stop.square.name() == "K5")
  expect run.warnings() == [] and on_k5.map(stay => stay.arrives) == [40, 44, 47]
}

// Bo comes to rest beside Cy's route, so only letting Cy go first could part them.
test "a near miss keeps its warning if the only waits for it would undo a wash" {
  (ada, expected) = each(("blue", "touch Cy Bo 17-19 K4"), ("red", ""))
  run = waiting_run_of("""
    Ada starts H5 {ada} 2
    Ada goes RRRRRRRR
    Ada drains
    Bo starts A5 wash 2
    Bo goes RRRRRRRRRRR
    Cy starts K1 red 2 at 14
    Cy goes DDDDDDDD
    """)
  expect run.warnings().map(summary).join(", ") == expected
}
