import ./compose
import ./droplet { Droplet }
import ./grid { Plate }
import ./helpers { route_of, run_of, summary }
import ./script { steps_from }

fn merged(run: Run, keeper: Droplet, joiner: Droplet) -> Run {
  Run(Plan { ..run.plan, steps: compose.merge(run, keeper, joiner).steps })
}

test "a half that's been diluted is merged back from a side that's clean" {
  run = run_of("""
    Ada starts H5 blue 2
    Ada splits R 1/2 Bo
    Cy starts I1 clear 2
    Cy goes DD
    Bo absorbs Cy
    """)
  expect run.warnings() == [] and merged(run, 0, 1).warnings() == []
}

const stain_on_g5 = """
  Ada starts G5 red 2
  Ada goes DDDD
  Ada drains
  Bo starts P5 blue 2
  Bo goes LLLLLLLL
  Cy starts A5 yellow 2 at 10
  """

test "a merge doesn't meet on another droplet's residue when a side is clean" {
  run = run_of(stain_on_g5)
  expect run.warnings() == [] and merged(run, 1, 2).warnings() == []
}

test "keeping clear of a resting droplet comes before a clean side" {
  run = run_of("""
    Ada starts G5 red 2
    Ada goes DDDD
    Ada drains
    Bo starts I5 blue 2
    Bo goes ..L
    Cy starts A5 yellow 2 at 10
    Dot starts H2 blue 1
    Eli starts K5 blue 1
    Fay starts I8 blue 1
    """)
  expect run.warnings() == []
  expect merged(run, 1, 2).warnings().map(summary) == ["residue Bo Ada 16-16 G5"]
}

test "where no side is clean, the merge is made from the nearest, and warned" {
  run = run_of("""
    Ada starts A1 blue 1
    Bo starts B1 red 1 at 5
    Bo drains
    Cy starts A2 red 1 at 9
    Cy drains
    Dot starts P1 blue 1
    """)
  expect route_of(merged(run, 0, 3).plan.steps, 0) == "A1 B1"
  expect merged(run, 0, 3).crossings.map(summary) == ["residue Ada Bo 14-14 B1"]
}

test "a clean side is used even if it's a long way round" {
  plate = Plate { columns: 26, rows: 16 }
  wall = "Ada starts A4 red 1\nAda goes {"R".repeat(24)}{"L".repeat(24)}\nAda drains"
  late = "Bo starts A1 blue 1 at 60\nCy starts A5 blue 1 at 60"
  run = Run(Plan { plate, steps: steps_from("{wall}\n{late}") })
  expect merged(run, 1, 2).warnings() == []
}

test "a clean side that there are too few actions left to reach isn't used" {
  run = run_of("{stain_on_g5}\nDot starts P1 blue 1\nDot goes {".".repeat(577)}")
  expect merged(run, 1, 2).plan.steps.size == 600
  expect merged(run, 1, 2).warnings().map(summary) == ["residue Bo Ada 16-16 G5"]
}

test "a side isn't clean just because the merge would get there before another droplet" {
  run = run_of("""
    Ada starts A1 blue 1
    Bo starts B1 red 1 at 5
    Bo drains
    Cy starts A2 red 1 at 40
    Cy drains
    Dot starts H1 blue 1
    """)
  expect route_of(merged(run, 0, 3).plan.steps, 0) == "A1 B1"
}
