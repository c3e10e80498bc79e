import ./compose
import ./droplet { Droplet }
import ./generator { plate, random_plan }
import ./grid { Plate, Square }
import ./helpers { route_of, run_of, summary }
import ./model
import ./schedule { Stay }
import ./script { steps_from }
import ./track { resting_places }

fn merged(run: Run, keeper: Droplet, joiner: Droplet) -> Run {
  Run(Plan { ..run.plan, steps: compose.merge(run, keeper, joiner).steps })
}

test "a half that's been diluted is merged back from a side that's clean" {
  run = run_of("""
    Ada starts H5 blue 2
    Ada splits R 1/2 Bo
    Cy starts I1 clear 2
    Cy goes DD
    Bo absorbs Cy
    """)
  expect run.warnings() == [] and merged(run, 0, 1).warnings() == []
}

const stain_on_g5 = """
  Ada starts G5 red 2
  Ada goes DDDD
  Ada drains
  Bo starts P5 blue 2
  Bo goes LLLLLLLL
  Cy starts A5 yellow 2 at 10
  """

test "a merge doesn't meet on another droplet's residue when a side is clean" {
  run = run_of(stain_on_g5)
  expect run.warnings() == [] and merged(run, 1, 2).warnings() == []
}

test "keeping clear of a resting droplet comes before a clean side" {
  run = run_of("""
    Ada starts G5 red 2
    Ada goes DDDD
    Ada drains
    Bo starts I5 blue 2
    Bo goes ..L
    Cy starts A5 yellow 2 at 10
    Dot starts H2 blue 1
    Eli starts K5 blue 1
    Fay starts I8 blue 1
    """)
  expect run.warnings() == []
  expect merged(run, 1, 2).warnings().map(summary) == ["residue Bo Ada 16-16 G5"]
}

test "where no side is clean, the merge is made from the nearest, and warned" {
  run = run_of("""
    Ada starts A1 blue 1
    Bo starts B1 red 1 at 5
    Bo drains
    Cy starts A2 red 1 at 9
    Cy drains
    Dot starts P1 blue 1
    """)
  expect route_of(merged(run, 0, 3).plan.steps, 0) == "A1 B1"
  expect merged(run, 0, 3).crossings.map(summary) == ["residue Ada Bo 14-14 B1"]
}

test "a clean side is used even if it's a long way round" {
  largest = Plate { columns: 26, rows: 16 }
  wall = "Ada starts A4 red 1\nAda goes {"R".repeat(24)}{"L".repeat(24)}\nAda drains"
  late = "Bo starts A1 blue 1 at 60\nCy starts A5 blue 1 at 60"
  run = Run(Plan { plate: largest, steps: steps_from("{wall}\n{late}") })
  expect merged(run, 1, 2).warnings() == []
}

test "a clean side that there are too few actions left to reach isn't used" {
  run = run_of("{stain_on_g5}\nDot starts P1 blue 1\nDot goes {".".repeat(577)}")
  expect merged(run, 1, 2).plan.steps.size == 600
  expect merged(run, 1, 2).warnings().map(summary) == ["residue Bo Ada 16-16 G5"]
}

test "a side isn't clean just because the merge would get there before another droplet" {
  run = run_of("""
    Ada starts A1 blue 1
    Bo starts B1 red 1 at 5
    Bo drains
    Cy starts A2 red 1 at 40
    Cy drains
    Dot starts H1 blue 1
    """)
  expect route_of(merged(run, 0, 3).plan.steps, 0) == "A1 B1"
}

// The shortest way to each square that keeps off every other liquid's squares, and clear of every
// droplet that rests.
fn plain_ways(run: Run, start: Stay) -> Map<Square, List<Direction>> {
  var ways = Map<Square, List<Direction>>(), pending = Deque<Square>()
  ways[start.stop.square] = []
  pending.push_back(start.stop.square)
  while pending.pop_front() is some(here) {
    for direction in Direction.all {
      next = plate.next_to(here, direction) else continue
      is_soiled = run.stays.any(
        it => it.stop.square == next and not it.stop.mixture.is_same_liquid(start.stop.mixture)
      )
      if ways.has(next) or is_soiled or is_beside_a_rest(run, start, next) { continue }
      ways[next] = ways[here] + [direction]
      pending.push_back(next)
    }
  }

  ways
}

fn is_beside_a_rest(run: Run, mover: Stay, square: Square) -> Bool {
  resting_places(run).any(it => it != mover and it.stop.square.is_near(square))
}

fn adds_a_crossing(run: Run, steps: [Step]) -> Bool {
  Run(Plan { ..run.plan, steps }).crossings.any(it => not run.crossings.has(it))
}

// Whether a droplet shares its square with another, from the tick at which this stay begins.
fn is_run_into(steps: [Step], stay: Stay) -> Bool {
  frames = model.play(steps, steps.map(_ => 0))
  frames[stay.arrives..].any(((frame, _)) => {
    own = frame[stay.stop.droplet]
    frame.any((other, drop) => other != stay.stop.droplet and drop.distance_to(own) == 0)
  })
}

test "wherever a side is clean and clear, a suggested merge is too" (seed: u64) {
  expect_clean_merges(seed)
}

// In these, a quicker or a slower way only turns the crossing into a collision.
test "a side where the keeper would be run into doesn't count as clean" {
  expect_clean_merges(each(4355068754819682619, 7163442888711387662))
}

fn expect_clean_merges(seed: u64) {
  run = Run(random_plan(seed))
  resting = resting_places(run).filter(it => not it.stop.is_wash)
  for joiner in resting {
    ways = plain_ways(run, joiner)
    for keeper in resting.filter(it => it != joiner) {
      merge = Step { droplet: keeper.stop.droplet, action: :merge(joiner.stop.droplet) }
      has_clean_side = ways.any((side, way) => {
        moves = way.map(it => Step { droplet: joiner.stop.droplet, action: :move(it) })
        side.direction_to(keeper.stop.square, distance: 2) is not none
          and not adds_a_crossing(run, run.plan.steps + moves + [merge])
          and not is_run_into(run.plan.steps + moves + [merge], keeper)
      })

      if not has_clean_side { continue }
      steps = compose.merge(run, keeper.stop.droplet, joiner.stop.droplet).steps
      expect not adds_a_crossing(run, steps)
      for stay in Run(Plan { plate, steps }).stays {
        is_on_the_way = run.plan.steps.size <= stay.stop.began_by < steps.size - 1
        if is_on_the_way { expect not is_beside_a_rest(run, joiner, stay.stop.square) }
      }
    }
  }
}
