// The side that a suggested merge comes from is tested in clean_side.tests.
import random
import ./compose
import ./helpers { route_of, run_of, square }
import ./ledger { Share }
import ./plan { Plan }
import ./route { follow }
import ./script { steps_from }
import ./track { resting_place }

// The way that Ada, who starts on A1, would take to a square from the end of her track.
fn way_to(goal: Str, others: Str = "") -> Text {
  run = run_of("Ada starts A1 blue 1\n{others}")
  ada = (resting_place(run, 0) else panic("Ada has gone")).stop
  moves = Terrain(run, ada, run.plan.steps).suggest(ada.square, [square(goal)], [])
  moves.map(move => move.name[..1].upper_ascii()).join("")
}

test "an open plate is crossed with one turn at most" {
  expect way_to("A1") == ""
  expect way_to("D3") is "RRRDD" | "DDRRR"
}

test "a resting droplet gets a wide berth" {
  expect way_to("G1", others: "Bo starts D1 blue 1") == "DDRRRRRRUU"
}

test "a trail is avoided, unless it's of the same liquid" {
  expect way_to("E1", others: "Bo starts C2 blue 1\nBo goes UDDDDDD") == "RRRR"
  expect way_to("E1", others: "Bo starts C2 red 1\nBo goes UDDDDDD") == "DDDDDDDDRRRRUUUUUUUU"
}

test "a trail is crossed if there's no way around" {
  expect way_to("E1", others: "Bo starts C1 red 1\nBo goes DDDDDDDD") == "RRRR"
}

// Whether the goal can be reached with no step on or beside any of these places.
fn has_way(plate: Plate, from: Square, goals: [Square], places: [Square]) -> Bool {
  var reached = Set.of([from]), pending: List<Square> = [from]
  while pending.pop() is some(here) {
    for next in Direction.all.filter_map(direction => plate.next_to(here, direction)) {
      if reached.has(next) or places.any(place => place.is_near(next)) { continue }
      reached.add(next)
      pending.push(next)
    }
  }

  goals.any(goal => reached.has(goal))
}

// Bo and Ada stand two squares apart. Cy soils much of the plate, and Dot may block some of it.
fn soiled_plate(edit rng: random.Rng, plate: Plate) -> (Run, Square) {
  squares = plate.squares()
  pairs = squares.flat_map(
    it => squares
      .filter(other => it.direction_to(other, distance: 2) is not none)
      .map(other => (it, other))
  )
  (ada, bo) = pairs[rng.below(pairs.size)]
  var cy = squares[rng.below(squares.size)], letters = ""
  script = """
    Ada starts {ada.name()} blue 1
    Bo starts {bo.name()} blue 1
    Cy starts {cy.name()} red 1
    Dot starts {squares[rng.below(squares.size)].name()} blue 1
    """
  for _ in 0..150 {
    direction = Direction.all[rng.below(4)]
    cy = plate.next_to(cy, direction) else continue
    letters.add(direction.name[..1].upper_ascii())
  }

  (Run(Plan { plate, steps: steps_from("{script}\nCy goes {letters}") }), bo)
}

test "wherever there's a way round a partner, a suggested route stays clear of it" (seed: u64) {
  var rng = random.new(seed)
  plate = Plate { columns: 4 + rng.below(9), rows: 4 + rng.below(4) }
  (apart, bo) = soiled_plate(edit rng, plate)
  (ada, dot) = (apart.stays[0].stop.square, apart.stays[3].stop.square)
  merging = Run(Plan {
    plate,
    steps: apart.plan.steps + steps_from(each("Ada absorbs Bo", "Bo absorbs Ada")),
  })

  start = plate.squares()[rng.below(plate.columns * plate.rows)]
  if start != ada and apart.stays[..4].any(stay => stay.stop.square == start) { return }

  if has_way(plate, start, [ada], [bo, dot]) {
    expect not meets(plate, compose.relocate(merging, 0, start).steps, bo)
  }

  if has_way(plate, ada, [start], [bo, dot]) and has_way(plate, start, [ada], [bo, dot]) {
    expect not meets(plate, compose.travel_to(merging, 0, 0, start).steps, bo)
  }

  var steps = copy apart.plan.steps
  if edit steps[0].action is :dispense(dose) { dose.square = start }
  line_ups = plate.squares().filter(it => it.direction_to(bo, distance: 2) is not none)
  if has_way(plate, start, line_ups, [bo, dot]) {
    expect not meets(plate, compose.merge(Run(Plan { plate, steps }), 1, 0).steps, bo)
  }
}

// Whether Ada moves onto this square or next to it, other than by her merge.
fn meets(plate: Plate, steps: [Step], place: Square) -> Bool {
  follow(plate, steps)
    .any(stop => stop.droplet == 0 and stop.sources.size == 1 and stop.square.is_near(place))
}

test "wherever there's a way round the new half, the way back from a split takes it" (seed: u64) {
  var rng = random.new(seed)
  plate = Plate { columns: 4 + rng.below(9), rows: 4 + rng.below(4) }
  (soiled, bo) = soiled_plate(edit rng, plate)

  // It's Cy who splits, since she has a long track to get back to.
  (ada, dot) = (soiled.stays[0].stop.square, soiled.stays[3].stop.square)
  track = soiled.stays.filter(stay => stay.stop.droplet == 2).map(stay => stay.stop.square)
  (tick, goal) = (rng.below(track.size - 1), track[track.size - 1])
  for toward in Direction.all {
    half = plate.next_to(track[tick], toward) else continue
    start = plate.next_to(track[tick], toward.opposite()) else continue
    if track[tick..].has(start) or not has_way(plate, start, [goal], [half, ada, bo, dot]) {
      continue
    }

    made = compose.split(soiled, 2, tick, toward, Share { part: 1, whole: 2 })
    way_back = follow(plate, made.steps).filter(stop => stop.droplet == 2)[tick + 1..]
    expect not way_back.any(stop => stop.square.is_near(half))
  }
}

test "a droplet gets room until it has drained, and none after that" {
  bo = "Bo starts D1 blue 1\nBo goes ..\nBo drains"
  expect way_to("G1", others: "Ada goes ..\n{bo}") == "DDRRRRRRUU"
  expect way_to("G1", others: "Ada goes ...\n{bo}") == "RRRRRR"
}

test "a wash's route ignores trails, and others ignore a wash's" {
  trail = "Bo starts C2 red 1\nBo goes UDDDDDD"
  expect way_to("E1", others: trail.replace("red", "wash")) == "RRRR"

  made = compose.travel_to(run_of("Ada starts A1 wash 1\n{trail}"), 0, 0, square("E1"))
  expect route_of(made.steps, 0) == "A1 B1 C1 D1 E1"
}

// Cy is on C3 at step 8.
test "a trail is crossed where it has been washed by the time that the route sets off" {
  others = "Bo starts C1 red 1\nBo goes DDDDDDDD\nCy starts A3 wash 1 at 6\nCy goes RRRRRRRR"
  expect way_to("E1", others: "Ada goes .......\n{others}") == "RRRR"
  expect way_to("E1", others: "Ada goes ........\n{others}") == "DDRRRRUU"
}
