// What inserted waits do on crowded plates and generated plans. Few crowds are awkward, so a test
// may try many.
import random
import ./compose
import ./droplet { name_of }
import ./generator { random_plan, random_square }
import ./grid { Direction, Plate, Square }
import ./helpers { run_of }
import ./mixture { Reagent }
import ./model
import ./plan { Dose, Plan }
import ./residue { rescues }
import ./run { Run }
import ./schedule { schedule }
import ./script { steps_from }
import ./track { stays_of }
import ./wash { keeps_rescues }

// A script in which the droplets wander about the top left corner, mostly in straight lines.
fn crowd(edit rng: random.Rng, droplets: Int, side: Int, moves: Int) -> Text {
  corner = Plate { columns: side, rows: side }
  var lines = List<Text>(), free = corner.squares()
  for droplet in 0..droplets {
    var square = free[rng.below(free.size)], heading = Direction.all[rng.below(4)], letters = ""
    free.retain(other => not other.is_near(square))
    lines.push("{name_of(droplet)} starts {square.name()} blue 1")

    length = 1 + rng.below(moves)
    while letters.size < length {
      if rng.below(4) == 0 { heading = Direction.all[rng.below(4)] }
      square = corner.next_to(square, heading) else continue
      letters.add(heading.name[..1].upper_ascii())
    }

    lines.push("{name_of(droplet)} goes {letters}")
  }

  lines.join("\n")
}

const far_pair = "Yui starts N1 blue 1\nYui goes R\nZed starts L1 blue 1\nZed goes R"

test "two droplets that one wait would part are parted, whatever goes on elsewhere" (seed: u64) {
  var rng = random.new(seed)
  for _ in 0..20 {
    script = crowd(edit rng, 3, 5, 20)
    run = run_of("{script}\n{far_pair}", inserts_waits: true)
    expect not run.near_misses.any(warning => warning.is_between(24, 25))
  }
}

// This goes by the squares, and not by the warnings.
fn neighbors(run: Run) -> Set<(Int, Int)> {
  var pairs = Set<(Int, Int)>()
  for tick in 0..=run.end {
    stops = run.stays.filter(stay => stay.covers(tick)).map(stay => stay.stop)
    for one in stops {
      for another in stops {
        if one.square.is_near(another.square) { pairs.add((one.droplet, another.droplet)) }
      }
    }
  }

  pairs
}

test "droplets that are never neighbors without waits are never neighbors with them" (seed: u64) {
  var rng = random.new(seed)
  for _ in 0..5 {
    script = crowd(edit rng, 9, 9, 12)
    before = neighbors(run_of(script))
    for pair in neighbors(run_of(script, inserts_waits: true)) { expect before.has(pair) }
  }
}

type Rounds = Int where 0 <= it <= 145

// At 145 rounds each, the plan has 598 of its 600 actions.
test "two droplets take turns at a spot, however long each is there" (
  fewer_for_ada: Rounds,
  fewer_for_bo: Rounds,
) {
  (ada, bo) = (each("RL", "..").repeat(145 - fewer_for_ada), "LR".repeat(145 - fewer_for_bo))
  script = "Ada starts C7 blue 1\nAda goes UUUU{ada}DDDD\nBo starts H3 blue 1\nBo goes LLLL{bo}RRRR"
  expect run_of(script, inserts_waits: true).near_misses == []
}

// Tries every way of interleaving two routes. `reached[i][j]` says whether the first droplet can be
// at its square i while the second is at its square j, with no near miss so far.
fn can_keep_two_apart(one: [Square], another: [Square]) -> Bool {
  var reached = List.filled(one.size, List.filled(another.size, false))
  for i, here in one {
    for j, there in another {
      is_reachable =
        (i == 0 and j == 0) or (i > 0 and reached[i - 1][j]) or (j > 0 and reached[i][j - 1])
      reached[i][j] = is_reachable and not here.is_near(there)
    }
  }

  reached[one.size - 1][another.size - 1]
}

test "two droplets are kept apart whenever any waits could do it" (seed: u64) {
  var rng = random.new(seed)
  plate = generator.plate
  var run = Run(Plan { plate, steps: [] })
  for droplet in 0..2 {
    start = Square { column: droplet * 8, row: rng.below(plate.rows) }
    run = Run(Plan {
      plate,
      steps: compose.dispense(run, Dose { square: start, reagent: :blue, volume: 1 }).steps,
    })

    for _ in 0..3 {
      goal = random_square(edit rng)
      run = Run(Plan { plate, steps: compose.travel_to(run, droplet, run.end, goal).steps })
    }
  }

  routes = [0, 1].map(droplet => stays_of(run, droplet).map(stay => stay.stop.square))
  waiting = Run(Plan { ..run.plan, inserts_waits: true })
  expect waiting.near_misses.is_empty() == can_keep_two_apart(routes[0], routes[1])
}

// Tries every order in which the droplets could make their moves, one at a time.
fn can_keep_apart(routes: [List<Square>]) -> Bool {
  var seen = Set<List<Int>>(), pending: List<List<Int>> = [routes.map(_ => 0)]
  while pending.pop() is some(progress) {
    if seen.has(progress) { continue }
    seen.add(progress)
    squares = List.filled_by(routes.size, at => routes[at][progress[at]])
    for mover, route in routes {
      next = route.get(progress[mover] + 1) else continue

      // The mover's own square is always next to where it's going.
      if squares.count(square => square.is_near(next)) > 1 { continue }
      var further = copy progress
      further[mover] += 1
      pending.push(further)
    }
  }

  seen.has(routes.map(route => route.size - 1))
}

test "four droplets on short routes are kept apart whenever any waits could do it" (seed: u64) {
  var rng = random.new(seed)
  run = run_of(crowd(edit rng, 4, 9, 8), inserts_waits: true)
  routes = List.filled_by(4, droplet => stays_of(run, droplet).map(stay => stay.stop.square))
  expect run.near_misses.is_empty() == can_keep_apart(routes)
}

// The same crowd in several liquids. Some droplets come on late or drain, where they can.
fn lab(edit rng: random.Rng) -> Plan {
  plate = Plate { columns: 7, rows: 7 }
  var steps = steps_from(crowd(edit rng, 5, 7, 14))
  for edit step in steps {
    if edit step.action is :dispense(dose) {
      dose.reagent = [Reagent.red, :wash, :blue, :wash, :red][step.droplet]
      if plate.has_on_edge(dose.square) { dose.due = rng.below(20) }
    }
  }

  for droplet in 0..5 {
    if rng.below(4) > 0 {
      steps = compose.drain(Run(Plan { plate, steps }), droplet).steps
    }
  }

  Plan { plate, steps }
}

// Each trail and later visit of another liquid that a wash comes between, by the positions of their
// stays. This goes tick by tick, and not by the rules' own account of washes.
fn washed_between(run: Run) -> Set<(Int, Int)> {
  var found = Set<(Int, Int)>()
  for i, trail in run.stays {
    left = trail.leaves else continue
    for j, comer in run.stays {
      liquids = [trail, comer].map(stay => stay.stop.mixture.ingredients())
      if comer.stop.square != trail.stop.square
          or liquids.has([:wash])
          or liquids[0] == liquids[1] {
        continue
      }

      for tick in left..=comer.arrives {
        there =
          run.stays.filter(stay => stay.covers(tick) and stay.stop.square == trail.stop.square)
        if there.any(stay => stay.stop.mixture.ingredients() == [:wash]) { found.add((i, j)) }
      }
    }
  }

  found
}

test "waits undo no wash, and the search never proposes any that would" (seed: u64) {
  var rng = random.new(seed)
  for _ in 0..5 {
    plain = Run(lab(edit rng))
    after = washed_between(Run(Plan { ..plain.plan, inserts_waits: true }))
    for pair in washed_between(plain) { expect after.has(pair) }

    (steps, stops) = (plain.plan.steps, plain.stays.map(stay => stay.stop))
    saved = rescues(steps, plain.stays)
    expect keeps_rescues(
      schedule(steps, stops, propose_waits(steps, stops, saved, _ => true)),
      saved,
    )
  }
}

test "in some of those plans, waits that paid no heed to washes would undo one" {
  var rng = random.new(1)
  plans = List.filled_by(100, _ => Run(lab(edit rng)))
  expect plans.count(plain => {
    (steps, stops) = (plain.plan.steps, plain.stays.map(stay => stay.stop))
    heedless = schedule(steps, stops, propose_waits(steps, stops, [], _ => true))
    not keeps_rescues(heedless, rescues(steps, plain.stays))
  }) >= 5
}

test "a long queue of dyes and washes that come on too close together is spaced out" {
  lines = List.filled_by(20, at => {
    (name, reagent) = (name_of(at), ["red", "wash", "blue", "wash"][at % 4])
    "{name} starts A1 {reagent} 1 at {2 * at}\n{name} goes {"R".repeat(15)}\n{name} drains"
  })

  expect run_of(lines.join("\n"), inserts_waits: true).warnings() == []
}

fn route_in(frames: [(model.Frame, List<Step>)], droplet: Int) -> List<model.Drop> {
  var route = List<model.Drop>()
  for (frame, _) in frames {
    if frame.get(droplet) is some(drop) and route.last() != drop { route.push(drop) }
  }

  route
}

test "inserted waits change no droplet's squares or contents in the model" (seed: u64) {
  run = Run(Plan { ..random_plan(seed), inserts_waits: true })
  (plain, waiting) =
    (model.play(run.plan.steps, run.waits.map(_ => 0)), model.play(run.plan.steps, run.waits))
  for droplet in track.droplets(run) {
    expect route_in(waiting, droplet) == route_in(plain, droplet)
  }
}
