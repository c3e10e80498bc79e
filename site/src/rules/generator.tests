// Makes the random plans that the tests of several rules share.
import random
import ./compose
import ./edits { Edit, Refusal }
import ./grid { Direction, Plate, Square }
import ./ledger { Share }
import ./mixture { Reagent }
import ./plan { Dose, Plan }
import ./revise
import ./run { Run }
import ./track { droplets }

pub const plate = Plate { columns: 9, rows: 7 }

// Builds a plan as a student might, by edits at any point in any track.
pub fn random_plan(seed: u64) -> Plan {
  var rng = random.new(seed)
  var run = Run(Plan { plate, steps: [] })
  for round in 0..24 + Int(seed % 25) {
    // Drains come late, or too few droplets would be left to merge and split.
    is_at_edge = round >= 24 and rng.below(2) == 0
    made = (if is_at_edge {
      edge_edit(run, edit rng)
    } else {
      random_edit(run, edit rng)
    }) catch Refusal(_) {
      continue
    }

    // No edit that's accepted may leave a plan that can't be followed.
    run = Run(Plan { plate, steps: made.steps })
  }

  run.plan
}

fn edge_edit(run: Run, edit rng: random.Rng) -> Edit {
  names = droplets(run)
  if not names.is_empty() and rng.below(2) == 0 {
    return compose.drain(run, names[rng.below(names.size)])
  }

  edges = plate.squares().filter(square => plate.has_on_edge(square))
  compose.dispense(run, Dose {
    square: edges[rng.below(edges.size)],
    reagent: if rng.below(2) == 0 { :wash } else { Reagent.all[rng.below(3)] },
    volume: 1,
    due: rng.below(12),
  })
}

pub fn random_edit(run: Run, edit rng: random.Rng) -> Edit {
  square = random_square(edit rng)
  names = droplets(run)
  if names.size < 3 or rng.below(16) == 0 {
    return compose.dispense(run, Dose {
      square,
      reagent: Reagent.all[rng.below(3)],
      volume: 1 + rng.below(3),
    })
  }

  (droplet, other) = (names[rng.below(names.size)], names[rng.below(names.size)])
  tick = if rng.below(2) == 0 { run.end } else { rng.below(run.end + 1) }
  direction = Direction.all[rng.below(4)]
  match rng.below(14) {
    0 | 1 => compose.travel_to(run, droplet, tick, square)
    2 | 3 => compose.travel(run, droplet, tick, [direction, direction])
    4 | 5 =>
      compose.split(run, droplet, tick, direction, Share { part: 1, whole: 2 + rng.below(2) })
    6 | 7 | 8 if other != droplet => compose.merge(run, droplet, other)
    9 => compose.relocate(run, droplet, square)
    10 => revise.remove_step(run, droplet, tick)
    11 => revise.end_track(run, droplet, tick)
    12 if rng.below(3) == 0 => revise.remove_droplet(run, droplet)
    else => compose.wait(run, droplet, tick)
  }
}

pub fn random_square(edit rng: random.Rng) -> Square {
  plate.squares()[rng.below(plate.columns * plate.rows)]
}

test "some of these plans have drains, and late starts that are held back" {
  runs = List.filled_by(60, seed => Run(Plan { ..random_plan(u64(seed)), inserts_waits: true }))
  expect runs.count(run => run.plan.steps.any(step => step.action is :drain)) >= 20
  expect runs.count(run => run.stays.any(stay => run.waits_off_plate(stay) > 0)) >= 3
}

test "some of these plans have a droplet that crosses its own earlier residue" {
  runs = List.filled_by(60, seed => Run(random_plan(u64(seed))))
  expect runs.count(run => run.crossings.any(it => it.droplet == it.other)) >= 3
}
