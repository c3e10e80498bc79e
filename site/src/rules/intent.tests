// The claims on the edits would allow one that panicked, always refused, or erased other tracks.
// This looks for those, by trying everything that could be pointed at or pressed.
import random
import ./forecast { departure }
import ./ledger { Share }
import ./mixture { Reagent }
import ./plan { Action, Plan, Split, Step }
import ./revise
import ./route { follow }
import ./track { droplets, start_of }

// On the smallest plate, every droplet is near an edge and in another's way.
const plate = Plate { columns: 4, rows: 4 }
const third = Share { part: 1, whole: 3 }

// A file can hold any steps that can be carried out, and not just those that the edits would make.
fn any_plan(seed: u64) -> Plan {
  var rng = random.new(seed)
  var steps = List<Step>()
  for _ in 0..120 {
    longer = steps + [Step { droplet: rng.below(5), action: any_action(edit rng) }]
    _ = follow(plate, longer) catch _ { continue }
    steps = longer
    if steps.size == 12 { break }
  }

  Plan { plate, steps, inserts_waits: rng.below(2) == 0 }
}

// Merges and splits are seldom possible, so they're tried the most.
fn any_action(edit rng: random.Rng) -> Action {
  direction = Direction.all[rng.below(4)]
  match rng.below(24) {
    0 => :wait
    1 | 2 => :move(direction)
    3 | 4 => :dispense(Dose {
      square: plate.squares()[rng.below(16)],
      reagent: [Reagent.blue, :red, :blue, :red, :wash][rng.below(5)],
      volume: 1,
      due: if rng.below(3) == 0 { 2 } else { 0 },
    })
    10 if rng.below(2) == 0 => :drain
    5..=9 => :split(Split { child: rng.below(5), toward: direction, share: third })
    else => :merge(rng.below(5))
  }
}

fn expect_runs(run: Run, make_edit: fn() -> Edit fails Refusal) {
  made = make_edit() catch _ { return }
  expect Run(Plan { ..run.plan, steps: made.steps }) succeeds
}

test "pointing at any square, from any stop of any droplet, gives a step or a plan that runs" (
  seed: u64,
) {
  run = Run(any_plan(seed))
  for square in plate.squares() {
    expect_runs(
      run,
      () => Intent.dispense(Dose { square, reagent: :red, volume: 1 }).to_edit(run, 0),
    )
    for droplet in droplets(run) {
      expect_runs(run, () => Intent.relocate(droplet, square).to_edit(run, 0))
    }

    for stay in run.stays {
      if square == stay.stop.square { continue }
      (droplet, tick) = (stay.stop.droplet, stay.arrives)
      made = Intent.go_to(droplet, square).to_edit(run, tick)
      expect departure(run, droplet, tick, made) >= 0
    }
  }
}

test "any button or key, for any droplet at any tick, is refused or gives a plan that runs" (
  seed: u64,
) {
  run = Run(any_plan(seed))
  for droplet in droplets(run) {
    expect_runs(run, () => revise.remove_droplet(run, droplet))
    expect_runs(run, () => compose.drain(run, droplet))
    if start_of(run, droplet) is some(start) {
      for reagent in Reagent.all {
        expect_runs(run, () => revise.set_dose(run, start.stop.began_by, reagent, 1))
      }

      for due in 0..4 {
        expect_runs(run, () => revise.set_due(run, start.stop.began_by, due))
      }
    }

    for keeper in droplets(run) {
      if keeper != droplet {
        expect_runs(run, () => Intent.merge(keeper, droplet).to_edit(run, 0))
      }
    }

    for tick in 0..=run.end {
      expect_runs(run, () => compose.wait(run, droplet, tick))
      expect_runs(run, () => revise.remove_step(run, droplet, tick))
      expect_runs(run, () => revise.end_track(run, droplet, tick))
      for direction in Direction.all {
        expect_runs(run, () => Intent.follow(droplet, [direction]).to_edit(run, tick))
        expect_runs(run, () => compose.split(run, droplet, tick, direction, third))
      }
    }
  }
}

// Where the other droplets go, and where every merge, split and drain happens. The edit's own
// droplet is left out except at those, and so is a split that the edit adds.
fn rest_of(run: Run, steps: [Step], edited: Droplet) -> List<(Droplet, Square)> {
  names = droplets(run)
  stops = follow(plate, steps)
  kept = stops.filter(stop => match steps[stop.began_by].partner() {
    some(partner) => names.has(partner)
    none => stop.droplet != edited
  })

  drained = stops.filter(stop => stop.ends_with_drain(steps)).sorted_by(stop => stop.droplet)
  (kept + drained).map(stop => (stop.droplet, stop.square))
}

// The edit brings the droplet to this square at the step that it points to, and spares the rest.
fn expect_brings(run: Run, made: Edit, droplet: Droplet, square: Square) {
  reached = follow(plate, made.steps).first_where(stop => stop.began_by == made.focus)
  expect reached?.droplet == droplet and reached?.square == square
  expect rest_of(run, made.steps, droplet) == rest_of(run, run.plan.steps, droplet)
}

test "a route, a wait, a split or a new start goes where it was asked to, and moves no other" (
  seed: u64,
) {
  run = Run(any_plan(seed))
  starts = run.stays.filter(stay => stay.arrives == 0).map(stay => stay.stop.square)
  for stay in run.stays {
    (droplet, tick, here) = (stay.stop.droplet, stay.arrives, stay.stop.square)
    expect_brings(run, compose.wait(run, droplet, tick), droplet, here)
    for square in plate.squares() {
      if square == here { continue }
      expect_brings(run, compose.travel_to(run, droplet, tick, square), droplet, square)
      if tick == 0 and not starts.has(square) {
        expect_brings(run, compose.relocate(run, droplet, square), droplet, square)
      }

      if tick > 0 and stay.stop.sources.is_empty() and can_start_late(run, square) {
        expect_brings(run, compose.relocate(run, droplet, square), droplet, square)
      }
    }

    for toward in Direction.all {
      behind = plate.next_to(here, toward.opposite()) else continue
      if plate.next_to(here, toward) is none or stay.stop.is_wash { continue }
      expect_brings(run, compose.split(run, droplet, tick, toward, third), droplet, behind)
    }
  }
}

// The late starts of these plans are all due at the same tick.
fn can_start_late(run: Run, square: Square) -> Bool {
  plate.has_on_edge(square)
    and not run.plan.steps.any(
      step => step.action is :dispense(dose) and dose.due > 0 and dose.square == square
    )
}

test "those plans have merges, splits, drains, late starts and inserted waits" {
  runs = List.filled_by(40, seed => Run(any_plan(u64(seed))))
  expect runs.count(run => run.plan.steps.any(step => step.action is :merge(_))) >= 20
  expect runs.count(run => run.plan.steps.any(step => step.action is :split(_))) >= 20
  expect runs.count(run => run.plan.steps.any(step => step.action is :drain)) >= 10
  expect runs.count(run => run.plan.steps.any(step => step.due() > 0)) >= 10
  expect runs.any(run => run.resolved > 0)
}
