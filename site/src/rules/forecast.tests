import random
import ./compose
import ./generator { random_plan, random_square }
import ./helpers { run_of, square }
import ./model
import ./plan { Dose }
import ./track { droplets }

test "a late start arrives when it's due, unless inserted waits hold it back" {
  (inserts_waits, expected) = each((false, 1), (true, 3))
  run = run_of("Ada starts A5 blue 2\nAda goes RRRR", inserts_waits: inserts_waits)
  dose = Dose { square: square("A5"), reagent: :blue, volume: 2, due: 1 }
  expect arrival(run, compose.dispense(run, dose)) == expected
}

// The ticks at which a droplet has a part in a step, leaving out a dispense at tick 0.
fn busy_ticks(run: Run, droplet: Int) -> List<Int> {
  var ticks = List<Int>()
  for tick, (_, taken) in model.play(run.plan.steps, run.waits) {
    if taken.flat_map(model.cast_of).has(droplet) { ticks.push(tick) }
  }

  ticks
}

test "a droplet sets off from the tick that's foretold, wherever the playhead is" (
  seed: u64,
  inserts_waits: Bool,
) {
  run = Run(Plan { ..random_plan(seed), inserts_waits })
  var rng = random.new(seed)
  for droplet in droplets(run) {
    tick = rng.below(run.end + 1)
    start = (stay_at(run, droplet, tick) else continue).stop.square
    goal = random_square(edit rng)
    if goal == start { continue }

    made = compose.travel_to(run, droplet, tick, goal)
    edited = Run(Plan { ..run.plan, steps: made.steps })

    // The new moves come after whatever the droplet had done by the playhead.
    done = busy_ticks(run, droplet).count(busy => busy <= tick)
    foretold = departure(run, droplet, tick, made)
    expect foretold == busy_ticks(edited, droplet)[done] - 1

    frames = model.play(made.steps, edited.waits)
    (before, after) = (frames[foretold].0[droplet], frames[foretold + 1].0[droplet])
    expect (before.column, before.row) == (start.column, start.row)
    expect before.distance_to(after) == 1
  }
}
