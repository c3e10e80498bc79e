// Plays generated experiments on a slow, plain model, one tick at a time, and compares it with the
// real rules. The model shares none of their code for times, mixtures or warnings.
import random
import ./balance
import ./compose
import ./droplet { Droplet }
import ./electrodes { energized }
import ./forecast
import ./generator { plate, random_plan, random_square }
import ./grid { Direction, Square }
import ./mixture { Reagent, bottle_count }
import ./plan { Dose, Plan, Step }
import ./run { Run }
import ./schedule { Stay }
import ./track { drained_by, droplets, resting_places, stay_at, stays_of }
import ./warning { Warning }

// The model counts in units so small that no split of a generated plan leaves a remainder.
const units_per_microliter: i128 = 2_821_109_907_456

pub data Drop { column: Int, row: Int, units: List<i128> }

pub type Frame = Map<Int, Drop>

fn Drop.moved(self, direction: Direction, sign: Int = 1) -> Drop {
  Drop { ..self, column: @column + sign * direction.dx, row: @row + sign * direction.dy }
}

fn Drop.distance_to(self, other: Drop) -> Int {
  max((@column - other.column).abs(), (@row - other.row).abs())
}

fn Drop.volume(self) -> i128 { @units.sum() }

fn Drop.is_wash(self) -> Bool { @units[Int(Reagent.wash)] > 0 }

fn cast_of(step: Step) -> List<Int> {
  match step.action {
    :merge(joiner) => [step.droplet, joiner]
    :split(split) => [step.droplet, split.child]
    else => [step.droplet]
  }
}

// The droplets that step from one square to another, or onto the plate or off it.
fn movers_in(taken: [Step]) -> List<Int> {
  taken.filter(step => step.action is not :wait).flat_map(cast_of)
}

fn take_step(edit frame: Frame, step: Step) {
  match step.action {
    :dispense(dose) => frame[step.droplet] = Drop {
      column: dose.square.column,
      row: dose.square.row,
      units: Reagent.all.map(it => if it == dose.reagent {
        units_per_microliter * dose.volume
      } else {
        0
      }),
    }
    :wait => {}
    :drain => _ = frame.swap_remove(step.droplet)
    :move(direction) => frame[step.droplet] = frame[step.droplet].moved(direction)
    :merge(joiner) => {
      (one, another) = (copy frame[step.droplet], frame.swap_remove(joiner) else panic("no joiner"))
      frame[step.droplet] = Drop {
        column: (one.column + another.column) / 2,
        row: (one.row + another.row) / 2,
        units: List.filled_by(bottle_count, at => one.units[at] + another.units[at]),
      }
    }
    :split(split) => {
      parent = copy frame[step.droplet]
      (part, whole) = (split.share.part, split.share.whole)
      frame[split.child] = Drop {
        ..parent.moved(split.toward),
        units: parent.units.map(it => it / whole * part),
      }

      frame[step.droplet] = Drop {
        ..parent.moved(split.toward, sign: -1),
        units: parent.units.map(it => it / whole * (whole - part)),
      }
    }
  }
}

// The plate at each tick, and the steps that led to it. At each tick, every step whose droplets
// have nothing earlier to do either uses up one of its waits or is taken. A late start has a wait
// for each tick before it's due.
pub fn play(steps: [Step], waits: [Size]) -> List<(Frame, List<Step>)> {
  var frame = Frame(), pending = List<(Step, Int)>()
  for at, step in steps {
    match step.action {
      :dispense(dose) if dose.due == 0 => take_step(edit frame, step)
      :dispense(dose) => pending.push((step, dose.due - 1 + waits[at]))
      else => pending.push((step, waits[at]))
    }
  }

  var frames: List<(Frame, List<Step>)> = [(frame, [])]
  while not pending.is_empty() {
    var busy = List<Int>(), later = List<(Step, Int)>(), taken = List<Step>()
    for (step, waits_left) in pending {
      if cast_of(step).any(droplet => busy.has(droplet)) {
        later.push((step, waits_left))
      } else if waits_left > 0 {
        later.push((step, waits_left - 1))
      } else {
        take_step(edit frame, step)
        taken.push(step)
      }

      busy.append(cast_of(step))
    }

    pending = later
    frames.push((frame, taken))
  }

  frames
}

test "positions, mixtures and electrodes agree with the model at every tick" (
  seed: u64,
  inserts_waits: Bool,
) {
  run = Run(Plan { ..random_plan(seed), inserts_waits })
  frames = play(run.plan.steps, run.waits)
  expect frames.size == run.end + 1

  for tick, (frame, _) in frames {
    expect run.stays.count(stay => stay.covers(tick)) == frame.size
    lit = energized(run.stays, tick)
    expect lit.size == Set.of(frame.values().map(drop => (drop.column, drop.row))).size
    for droplet, drop in frame {
      stop = (stay_at(run, droplet, tick) else panic("a droplet is missing")).stop
      expect stop.square == Square { column: drop.column, row: drop.row } and lit.has(stop.square)
      expect stop.mixture.volume.text() == ratio(drop.volume(), units_per_microliter)
      for at, reagent in Reagent.all {
        expect stop.mixture.concentration(reagent).text() == ratio(drop.units[at], drop.volume())
      }
    }
  }
}

test "every reagent is all there at every tick" (seed: u64, inserts_waits: Bool) {
  run = Run(Plan { ..random_plan(seed), inserts_waits })
  var dispensed = List<Drop>(), drained = List<Drop>(), before = Frame()
  for tick, (frame, taken) in play(run.plan.steps, run.waits) {
    if tick == 0 { dispensed = frame.values() }
    for step in taken.sorted_by(it => it.droplet) {
      if step.action is :dispense(_) { dispensed.push(frame[step.droplet]) }
      if step.action is :drain { drained.push(before[step.droplet]) }
    }

    for reagent in Reagent.all {
      (on_plate, gone) = (balance.on_plate(run, tick, reagent), balance.drained(run, tick, reagent))
      total = "{balance.dispensed(run, tick, reagent)}"
      expect on_plate.plus(gone).text() == total and total == amount_in(dispensed, reagent)
      expect gone.text() == amount_in(drained, reagent)
    }

    expect drained_by(run, tick).map(stay => stay.stop.mixture.volume.text())
      == drained.map(drop => ratio(drop.volume(), units_per_microliter))
    before = frame
  }
}

fn amount_in(drops: [Drop], reagent: Reagent) -> Text {
  ratio(drops.sum(drop => drop.units[Int(reagent)]), units_per_microliter)
}

fn ratio(top: i128, bottom: i128) -> Text {
  var factor = top, rest = bottom
  while rest != 0 { (factor, rest) = (rest, factor % rest) }
  if factor == bottom { "{top / factor}" } else { "{top / factor}/{bottom / factor}" }
}

// Whether the first droplet is next to where the second is, or to where it was a tick ago.
fn is_too_close(frames: [(Frame, List<Step>)], tick: Int, one: Int, another: Int) -> Bool {
  (frame, taken) = frames[tick]
  drop = frame.get(one) else return false
  if frame.get(another) is some(other) and drop.distance_to(other) <= 1 { return true }
  if tick == 0 or taken.any(step => cast_of(step).has(one) and cast_of(step).has(another)) {
    return false
  }

  has_stepped = movers_in(taken).has(one)
  has_stepped and frames[tick - 1].0.get(another) is some(other) and drop.distance_to(other) <= 1
}

test "near misses are reported at just the ticks where the model has them" (
  seed: u64,
  inserts_waits: Bool,
) {
  run = Run(Plan { ..random_plan(seed), inserts_waits })
  frames = play(run.plan.steps, run.waits)
  names = droplets(run)
  for tick in 0..frames.size {
    for at, one in names {
      for another in names[..at] {
        is_warned = run.near_misses.any(it => it.is_between(one, another) and it.covers(tick))
        expect is_warned
          == (is_too_close(frames, tick, one, another) or is_too_close(frames, tick, another, one))
      }
    }
  }
}

fn is_other_liquid(one: Drop, another: Drop) -> Bool {
  List
    .filled_by(
      bottle_count,
      at => one.units[at] * another.volume() - another.units[at] * one.volume(),
    )
    .any(it => it != 0)
}

// What was left under a name, and whose own trail it is now.
data Smear { name: Int, drop: Drop, owner: Int? }

test "crossings are reported at just the ticks where the model has them" (
  seed: u64,
  inserts_waits: Bool,
) {
  run = Run(Plan { ..random_plan(seed), inserts_waits })
  var smears = List<Smear>(), before = Frame()
  for tick, (frame, taken) in play(run.plan.steps, run.waits) {
    stepping = movers_in(taken)
    for droplet, drop in before {
      if stepping.has(droplet) and not drop.is_wash() {
        smears.push(Smear { name: droplet, drop, owner: droplet })
      }
    }

    for _, drop in frame {
      if drop.is_wash() { smears.retain(smear => drop.distance_to(smear.drop) > 0) }
    }

    for droplet, drop in frame {
      step = taken.first_where(it => movers_in([it]).has(droplet))
      soilers = smears.filter(
        smear => step is some(it)
          and not cast_of(it).any(member => smear.owner == member)
          and drop.distance_to(smear.drop) == 0
          and is_other_liquid(drop, smear.drop)
      )
      warned = run.crossings.filter(it => it.droplet == droplet and it.covers(tick))
      expect Set.of(warned.map(it => Int(it.other))) == Set.of(soilers.map(it => it.name))
    }

    for step in taken {
      for edit smear in smears {
        if step.action is :merge(joiner) and smear.owner == joiner { smear.owner = step.droplet }
        if step.action is :split(_) and smear.owner == step.droplet { smear.owner = none }
      }
    }

    before = frame
  }
}

// The same plan, but for the name that survives the merge at this position.
fn with_other_name(steps: [Step], at: Size, keeper: Droplet, joiner: Droplet) -> List<Step> {
  later = steps[at + 1..].map(step => Step {
    droplet: if step.droplet == keeper { joiner } else { step.droplet },
    action: if step.action == :merge(keeper) { :merge(joiner) } else { step.action },
  })

  steps[..at] + [Step { droplet: joiner, action: :merge(keeper) }] + later
}

fn ticks_of(warnings: [Warning]) -> Set<Int> {
  var ticks = Set<Int>()
  for warning in warnings {
    for tick in warning.from..=warning.to { ticks.add(tick) }
  }

  ticks
}

test "the ticks that are warned are the same whichever name survives a merge" (seed: u64) {
  run = Run(random_plan(seed))
  for at, step in run.plan.steps {
    :merge(joiner) = step.action else continue
    renamed = Run(Plan { plate, steps: with_other_name(run.plan.steps, at, step.droplet, joiner) })
    expect ticks_of(renamed.crossings) == ticks_of(run.crossings)
    expect ticks_of(renamed.near_misses) == ticks_of(run.near_misses)
  }
}

// The same timing, with a Wait for each tick at which a droplet is idle or held back.
fn with_every_wait(run: Run) -> List<Step> {
  var steps = List<Step>()
  for at, step in run.plan.steps {
    for stay in run.stays {
      if stay.stop.ended_by == at { steps.append(waits_during(stay, run.ticks[at])) }
    }

    steps.push(step)
    if edit steps[steps.size - 1].action is :dispense(dose) { dose.due = run.ticks[at] }
  }

  steps + resting_places(run).flat_map(stay => waits_during(stay, run.end + 1))
}

fn waits_during(stay: Stay, end: Int) -> List<Step> {
  List.filled(end - stay.arrives - 1, Step { droplet: stay.stop.droplet, action: :wait })
}

test "the warnings are the same whether a droplet waits or is idle" (
  seed: u64,
  inserts_waits: Bool,
) {
  idle = Run(Plan { ..random_plan(seed), inserts_waits })
  waiting = Run(Plan { plate, steps: with_every_wait(idle) })
  expect waiting.end == idle.end
  expect Set.of(waiting.warnings()) == Set.of(idle.warnings())
}

fn route_in(frames: [(Frame, List<Step>)], droplet: Int) -> List<Drop> {
  var route = List<Drop>()
  for (frame, _) in frames {
    if frame.get(droplet) is some(drop) and route.last() != drop { route.push(drop) }
  }

  route
}

test "inserted waits change no droplet's squares or contents in the model" (seed: u64) {
  run = Run(Plan { ..random_plan(seed), inserts_waits: true })
  (plain, waiting) = (play(run.plan.steps, run.waits.map(_ => 0)), play(run.plan.steps, run.waits))
  for droplet in droplets(run) {
    expect route_in(waiting, droplet) == route_in(plain, droplet)
  }
}

// The ticks at which a droplet has a part in a step, leaving out a dispense at tick 0.
fn busy_ticks(run: Run, droplet: Int) -> List<Int> {
  var ticks = List<Int>()
  for tick, (_, taken) in play(run.plan.steps, run.waits) {
    if taken.flat_map(cast_of).has(droplet) { ticks.push(tick) }
  }

  ticks
}

test "a droplet sets off from the tick that's foretold, wherever the playhead is" (
  seed: u64,
  inserts_waits: Bool,
) {
  run = Run(Plan { ..random_plan(seed), inserts_waits })
  var rng = random.new(seed)
  for droplet in droplets(run) {
    tick = rng.below(run.end + 1)
    start = (stay_at(run, droplet, tick) else continue).stop.square
    goal = random_square(edit rng)
    if goal == start { continue }

    made = compose.travel_to(run, droplet, tick, goal)
    edited = Run(Plan { ..run.plan, steps: made.steps })

    // The new moves come after whatever the droplet had done by the playhead.
    done = busy_ticks(run, droplet).count(busy => busy <= tick)
    departure = forecast.departure(run, droplet, tick, made)
    expect departure == busy_ticks(edited, droplet)[done] - 1

    frames = play(made.steps, edited.waits)
    (before, after) = (frames[departure].0[droplet], frames[departure + 1].0[droplet])
    expect (before.column, before.row) == (start.column, start.row)
    expect before.distance_to(after) == 1
  }
}

// Tries every way of interleaving two routes. `reached[i][j]` says whether the first droplet can be
// at its square i while the second is at its square j, with no near miss so far.
fn can_keep_apart(one: [Square], another: [Square]) -> Bool {
  var reached = List.filled(one.size, List.filled(another.size, false))
  for i, here in one {
    for j, there in another {
      is_reachable =
        (i == 0 and j == 0) or (i > 0 and reached[i - 1][j]) or (j > 0 and reached[i][j - 1])
      reached[i][j] = is_reachable and not here.is_near(there)
    }
  }

  reached[one.size - 1][another.size - 1]
}

test "two droplets are kept apart whenever any waits could do it" (seed: u64) {
  var rng = random.new(seed)
  var run = Run(Plan { plate, steps: [] })
  for droplet in 0..2 {
    start = Square { column: droplet * 8, row: rng.below(plate.rows) }
    run = Run(Plan {
      plate,
      steps: compose.dispense(run, Dose { square: start, reagent: :blue, volume: 1 }).steps,
    })

    for _ in 0..3 {
      goal = random_square(edit rng)
      run = Run(Plan { plate, steps: compose.travel_to(run, droplet, run.end, goal).steps })
    }
  }

  routes = [0, 1].map(droplet => stays_of(run, droplet).map(stay => stay.stop.square))
  waiting = Run(Plan { ..run.plan, inserts_waits: true })
  expect waiting.near_misses.is_empty() == can_keep_apart(routes[0], routes[1])
}

pub data Position { droplet: Int, column: Int, row: Int }

// One of the places of a warning. In a near miss, the droplets are in the order of their names. In
// a crossing, `other` is the droplet that left the residue.
pub data Encounter { is_near_miss: Bool, one: Position, other: Position }

fn position_in(frame: Frame, droplet: Int) -> Position {
  Position { droplet, column: frame[droplet].column, row: frame[droplet].row }
}

pub fn encounters_of(frames: [(Frame, List<Step>)], warning: Warning) -> Set<Encounter> {
  var found = Set<Encounter>()
  for tick in warning.from..=warning.to {
    (frame, taken) = frames[tick]
    if not warning.is_near_miss() {
      crosser = position_in(frame, warning.droplet)
      residue = Position { ..crosser, droplet: warning.other }
      found.add(Encounter { is_near_miss: false, one: crosser, other: residue })
      continue
    }

    for (one, another) in [(warning.droplet, warning.other), (warning.other, warning.droplet)] {
      drop = frame.get(one) else continue
      is_behind = movers_in(taken).has(one)
        and not taken.any(step => cast_of(step).has(one) and cast_of(step).has(another))
      for moment in (if is_behind { tick - 1 } else { tick })..=tick {
        if frames[moment].0.get(another) is some(other) and drop.distance_to(other) <= 1 {
          pair = [position_in(frame, one), position_in(frames[moment].0, another)].sorted_by(
            it => it.droplet
          )
          found.add(Encounter { is_near_miss: true, one: pair[0], other: pair[1] })
        }
      }
    }
  }

  found
}

// The shortest way to each square that keeps off every other liquid's squares, and clear of every
// droplet that rests.
fn plain_ways(run: Run, start: Stay) -> Map<Square, List<Direction>> {
  var ways = Map<Square, List<Direction>>(), pending = Deque<Square>()
  ways[start.stop.square] = []
  pending.push_back(start.stop.square)
  while pending.pop_front() is some(here) {
    for direction in Direction.all {
      next = plate.next_to(here, direction) else continue
      is_soiled = run.stays.any(
        it => it.stop.square == next and not it.stop.mixture.is_same_liquid(start.stop.mixture)
      )
      if ways.has(next) or is_soiled or is_beside_a_rest(run, start, next) { continue }
      ways[next] = ways[here] + [direction]
      pending.push_back(next)
    }
  }

  ways
}

fn is_beside_a_rest(run: Run, mover: Stay, square: Square) -> Bool {
  resting_places(run).any(it => it != mover and it.stop.square.is_near(square))
}

fn adds_a_crossing(run: Run, steps: [Step]) -> Bool {
  Run(Plan { ..run.plan, steps }).crossings.any(it => not run.crossings.has(it))
}

// Whether a droplet shares its square with another, from the tick at which this stay begins.
fn is_run_into(steps: [Step], stay: Stay) -> Bool {
  frames = play(steps, steps.map(_ => 0))
  frames[stay.arrives..].any(((frame, _)) => {
    own = frame[stay.stop.droplet]
    frame.any((other, drop) => other != stay.stop.droplet and drop.distance_to(own) == 0)
  })
}

test "wherever a side is clean and clear, a suggested merge is too" (seed: u64) {
  expect_clean_merges(seed)
}

// In these, a quicker or a slower way only turns the crossing into a collision.
test "a side where the keeper would be run into doesn't count as clean" {
  expect_clean_merges(each(4355068754819682619, 7163442888711387662))
}

fn expect_clean_merges(seed: u64) {
  run = Run(random_plan(seed))
  resting = resting_places(run).filter(it => not it.stop.is_wash)
  for joiner in resting {
    ways = plain_ways(run, joiner)
    for keeper in resting.filter(it => it != joiner) {
      merge = Step { droplet: keeper.stop.droplet, action: :merge(joiner.stop.droplet) }
      has_clean_side = ways.any((side, way) => {
        moves = way.map(it => Step { droplet: joiner.stop.droplet, action: :move(it) })
        side.direction_to(keeper.stop.square, distance: 2) is not none
          and not adds_a_crossing(run, run.plan.steps + moves + [merge])
          and not is_run_into(run.plan.steps + moves + [merge], keeper)
      })

      if not has_clean_side { continue }
      steps = compose.merge(run, keeper.stop.droplet, joiner.stop.droplet).steps
      expect not adds_a_crossing(run, steps)
      for stay in Run(Plan { plate, steps }).stays {
        is_on_the_way = run.plan.steps.size <= stay.stop.began_by < steps.size - 1
        if is_on_the_way { expect not is_beside_a_rest(run, joiner, stay.stop.square) }
      }
    }
  }
}
