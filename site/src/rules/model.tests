// Plays generated experiments on a slow, plain model, one tick at a time, and compares it with the
// real rules. The model shares none of their code for times, mixtures or warnings. The tests of
// waits, forecasts, dismissals and clean sides also use it, from their own files.
import ./balance
import ./electrodes { energized }
import ./generator { random_plan }
import ./grid { Direction, Square }
import ./mixture { Reagent, bottle_count }
import ./plan { Plan, Step }
import ./run { Run }
import ./track { drained_by, droplets, stay_at }
import ./warning { Warning }

// The model counts in units so small that no split of a generated plan leaves a remainder.
const units_per_microliter: i128 = 2_821_109_907_456

pub data Drop { column: Int, row: Int, units: List<i128> }

pub type Frame = Map<Int, Drop>

fn Drop.moved(self, direction: Direction, sign: Int = 1) -> Drop {
  Drop { ..self, column: @column + sign * direction.dx, row: @row + sign * direction.dy }
}

pub fn Drop.distance_to(self, other: Drop) -> Int {
  max((@column - other.column).abs(), (@row - other.row).abs())
}

fn Drop.volume(self) -> i128 { @units.sum() }

fn Drop.is_wash(self) -> Bool { @units[Int(Reagent.wash)] > 0 }

pub fn cast_of(step: Step) -> List<Int> {
  match step.action {
    :merge(joiner) => [step.droplet, joiner]
    :split(split) => [step.droplet, split.child]
    else => [step.droplet]
  }
}

// The droplets that step from one square to another, or onto the plate or off it.
fn movers_in(taken: [Step]) -> List<Int> {
  taken.filter(step => step.action is not :wait).flat_map(cast_of)
}

fn take_step(edit frame: Frame, step: Step) {
  match step.action {
    :dispense(dose) => frame[step.droplet] = Drop {
      column: dose.square.column,
      row: dose.square.row,
      units: Reagent.all.map(it => if it == dose.reagent {
        units_per_microliter * dose.volume
      } else {
        0
      }),
    }
    :wait => {}
    :drain => _ = frame.swap_remove(step.droplet)
    :move(direction) => frame[step.droplet] = frame[step.droplet].moved(direction)
    :merge(joiner) => {
      (one, another) = (copy frame[step.droplet], frame.swap_remove(joiner) else panic("no joiner"))
      frame[step.droplet] = Drop {
        column: (one.column + another.column) / 2,
        row: (one.row + another.row) / 2,
        units: List.filled_by(bottle_count, at => one.units[at] + another.units[at]),
      }
    }
    :split(split) => {
      parent = copy frame[step.droplet]
      (part, whole) = (split.share.part, split.share.whole)
      frame[split.child] = Drop {
        ..parent.moved(split.toward),
        units: parent.units.map(it => it / whole * part),
      }

      frame[step.droplet] = Drop {
        ..parent.moved(split.toward, sign: -1),
        units: parent.units.map(it => it / whole * (whole - part)),
      }
    }
  }
}

// The plate at each tick, and the steps that led to it. At each tick, every step whose droplets
// have nothing earlier to do either uses up one of its waits or is taken. A late start has a wait
// for each tick before it's due.
pub fn play(steps: [Step], waits: [Size]) -> List<(Frame, List<Step>)> {
  var frame = Frame(), pending = List<(Step, Int)>()
  for at, step in steps {
    match step.action {
      :dispense(dose) if dose.due == 0 => take_step(edit frame, step)
      :dispense(dose) => pending.push((step, dose.due - 1 + waits[at]))
      else => pending.push((step, waits[at]))
    }
  }

  var frames: List<(Frame, List<Step>)> = [(frame, [])]
  while not pending.is_empty() {
    var busy = List<Int>(), later = List<(Step, Int)>(), taken = List<Step>()
    for (step, waits_left) in pending {
      if cast_of(step).any(droplet => busy.has(droplet)) {
        later.push((step, waits_left))
      } else if waits_left > 0 {
        later.push((step, waits_left - 1))
      } else {
        take_step(edit frame, step)
        taken.push(step)
      }

      busy.append(cast_of(step))
    }

    pending = later
    frames.push((frame, taken))
  }

  frames
}

test "positions, mixtures and electrodes agree with the model at every tick" (
  seed: u64,
  inserts_waits: Bool,
) {
  run = Run(Plan { ..random_plan(seed), inserts_waits })
  frames = play(run.plan.steps, run.waits)
  expect frames.size == run.end + 1

  for tick, (frame, _) in frames {
    expect run.stays.count(stay => stay.covers(tick)) == frame.size
    lit = energized(run.stays, tick)
    expect lit.size == Set.of(frame.values().map(drop => (drop.column, drop.row))).size
    for droplet, drop in frame {
      stop = (stay_at(run, droplet, tick) else panic("a droplet is missing")).stop
      expect stop.square == Square { column: drop.column, row: drop.row } and lit.has(stop.square)
      expect stop.mixture.volume.text() == ratio(drop.volume(), units_per_microliter)
      for at, reagent in Reagent.all {
        expect stop.mixture.concentration(reagent).text() == ratio(drop.units[at], drop.volume())
      }
    }
  }
}

test "every reagent is all there at every tick" (seed: u64, inserts_waits: Bool) {
  run = Run(Plan { ..random_plan(seed), inserts_waits })
  var dispensed = List<Drop>(), drained = List<Drop>(), before = Frame()
  for tick, (frame, taken) in play(run.plan.steps, run.waits) {
    if tick == 0 { dispensed = frame.values() }
    for step in taken.sorted_by(it => it.droplet) {
      if step.action is :dispense(_) { dispensed.push(frame[step.droplet]) }
      if step.action is :drain { drained.push(before[step.droplet]) }
    }

    for reagent in Reagent.all {
      (on_plate, gone) = (balance.on_plate(run, tick, reagent), balance.drained(run, tick, reagent))
      total = "{balance.dispensed(run, tick, reagent)}"
      expect on_plate.plus(gone).text() == total and total == amount_in(dispensed, reagent)
      expect gone.text() == amount_in(drained, reagent)
    }

    expect drained_by(run, tick).map(stay => stay.stop.mixture.volume.text())
      == drained.map(drop => ratio(drop.volume(), units_per_microliter))
    before = frame
  }
}

fn amount_in(drops: [Drop], reagent: Reagent) -> Text {
  ratio(drops.sum(drop => drop.units[Int(reagent)]), units_per_microliter)
}

fn ratio(top: i128, bottom: i128) -> Text {
  var factor = top, rest = bottom
  while rest != 0 { (factor, rest) = (rest, factor % rest) }
  if factor == bottom { "{top / factor}" } else { "{top / factor}/{bottom / factor}" }
}

// Whether the first droplet is next to where the second is, or to where it was a tick ago.
fn is_too_close(frames: [(Frame, List<Step>)], tick: Int, one: Int, another: Int) -> Bool {
  (frame, taken) = frames[tick]
  drop = frame.get(one) else return false
  if frame.get(another) is some(other) and drop.distance_to(other) <= 1 { return true }
  if tick == 0 or taken.any(step => cast_of(step).has(one) and cast_of(step).has(another)) {
    return false
  }

  has_stepped = movers_in(taken).has(one)
  has_stepped and frames[tick - 1].0.get(another) is some(other) and drop.distance_to(other) <= 1
}

test "near misses are reported at just the ticks where the model has them" (
  seed: u64,
  inserts_waits: Bool,
) {
  run = Run(Plan { ..random_plan(seed), inserts_waits })
  frames = play(run.plan.steps, run.waits)
  names = droplets(run)
  for tick in 0..frames.size {
    for at, one in names {
      for another in names[..at] {
        is_warned = run.near_misses.any(it => it.is_between(one, another) and it.covers(tick))
        expect is_warned
          == (is_too_close(frames, tick, one, another) or is_too_close(frames, tick, another, one))
      }
    }
  }
}

fn is_other_liquid(one: Drop, another: Drop) -> Bool {
  List
    .filled_by(
      bottle_count,
      at => one.units[at] * another.volume() - another.units[at] * one.volume(),
    )
    .any(it => it != 0)
}

// What was left under a name, and whose own trail it is now.
data Smear { name: Int, drop: Drop, owner: Int? }

test "crossings are reported at just the ticks where the model has them" (
  seed: u64,
  inserts_waits: Bool,
) {
  run = Run(Plan { ..random_plan(seed), inserts_waits })
  var smears = List<Smear>(), before = Frame()
  for tick, (frame, taken) in play(run.plan.steps, run.waits) {
    stepping = movers_in(taken)
    for droplet, drop in before {
      if stepping.has(droplet) and not drop.is_wash() {
        smears.push(Smear { name: droplet, drop, owner: droplet })
      }
    }

    for _, drop in frame {
      if drop.is_wash() { smears.retain(smear => drop.distance_to(smear.drop) > 0) }
    }

    for droplet, drop in frame {
      step = taken.first_where(it => movers_in([it]).has(droplet))
      soilers = smears.filter(
        smear => step is some(it)
          and not cast_of(it).any(member => smear.owner == member)
          and drop.distance_to(smear.drop) == 0
          and is_other_liquid(drop, smear.drop)
      )
      warned = run.crossings.filter(it => it.droplet == droplet and it.covers(tick))
      expect Set.of(warned.map(it => Int(it.other))) == Set.of(soilers.map(it => it.name))
    }

    for step in taken {
      for edit smear in smears {
        if step.action is :merge(joiner) and smear.owner == joiner { smear.owner = step.droplet }
        if step.action is :split(_) and smear.owner == step.droplet { smear.owner = none }
      }
    }

    before = frame
  }
}

pub data Position { droplet: Int, column: Int, row: Int }

// One of the places of a warning. In a near miss, the droplets are in the order of their names. In
// a crossing, `other` is the droplet that left the residue.
pub data Encounter { is_near_miss: Bool, one: Position, other: Position }

fn position_in(frame: Frame, droplet: Int) -> Position {
  Position { droplet, column: frame[droplet].column, row: frame[droplet].row }
}

pub fn encounters_of(frames: [(Frame, List<Step>)], warning: Warning) -> Set<Encounter> {
  var found = Set<Encounter>()
  for tick in warning.from..=warning.to {
    (frame, taken) = frames[tick]
    if not warning.is_near_miss() {
      crosser = position_in(frame, warning.droplet)
      residue = Position { ..crosser, droplet: warning.other }
      found.add(Encounter { is_near_miss: false, one: crosser, other: residue })
      continue
    }

    for (one, another) in [(warning.droplet, warning.other), (warning.other, warning.droplet)] {
      drop = frame.get(one) else continue
      is_behind = movers_in(taken).has(one)
        and not taken.any(step => cast_of(step).has(one) and cast_of(step).has(another))
      for moment in (if is_behind { tick - 1 } else { tick })..=tick {
        if frames[moment].0.get(another) is some(other) and drop.distance_to(other) <= 1 {
          pair = [position_in(frame, one), position_in(frames[moment].0, another)].sorted_by(
            it => it.droplet
          )
          found.add(Encounter { is_near_miss: true, one: pair[0], other: pair[1] })
        }
      }
    }
  }

  found
}
