// The totals that let a student see for themselves that nothing is lost. None uses the ledger.
import ./droplet { Droplet }
import ./fraction { Fraction }
import ./grid { Plate }
import ./meaning { can_take, drips_after, drips_per_microliter, fineness, is_drain_at, is_possible }
import ./mixture { Reagent }
import ./plan { Step }
import ./route { Stop, are_stops_of }
import ./run { Run }
import ./schedule { Stay, stops_in }

part proofs/balance

// At every tick, with or without inserted waits, what's been dispensed of each reagent is exactly
// what's on the plate plus what's been drained. The amounts are added up in drips, and no amount is
// rounded.
pub proof fn nothing_is_lost(run: Run, tick: Int, reagent: Reagent) {
  spec unit = drips_per_microliter(run.plan.steps)
  claim every stay in run.stays {
    stay.stop.mixture.amount(reagent).equals(drips_in(stay.stop, reagent, unit), unit)
  }

  claim drips_on_plate(run.stays, tick, reagent, unit)
      + drips_drained(run.plan.steps, run.stays, tick, reagent, unit)
    == dose_by(run, tick, reagent) * unit

  (steps, stops) = (run.plan.steps, stops_in(run.stays))
  prove every at, stay in run.stays {
    stay.stop.mixture.amount(reagent).equals(drips_in(stay.stop, reagent, unit), unit)
      and drips_in(stay.stop, reagent, unit) == load(steps, stay.stop, reagent)
  } by {
    is_exact(steps, stops[at], reagent)
  }

  is_done = done_by(run, tick)
  balances(run.plan.plate, steps, stops, is_done, steps.size, reagent)
  prove every stay in run.stays {
    share_of_plate(steps, stay.stop, is_done, steps.size, reagent)
      == (if stay.covers(tick) { drips_in(stay.stop, reagent, unit) } else { 0 })
        + if is_drained(steps, stay, tick) { drips_in(stay.stop, reagent, unit) } else { 0 }
  }
}

spec fn drips_in(stop: Stop, reagent: Reagent, unit: Int) -> Int {
  amount = stop.mixture.amount(reagent)
  amount.numerator.value() * unit / amount.denominator.value()
}

spec fn drips_on_plate(stays: [Stay], tick: Int, reagent: Reagent, unit: Int) -> Int {
  stays.sum(stay => if stay.covers(tick) { drips_in(stay.stop, reagent, unit) } else { 0 })
}

spec fn drips_drained(steps: [Step], stays: [Stay], tick: Int, reagent: Reagent, unit: Int) -> Int {
  stays.sum(stay => if is_drained(steps, stay, tick) {
    drips_in(stay.stop, reagent, unit)
  } else {
    0
  })
}

spec fn is_drained(steps: [Step], stay: Stay, tick: Int) -> Bool {
  is_drain_at(steps, stay.stop.ended_by) and stay.leaves is some(gone) and gone <= tick
}

spec fn dose_of(step: Step, reagent: Reagent) -> Int {
  if step.action is :dispense(dose) and dose.reagent == reagent { dose.volume } else { 0 }
}

// What's dispensed by those of the first steps that are done.
spec fn total_dose(steps: [Step], is_done: [Bool], count: Int, reagent: Reagent) -> Int {
  if not (0 < count <= steps.size) { return 0 }
  total_dose(steps, is_done, count - 1, reagent)
    + if is_done.get(count - 1) == true { dose_of(steps[count - 1], reagent) } else { 0 }
}

spec fn done_by(run: Run, tick: Int) -> [Bool] { run.ticks.map(it => it <= tick) }

spec fn dose_by(run: Run, tick: Int, reagent: Reagent) -> Int {
  total_dose(run.plan.steps, done_by(run, tick), run.plan.steps.size, reagent)
}

pub fn dispensed(run: Run, tick: Int, reagent: Reagent) -> Int {
  claim result == dose_by(run, tick, reagent)

  var total = 0
  for at, step in run.plan.steps {
    if step.action is :dispense(dose) and dose.reagent == reagent and run.ticks[at] <= tick {
      total += dose.volume
    }
  }

  total
}

pub fn on_plate(run: Run, tick: Int, reagent: Reagent) -> Fraction {
  spec unit = drips_per_microliter(run.plan.steps)
  claim result.equals(drips_on_plate(run.stays, tick, reagent, unit), unit)

  amount_in(run, reagent, stay => stay.covers(tick))
}

pub fn drained(run: Run, tick: Int, reagent: Reagent) -> Fraction {
  spec unit = drips_per_microliter(run.plan.steps)
  claim result.equals(drips_drained(run.plan.steps, run.stays, tick, reagent, unit), unit)

  amount_in(run, reagent, stay => stay.has_drained(run.plan.steps, tick))
}

fn amount_in(run: Run, reagent: Reagent, counts: fn(Stay) -> Bool) -> Fraction {
  spec unit = drips_per_microliter(run.plan.steps)
  claim result.equals(drips_among(run.stays, counts, reagent, unit), unit)

  proof nothing_is_lost(run, 0, reagent)
  var total = Fraction.whole(0)
  for at, stay in run.stays {
    invariant total.equals(drips_among(run.stays[..at], counts, reagent, unit), unit)

    if not counts(stay) { continue }
    spec before = total
    total = total.plus(stay.stop.mixture.amount(reagent))
    proof fraction.adds_up(
      total,
      before,
      stay.stop.mixture.amount(reagent),
      drips_among(run.stays[..at], counts, reagent, unit),
      drips_in(stay.stop, reagent, unit),
      unit,
    )
  }

  total
}

spec fn drips_among(stays: [Stay], counts: fn(Stay) -> Bool, reagent: Reagent, unit: Int) -> Int {
  stays.sum(stay => if counts(stay) { drips_in(stay.stop, reagent, unit) } else { 0 })
}
