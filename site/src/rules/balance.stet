// The totals that let a student see for themselves that nothing is lost. Neither uses the ledger.
import ./droplet { Droplet }
import ./fraction { Fraction }
import ./grid { Plate }
import ./meaning { can_take, drips_after, drips_per_microliter, fineness, is_possible }
import ./mixture { Reagent }
import ./plan { Step }
import ./route { Stop, are_stops_of }
import ./run { Run }
import ./schedule { Stay, stops_in }

part proofs/balance

// At every tick, with or without inserted waits, the droplets on the plate hold exactly as much of
// each reagent as was dispensed. The amounts are added up in drips, and no amount is rounded.
pub proof fn nothing_is_lost(run: Run, tick: Int, reagent: Reagent) {
  require tick >= 0

  spec unit = drips_per_microliter(run.plan.steps)
  claim every stay in run.stays {
    stay.stop.mixture.amount(reagent).equals(drips_in(stay.stop, reagent, unit), unit)
  }

  claim drips_on_plate(run.stays, tick, reagent, unit) == total_dose(run.plan.steps, reagent) * unit

  (steps, stops) = (run.plan.steps, stops_in(run.stays))
  prove every at, stay in run.stays {
    stay.stop.mixture.amount(reagent).equals(drips_in(stay.stop, reagent, unit), unit)
      and drips_in(stay.stop, reagent, unit) == load(steps, stay.stop, reagent)
  } by {
    is_exact(steps, stops[at], reagent)
  }

  is_done = run.ticks.map(it => it <= tick)
  balances(run.plan.plate, steps, stops, is_done, steps.size, reagent)
  prove every stay in run.stays {
    share_of_plate(steps, stay.stop, is_done, steps.size, reagent)
      == if stay.covers(tick) { drips_in(stay.stop, reagent, unit) } else { 0 }
  }
}

spec fn drips_in(stop: Stop, reagent: Reagent, unit: Int) -> Int {
  amount = stop.mixture.amount(reagent)
  amount.numerator.value() * unit / amount.denominator.value()
}

spec fn drips_on_plate(stays: [Stay], tick: Int, reagent: Reagent, unit: Int) -> Int {
  stays.sum(stay => if stay.covers(tick) { drips_in(stay.stop, reagent, unit) } else { 0 })
}

spec fn dose_of(step: Step, reagent: Reagent) -> Int {
  if step.action is :dispense(dose) and dose.reagent == reagent { dose.volume } else { 0 }
}

spec fn total_dose(steps: [Step], reagent: Reagent) -> Int {
  steps.sum(step => dose_of(step, reagent))
}

pub fn dispensed(run: Run, reagent: Reagent) -> Int {
  claim result == total_dose(run.plan.steps, reagent)

  run.plan.steps.sum(step => if step.action is :dispense(dose) and dose.reagent == reagent {
    dose.volume
  } else {
    0
  })
}

pub fn on_plate(run: Run, tick: Int, reagent: Reagent) -> Fraction {
  claim if tick >= 0 { result.equals(total_dose(run.plan.steps, reagent), 1) }

  spec unit = drips_per_microliter(run.plan.steps)
  proof nothing_is_lost(run, max(tick, 0), reagent)
  var total = Fraction.whole(0)
  for at, stay in run.stays {
    invariant total.equals(drips_on_plate(run.stays[..at], tick, reagent, unit), unit)

    if not stay.covers(tick) { continue }
    spec before = total
    total = total.plus(stay.stop.mixture.amount(reagent))
    proof fraction.adds_up(
      total,
      before,
      stay.stop.mixture.amount(reagent),
      drips_on_plate(run.stays[..at], tick, reagent, unit),
      drips_in(stay.stop, reagent, unit),
      unit,
    )
  }

  total
}
