// The totals that let a student see for themselves that nothing is lost. Neither uses the ledger.
import ./fraction { Fraction }
import ./mixture { Reagent }
import ./run { Run }

pub fn dispensed(run: Run, reagent: Reagent) -> Int {
  run.plan.steps.sum(step => if step.action is :dispense(dose) and dose.reagent == reagent {
    dose.volume
  } else {
    0
  })
}

pub fn on_plate(run: Run, tick: Int, reagent: Reagent) -> Fraction {
  var total = Fraction.whole(0)
  for stay in run.stays {
    if stay.covers(tick) { total = total.plus(stay.stop.mixture.amount(reagent)) }
  }

  total
}
