// Warnings that the student has looked at and put aside.
import ./plan { Plan }
import ./run { Run }
import ./warning { Warning }

// The warnings that still need looking at, in the order in which they begin.
pub fn listed(run: Run) -> List<Warning> {
  run.warnings().filter(warning => not run.plan.dismissed.has(warning))
}

// All of the others, in the same order.
pub fn dismissed(run: Run) -> List<Warning> {
  run.warnings().filter(warning => run.plan.dismissed.has(warning))
}

pub fn dismiss(take plan: Plan, warning: Warning) -> Plan {
  plan.dismissed.add(warning)
  plan
}

pub fn restore(take plan: Plan, warning: Warning) -> Plan {
  plan.dismissed.swap_remove(warning)
  plan
}
