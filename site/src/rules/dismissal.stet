// Warnings that the student has looked at and put aside. A plan has each just as it is in its run,
// so a change to the run has to carry them over.
import ./plan { Plan, Step }
import ./route { Fault }
import ./run { Run }
import ./succession { Succession }
import ./warning { Warning }

// The warnings that still need looking at, in the order in which they begin.
pub fn listed(run: Run) -> List<Warning> {
  run.warnings().filter(warning => not run.plan.dismissed.has(warning))
}

// All of the others, in the same order.
pub fn dismissed(run: Run) -> List<Warning> {
  run.warnings().filter(warning => run.plan.dismissed.has(warning))
}

pub fn dismiss(take plan: Plan, warning: Warning) -> Plan {
  plan.dismissed.add(warning)
  plan
}

pub fn restore(take plan: Plan, warning: Warning) -> Plan {
  plan.dismissed.swap_remove(warning)
  plan
}

// The plan after an edit. What's cured is forgotten, so that it can't hide a later warning.
pub fn with_steps(run: Run, steps: [Step]) -> Plan fails Fault {
  plan = Plan { ..run.plan, steps }
  if plan.dismissed.is_empty() or steps == run.plan.steps { return plan }

  Plan { ..plan, dismissed: carried(run.plan.dismissed, run, Run(plan)) }
}

// The plan after a turn of the switch. It keeps the dismissals that have no warning on this side,
// for when the switch is turned back.
pub fn with_waits(run: Run, inserts_waits: Bool) -> Plan {
  plan = Plan { ..run.plan, inserts_waits }
  if plan.dismissed.is_empty() or inserts_waits == run.plan.inserts_waits { return plan }

  switched = Run(plan) catch _ { panic("the switch can't make a plan impossible") }
  shown = Set.of(dismissed(run))
  returning = Set.of(dismissed(switched)).difference(shown)
  kept = carried(shown, run, switched).union(returning)
  Plan { ..plan, dismissed: shown.difference(carried(kept, switched, run)).union(kept) }
}

// The later warnings that come only from dismissed ones, and are no worse than those were.
fn carried(put_aside: Set<Warning>, earlier: Run, later: Run) -> Set<Warning> {
  succession = Succession(earlier, later)
  Set.of(later.warnings().filter(warning => {
    forerunners = succession.forerunners(warning)
    forerunners.all(it => put_aside.has(it))
      and forerunners.any(it => it.kind == :touch or warning.kind != :touch)
  }))
}
