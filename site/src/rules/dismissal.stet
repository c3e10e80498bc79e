// Warnings that the student has looked at and put aside. A plan has each just as it is in its run,
// so a change to the run has to carry them over.
import ./place { Place, happens_at }
import ./plan { Plan, Step }
import ./route { Fault }
import ./run { Run }
import ./succession { Succession }
import ./warning { Warning }

// The warnings that still need looking at, in the order in which they begin.
pub fn listed(run: Run) -> List<Warning> {
  claim every warning: Warning {
    result.has(warning) == (is_in(run, warning) and not run.plan.dismissed.has(warning))
  }

  run.warnings().filter(warning => not run.plan.dismissed.has(warning))
}

// All of the others, in the same order.
pub fn dismissed(run: Run) -> List<Warning> {
  claim every warning: Warning {
    result.has(warning) == (is_in(run, warning) and run.plan.dismissed.has(warning))
  }

  run.warnings().filter(warning => run.plan.dismissed.has(warning))
}

spec fn is_in(run: Run, warning: Warning) -> Bool {
  run.near_misses.has(warning) or run.crossings.has(warning)
}

pub fn dismiss(take plan: Plan, warning: Warning) -> Plan {
  claim identical(result, Plan { ..old plan, dismissed: result.dismissed })
  claim every other: Warning {
    result.dismissed.has(other) == (other == warning or (old plan).dismissed.has(other))
  }

  plan.dismissed.add(warning)
  plan
}

pub fn restore(take plan: Plan, warning: Warning) -> Plan {
  claim identical(result, Plan { ..old plan, dismissed: result.dismissed })
  claim every other: Warning {
    result.dismissed.has(other) == (other != warning and (old plan).dismissed.has(other))
  }

  plan.dismissed.swap_remove(warning)
  plan
}

pub proof fn restoring_undoes_dismissing(plan: Plan, warning: Warning) {
  require not plan.dismissed.has(warning)
  claim restore(dismiss(plan, warning), warning) == plan
}

pub proof fn dismissals_change_no_run(plan: Plan, others: Set<Warning>) {
  claim if Run(plan) returns run and Run(Plan { ..plan, dismissed: others }) returns other {
    (other.stays, other.ticks, other.waits) == (run.stays, run.ticks, run.waits)
  }
}

// The plan after an edit. What's cured is forgotten, so that it can't hide a later warning.
pub fn with_steps(run: Run, steps: [Step]) -> Plan fails Fault {
  claim if succeeds {
    result == Plan { ..run.plan, steps, dismissed: result.dismissed }
  }

  claim if succeeds { hides_nothing_new(result.dismissed, run.plan.dismissed) }
  claim if succeeds and Run(result) returns later {
    every warning in result.dismissed {
      if is_in(later, warning) { is_at_no_new_place(later, warning, run, run.plan.dismissed) }
    }
  }

  plan = Plan { ..run.plan, steps }
  if plan.dismissed.is_empty() or steps == run.plan.steps { return plan }

  Plan { ..plan, dismissed: carried(run.plan.dismissed, run, Run(plan)) }
}

// The plan after a turn of the switch. It keeps the dismissals that have no warning on this side,
// for when the switch is turned back.
pub fn with_waits(run: Run, inserts_waits: Bool) -> Plan {
  claim result == Plan { ..run.plan, inserts_waits, dismissed: result.dismissed }
  claim hides_nothing_new(result.dismissed, run.plan.dismissed)
  claim if Run(result) returns later {
    every warning in result.dismissed {
      was_kept_for_it = run.plan.dismissed.has(warning) and not is_in(run, warning)
      if is_in(later, warning) and not was_kept_for_it {
        is_at_no_new_place(later, warning, run, run.plan.dismissed)
      }
    }
  }

  plan = Plan { ..run.plan, inserts_waits }
  if plan.dismissed.is_empty() or inserts_waits == run.plan.inserts_waits { return plan }

  switched = Run(plan) catch _ { panic("the switch can't make a plan impossible") }
  shown = Set.of(dismissed(run))
  returning = Set.of(dismissed(switched)).difference(shown)
  kept = carried(shown, run, switched).union(returning)
  prove every warning in returning {
    run.plan.dismissed.has(warning) and is_like(warning, warning)
  }

  prove every warning in shown {
    run.plan.dismissed.has(warning) and is_like(warning, warning)
  }

  prove hides_nothing_new(kept, run.plan.dismissed)
  Plan { ..plan, dismissed: shown.difference(carried(kept, switched, run)).union(kept) }
}

// The later warnings that come only from dismissed ones, and are no worse than those were.
fn carried(put_aside: Set<Warning>, earlier: Run, later: Run) -> Set<Warning> {
  claim hides_nothing_new(result, put_aside)

  succession = Succession(earlier, later)
  var kept = Set<Warning>()
  for warning in later.warnings() {
    forerunners = succession.forerunners(warning)
    as_bad =
      forerunners.first_where(it => it.kind == :touch or warning.kind != :touch) else continue
    if forerunners.all(it => put_aside.has(it)) {
      prove put_aside.has(as_bad) and is_like(warning, as_bad)
      kept.add(warning)
    }
  }

  kept
}

// Wherever it happens, a warning about the same thing had been put aside in the earlier run.
spec fn is_at_no_new_place(
  later: Run,
  warning: Warning,
  earlier: Run,
  put_aside: Set<Warning>,
) -> Bool {
  every place: Place {
    if happens_at(later, warning, place) {
      any seen in put_aside {
        is_in(earlier, seen) and seen.has_subject_of(warning) and happens_at(earlier, seen, place)
      }
    }
  }
}

spec fn hides_nothing_new(now: Set<Warning>, before: Set<Warning>) -> Bool {
  every warning in now {
    any earlier in before { is_like(warning, earlier) }
  }
}

// It's the same droplet on the same one's residue, or a near miss of the same two that's no worse.
spec fn is_like(warning: Warning, earlier: Warning) -> Bool {
  is_same_way = (earlier.droplet, earlier.other) == (warning.droplet, warning.other)
  is_swapped = (earlier.other, earlier.droplet) == (warning.droplet, warning.other)
  match warning.kind {
    :residue => earlier.kind == :residue and is_same_way
    :brush => earlier.kind != :residue and (is_same_way or is_swapped)
    :touch => earlier.kind == :touch and (is_same_way or is_swapped)
  }
}
