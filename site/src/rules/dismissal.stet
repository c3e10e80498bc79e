// Warnings that the student has looked at and put aside. A plan has each just as it is in its run,
// so a change to the run has to carry them over.
import ./place { Place, happens_at, is_within }
import ./plan { Plan, Step }
import ./route { Fault }
import ./run { Run }
import ./succession { Succession }
import ./warning { Warning }

// The warnings that still need looking at, in the order in which they begin.
pub fn listed(run: Run) -> List<Warning> {
  claim every warning: Warning {
    result.has(warning) == (is_in(run, warning) and not run.plan.dismissed.has(warning))
  }

  run.warnings().filter(warning => not run.plan.dismissed.has(warning))
}

// All of the others, in the same order.
pub fn dismissed(run: Run) -> List<Warning> {
  claim every warning: Warning {
    result.has(warning) == (is_in(run, warning) and run.plan.dismissed.has(warning))
  }

  run.warnings().filter(warning => run.plan.dismissed.has(warning))
}

spec fn is_in(run: Run, warning: Warning) -> Bool {
  run.near_misses.has(warning) or run.crossings.has(warning)
}

pub fn dismiss(take plan: Plan, warning: Warning) -> Plan {
  claim identical(result, Plan { ..old plan, dismissed: result.dismissed })
  claim every other: Warning {
    result.dismissed.has(other) == (other == warning or (old plan).dismissed.has(other))
  }

  plan.dismissed.add(warning)
  plan
}

pub fn restore(take plan: Plan, warning: Warning) -> Plan {
  claim identical(result, Plan { ..old plan, dismissed: result.dismissed })
  claim every other: Warning {
    result.dismissed.has(other) == (other != warning and (old plan).dismissed.has(other))
  }

  plan.dismissed.swap_remove(warning)
  plan
}

pub proof fn restoring_undoes_dismissing(plan: Plan, warning: Warning) {
  require not plan.dismissed.has(warning)
  claim restore(dismiss(plan, warning), warning) == plan
}

pub proof fn dismissals_change_no_run(plan: Plan, now: Set<Warning>, if_switched: Set<Warning>) {
  claim if Run(plan) returns run
      and Run(Plan { ..plan, dismissed: now, dismissed_if_switched: if_switched }) returns other {
    identical((other.stays, other.ticks, other.waits), (run.stays, run.ticks, run.waits))
  }
}

// The plan after an edit. What's cured is forgotten, so that it can't hide a later warning.
pub fn with_steps(run: Run, steps: [Step]) -> Plan fails Fault {
  claim if succeeds {
    is_the_same_but_for_dismissals(result, Plan { ..run.plan, steps })
  }

  claim if succeeds {
    if steps == run.plan.steps {
      result == run.plan
    } else {
      result.dismissed_if_switched.is_empty()
    }
  }

  claim if succeeds { hides_nothing_new(result.dismissed, run.plan.dismissed) }
  claim if succeeds and steps != run.plan.steps and Run(result) returns later {
    every warning in result.dismissed {
      is_at_no_new_place(later, warning, run, run.plan.dismissed)
    }
  }

  if steps == run.plan.steps { return copy run.plan }

  plan = Plan { ..run.plan, steps, dismissed_if_switched: Set() }
  if plan.dismissed.is_empty() { return plan }

  still_dismissed = carried_over(run.plan.dismissed, run, Run(plan))
  proof dismissals_change_no_run(plan, still_dismissed, plan.dismissed_if_switched)
  Plan { ..plan, dismissed: still_dismissed }
}

// The plan after a turn of the Insert waits switch. Unlike an edit, that forgets nothing: turning
// it back gives the dismissals that there were.
pub fn with_waits(run: Run, inserts_waits: Bool) -> Plan {
  claim is_the_same_but_for_dismissals(result, Plan { ..run.plan, inserts_waits })
  claim if inserts_waits == run.plan.inserts_waits {
    result == run.plan
  } else {
    every warning in result.dismissed_if_switched { run.plan.dismissed.has(warning) }
  }

  claim if inserts_waits != run.plan.inserts_waits and Run(result) returns later {
    every warning in result.dismissed { may_hide_after_switch(later, warning, run) }
  }

  if inserts_waits == run.plan.inserts_waits { return copy run.plan }

  plan = Plan { ..run.plan, inserts_waits }
  if plan.dismissed.is_empty() and plan.dismissed_if_switched.is_empty() { return plan }

  after = dismissals_after_switch(run, run.with_switch(inserts_waits))
  proof dismissals_change_no_run(plan, after.in_force, after.if_switched)
  Plan { ..plan, dismissed: after.in_force, dismissed_if_switched: after.if_switched }
}

// Those `in_force` are of warnings that the run has. Those `if_switched` are of warnings that it
// will have again when the switch is turned.
data Dismissals { in_force: Set<Warning>, if_switched: Set<Warning> }

// An older save has both kinds in `dismissed`. Opening a save doesn't rewrite it, so they're told
// apart here, and no other code needs to know.
fn dismissals_of(run: Run) -> Dismissals {
  claim every warning in result.in_force { run.plan.dismissed.has(warning) }
  claim every warning: Warning {
    result.if_switched.has(warning) == waits_for_switch(run, warning)
  }

  in_force = Set.of(dismissed(run))
  from_older_save = run.plan.dismissed.difference(in_force)
  Dismissals { in_force, if_switched: from_older_save.union(run.plan.dismissed_if_switched) }
}

fn dismissals_after_switch(run: Run, switched: Run) -> Dismissals {
  claim every warning in result.in_force { may_hide_after_switch(switched, warning, run) }
  claim every warning in result.if_switched { run.plan.dismissed.has(warning) }

  before = dismissals_of(run)
  still_dismissed = carried_over(before.in_force, run, switched)
  dismissed_again = unless_restored(before.if_switched, still_dismissed, run, switched)
  in_force = dismissed_again.union(still_dismissed)

  // Whatever another turn wouldn't carry back has to be kept for it.
  carried_back = carried_over(in_force, switched, run)
  Dismissals { in_force, if_switched: before.in_force.difference(carried_back) }
}

// The switch may only have shrunk or moved a warning whose dismissal is `waiting`. If the student
// has since restored what was left of it, that dismissal is dropped.
fn unless_restored(
  waiting: Set<Warning>,
  still_dismissed: Set<Warning>,
  run: Run,
  switched: Run,
) -> Set<Warning> {
  claim every warning in result { waiting.has(warning) }

  if waiting.is_empty() { return Set() }

  // One that's listed, though these dismissals would cover it, must have been restored.
  covered = carried_over(waiting.union(still_dismissed), switched, run)
  restored = listed(run).filter(warning => covered.has(warning))
  succession = Succession(switched, run)
  waiting.difference(Set.of(restored.flat_map(warning => succession.forerunners(warning))))
}

// The later run's warnings that stay dismissed. They come only from ones that were `put_aside`, are
// no worse than those were, and happen nowhere that those didn't.
fn carried_over(put_aside: Set<Warning>, earlier: Run, later: Run) -> Set<Warning> {
  claim hides_nothing_new(result, put_aside)
  claim every warning in result { is_at_no_new_place(later, warning, earlier, put_aside) }

  succession = Succession(earlier, later)
  var kept = Set<Warning>()
  for warning in later.warnings() {
    invariant every it in kept { is_at_no_new_place(later, it, earlier, put_aside) }

    forerunners = succession.forerunners(warning)
    as_bad =
      forerunners.first_where(it => it.kind == :touch or warning.kind != :touch) else continue
    if forerunners.all(it => put_aside.has(it))
        and is_within(later, warning, earlier, forerunners) {
      prove put_aside.has(as_bad) and is_like(warning, as_bad)
      prove every it in forerunners { put_aside.has(it) and is_in(earlier, it) }
      prove is_at_no_new_place(later, warning, earlier, put_aside)
      kept.add(warning)
    }
  }

  kept
}

spec fn is_the_same_but_for_dismissals(plan: Plan, other: Plan) -> Bool {
  plan == Plan {
    ..other,
    dismissed: plan.dismissed,
    dismissed_if_switched: plan.dismissed_if_switched,
  }
}

spec fn waits_for_switch(run: Run, warning: Warning) -> Bool {
  run.plan.dismissed_if_switched.has(warning)
    or (run.plan.dismissed.has(warning) and not is_in(run, warning))
}

// Its dismissal was waiting for the switch, or else it hides nothing that wasn't hidden already.
spec fn may_hide_after_switch(later: Run, warning: Warning, run: Run) -> Bool {
  waits_for_switch(run, warning)
    or ((any earlier in run.plan.dismissed { is_like(warning, earlier) })
      and is_at_no_new_place(later, warning, run, run.plan.dismissed))
}

// Wherever it happens, a warning about the same thing had been put aside in the earlier run.
spec fn is_at_no_new_place(
  later: Run,
  warning: Warning,
  earlier: Run,
  put_aside: Set<Warning>,
) -> Bool {
  every place: Place {
    if happens_at(later, warning, place) {
      any seen in put_aside {
        is_in(earlier, seen) and seen.has_subject_of(warning) and happens_at(earlier, seen, place)
      }
    }
  }
}

spec fn hides_nothing_new(now: Set<Warning>, before: Set<Warning>) -> Bool {
  every warning in now {
    any earlier in before { is_like(warning, earlier) }
  }
}

// It's the same droplet on the same one's residue, or a near miss of the same two that's no worse.
spec fn is_like(warning: Warning, earlier: Warning) -> Bool {
  is_same_way = (earlier.droplet, earlier.other) == (warning.droplet, warning.other)
  is_swapped = (earlier.other, earlier.droplet) == (warning.droplet, warning.other)
  match warning.kind {
    :residue => earlier.kind == :residue and is_same_way
    :brush => earlier.kind != :residue and (is_same_way or is_swapped)
    :touch => earlier.kind == :touch and (is_same_way or is_swapped)
  }
}
