// What makes no difference to near misses or to crossings, on generated plans.
import ./generator { plate, random_plan }
import ./plan { Plan, Step }
import ./run { Run }
import ./schedule { Stay }
import ./track { resting_places }

// The same plan, but for the name that survives the merge at this position.
fn with_other_name(steps: [Step], at: Size, keeper: Droplet, joiner: Droplet) -> List<Step> {
  later = steps[at + 1..].map(step => Step {
    droplet: if step.droplet == keeper { joiner } else { step.droplet },
    action: if step.action == :merge(keeper) { :merge(joiner) } else { step.action },
  })

  steps[..at] + [Step { droplet: joiner, action: :merge(keeper) }] + later
}

fn ticks_of(warnings: [Warning]) -> Set<Int> {
  var ticks = Set<Int>()
  for warning in warnings {
    for tick in warning.from..=warning.to { ticks.add(tick) }
  }

  ticks
}

test "the ticks that are warned are the same whichever name survives a merge" (seed: u64) {
  run = Run(random_plan(seed))
  for at, step in run.plan.steps {
    :merge(joiner) = step.action else continue
    renamed = Run(Plan { plate, steps: with_other_name(run.plan.steps, at, step.droplet, joiner) })
    expect ticks_of(renamed.crossings) == ticks_of(run.crossings)
    expect ticks_of(renamed.near_misses) == ticks_of(run.near_misses)
  }
}

// The same timing, with a Wait for each tick at which a droplet is idle or held back.
fn with_every_wait(run: Run) -> List<Step> {
  var steps = List<Step>()
  for at, step in run.plan.steps {
    for stay in run.stays {
      if stay.stop.ended_by == at { steps.append(waits_during(stay, run.ticks[at])) }
    }

    steps.push(step)
    if edit steps[steps.size - 1].action is :dispense(dose) { dose.due = run.ticks[at] }
  }

  steps + resting_places(run).flat_map(stay => waits_during(stay, run.end + 1))
}

fn waits_during(stay: Stay, end: Int) -> List<Step> {
  List.filled(end - stay.arrives - 1, Step { droplet: stay.stop.droplet, action: :wait })
}

test "the warnings are the same whether a droplet waits or is idle" (
  seed: u64,
  inserts_waits: Bool,
) {
  idle = Run(Plan { ..random_plan(seed), inserts_waits })
  waiting = Run(Plan { plate, steps: with_every_wait(idle) })
  expect waiting.end == idle.end
  expect Set.of(waiting.warnings()) == Set.of(idle.warnings())
}
