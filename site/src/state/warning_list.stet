// What the buttons in the lists of warnings do. A press may first take a value that's being typed,
// and that edit can move the warning or cure it. So each goes by the run that was shown.
import ../rules/dismissal
import ../rules/plan { Plan }
import ../rules/run { Run }
import ../rules/succession { successor }
import ../rules/warning { Warning }
import ./document
import ./playhead
import ./typing

pub fn dismiss(warning: Warning) {
  await keep_after_typing(dismissal.dismiss(document.plan, warning))
}

pub fn restore(warning: Warning) {
  await keep_after_typing(dismissal.restore(document.plan, warning))
}

// `changed` is the plan that was shown, with one warning dismissed or restored.
fn keep_after_typing(take changed: Plan) {
  await typing.take_text()
  document.replace_plan(with_latest_steps(changed)) catch _ {
    panic("a plan is checked before it's kept")
  }
}

// If the typed value has edited the tracks, the dismissals are carried through that edit.
fn with_latest_steps(take plan: Plan) -> Plan {
  steps = document.plan.steps
  if plan.steps == steps { plan } else { dismissal.with_steps(Run(plan), steps) }
}

pub fn go_to(warning: Warning) {
  shown = copy document.run
  await typing.take_text()
  if successor(shown, warning, document.run) is some(now) { playhead.go_to(now.from) }
}
