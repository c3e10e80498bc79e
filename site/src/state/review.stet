// What the buttons in the lists of warnings do. A press may first take a value that's being typed,
// and that edit can move the warning or cure it. So each goes by the run that was shown.
import ../rules/dismissal
import ../rules/succession { successor }
import ../rules/warning { Warning }
import ./document
import ./focus
import ./playhead

pub fn dismiss(warning: Warning) {
  changed = dismissal.dismiss(document.plan, warning)
  await focus.leave_any_field()
  document.take_dismissals(changed)
}

pub fn restore(warning: Warning) {
  changed = dismissal.restore(document.plan, warning)
  await focus.leave_any_field()
  document.take_dismissals(changed)
}

pub fn go_to(warning: Warning) {
  shown = copy document.run
  await focus.leave_any_field()
  if successor(shown, warning, document.run) is some(now) { playhead.go_to(now.from) }
}
