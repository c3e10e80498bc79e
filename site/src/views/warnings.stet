// The list of warnings, those that have been dismissed, and the switch that inserts waits.
import icons { Icon }
import ../rules/droplet { name_of }
import ../rules/warning { Warning }
import ../state/document
import ../state/playhead
import ../state/typing
import ../state/warning_list

pub view Warnings() {
  <WaitsSwitch/>
  if document.listed_warnings.is_empty() and document.dismissed_warnings.is_empty() {
    <p class="all-clear">
      <Icon name={icons.circle_check}/>
      "No droplets come too close, and none crosses another's residue."
    </p>
  }
  <WarningList
    warnings={document.listed_warnings}
    verb="Dismiss"
    on.press={await warning_list.dismiss(value)}
  />
  if not document.dismissed_warnings.is_empty() {
    <details class="put-aside">
      <summary>"Dismissed "<span class="badge">"{document.dismissed_warnings.size}"</span></summary>
      <WarningList
        warnings={document.dismissed_warnings}
        verb="Restore"
        on.press={await warning_list.restore(value)}
      />
    </details>
  }
}

// Each warning has its own row. So the second half of a double click lands on another control, and
// Stet drops it. When a row leaves, the focus goes to the next one's button, or else to the list.
view WarningList(warnings: [Warning], verb: Str, on.press: Warning) {
  fn press(at: Size, warning: Warning) {
    on.press(warning)
    Window.focus_match("[data-verb={verb}] > li > :last-child", at)
  }

  <ul class="warnings" data-verb={verb} tabindex="-1" on.mousedown={typing.put_off_taking(event)}>
    for at, warning in warnings key warning {
      <li>
        <WarningButton warning={warning}/>
        <button
          class="ghost small"
          aria-label="{verb} {headline(warning)}: {time_and_place(warning)}"
          on.click={press(at, warning)}
        >
          {verb}
        </button>
      </li>
    }
  </ul>
}

view WaitsSwitch() {
  live is_on = document.plan.inserts_waits

  <label class="waits" class.suggested={not @is_on and not document.run.near_misses.is_empty()}>
    <input
      type="checkbox"
      role="switch"
      aria-label="Insert waits"
      checked={@is_on}
      on.change={document.set_inserts_waits(checked)}
    />
    <strong>"Insert waits"</strong>
    <small role="status">{waits_summary()}</small>
  </label>
}

fn waits_summary() -> Text {
  run = document.run
  if not run.plan.inserts_waits {
    return "Holds droplets back to avoid near misses. Routes and mixtures stay the same."
  }

  if run.resolved == 0 {
    return if run.near_misses.is_empty() {
      "None are needed."
    } else {
      "None were found that would help."
    }
  }

  "{run.inserted_waits().with_noun("wait", "waits")} inserted, to resolve {run.resolved.with_noun("near miss", "near misses")}."
}

view WarningButton(warning: Warning) {
  <button
    class="plain warning-row"
    class.soiled={not warning.is_near_miss()}
    aria-current={warning.covers(playhead.tick)}
    on.click={await warning_list.go_to(warning)}
  >
    <Icon name={if warning.is_near_miss() { icons.triangle_alert } else { icons.footprints }}/>
    <strong>{headline(warning)}</strong>
    <small class="when">{time_and_place(warning)}</small>
    if not warning.is_near_miss() or document.plan.inserts_waits {
      <small>"Try another route or start."</small>
    }
  </button>
}

fn headline(warning: Warning) -> Text {
  (droplet, other) = (name_of(warning.droplet), name_of(warning.other))
  match warning.kind {
    :touch => "{droplet} comes too close to {other}"
    :brush => "{droplet} brushes {other}'s tail"
    :residue if warning.droplet == warning.other => "{droplet} crosses its own earlier residue"
    :residue => "{droplet} crosses {other}'s residue"
  }
}

fn time_and_place(warning: Warning) -> Text { "{steps_of(warning)}, at {warning.square.name()}" }

fn steps_of(warning: Warning) -> Text {
  if warning.from == warning.to {
    "Step {warning.from}"
  } else {
    "Steps {warning.from}–{warning.to}"
  }
}
