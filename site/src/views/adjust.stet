// Fields that change a droplet's dose, and the share of the split that the playhead has just
// passed.
import ../rules/droplet { Droplet, name_of }
import ../rules/ledger { Share, Volume }
import ../rules/mixture { Reagent }
import ../rules/plan { Dose, Split }
import ../rules/revise
import ../rules/track { start_of, step_by }
import ../state/document
import ../state/editor
import ../state/playhead
import ../state/typing

pub view Adjustments(droplet: Droplet) {
  steps = document.plan.steps

  if step_by(document.run, droplet, playhead.tick) is some(at)
      and steps[at].action is :split(split) {
    <ShareField key={at} at={at} split={split}/>
  }
  if start_of(document.run, droplet)?.stop.began_by is some(at)
      and steps[at].action is :dispense(dose) {
    <DoseFields key={at} droplet={droplet} at={at} dose={dose}/>
  }
}

view ShareField(at: Size, split: Split) {
  fn change_share(share: Share) {
    editor.apply(() => revise.set_share(document.run, at, share))
  }

  // Playback would take the field away from under the typing.
  <section on.input={playhead.pause()}>
    <label class="line">
      "{name_of(split.child)}'s share of this split"
      <input
        value={split.share.text()}
        on.change={if typing.read_share(value) is some(share) { change_share(share) }}
      />
    </label>
  </section>
}

view DoseFields(droplet: Droplet, at: Size, dose: Dose) {
  live is_relocating = editor.tool == :relocate(droplet)

  fn change_dose(reagent: Reagent, volume: Volume) {
    editor.apply(() => revise.set_dose(document.run, at, reagent, volume))
  }

  <section aria-label="Dose">
    <label class="line">
      "Comes on at step"
      <input
        inputmode="numeric"
        value="{dose.due}"
        on.change={if typing.read_due(value) is some(due) { editor.change_due(at, due) }}
      />
    </label>
    <div class="line">
      "Starts on {dose.square.name()} with"
      <button
        class="link"
        aria-pressed={@is_relocating}
        on.click={
          if @is_relocating { editor.put_down_tool() } else { editor.pick_up(:relocate(droplet)) }
        }
      >
        "Move start"
      </button>
    </div>
    <div class="line">
      <input
        inputmode="numeric"
        aria-label="Starting volume"
        value="{dose.volume}"
        on.change={
          if typing.read_volume(value) is some(volume) { change_dose(dose.reagent, volume) }
        }
      />
      "µL of"
      <select
        aria-label="Starting reagent"
        value={dose.reagent}
        on.change={change_dose(value, dose.volume)}
      >
        for reagent in Reagent.all {
          <option value={reagent.name}>{document.plan.reagent_name(reagent)}</option>
        }
      </select>
    </div>
  </section>
}
