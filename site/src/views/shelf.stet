// The reagents that can be dispensed.
import ../picture/color { color_of }
import ../rules/mixture { Reagent }
import ../state/document
import ../state/editor
import ../state/typing
import ./parts { Swatch }

pub view Shelf() {
  <section class="shelf" aria-label="Dispense">
    <header>
      <h2>"Dispense"</h2>
      <span class="input">
        <input
          inputmode="numeric"
          aria-label="Volume to dispense"
          value="{editor.volume}"
          on.change={if typing.read_volume(value) is some(volume) { editor.set_volume(volume) }}
        />
        <span>"µL"</span>
      </span>
      <span class="input due">
        <span>"step"</span>
        <input
          inputmode="numeric"
          aria-label="Step to dispense at"
          value="{editor.due}"
          on.change={if typing.read_due(value) is some(due) { editor.set_due(due) }}
        />
      </span>
    </header>
    <div class="bottles">
      for reagent in Reagent.all {
        is_held = editor.tool == :dispense(reagent)
        <button
          class="small"
          aria-pressed={is_held}
          on.click={
            if is_held { editor.put_down_tool() } else { editor.pick_up(:dispense(reagent)) }
          }
        >
          <Swatch color={color_of(reagent)}/>
          <span>{document.plan.reagent_name(reagent)}</span>
        </button>
      }
    </div>
  </section>
}
