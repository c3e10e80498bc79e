// The panel that says what the experiment comes to.
import widgets/tabs
import ../state/document
import ./mixtures { Mixtures }
import ./sequence { Sequence }
import ./warnings { Warnings }

table Part   | label: Str {
  warnings   | "Warnings"
  mixtures   | "Mixtures"
  electrodes | "Electrodes"
}

pub view Report() {
  var shown = Part.warnings
  live warning_count = document.listed_warnings.size

  <aside class="report" aria-label="Results">
    <tabs.Tabs
      id="report"
      class="parts"
      aria-label="Results"
      items={Part.all}
      selected={@shown}
      on.select={@shown = value}
    >
      view label(part) {
        {part.label}
        if part == :warnings and @warning_count > 0 {
          " "<span class="badge danger">"{@warning_count}"</span>
        }
      }
    </tabs.Tabs>
    <tabs.Panel id="report" class="part">
      match @shown {
        :warnings => <Warnings/>
        :mixtures => <Mixtures/>
        :electrodes => <Sequence/>
      }
    </tabs.Panel>
  </aside>
}
