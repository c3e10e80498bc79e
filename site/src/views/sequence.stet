// The squares to energize at each step.
import fields
import icons { Icon }
import extra/data_table
import ../rules/electrodes
import ../state/document
import ../state/files
import ../state/playhead

data Line { tick: Int, squares: Text }
pub Line is fields.Fields

pub view Sequence() {
  live patterns = electrodes.patterns(document.run.stays)
  live lines =
    @patterns.map(pattern => Line { tick: pattern.tick, squares: electrodes.names(pattern.all) })
  live table = data_table.table(
    @lines,
    line => "{line.tick}",
    [
      data_table.column("tick", "Step", sortable: false, width: 48),
      data_table.column("squares", "Squares to energize", sortable: false, cell_class: "wrap"),
    ],
    is_paged: false,
  )

  if @patterns.get(playhead.tick) is some(now) {
    <dl class="switching">
      <dt>"Step {now.tick}"</dt>
      <dd class="lit">{or_nothing(electrodes.names(now.all))}</dd>
      <dt>"Switch on"</dt>
      <dd>{or_nothing(electrodes.names(now.switched_on))}</dd>
      <dt>"Switch off"</dt>
      <dd>{or_nothing(electrodes.names(now.switched_off))}</dd>
    </dl>
  }
  <data_table.Table table={@table} label="Squares to energize" cards={false} class="sequence">
    view cell(line, field) {
      if field == "tick" {
        <button
          class="plain"
          aria-label="Go to step {line.tick}"
          aria-current={line.tick == playhead.tick}
          on.click={playhead.go_to(line.tick)}
        >
          "{line.tick}"
        </button>
      } else {
        <span class="squares">{or_nothing(line.squares)}</span>
      }
    }
  </data_table.Table>
  <button
    class="small export"
    on.click={files.download(electrodes.as_csv(@patterns), " electrodes.csv")}
  >
    <Icon name={icons.download}/>"Download as CSV"
  </button>
}

fn or_nothing(names: Str) -> Text {
  if names.is_empty() { "nothing" } else { names }
}
