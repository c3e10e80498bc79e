// Every droplet that's on the plate at the playhead or has drained by then, and the totals of each
// reagent.
import fields
import extra/data_table
import ../picture/color { tint }
import ../rules/balance
import ../rules/droplet { name_of }
import ../rules/mixture { Reagent }
import ../rules/route { Stop }
import ../rules/track { drained_by }
import ../state/document
import ../state/playhead
import ./parts { Swatch }
import ./recipe { Microliters, Recipe }

data Total { id: Text, reagent: Text, dispensed: Text, on_plate: Text, drained: Text }
pub Total is fields.Fields

pub view Mixtures() {
  live stops = document.run.stays
    .filter(stay => stay.covers(playhead.tick))
    .map(stay => stay.stop)
    .sorted_by(stop => stop.droplet)

  if document.plan.steps.is_empty() {
    <p class="muted">"There are no droplets yet."</p>
  } else {
    if @stops.is_empty() {
      <p class="muted">"No droplets are on the plate at this step."</p>
    }
    for stop in @stops key stop.droplet {
      <Contents stop={stop} whereabouts="on {stop.square.name()}"/>
    }
    for stay in drained_by(document.run, playhead.tick) key stay.stop.droplet {
      tick = stay.leaves else continue
      <Contents stop={stay.stop} whereabouts="drained at step {tick}"/>
    }
    <Totals/>
  }
}

view Contents(stop: Stop, whereabouts: Str) {
  <article class="mixture" data-droplet={name_of(stop.droplet)}>
    <h3>
      <Swatch color={tint(stop.mixture)}/>
      <span>{name_of(stop.droplet)}</span>
      <small>{whereabouts}</small>
      <b><Microliters text={stop.mixture.volume.text()}/></b>
    </h3>
    <Recipe mixture={stop.mixture}/>
  </article>
}

view Totals() {
  live totals = Reagent.all
    .filter(reagent => balance.dispensed(document.run, document.run.end, reagent) > 0)
    .map(total_of)
  live table = data_table.table(@totals, total => total.id, [
    data_table.column("reagent", "Reagent", sortable: false, cell_class: "wrap"),
    data_table.column("dispensed", "Dispensed", sortable: false, numeric: true),
    data_table.column("on_plate", "On the plate", sortable: false, numeric: true),
    data_table.column("drained", "Drained", sortable: false, numeric: true),
  ])

  <data_table.Table table={@table} label="Totals" cards={false} class="totals">
    view cell(total, field) {
      text = @table.cell_text(total, field)
      if field == "reagent" { {text} } else { <Microliters text={text}/> }
    }
  </data_table.Table>
}

fn total_of(reagent: Reagent) -> Total {
  Total {
    id: reagent.name,
    reagent: document.plan.reagent_name(reagent),
    dispensed: "{balance.dispensed(document.run, playhead.tick, reagent)}",
    on_plate: balance.on_plate(document.run, playhead.tick, reagent).text(),
    drained: balance.drained(document.run, playhead.tick, reagent).text(),
  }
}
