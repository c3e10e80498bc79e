// The dialog that sets the size of the plate and the names of the reagents.
import widgets/dialog
import ../picture/color { color_of }
import ../rules/grid { Plate, max_columns, max_rows, min_side }
import ../rules/mixture { Reagent, nameable_count }
import ../rules/plan { Plan }
import ../rules/typed { whole_number }
import ../state/document
import ../state/refusals
import ./parts { Swatch }

pub view Setup(on.close) {
  var opened = document.plan
  var columns = "{document.plan.plate.columns}"
  var rows = "{document.plan.plate.rows}"
  var names: List<Text> = document.plan.reagent_names
  var problem: Text? = none

  fn save() {
    now = document.plan
    width = latest(whole_number(@columns) else 0, @opened.plate.columns, now.plate.columns)
    height = latest(whole_number(@rows) else 0, @opened.plate.rows, now.plate.rows)
    plate = Plate.sized(width, height) else {
      @problem =
        "A plate has {min_side} to {max_columns} columns and {min_side} to {max_rows} rows."
      return
    }

    reagent_names = List.filled_by(
      @names.size,
      at => latest(@names[at], @opened.reagent_names[at], now.reagent_names[at]),
    )
    document.replace_plan(Plan { ..now, plate, reagent_names }) catch fault {
      @problem = refusals.explain_fault(fault)
      return
    }

    on.close()
  }

  <dialog.Dialog aria-label="Plate and reagents" on.close={on.close()}>
    <h2>"Plate and reagents"</h2>
    <form on.submit={save()}>
      <div class="fields">
        <label>"Columns" <input inputmode="numeric" value={edit @columns}/></label>
        <label>"Rows" <input inputmode="numeric" value={edit @rows}/></label>
        for at, reagent in Reagent.all[..nameable_count] key at {
          <span class="input">
            <Swatch color={color_of(reagent)}/>
            <input
              aria-label="Name of the {reagent.name} reagent"
              maxlength="24"
              value={edit @names[at]}
            />
          </span>
        }
      </div>
      if @problem is some(message) { <p class="danger" role="alert">{message}</p> }
      <footer>
        <button type="button" on.click={on.close()}>"Cancel"</button>
        <button class="primary">"Save"</button>
      </footer>
    </form>
  </dialog.Dialog>
}

// A field that's been left alone gives way to what another tab has saved since the dialog opened.
fn latest<T: Equal + Copy>(entered: T, at_first: T, saved: T) -> T {
  if entered == at_first { saved } else { entered }
}
