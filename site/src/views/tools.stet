// The panel beside the plate. It has the selected droplet, or else the experiment's notes.
import ../state/document
import ../state/selection
import ./inspector { Inspector }
import ./shelf { Shelf }

pub view Tools() {
  <aside class="tools" aria-label="Tools">
    <Shelf/>
    if selection.droplet is some(droplet) {
      <Inspector key={droplet} droplet={droplet}/>
    } else {
      <Notes/>
    }
  </aside>
}

view Notes() {
  <section>
    <h2>"Notes"</h2>
    <textarea
      aria-label="Notes"
      placeholder="What is this experiment for?"
      value={document.plan.notes}
      on.input={document.type_notes(value)}
      on.blur={document.finish_typing()}
    ></textarea>
    <small class="muted">"Select a droplet to make it wait, merge, split or drain."</small>
  </section>
}
