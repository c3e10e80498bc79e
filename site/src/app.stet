// Droplet Dance Editor. rules/ has the model, state/ what's open and selected, picture/ the
// geometry and colors of the drawings, and views/ the markup.
import widgets/tooltips
import ./views/plate { Plate }
import ./views/transport { Transport }

view Page() {
  <div class="app dark">
    <main class="stage"><Plate/></main>
    <section class="tracks" aria-label="Timeline"><Transport/></section>
    <tooltips.Tooltips/>
  </div>
}
