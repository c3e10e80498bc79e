// Droplet Dance Editor. rules/ has the model, state/ what's open and selected, picture/ the
// geometry and colors of the drawings, and views/ the markup.
import widgets/toasts
import widgets/tooltips
import ./views/header { Header }
import ./views/hint { Hint }
import ./views/plate { Plate }
import ./views/report { Report }
import ./views/timeline { Timeline }
import ./views/tools { Tools }
import ./views/transport { Transport }

view Page() {
  <div class="app dark">
    <Header/>
    <Tools/>
    <main class="stage"><Plate/><Hint/></main>
    <Report/>
    <section class="tracks" aria-label="Timeline"><Transport/><Timeline/></section>
    <toasts.ToastList/>
    <tooltips.Tooltips/>
  </div>
}
