// Droplet Dance Editor. rules/ has the model, state/ what's open and selected, picture/ the
// geometry and colors of the drawings, and views/ the markup.
import widgets/toasts
import widgets/tooltips
import ./state/focus
import ./state/keys
import ./state/salvage  // Nothing calls it, but its tasks start with the page.
import ./state/typing
import ./views/header { Header }
import ./views/help { Help }
import ./views/hint { Hint }
import ./views/plate { Plate }
import ./views/report { Report }
import ./views/timeline { Timeline }
import ./views/tools { Tools }
import ./views/transport { Transport }

view Page() {
  <div
    id={focus.app_id}
    class="app dark"
    on.keydown={keys.hear(event)}
    on.input={typing.hear_input()}
  >
    <Header/>
    <Tools/>
    <main class="stage"><Plate/><Hint/></main>
    <Report/>
    <section class="tracks" aria-label="Timeline"><Transport/><Timeline/></section>
    if keys.shows_help { <Help on.close={keys.set_shows_help(false)}/> }
    <toasts.ToastList/>
    <tooltips.Tooltips/>
  </div>
}
