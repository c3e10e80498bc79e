// The panel that says what the experiment comes to.
import ./warnings { Warnings }

pub view Report() {
  <aside class="report" aria-label="Results"><Warnings/></aside>
}
