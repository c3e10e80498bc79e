// How the page works, and its keys.
import widgets/dialog
import widgets/shortcuts
import ../state/keys

pub view Help(on.close) {
  <dialog.Dialog class="help" aria-label="How it works" on.close={on.close()}>
    <header>
      <h2>"How it works"</h2>
      <button on.click={on.close()}>"Close"</button>
    </header>
    <div class="halves">
      <div>
        <Topic title="Moving">
          "A droplet follows the energized square, one square each step. Select one and click where it should go, or drag it along a route of your own. To change a route, scrub back and draw again. If a merge or a split comes later, the droplet finds its way back to it, round any partner that's holding for it."
        </Topic>
        <Topic title="When it sets off">
          "A move, wait or split given to an idle droplet follows straight on from its last action, even if the playhead is later. The line under the plate names the step that it will set off from. To make it leave later, press Wait once for each step, and then send it."
        </Topic>
        <Topic title="Merging and splitting">
          "Drop one droplet on another, and it lines up with a square between them. Both then step onto that square, and whichever is early holds for the other. A split is the reverse, in any fraction that you like."
        </Topic>
        <Topic title="Near misses">
          "Droplets that are on neighboring squares, even at a corner, would run together. So could one that steps next to a square which another is just leaving. Inserted waits keep them apart where timing alone can do it."
        </Topic>
        <Topic title="Residue">
          "A droplet soils each square that it has been on. A droplet that steps there later is warned, unless it's exactly the same liquid, or its own trail: what it has left since it was dispensed or last split. A merged droplet has both partners' trails as its own. Mixtures are shown as planned, and leave out what any accident would do."
        </Topic>
      </div>
      <shortcuts.Sheet commands={keys.all}/>
    </div>
  </dialog.Dialog>
}

view Topic(title: Str, children: view()) {
  <h3>{title}</h3>
  <p>children()</p>
}
