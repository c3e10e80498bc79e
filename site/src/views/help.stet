// How the page works, and its keys.
import widgets/dialog
import widgets/shortcuts
import ../state/keys

pub view Help(on.close) {
  <dialog.Dialog class="help" aria-label="How it works" on.close={on.close()}>
    <header>
      <h2>"How it works"</h2>
      <button on.click={on.close()}>"Close"</button>
    </header>
    <div class="halves">
      <div>
        <Topic title="Moving">
          "A droplet follows the energized square, one square each step. Select one and click where it should go, or drag it along a route of your own. To change a route, scrub back and draw again. If a merge, a split or a drain comes later, the droplet finds its way back to it, round any partner that's holding for it, or half that it has just split off."
        </Topic>
        <Topic title="When it sets off">
          "A move, wait or split given to an idle droplet follows straight on from its last action, even if the playhead is later. The line under the plate names the step that it will set off from. To make it leave later, press Wait once for each step, and then send it."
        </Topic>
        <Topic title="Coming on later">
          "Set the step beside the volume before you dispense, or change it in the droplet's panel. After step 0, a droplet can only come on at an edge square, and that counts as stepping onto it. Inserted waits may hold it back, but never bring it on early."
        </Topic>
        <Topic title="Draining">
          "Drain sends a droplet from the end of its track to the edge, and at the next step it's gone. That counts as leaving its square. Mixtures lists what it took with it. Delete the step to keep the droplet."
        </Topic>
        <Topic title="Merging and splitting">
          "Drop one droplet on another, and it lines up with a square between them. Both then step onto that square, and whichever is early holds for the other. A split is the reverse, in any fraction that you like."
        </Topic>
        <Topic title="Near misses">
          "Droplets that are on neighboring squares, even at a corner, would run together. So could one that steps next to a square which another is just leaving. Inserted waits keep them apart where timing alone can do it."
        </Topic>
        <Topic title="Residue">
          "A droplet soils each square that it has been on. A droplet that steps there later is warned, unless it's exactly the same liquid, or its own trail: what it has left since it was dispensed or last split. A merged droplet has both partners' trails as its own. Mixtures are shown as planned, and leave out what any accident would do."
        </Topic>
        <Topic title="Dismissing a warning">
          "Dismiss moves a harmless warning to the Dismissed section under the list, and draws its marks faintly. It stays there, even if it moves to another step, until it's cured or you press Restore. If it spreads or moves to a place that it didn't have, it's listed again."
        </Topic>
        <Topic title="Washing">
          "A droplet of Wash clears all residue from the square that it's on, and leaves none. It moves, waits, drains and has near misses like any other, but never merges or splits. Where it saves a droplet from residue, inserted waits keep it that way. Its track has a sparkle by its name."
        </Topic>
      </div>
      <shortcuts.Sheet commands={keys.all}/>
    </div>
  </dialog.Dialog>
}

view Topic(title: Str, children: view()) {
  <h3>{title}</h3>
  <p>children()</p>
}
