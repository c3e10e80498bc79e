// What the buttons and the keys do to the selected droplet, at the playhead.
import ../rules/compose
import ../rules/droplet { Droplet }
import ../rules/edits { Edit, Refusal }
import ../rules/grid { Direction }
import ../rules/ledger { Share }
import ../rules/revise
import ./document
import ./editor
import ./playhead
import ./selection

pub var typed_share = "1/2"

// What the next split gives to the new droplet. There's no splitting while it's none.
pub live share = Share.parse(@typed_share)

pub fn type_share(typed: Str) { @typed_share = typed }

fn edit_selected(make_edit: fn(Droplet) -> Edit fails Refusal) -> ignorable Bool {
  droplet = selection.droplet else return false
  editor.put_down_tool()
  editor.apply(() => make_edit(droplet))
}

pub fn move(direction: Direction) {
  edit_selected(droplet => compose.travel(document.run, droplet, playhead.tick, [direction]))
}

pub fn wait() {
  edit_selected(droplet => compose.wait(document.run, droplet, playhead.tick))
}

pub fn split(toward: Direction) {
  given = @share else return
  edit_selected(droplet => compose.split(document.run, droplet, playhead.tick, toward, given))
}

pub fn merge_into(keeper: Droplet) {
  if edit_selected(joiner => compose.merge(document.run, keeper, joiner)) {
    selection.select(keeper)
  }
}

pub fn drain() {
  edit_selected(droplet => compose.drain(document.run, droplet))
}

pub fn remove_step() {
  edit_selected(droplet => revise.remove_step(document.run, droplet, playhead.tick))
}

pub fn end_track() {
  edit_selected(droplet => revise.end_track(document.run, droplet, playhead.tick))
}

pub fn remove_droplet() {
  edit_selected(droplet => revise.remove_droplet(document.run, droplet))
}
