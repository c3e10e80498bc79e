// Hovering, clicking and dragging on the plate.
import ../rules/droplet { Droplet }
import ../rules/grid { Square }
import ../rules/intent { Intent, Stroke }
import ../rules/plan { Dose }
import ../rules/track { stay_at }
import ./document
import ./editor
import ./playhead
import ./selection

// A press that began on a droplet has a stroke. `pointer` tells a second finger from the first.
data Press { pointer: Int, stroke: Stroke? }

var press: Press? = none
var last_hovered: Square? = none

// The plate can shrink under the pointer.
pub live hovered: Square? = if @last_hovered is some(it) and document.plan.plate.has(it) {
  it
} else {
  none
}

pub live hovered_droplet = if @hovered is some(square) { droplet_on(square) } else { none }
pub live is_dragging = @press?.stroke is not none
pub live intent = current_intent()

fn droplet_on(square: Square) -> Droplet? {
  document.run.stays.last_where(
    stay => stay.covers(playhead.tick) and stay.stop.square == square
  )?.stop.droplet
}

fn current_intent() -> Intent? {
  if playhead.is_playing { return none }
  if @press?.stroke is some(stroke) { return dragging(try selection.droplet, stroke) }

  square = try @hovered
  match editor.tool {
    :dispense(reagent) =>
      :dispense(Dose { square, reagent, volume: editor.volume, due: editor.due })
    :relocate(droplet) => :relocate(droplet, square)
    :route => if @hovered_droplet is none { :go_to(try selection.droplet, square) } else { none }
  }
}

fn dragging(droplet: Droplet, stroke: Stroke) -> Intent? {
  // A key, such as Undo, can take the droplet from under a drag.
  is_in_place = stay_at(document.run, droplet, playhead.tick)?.stop.square == stroke.start
  if not is_in_place or stroke.moves.is_empty() { return none }

  keeper = droplet_on(stroke.end) else droplet
  if keeper == droplet { :follow(droplet, stroke.moves) } else { :merge(keeper, droplet) }
}

pub fn begin(pointer: Int, square: Square?) {
  if @press is not none { return }

  was_playing = playhead.is_playing
  playhead.pause()
  start = square else return cancel()
  @last_hovered = start
  if editor.tool == :route and droplet_on(start) is some(droplet) {
    selection.select(droplet)
    @press = Press { pointer, stroke: Stroke(start) }
  } else if not was_playing {
    // Nothing is previewed during playback, so a press then only pauses it.
    @press = Press { pointer, stroke: none }
  }
}

pub fn move(pointer: Int, square: Square?) {
  if @press is some(held) and held.pointer != pointer { return }

  @last_hovered = square
  if square is some(goal) and edit @press is some(held) and edit held.stroke is some(stroke) {
    stroke.extend_to(goal)
  }
}

pub fn release(pointer: Int) {
  if @press?.pointer != pointer { return }

  carry_out()
  (@press, @last_hovered) = (none, none)
}

pub fn carry_out() {
  chosen = @intent else return
  if not editor.apply(() => chosen.to_edit(document.run, playhead.tick)) { return }

  editor.put_down_tool()
  match chosen {
    :dispense(_) => selection.select(document.plan.steps.last()?.droplet)
    :merge(keeper, _) => selection.select(keeper)
    else => {}
  }
}

pub fn hover(square: Square?) { @last_hovered = square }

pub fn abandon() { (@press, @last_hovered) = (none, none) }

// Backs out of one thing: a press, or else a tool, or else the selection.
pub fn cancel() {
  if @press is not none {
    abandon()
  } else if editor.tool != :route {
    editor.put_down_tool()
  } else {
    selection.select(none)
  }
}
