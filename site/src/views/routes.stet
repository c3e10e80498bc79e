// What lies ahead on the plate: the routes, their hazards, and the route that the pointer would
// make.
import ../picture/color { color_of, tint }
import ../picture/layout { center, line_through }
import ../rules/grid { Square }
import ../rules/intent { Intent }
import ../rules/route { follow }
import ../rules/track { resting_place, start_of, stay_at }
import ../rules/warning { Warning }
import ../state/document
import ../state/playhead
import ../state/pointer
import ../state/selection

pub view Routes() {
  for at, stay in document.run.stays key at {
    if stay.arrives <= playhead.nearest_tick { continue }
    for position in stay.stop.sources {
      source = document.run.stays[position].stop
      <polyline
        class="route"
        class.selected={selection.droplet == source.droplet}
        points={line_through([source.square, stay.stop.square])}
        stroke="{tint(source.mixture).css()}"
      />
    }
  }
}

// The dismissed ones fade as a group, so that several on one square don't add up.
pub view Hazards() {
  <g class="faint"><Signs warnings={document.dismissed_warnings}/></g>
  <Signs warnings={document.listed_warnings}/>
}

// A sign on each square where a warning is still to come.
view Signs(warnings: [Warning]) {
  for position, warning in warnings key position {
    if warning.from <= playhead.nearest_tick { continue }
    at = center(warning.square)
    <g
      class="hazard"
      class.soiled={not warning.is_near_miss()}
      data-square={warning.square.name()}
      transform="translate({at.x} {at.y})"
    >
      <path class="sign" d="M0 -8 L8.5 7 H-8.5 Z"/>
      <path class="bang" d="M0 -3 V1.5 M0 4.8 v0.1"/>
    </g>
  }
}

pub view Preview() {
  live squares = if pointer.intent is some(intent) {
    previewed(intent) else []
  } else {
    List<Square>()
  }

  if @squares.size > 1 {
    <polyline class="preview" points={line_through(@squares)}/>
  }
  if pointer.intent is some(intent) and pointer.hovered is some(square) {
    at = center(square)
    if intent is :dispense(dose) {
      <circle class="ghost-drop" cx={at.x} cy={at.y} r="16" fill="{color_of(dose.reagent).css()}"/>
    } else if not @squares.is_empty() {
      <circle
        class="target"
        cx={at.x}
        cy={at.y}
        r={if intent is :merge(..) { 27.0 } else { 13.0 }}
      />
    }
  }
}

// The squares that the moving droplet would visit from here on.
fn previewed(intent: Intent) -> List<Square>? {
  run = document.run
  from = match intent {
    :dispense(_) => return none
    :relocate(droplet, _) => try start_of(run, droplet)
    :go_to(droplet, _) | :follow(droplet, _) => try stay_at(run, droplet, playhead.tick)
    :merge(_, joiner) => try resting_place(run, joiner)
  }

  stops = follow(run.plan.plate, intent.to_edit(run, playhead.tick).steps) catch _ { return none }
  ahead =
    stops.filter(stop => stop.droplet == from.stop.droplet and stop.began_by >= from.stop.began_by)
  meeting = stops.filter(stop => stop.sources.size == 2 and stop.began_by == ahead.last()?.ended_by)
  (ahead + meeting).map(stop => stop.square)
}
