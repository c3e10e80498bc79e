// The plate, drawn in layers from the electrodes up to the droplets.
import ../picture/color { tint }
import ../picture/layout { Point, center, margin, middle_of, pitch }
import ../picture/scene
import ../rules/droplet { name_of }
import ../rules/electrodes { energized }
import ../rules/grid { Square, column_letter }
import ../state/document
import ../state/playhead
import ../state/pointer
import ../state/selection
import ../state/typing
import ./routes { Hazards, Preview, Routes }

live figures = scene.figures(document.run, playhead.time)

pub view Plate() {
  live plate = document.plan.plate

  <svg
    class="plate"
    viewBox="0 0 {layout.width(@plate)} {layout.height(@plate)}"
    font-size={layout.type_size(@plate)}
    role="img"
    aria-label="The plate"
    class.grabbable={pointer.hovered_droplet is not none or pointer.is_dragging}
    on.pointerdown={
      await typing.take_text_and_focus()
      if event.button == 0 { pointer.begin(event.id, square_under(event)) }
    }
    on.pointermove={pointer.move(event.id, square_under(event))}
    on.pointerup={pointer.release(event.id)}
    on.pointercancel={pointer.abandon()}
    on.contextmenu={pointer.abandon()}
    on.pointerleave={pointer.hover(none)}
  >
    <Effects/>
    <rect class="board" width={layout.width(@plate)} height={layout.height(@plate)} rx="14"/>
    for column in 0..@plate.columns {
      <text class="axis" x={middle_of(column)} y={margin / 2.0 + 1.0}>
        "{column_letter(column)}"
      </text>
    }
    for row in 0..@plate.rows {
      <text class="axis" x={margin / 2.0 + 1.0} y={middle_of(row)}>"{row + 1}"</text>
    }
    <Electrodes/>
    <Residue/>
    <Routes/>
    <Hazards/>
    <Preview/>
    <Alarms/>
    <Droplets/>
  </svg>
}

fn square_under(event: PointerEvent) -> Square? {
  layout.square_at(
    document.plan.plate,
    Point { x: event.x, y: event.y },
    Point { x: event.width, y: event.height },
  )
}

view Effects() {
  <defs>
    // A blur, and then a sharp cut in opacity, make circles that are close melt together.
    <filter
      id="liquid"
      filterUnits="userSpaceOnUse"
      x="0"
      y="0"
      width="100%"
      height="100%"
      color-interpolation-filters="sRGB"
    >
      <feGaussianBlur stdDeviation="4"/>
      <feColorMatrix values="1 0 0 0 0  0 1 0 0 0  0 0 1 0 0  0 0 0 20 -8"/>
    </filter>
    <radialGradient id="gloss" cx="0.36" cy="0.28" r="0.62">
      <stop offset="0" stop-color="white" stop-opacity="0.7"/>
      <stop offset="0.4" stop-color="white" stop-opacity="0.14"/>
      <stop offset="1" stop-color="white" stop-opacity="0"/>
    </radialGradient>
  </defs>
}

view Electrodes() {
  live lit = energized(document.run.stays, playhead.tick)

  for square in document.plan.plate.squares() key square {
    <Tile square={square} class="electrode" class.on={@lit.has(square)}/>
  }
}

view Tile(square: Square, ...rect) {
  at = center(square)
  <rect
    x={at.x - pitch / 2.0 + 1.5}
    y={at.y - pitch / 2.0 + 1.5}
    width={pitch - 3.0}
    height={pitch - 3.0}
    rx="5"
    data-square={square.name()}
    ...
  />
}

view Residue() {
  <g class="residue">
    for stay in scene.smears(document.run, playhead.nearest_tick)
        key (stay.stop.began_by, stay.stop.droplet) {
      at = center(stay.stop.square)
      <circle
        cx={at.x}
        cy={at.y}
        r="9"
        fill="{tint(stay.stop.mixture).css()}"
        data-square={stay.stop.square.name()}
      />
    }
  </g>
}

view Droplets() {
  <g class="liquid" filter="url(#liquid)">
    for figure in @figures {
      for at, blob in figure.tails + figure.bodies key at {
        <circle cx={blob.at.x} cy={blob.at.y} r={blob.radius} fill="{blob.color.css()}"/>
      }
    }
  </g>
  for figure in @figures {
    body = figure.bodies[0]
    <g
      class="droplet"
      data-droplet={name_of(figure.droplet)}
      transform="translate({body.at.x} {body.at.y})"
    >
      <circle r={body.radius} fill="url(#gloss)"/>
      if selection.droplet == figure.droplet { <circle class="halo" r={body.radius + 3.0}/> }
      <text stroke="{body.color.css()}">{name_of(figure.droplet)}</text>
    </g>
  }
}

// Rings around the droplets that a warning is about, for as long as it lasts. A dismissed warning
// only shows on a droplet that has no other.
view Alarms() {
  live listed = document.listed_warnings.filter(warning => warning.covers(playhead.tick))
  live dismissed = document.dismissed_warnings.filter(warning => warning.covers(playhead.tick))

  for figure in @figures {
    is_faint = not @listed.any(warning => warning.concerns(figure.droplet))
    own = (if is_faint { @dismissed } else { @listed }).filter(it => it.concerns(figure.droplet))
    body = figure.bodies[0]
    if not own.is_empty() {
      <circle
        class="alarm"
        class.faint={is_faint}
        class.soiled={not own.any(warning => warning.is_near_miss())}
        data-droplet={name_of(figure.droplet)}
        cx={body.at.x}
        cy={body.at.y}
        r={body.radius + 7.0}
      />
    }
  }
}
