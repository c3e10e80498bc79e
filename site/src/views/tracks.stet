// What's drawn inside the timeline.
import ../picture/lanes { Cell, Lane, Link, Mark }
import ../rules/droplet { Droplet, name_of }
import ../rules/warning { Warning }
import ../state/document
import ../state/playhead
import ../state/selection

pub const tick_width = 52.0
pub const lane_height = 26.0

pub fn middle_of(time: F64) -> F64 { (time + 0.5) * tick_width }

fn lane_middle(row: Int) -> F64 { (F64(row) + 0.5) * lane_height }

pub view Tracks(all_lanes: [Lane]) {
  live links = lanes.links(document.run)

  for row, lane in all_lanes {
    <rect
      class="stripe"
      class.odd={row % 2 == 0}
      class.selected={selection.droplet == lane.droplet}
      y={F64(row) * lane_height}
      width="100%"
      height={lane_height}
    />
  }
  <rect class="playhead" x={playhead.time * tick_width} width={tick_width} height="100%"/>
  for at, link in @links key at { <LinkCurve link={link}/> }
  for row, lane in all_lanes {
    <g
      class="lane"
      data-droplet={name_of(lane.droplet)}
      transform="translate(0 {lane_middle(row)})"
    >
      <Thread lane={lane}/>
      for cell in lane.cells { <CellMark cell={cell}/> }
      <g class="faint"><Flags droplet={lane.droplet} warnings={document.dismissed_warnings}/></g>
      <Flags droplet={lane.droplet} warnings={document.listed_warnings}/>
    </g>
  }
}

// The three ways in which a droplet can be standing still.
pub view Legend() {
  <ul class="legend">
    for (mark, meaning) in [
      (Mark.wait, "Your wait"),
      (:inserted_wait, "Inserted wait"),
      (:hold, "Holds for a merge"),
    ]
        key meaning {
      <li>
        <svg viewBox="-18 -10 36 20" aria-hidden="true"><Pill mark={mark}/></svg>
        {meaning}
      </li>
    }
  </ul>
}

// The line that a lane's cells sit on. It runs on to the end if the droplet is still there.
view Thread(lane: Lane) {
  last = lane.cells[lane.cells.size - 1]
  end = if lane.is_resting { F64(document.run.end) + 0.4 } else { F64(last.tick) }

  <line
    class="thread"
    x1={middle_of(F64(lane.cells[0].tick))}
    x2={middle_of(end)}
    stroke="{last.color.css()}"
  />
}

view LinkCurve(link: Link) {
  (start, end) = (middle_of(F64(link.tick - 1)), middle_of(F64(link.tick)))
  (from, to) = (lane_middle(link.from_lane), lane_middle(link.to_lane))

  <path
    class="transfer"
    d="M {start} {from} C {end} {from} {start} {to} {end} {to}"
    stroke="{link.color.css()}"
  />
}

view CellMark(cell: Cell) {
  <Pill
    mark={cell.mark}
    data-tick={cell.tick}
    transform="translate({middle_of(F64(cell.tick))} 0)"
    style.color="{cell.color.css()}"
  />
}

view Pill(mark: Mark, ...g) {
  <g class="cell" data-mark={mark_name(mark)} ...>
    <rect x="-17" y="-9" width="34" height="18" rx="9"/>
    <path d={glyph(mark)}/>
  </g>
}

view Flags(droplet: Droplet, warnings: [Warning]) {
  for at, warning in warnings.filter(it => it.concerns(droplet)) key at {
    <Flag warning={warning}/>
  }
}

view Flag(warning: Warning) {
  <rect
    class="flag"
    class.soiled={not warning.is_near_miss()}
    x={F64(warning.from) * tick_width + 3.0}
    y="-12"
    width={F64(warning.to - warning.from + 1) * tick_width - 6.0}
    height="24"
    rx="12"
  />
}

table mark_name(mark: Mark) -> Str {
  :dispense        => "dispense"
  :move(direction) => direction.name
  :wait            => "wait"
  :inserted_wait   => "inserted"
  :hold            => "hold"
  :merge           => "merge"
  :split           => "split"
  :drain           => "drain"
}

table glyph(mark: Mark) -> Str {
  :dispense               => "M0 -5 C2 -2 4 0 4 1.5 A4 3.6 0 0 1 -4 1.5 C-4 0 -2 -2 0 -5 Z"
  :move(:up)              => "M0 4 V-4 M-3.5 -0.5 L0 -4 L3.5 -0.5"
  :move(:down)            => "M0 -4 V4 M-3.5 0.5 L0 4 L3.5 0.5"
  :move(:left)            => "M4 0 H-4 M-0.5 -3.5 L-4 0 L-0.5 3.5"
  :move(:right)           => "M-4 0 H4 M0.5 -3.5 L4 0 L0.5 3.5"
  :wait or :inserted_wait => "M-2 -3.5 V3.5 M2 -3.5 V3.5"
  :hold                   => "M-5 0 h0.1 M0 0 h0.1 M5 0 h0.1"
  :merge                  => "M-7 -4 L0 0 L-7 4 M0 0 H7"
  :split                  => "M7 -4 L0 0 L7 4 M0 0 H-7"
  :drain                  => "M0 -5 V1 M-3 -2 L0 1 L3 -2 M-6 1.5 V5 H6 V1.5"
}
