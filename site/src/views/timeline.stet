// The tracks, with a ruler above them and their names beside them. Dragging anywhere scrubs.
import icons { Icon }
import page
import ../picture/lanes { Lane }
import ../picture/layout { wanted_height }
import ../rules/droplet { name_of }
import ../state/document
import ../state/playhead
import ../state/selection
import ../state/typing
import ./parts { Swatch }
import ./tracks { Tracks, lane_height, middle_of, tick_width }

const ruler_height = 22.0

live all_lanes = lanes.lanes(document.run)
live full_width = F64(document.run.end + 1) * tick_width

var is_scrubbing = false

pub view Timeline() {
  task keep_in_view {
    restart on playhead.tick, selection.droplet

    await next_draw()
    reveal_playhead()
  }

  <div id="timeline" class="timeline" style.--plate-height="{wanted_height(document.plan.plate)}px">
    if @all_lanes.is_empty() {
      <p class="muted">"Each droplet that you dispense gets a track here."</p>
    } else {
      <div class="corner"></div>
      <Ruler/>
      <div class="names">
        for lane in @all_lanes { <LaneName lane={lane}/> }
      </div>
      <svg
        class="lanes"
        width={@full_width}
        height={F64(@all_lanes.size) * lane_height}
        role="img"
        aria-label="Tracks"
        on.pointerdown={
          await typing.take_text_and_focus()
          select_lane(event)
          start_scrubbing(event)
        }
        on.pointermove={scrub(event)}
        on.pointerup={@is_scrubbing = false}
        on.pointercancel={@is_scrubbing = false}
      >
        <Tracks all_lanes={@all_lanes}/>
      </svg>
    }
  </div>
}

view Ruler() {
  <div class="ruler">
    <svg
      width={@full_width}
      height={ruler_height}
      role="img"
      aria-label="Ruler"
      on.pointerdown={
        await typing.take_text()
        start_scrubbing(event)
      }
      on.pointermove={scrub(event)}
      on.pointerup={@is_scrubbing = false}
      on.pointercancel={@is_scrubbing = false}
    >
      <rect x={middle_of(playhead.time) - 15.0} y="3" width="30" height="17" rx="5"/>
      for tick in 0..=document.run.end {
        <text x={middle_of(F64(tick))} y="12" class.now={tick == playhead.nearest_tick}>
          "{tick}"
        </text>
      }
    </svg>
  </div>
}

view LaneName(lane: Lane) {
  <button
    class="plain"
    aria-label="Select {name_of(lane.droplet)}"
    aria-pressed={selection.droplet == lane.droplet}
    style.height="{lane_height}px"
    on.click={select_at_end(lane)}
  >
    <Swatch color={lane.cells[0].color}/>
    {name_of(lane.droplet)}
    if lane.is_wash { <Icon class="wash" name={icons.sparkles}/> }
  </button>
}

// The end of a track is where a student usually wants to go on from.
fn select_at_end(lane: Lane) {
  selection.select(lane.droplet)
  playhead.go_to(lane.cells[lane.cells.size - 1].tick)
}

fn select_lane(event: PointerEvent) {
  selection.select(
    @all_lanes[(event.y / lane_height).to_int_clamped(0, @all_lanes.size - 1)].droplet
  )
}

fn start_scrubbing(event: PointerEvent) {
  @is_scrubbing = event.button == 0
  scrub(event)
}

fn scrub(event: PointerEvent) {
  if @is_scrubbing {
    playhead.go_to((event.x / tick_width).to_int_clamped(0, document.run.end))
  }
}

// Scrolls only the timeline. `scroll_into_view` would move a phone's whole page away from the
// plate.
fn reveal_playhead() {
  if @is_scrubbing { return }
  (some(frame), some(corner), some(tracks)) = (
    page.rect("#timeline"),
    page.rect("#timeline .corner"),
    page.rect("#timeline .lanes"),
  ) else return

  x = middle_of(F64(playhead.tick))
  left = nearest_showing(
    corner.x + corner.width - tracks.x,
    frame.width - corner.width,
    x,
    room: 2.0 * tick_width,
  )
  var top = corner.y + corner.height - tracks.y
  if @all_lanes.find_where(lane => lane.droplet == selection.droplet) is some(row) {
    top = nearest_showing(
      top,
      frame.height - corner.height,
      (F64(row) + 0.5) * lane_height,
      room: lane_height,
    )
  }

  Window.scroll("timeline", left.round().to_int() else 0, top.round().to_int() else 0)
}

// The offset nearest to this one at which `point` is in sight, with some room on each side.
fn nearest_showing(offset: F64, size: F64, point: F64, room: F64) -> F64 {
  min(max(offset, point + room - size), point - room)
}
