// The buttons that play the experiment and step through it.
import icons { Icon }
import ../state/document
import ../state/focus
import ../state/playhead
import ./parts { IconButton }
import ./tracks { Legend }

pub view Transport() {
  live is_at_start = playhead.tick == 0
  live is_at_end = playhead.tick == document.run.end

  <div class="transport">
    <button
      class="primary play"
      disabled={document.run.end == 0}
      on.click={playhead.toggle_playing()}
    >
      if playhead.is_playing {
        <Icon name={icons.pause}/>"Pause"
      } else {
        <Icon name={icons.play}/>"Play"
      }
    </button>
    <div class="jumps">
      <IconButton
        label="Go to the start"
        icon={icons.skip_back}
        disabled={@is_at_start}
        on.click={playhead.go_to(0)}
      />
      <IconButton
        label="Step back"
        icon={icons.chevron_left}
        disabled={@is_at_start}
        on.pointerdown={playhead.pause()}
        on.click={playhead.step(-1)}
      />
      <IconButton
        label="Step forward"
        icon={icons.chevron_right}
        disabled={@is_at_end}
        on.pointerdown={playhead.pause()}
        on.click={playhead.step(1)}
      />
      <IconButton
        label="Go to the end"
        icon={icons.skip_forward}
        disabled={@is_at_end}
        on.click={playhead.go_to(document.run.end)}
      />
    </div>
    <span class="clock">"Step {playhead.tick} of {document.run.end}"</span>
    <input
      type="range"
      aria-label="Step"
      min="0"
      max={document.run.end}
      value={playhead.tick}
      on.pointerdown={await focus.leave_any_field()}
      on.input={playhead.go_to(value)}
      on.keydown={if event.key.starts_with("Arrow") { event.stop_propagation() }}
    />
    <Legend/>
  </div>
}
