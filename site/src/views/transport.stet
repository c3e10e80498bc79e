// The buttons that play the experiment and step through it.
import icons { Icon }
import ../state/document
import ../state/playhead
import ../state/typing
import ./parts { IconButton, PlayheadButton }
import ./tracks { Legend }

pub view Transport() {
  live is_at_start = playhead.tick == 0
  live is_at_end = playhead.tick == document.run.end

  <div class="transport">
    <button
      class="primary play"
      disabled={document.run.end == 0}
      on.click={playhead.toggle_playing()}
    >
      if playhead.is_playing {
        <Icon name={icons.pause}/>"Pause"
      } else {
        <Icon name={icons.play}/>"Play"
      }
    </button>
    <div class="jumps">
      <IconButton
        label="Go to the start"
        icon={icons.skip_back}
        disabled={@is_at_start}
        on.click={playhead.go_to(0)}
      />
      <StepButton label="Step back" by={-1} disabled={@is_at_start}/>
      <StepButton label="Step forward" by={1} disabled={@is_at_end}/>
      <IconButton
        label="Go to the end"
        icon={icons.skip_forward}
        disabled={@is_at_end}
        on.click={playhead.go_to(document.run.end)}
      />
    </div>
    <span class="clock">"Step {playhead.tick} of {document.run.end}"</span>
    <input
      type="range"
      aria-label="Step"
      min="0"
      max={document.run.end}
      value={playhead.tick}
      on.pointerdown={await typing.take_text()}
      on.input={playhead.go_to(value)}
      on.keydown={if event.key.starts_with("Arrow") { event.stop_propagation() }}
    />
    <Legend/>
  </div>
}

view StepButton(label: Str, by: Int, disabled: Bool) {
  <PlayheadButton
    type="button"
    class="ghost icon"
    aria-label={label}
    data-tip={label}
    disabled={disabled}
    on.click={playhead.step(by)}
  >
    <Icon name={if by < 0 { icons.chevron_left } else { icons.chevron_right }}/>
  </PlayheadButton>
}
