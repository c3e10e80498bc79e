// Small pieces that several views use.
import icons { Icon }
import ../picture/color { Color }
import ../state/playhead

pub view IconButton(label: Str, icon: icons.Drawing, ...button) {
  <button type="button" class="ghost icon" aria-label={label} data-tip={label} ...>
    <Icon name={icon}/>
  </button>
}

// A button that acts at the playhead. It pauses as it goes down, so that playback can't move on
// before it's let go.
pub view PlayheadButton(children: view(), ...button) {
  <button on.pointerdown={playhead.pause()} ...>children()</button>
}

pub view Swatch(color: Color) {
  <span class="swatch" style.background-color="{color.css()}"></span>
}
