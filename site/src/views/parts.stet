// Small pieces that several views use.
import icons { Icon }
import ../picture/color { Color }

pub view IconButton(label: Str, icon: icons.Drawing, ...button) {
  <button type="button" class="ghost icon" aria-label={label} data-tip={label} ...>
    <Icon name={icon}/>
  </button>
}

pub view Swatch(color: Color) {
  (red, green, blue) = color.rounded()

  <span class="swatch" style.background-color="rgb({red} {green} {blue})"></span>
}
