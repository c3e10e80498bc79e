// The droplet that edits apply to.
import ../rules/droplet { Droplet }
import ../rules/track { droplets }
import ./document

var chosen: Droplet? = none

// An edit or an Undo can take the chosen droplet away.
pub live droplet: Droplet? = if @chosen is some(it) and droplets(document.run).has(it) {
  it
} else {
  none
}

pub fn select(droplet: Droplet?) { @chosen = droplet }
