// The selected droplet, and the steps that can be added to its track or taken from it.
import icons { Icon }
import widgets/menus
import ../picture/color { tint }
import ../rules/droplet { Droplet, name_of }
import ../rules/grid { Direction }
import ../rules/track { resting_place, resting_places, stay_at }
import ../state/commands
import ../state/document
import ../state/playhead
import ../state/typing
import ./adjust { Adjustments }
import ./parts { IconButton, PlayheadButton, Swatch }
import ./recipe { Microliters, Recipe }

pub view Inspector(droplet: Droplet) {
  live stay = stay_at(document.run, droplet, playhead.tick)
  live is_absent = @stay is none

  <section class="inspector" aria-label="Selected droplet">
    <header>
      if @stay is some(here) { <Swatch color={tint(here.stop.mixture)}/> }
      <h2>{name_of(droplet)}</h2>
      <span class="muted whereabouts">
        if @stay is some(here) {
          <Microliters text={here.stop.mixture.volume.text()}/>" on {here.stop.square.name()}"
        } else {
          "isn't on the plate now"
        }
      </span>
      <IconButton
        label="Remove {name_of(droplet)}"
        icon={icons.trash_2}
        on.click={commands.remove_droplet()}
      />
    </header>
    <div class="trio">
      <PlayheadButton class="small" disabled={@is_absent} on.click={commands.wait()}>
        <Icon name={icons.pause}/>"Wait"
      </PlayheadButton>
      <MergeMenu joiner={droplet}/>
      <button
        class="small"
        disabled={resting_place(document.run, droplet) is none}
        on.click={commands.drain()}
      >
        <Icon name={icons.arrow_down_to_line}/>"Drain"
      </button>
    </div>
    <SplitButtons is_absent={@is_absent}/>
    <div class="pair">
      <PlayheadButton
        class="small"
        disabled={track.step_by(document.run, droplet, playhead.tick) is none}
        on.click={commands.remove_step()}
      >
        "Delete step"
      </PlayheadButton>
      <PlayheadButton
        class="small"
        disabled={@stay?.leaves is none}
        on.click={commands.end_track()}
      >
        "End track here"
      </PlayheadButton>
    </div>
  </section>
  <Adjustments droplet={droplet}/>
  if @stay is some(here) {
    <section aria-label="Contents"><Recipe mixture={here.stop.mixture}/></section>
  }
}

view MergeMenu(joiner: Droplet) {
  live keepers = resting_places(document.run)
    .map(stay => stay.stop)
    .filter(stop => stop.droplet != joiner)
    .sorted_by(stop => stop.droplet)

  <menus.Menu
    class="small"
    disabled={@keepers.is_empty() or resting_place(document.run, joiner) is none}
  >
    view label() { <Icon name={icons.merge}/>"Merge into" }
    for keeper in @keepers key keeper.droplet {
      <menus.MenuItem on.click={commands.merge_into(keeper.droplet)}>
        <Swatch color={tint(keeper.mixture)}/>
        {name_of(keeper.droplet)}
      </menus.MenuItem>
    }
  </menus.Menu>
}

view SplitButtons(is_absent: Bool) {
  live is_valid = commands.share is not none

  <div class="split-off">
    <label>
      "Split off"
      <input
        aria-invalid={not @is_valid}
        value={commands.typed_share}
        on.input={commands.type_share(value)}
      />
    </label>
    for direction in [Direction.left, :up, :down, :right] {
      <PlayheadButton
        class="small icon"
        aria-label="Split {direction.name}"
        data-tip="Split, sending the new droplet {direction.name}"
        disabled={is_absent or not @is_valid}
        on.click={commands.split(direction)}
      >
        <Icon name={arrow(direction)}/>
      </PlayheadButton>
    }
  </div>
  if not @is_valid {
    <small class="danger" role="alert">{typing.share_advice}</small>
  }
}

table arrow(direction: Direction) -> icons.Drawing {
  :up    => icons.arrow_up
  :right => icons.arrow_right
  :down  => icons.arrow_down
  :left  => icons.arrow_left
}
