// The bar along the top, with the experiment's title and what can be done to it as a whole.
import icons { Icon }
import uploads
import widgets/menus
import ../rules/examples { Example }
import ../rules/plan { Plan }
import ../state/document
import ../state/files
import ../state/keys
import ./parts { IconButton }
import ./replace { ReplaceQuestion }
import ./setup { Setup }

pub view Header() {
  var shows_setup = false

  <header class="header">
    <h1><Icon name={icons.droplets}/>"Droplet Dance"</h1>
    <TitleField/>
    <div class="buttons">
      <IconButton
        label="Undo"
        icon={icons.undo_2}
        disabled={not document.can_undo}
        on.click={document.undo_change()}
      />
      <IconButton
        label="Redo"
        icon={icons.redo_2}
        disabled={not document.can_redo}
        on.click={document.redo_change()}
      />
      <menus.Menu class="ghost">
        view label() { "Examples"<Icon name={icons.chevron_down}/> }
        for example in Example.all {
          <menus.MenuItem on.click={files.open(example.plan())}>{example.title}</menus.MenuItem>
        }
      </menus.Menu>
      <button class="ghost" on.click={files.open(Plan { steps: [] })}>"New"</button>
      <uploads.FileButton
        class="ghost"
        accept=".json"
        multiple={false}
        on.files={for file in value { files.open_file(file) }}
      >
        "Open"
      </uploads.FileButton>
      <button class="ghost" on.click={files.download_plan()}>"Download"</button>
      <IconButton
        label="Plate and reagents"
        icon={icons.settings_2}
        on.click={@shows_setup = true}
      />
      <IconButton
        label="Help"
        icon={icons.circle_question_mark}
        on.click={keys.set_shows_help(true)}
      />
    </div>
  </header>
  if @shows_setup { <Setup on.close={@shows_setup = false}/> }
  if files.is_asking { <ReplaceQuestion/> }
}

view TitleField() {
  // The saved title is trimmed and never blank, which would get in the way of typing one.
  var typed: Text? = none

  fn finish() {
    @typed = none
    document.finish_typing()
  }

  <input
    class="title"
    aria-label="Title"
    maxlength="80"
    value={@typed else document.plan.title}
    on.input={
      @typed = value
      document.type_title(value)
    }
    on.change={finish()}
    on.blur={finish()}
  />
}
