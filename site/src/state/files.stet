// Starting, opening and downloading experiments.
import browser
import json
import widgets/toasts
import ../rules/examples { Example }
import ../rules/plan { Plan }
import ./document
import ./editor
import ./playhead
import ./selection

// A browser keeps about 5 million characters of a plan and its notes, at up to three bytes each.
const max_file_size = 20_000_000

pub type Answer = download_and_replace | replace | cancel

data Replacement { plan: Plan, is_from_file: Bool }

// What will be opened if the student agrees.
var offered: Replacement? = none

// These are in files, so replacing them loses nothing.
var last_downloaded: Plan? = none
var last_opened: Plan? = none

pub live is_asking = @offered is not none

// Asks first, unless there's nothing to lose.
pub fn open(plan: Plan, is_from_file: Bool = false) {
  @offered = Replacement { plan, is_from_file }
  if has_nothing_to_lose(document.plan) { answer(:replace) }
}

fn has_nothing_to_lose(plan: Plan) -> Bool {
  unswitched = Plan { ..plan, inserts_waits: false }
  (plan.steps.is_empty() and plan.notes.is_blank())
    or Example.all.any(example => example.plan() == unswitched)
    or @last_downloaded == plan
    or @last_opened == plan
}

pub fn answer(choice: Answer) {
  next = @offered.take() else return
  if choice == :cancel { return }

  if choice == :download_and_replace { download_plan() }
  if next.is_from_file { @last_opened = next.plan }
  replace_with(next.plan)
}

fn replace_with(plan: Plan) {
  is_replacing = plan != document.plan
  document.replace_plan(plan) catch _ { panic("a plan is checked before it's opened") }
  playhead.rewind()
  selection.select(none)
  editor.put_down_tool()
  if is_replacing {
    toasts.show("Opened “{plan.title}”. Undo brings back what you had.", duration: 3s)
  }
}

pub action open_file(file: File) {
  queue if running

  text = if Files.size(file) <= max_file_size { await Files.read_text(file) } else { none }
  if text is some(contents) and document.read_plan(contents) is some(plan) {
    open(plan, is_from_file: true)
  } else {
    toasts.show("That file isn't an experiment that this page can run.", kind: :error)
  }
}

pub fn download_plan() {
  download(json.pretty(json.encode(document.plan)), ".json")
  @last_downloaded = document.plan
}

pub fn download(contents: Str, ending: Str) {
  Files.download(File([contents], "{document.plan.title}{ending}"))
}
