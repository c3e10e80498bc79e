// Starting, opening and downloading experiments.
import browser
import json
import widgets/toasts
import ../rules/plan { Plan }
import ./document
import ./editor
import ./playhead
import ./selection

// A browser keeps about 5 million characters of a plan and its notes, at up to three bytes each.
const max_file_size = 20_000_000

pub fn open(plan: Plan) {
  is_replacing = plan != document.plan
  document.replace_plan(plan) catch _ { panic("a plan is checked before it's opened") }
  playhead.rewind()
  selection.select(none)
  editor.put_down_tool()
  if is_replacing {
    toasts.show("Opened “{plan.title}”. Undo brings back what you had.", duration: 3s)
  }
}

pub action open_file(file: File) {
  queue if running

  text = if Files.size(file) <= max_file_size { await Files.read_text(file) } else { none }
  if text is some(contents) and document.read_plan(contents) is some(plan) {
    open(plan)
  } else {
    toasts.show("That file isn't an experiment that this page can run.", kind: :error)
  }
}

pub fn download_plan() { download(json.pretty(json.encode(document.plan)), ".json") }

pub fn download(contents: Str, ending: Str) {
  Files.download(File([contents], "{document.plan.title}{ending}"))
}
