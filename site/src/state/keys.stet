// The keyboard. One list feeds both the keys and the help sheet.
import widgets/shortcuts { Command }
import ../picture/lanes { lane_order }
import ../rules/grid { Direction, Square }
import ./commands
import ./document
import ./editor
import ./focus
import ./playhead
import ./pointer
import ./selection
import ./typing

pub type Key =
  | play
  | step(Int)
  | start
  | end
  | next_droplet
  | move(Direction)
  | split(Direction)
  | wait
  | remove_step
  | place
  | cancel
  | undo
  | redo
  | help

pub const all: List<Command<Key>> = [
  Command { id: :play, label: "Play or pause", keys: "p" },
  Command { id: :step(-1), label: "Step back", keys: "," },
  Command { id: :step(1), label: "Step forward", keys: "." },
  Command { id: :start, label: "Go to the start", keys: "home" },
  Command { id: :end, label: "Go to the end", keys: "end" },
  Command { id: :next_droplet, label: "Select the next droplet", keys: "n" },
  Command { id: :move(:left), label: "Move left", keys: "left" },
  Command { id: :move(:right), label: "Move right", keys: "right" },
  Command { id: :move(:up), label: "Move up", keys: "up" },
  Command { id: :move(:down), label: "Move down", keys: "down" },
  Command { id: :split(:left), label: "Split left", keys: "shift+left" },
  Command { id: :split(:right), label: "Split right", keys: "shift+right" },
  Command { id: :split(:up), label: "Split up", keys: "shift+up" },
  Command { id: :split(:down), label: "Split down", keys: "shift+down" },
  Command { id: :wait, label: "Wait", keys: "w" },
  Command { id: :remove_step, label: "Delete the step", keys: "backspace" },
  Command { id: :place, label: "Place what's in hand", keys: "enter" },
  Command { id: :cancel, label: "Cancel or deselect", keys: "escape" },
  Command { id: :undo, label: "Undo", keys: "mod+z" },
  Command { id: :redo, label: "Redo", keys: "mod+shift+z" },
  Command { id: :help, label: "Show this help", keys: "?" },
]

pub var shows_help = false

var listener = shortcuts.Listener()

live is_placing = editor.tool != :route

pub fn set_shows_help(shows: Bool) { @shows_help = shows }

pub fn hear(event: KeyEvent) {
  typing.hear_key(event.key)
  if event.in_text_field or focus.is_in_menu() { return }

  // Someone who tabs to a control means Enter for that, and not for the square that was aimed at.
  if event.key == "Tab" { pointer.hover(none) }

  // Space presses whichever control has the focus, and otherwise plays.
  if event.key == " " and event.target_is_self {
    event.prevent_default()
    return run(:play)
  }

  key = @listener.press(event, all.filter(command => applies(command.id))) else return
  was_placing = @is_placing
  run(key)
  if was_placing and not @is_placing { pointer.hover(none) }
}

// A key that doesn't apply is left to the browser, so the arrows still scroll and Enter still
// presses.
fn applies(key: Key) -> Bool {
  match key {
    :move(_) => @is_placing or selection.droplet is not none
    :split(_) | :wait | :remove_step => selection.droplet is not none
    :place => @is_placing and pointer.hovered is not none
    else => true
  }
}

fn run(key: Key) {
  match key {
    :play => playhead.toggle_playing()
    :step(by) => playhead.step(by)
    :start => playhead.go_to(0)
    :end => playhead.go_to(document.run.end)
    :next_droplet => select_next()
    :move(direction) => if @is_placing { aim(direction) } else { commands.move(direction) }
    :split(direction) => commands.split(direction)
    :wait => commands.wait()
    :remove_step => commands.remove_step()
    :place => pointer.carry_out()
    :cancel => pointer.cancel()
    :undo => document.undo_change()
    :redo => document.redo_change()
    :help => @shows_help = true
  }
}

// While something is in hand, the arrows stand in for the pointer.
fn aim(direction: Direction) {
  square = pointer.hovered else return pointer.hover(Square { column: 0, row: 0 })
  pointer.hover(document.plan.plate.next_to(square, direction) else square)
}

fn select_next() {
  order = lane_order(document.run)
  next = order.find_where(droplet => droplet == selection.droplet).map(at => at + 1) else 0
  selection.select(order.get(next) else order.first())
}
