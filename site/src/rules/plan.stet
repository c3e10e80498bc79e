// An experiment as the student wrote it. This is all that's saved, and the rest is worked out.
import json { Json }
import ./droplet { Droplet }
import ./grid { Direction, Plate, Square }
import ./ledger { Share, Volume }
import ./mixture { Reagent, nameable_count }
import ./warning { Warning }

// Everything is worked out again after each edit, and this keeps that quick.
pub const max_steps = 600

pub const max_due = 600

// The tick at which a droplet is to come on. Inserted waits may hold it back, unless that's 0.
pub type Due = Int where 0 <= it <= max_due

pub data Dose { square: Square, reagent: Reagent, volume: Volume, due: Due = 0 }

// Once the experiment is under way, a droplet can only be fed in at the edge.
pub fn Dose.is_late_off_edge(self, plate: Plate) -> Bool {
  @due > 0 and not plate.has_on_edge(@square)
}

// The child goes one square `toward` that side, and the parent goes one square the other way.
pub data Split { child: Droplet, toward: Direction, share: Share }

// A merge is a split played backward. The two droplets start in line with one square between them,
// and both step onto it. The joiner's track ends there. A drain takes its droplet off the plate,
// from an edge square.
pub type Action =
  | dispense(Dose)
  | move(Direction)
  | wait
  | merge(joiner: Droplet)
  | split(Split)
  | drain

pub data Step { droplet: Droplet, action: Action }

pub type ReagentNames = List<Text> where it.size == nameable_count

// The tracks are interleaved in one list, in an order in which they could be carried out. So two
// droplets can never be left waiting for each other. `dismissed` has the warnings that the student
// has put aside, and `dismissed_if_switched` those that a turn of `inserts_waits` would bring back.
pub data Plan {
  title: Text = "Untitled experiment",
  notes: Text = "",
  plate: Plate = Plate {},
  reagent_names: ReagentNames = [
    "Water", "Blue dye", "Yellow dye", "Red dye", "Green dye", "Violet dye",
  ],
  steps: List<Step>,
  inserts_waits: Bool = false,
  dismissed: Set<Warning> = Set(),
  dismissed_if_switched: Set<Warning> = Set(),
}

pub Plan is Json

// The droplet that this step absorbs or creates, besides its own.
pub fn Step.partner(self) -> Droplet? {
  match @action {
    :merge(joiner) => joiner
    :split(split) => split.child
    else => none
  }
}

// The tick before which this step can't be taken, even if it has nothing to wait for.
pub fn Step.due(self) -> Due {
  if @action is :dispense(dose) { dose.due } else { 0 }
}

pub fn Step.involves(self, droplet: Droplet) -> Bool {
  @droplet == droplet or @partner() == droplet
}

// A name that has been left blank falls back on the bottle's color.
pub fn Plan.reagent_name(self, reagent: Reagent) -> Text {
  if reagent == :wash { return "Wash" }

  name = @reagent_names[Int(reagent)].trim()
  if name.is_empty() { "The {reagent.name} reagent" } else { name }
}
