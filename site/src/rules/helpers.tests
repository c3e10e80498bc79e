import ./droplet { Droplet, name_of }
import ./grid { Plate, Square }
import ./plan { Plan, Step }
import ./route { Stop, follow }
import ./run { Run }
import ./schedule { Stay, schedule }
import ./script { steps_from }
import ./warning { Warning }

pub fn stops_of(script: Str) -> List<Stop> { follow(Plate {}, steps_from(script)) }

pub fn stays_of(script: Str) -> List<Stay> {
  schedule(steps_from(script), stops_of(script), List.filled(steps_from(script).size, 0))
}

pub fn summary(warning: Warning) -> Text {
  pair = "{name_of(warning.droplet)} {name_of(warning.other)}"
  "{warning.kind.name} {pair} {warning.from}-{warning.to} {warning.square.name()}"
}

pub fn run_of(script: Str, inserts_waits: Bool = false) -> Run {
  Run(Plan { steps: steps_from(script), inserts_waits })
}

pub fn square(name: Str) -> Square { Square.parse(name) else panic("no square has this name") }

// The squares that a droplet visits under these steps, with one repeated for each wait.
pub fn route_of(steps: [Step], droplet: Droplet) -> Text {
  stops = follow(Plate {}, steps).filter(stop => stop.droplet == droplet)
  stops.map(stop => stop.square.name()).join(" ")
}
