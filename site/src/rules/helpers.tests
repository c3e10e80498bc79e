import ./droplet { name_of }
import ./grid { Plate }
import ./route { Stop, follow }
import ./schedule { Stay, schedule }
import ./script { steps_from }
import ./warning { Warning }

pub fn stops_of(script: Str) -> List<Stop> { follow(Plate {}, steps_from(script)) }

pub fn stays_of(script: Str) -> List<Stay> {
  schedule(stops_of(script), List.filled(steps_from(script).size, 0))
}

pub fn summary(warning: Warning) -> Text {
  pair = "{name_of(warning.droplet)} {name_of(warning.other)}"
  "{warning.kind.name} {pair} {warning.from}-{warning.to} {warning.square.name()}"
}
