import ./grid { Plate }
import ./route { Stop, follow }
import ./schedule { Stay, schedule }
import ./script { steps_from }

pub fn stops_of(script: Str) -> List<Stop> { follow(Plate {}, steps_from(script)) }

pub fn stays_of(script: Str) -> List<Stay> {
  schedule(stops_of(script), List.filled(steps_from(script).size, 0))
}
