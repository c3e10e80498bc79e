// Searches for waits that keep the droplets apart. It only proposes them: ./run decides whether
// they're an improvement.
import ./plan { Step }
import ./route { Stop }
import ./schedule { delays_no_first_dose }
import ./timetable { Timetable }
import ./wash { Rescue }
import ./zone { Zone, find_zones, wash_zones }

// The search runs after every edit, so it gives up after about this many small operations.
const max_effort = 3_000_000

// One stubborn zone mustn't use up all of the effort.
const max_effort_per_zone = 300_000

// Returns the number of waits to insert before each step. The zones are taken in order of time, and
// each is cleared if that can be done while those that are already clear stay so, and if the caller
// `accepts` the waits that this comes to. The zones of the `rescues` are clear from the start.
pub fn propose_waits(
  steps: [Step],
  stops: [Stop],
  rescues: [Rescue],
  accepts: fn([Size]) -> Bool,
) -> List<Size> {
  claim delays_no_first_dose(result, steps)

  plain = Timetable(steps, stops)
  zones = find_zones(steps, stops).sorted_by(zone => zone.start(plain.ticks))
  var kept_clear =
    zones.filter(zone => zone.is_clear(plain.ticks)) + wash_zones(stops, rescues, plain.ticks)
  var best = copy plain, effort_left = max_effort

  for zone in zones {
    if effort_left <= 0 { break }
    if zone.is_clear(plain.ticks) { continue }

    allowed = min(effort_left, max_effort_per_zone)
    var effort = allowed
    kept_clear.push(zone)
    if clear_last(kept_clear, best, plain, edit effort) is some(found)
        and accepts(found.waits(steps, stops)) {
      best = found
    } else {
      _ = kept_clear.pop()
    }

    effort_left -= allowed - effort
  }

  best.waits(steps, stops)
}

// Tries to add the last zone to the choices that have been made. If they stand in its way, it
// starts again from the plain timetable, and chooses for this zone first.
fn clear_last(zones: [Zone], best: Timetable, plain: Timetable, edit effort: Int) -> Timetable? {
  if clear_all(zones, best, edit effort) is some(found) { return found }
  choose_way(zones[zones.size - 1], zones, plain, edit effort)
}

// A timetable that clears them all is kept, even if making it took the last of the effort.
fn clear_all(zones: [Zone], timetable: Timetable, edit effort: Int) -> Timetable? {
  effort -= zones.sum(zone => zone.ways[0].size)
  blocked = zones.first_where(zone => not zone.is_clear(timetable.ticks)) else return copy timetable
  choose_way(blocked, zones, timetable, edit effort)
}

// Tries the cheaper way through the zone, and backs up to the other if the rest can't be cleared.
fn choose_way(zone: Zone, zones: [Zone], timetable: Timetable, edit effort: Int) -> Timetable? {
  if effort <= 0 { return none }

  choices = zone.ways.filter_map(way => timetable.with_orders(way, edit effort))
  for choice in choices.sorted_by(it => it.cost()) {
    if clear_all(zones, choice, edit effort) is some(found) { return found }
  }

  none
}
