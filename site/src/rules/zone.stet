// A zone is a stretch where two routes run close together, such as a crossing or a shared corridor.
// The droplets can't swap places inside it, so there are only two ways to get through without a
// near miss: one goes first, or the other does.
import ./contact { are_linked }
import ./plan { Step }
import ./route { Stop }

// Step `first` has to be taken at an earlier tick than step `then`.
pub data Order { first: Size, then: Size }

// Each way is a list of orders that all have to hold. A zone has fewer than two ways if a droplet
// is in it from tick 0, or comes to rest in it.
pub data Zone { ways: List<List<Order>> }

// The positions of two stops.
type Pair = (Size, Size)

pub fn Zone.is_clear(self, ticks: [Size]) -> Bool {
  @ways.any(way => way.all(order => ticks[order.first] < ticks[order.then]))
}

// Roughly when the droplets reach the zone.
pub fn Zone.start(self, ticks: [Size]) -> Size {
  @ways.filter_map(way => way.map(order => ticks[order.then]).min()).min() else 0
}

// Leaves out the zones that have no way through, since no wait can help there.
pub fn find_zones(steps: [Step], stops: [Stop]) -> List<Zone> {
  links = links_between(stops)
  var zones = List<Zone>(), is_seen = List.filled(stops.size * stops.size, false)
  for one in 0..stops.size {
    for another in 0..one {
      if is_seen[one * stops.size + another] or not are_close(stops[one], stops[another]) {
        continue
      }

      pairs = flood(stops, links, (one, another), edit is_seen)
      ways = [
        way_through(steps, stops, pairs),
        way_through(steps, stops, pairs.map(((a, b)) => (b, a))),
      ].filter_map(way => way)
      if not ways.is_empty() { zones.push(Zone { ways }) }
    }
  }

  zones
}

fn are_close(one: Stop, another: Stop) -> Bool {
  one.square.is_near(another.square)
    and one.droplet != another.droplet
    and not are_linked(one, another)
}

// For each stop, those that come just before it and just after it.
fn links_between(stops: [Stop]) -> List<List<Size>> {
  var links = stops.map(stop => stop.sources)
  for at, stop in stops {
    for source in stop.sources { links[source].push(at) }
  }

  links
}

// Collects the close pairs that can be reached from `start` by moving one droplet at a time.
fn flood(stops: [Stop], links: [List<Size>], start: Pair, edit is_seen: List<Bool>) -> List<Pair> {
  var pairs = List<Pair>(), pending: List<Pair> = [start]
  while pending.pop() is some((one, another)) {
    slot = max(one, another) * stops.size + min(one, another)
    if is_seen[slot] or not are_close(stops[one], stops[another]) { continue }

    is_seen[slot] = true
    pairs.push((one, another))
    for next in links[one] { pending.push((next, another)) }
    for next in links[another] { pending.push((one, next)) }
  }

  pairs
}

// The orders by which the first stop of each pair is left before the second is reached.
fn way_through(steps: [Step], stops: [Stop], pairs: [Pair]) -> List<Order>? {
  var orders = List<Order>()
  for (leader, follower) in pairs {
    if steps[stops[follower].began_by].action is :dispense(dose) and dose.due == 0 { return none }
    orders.push(Order { first: try stops[leader].ended_by, then: stops[follower].began_by })
  }

  orders
}
