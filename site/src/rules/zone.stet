// A zone is a stretch where two routes run close together, such as a crossing or a shared corridor.
// The droplets can't swap places inside it, so there are only two ways to get through without a
// near miss: one goes first, or the other does. A square where a wash saves a droplet from residue
// is a zone too, with a way for each wash that could do it.
import ./contact { are_linked }
import ./droplet { Droplet }
import ./grid { Square }
import ./plan { Step }
import ./route { Stop }
import ./wash { Rescue }

// Step `first` has to be taken at an earlier tick than step `then`, or with no `gap`, at the same
// one.
pub data Order { first: Size, then: Size, gap: Size = 1 }

pub fn Order.holds(self, ticks: [Size]) -> Bool { ticks[@first] + @gap <= ticks[@then] }

// Each way is a list of orders that all have to hold. A zone has fewer than two ways if a droplet
// is in it from tick 0, or comes to rest in it.
pub data Zone { ways: List<List<Order>> }

// The positions of two stops.
type Pair = (Size, Size)

pub fn Zone.is_clear(self, ticks: [Size]) -> Bool {
  @ways.any(way => way.all(order => order.holds(ticks)))
}

// Roughly when the droplets reach the zone.
pub fn Zone.start(self, ticks: [Size]) -> Size {
  @ways.filter_map(way => way.map(order => ticks[order.then]).min()).min() else 0
}

// Leaves out the zones that have no way through, since no wait can help there.
pub fn find_zones(steps: [Step], stops: [Stop]) -> List<Zone> {
  links = links_between(stops)
  var zones = List<Zone>(), is_seen = List.filled(stops.size * stops.size, false)
  for one in 0..stops.size {
    for another in 0..one {
      if is_seen[one * stops.size + another] or not are_close(stops[one], stops[another]) {
        continue
      }

      pairs = flood(stops, links, (one, another), edit is_seen)
      ways = [
        way_through(steps, stops, pairs),
        way_through(steps, stops, pairs.map(((a, b)) => (b, a))),
      ].filter_map(way => way)
      if not ways.is_empty() { zones.push(Zone { ways }) }
    }
  }

  zones
}

// A droplet's visits to a square keep their order. So if its first is saved from another's last
// trail, the rest follow, and need no zones. They're all clear at these `ticks`, which have no
// waits.
pub fn wash_zones(stops: [Stop], rescues: [Rescue], ticks: [Size]) -> List<Zone> {
  var zones = List<Zone>(), last_trails = Map<(Square, Droplet, Droplet), Size>()
  for rescue in rescues.sorted_by(it => (it.comer, -it.trail)) {
    (trail, comer) = (stops[rescue.trail], stops[rescue.comer])
    meeting = (trail.square, trail.droplet, comer.droplet)
    if last_trails.get(meeting) is some(last) and last >= rescue.trail { continue }

    last_trails[meeting] = rescue.trail
    washes = stops.filter(stop => stop.is_wash and stop.square == trail.square)
    zones.push(Zone { ways: washes.map(wash => way_past(trail, wash, comer, ticks)) })
  }

  zones
}

// The orders by which the wash is on the square after the trail is left, and before the droplet
// comes. Coming at the very same tick would do, but it's a near miss that the search would then
// have to back out of. So that's only allowed where it's so already.
fn way_past(trail: Stop, wash: Stop, comer: Stop, ticks: [Size]) -> List<Order> {
  left_by = trail.ended_by else panic("a trail has been left")
  var orders: List<Order> = [wash.began_by, left_by].map(first => Order {
    first,
    then: comer.began_by,
    gap: if ticks[first] == ticks[comer.began_by] { 0 } else { 1 },
  })

  if wash.ended_by is some(then) { orders.push(Order { first: left_by, then }) }
  orders
}

fn are_close(one: Stop, another: Stop) -> Bool {
  one.square.is_near(another.square)
    and one.droplet != another.droplet
    and not are_linked(one, another)
}

// For each stop, those that come just before it and just after it.
fn links_between(stops: [Stop]) -> List<List<Size>> {
  var links = stops.map(stop => stop.sources)
  for at, stop in stops {
    for source in stop.sources { links[source].push(at) }
  }

  links
}

// Collects the close pairs that can be reached from `start` by moving one droplet at a time.
fn flood(stops: [Stop], links: [List<Size>], start: Pair, edit is_seen: List<Bool>) -> List<Pair> {
  var pairs = List<Pair>(), pending: List<Pair> = [start]
  while pending.pop() is some((one, another)) {
    slot = max(one, another) * stops.size + min(one, another)
    if is_seen[slot] or not are_close(stops[one], stops[another]) { continue }

    is_seen[slot] = true
    pairs.push((one, another))
    for next in links[one] { pending.push((next, another)) }
    for next in links[another] { pending.push((one, next)) }
  }

  pairs
}

// The orders by which the first stop of each pair is left before the second is reached.
fn way_through(steps: [Step], stops: [Stop], pairs: [Pair]) -> List<Order>? {
  var orders = List<Order>()
  for (leader, follower) in pairs {
    if steps[stops[follower].began_by].action is :dispense(dose) and dose.due == 0 { return none }
    orders.push(Order { first: try stops[leader].ended_by, then: stops[follower].began_by })
  }

  orders
}
