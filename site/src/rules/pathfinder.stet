// Suggests routes. It steers around trails, and the places where other droplets come to rest or
// hold for a merge with this one, since no wait can help with those. It also gives room to those
// that have yet to drain. Meetings on the way are left to the waits.
import ./grid { Direction, Plate, Square }
import ./lineage { is_part_of, last_name, own_trail, own_trail_at }
import ./meaning { is_walk, spot_of }
import ./plan { Step }
import ./route { Stop }
import ./run { Run }
import ./wash { is_by, washing_ticks }

const move_cost = 4
const turn_cost = 1

// A wait can let a droplet drain first, so its place is worth a detour but not a step on a trail.
const draining_droplet_cost = 40
const trail_cost = 200
const resting_droplet_cost = 2000

// In the search for a clean way, a trail costs more than any detour.
const shunned_trail_cost = 100_000

// On the way round a partner, each of these is more than a whole route of the lesser costs.
const partner_cost = 1_000_000
const bystander_cost = 1_000_000_000

// `costs` has what it costs one droplet to step on each square, in reading order. `rests` are the
// squares where the others come to rest, and `bystanders` those where they have before it sets off.
pub type Terrain {
  pub readonly plate: Plate,
  costs: List<Int>,
  trails: List<Square> = [],
  rests: List<Square> = [],
  bystanders: List<Square> = [],
}

data Path { moves: List<Direction>, cost: Int }

// The route follows `head`, which is the plan's steps up to the end of `stop`, and any that an edit
// has added there.
pub fn Terrain.new(run: Run, stop: Stop, head: [Step]) -> Terrain {
  claim result.plate == run.plan.plate

  (plate, steps) = (run.plan.plate, run.plan.steps)
  own = own_trail(head, [stop.droplet])
  itself = last_name(steps, stop.droplet)
  sets_off = run.ticks[stop.began_by] + head.size - (stop.ended_by else steps.size)
  costs = List.filled(plate.columns * plate.rows, move_cost)
  var terrain = Terrain { plate, costs }
  washed = washing_ticks(run.stays)
  for at, stay in run.stays {
    if not is_by(washed[at], sets_off) and clashes(steps, stop, own, stay.stop) {
      terrain.raise(stay.stop.square, trail_cost)
      terrain.trails.push(stay.stop.square)
    }

    if stay.stop.droplet == itself { continue }
    if stay.stop.ends_with_drain(steps) and not stay.has_drained(steps, sets_off) {
      terrain.raise_around(stay.stop.square, draining_droplet_cost)
    }

    if stay.leaves is not none { continue }
    terrain.raise_around(stay.stop.square, resting_droplet_cost)
    terrain.rests.push(stay.stop.square)
    if stay.arrives <= run.ticks[stop.began_by] { terrain.bystanders.push(stay.stop.square) }
  }

  terrain
}

// Whether a route from `stop` over the other's square would bring a warning of residue, to
// whichever of the two got there second. `own` is the trail that the route sets off with.
fn clashes(steps: [Step], stop: Stop, own: [Bool], other: Stop) -> Bool {
  if stop.is_wash or other.is_wash { return false }

  is_own = is_part_of(own[..stop.ended_by else steps.size], other)
  if is_own or other.begins_with_wait(steps) or other.mixture.is_same_liquid(stop.mixture) {
    return false
  }

  // The route will in turn be the own trail of what the droplet goes on to merge into.
  next = stop.ended_by else return true
  other.began_by < next
    or (other.began_by > next and not is_part_of(own_trail_at(steps, other.began_by), stop))
}

fn Terrain.position(self, square: Square) -> Size { square.row * @plate.columns + square.column }

fn Terrain.raise(edit self, square: Square, cost: Int) {
  at = @position(square)
  @costs[at] = max(@costs[at], cost)
}

fn Terrain.raise_around(edit self, center: Square, cost: Int) {
  for square in @plate.squares() {
    if square.is_near(center) { @raise(square, cost) }
  }
}

// The moves to one of the goals. They stay off the squares on and beside each of those where
// `partners` hold, if there's a way round it. A way that runs into a bystander is no way round.
pub fn Terrain.suggest(self, from: Square, goals: [Square], partners: [Square]) -> List<Direction> {
  claim any goal in goals { is_walk(@plate, spot_of(from), result, spot_of(goal)) }

  usual = @cheapest_moves(from, goals)
  var avoided: List<Square> = partners
  while avoided.any(partner => passes(from, usual, partner)) {
    round = @barring(avoided).cheapest_moves(from, goals)
    cleared = avoided.filter(partner => not passes(from, round, partner))
    if cleared.size == avoided.size { return round }
    avoided = cleared
  }

  usual
}

// A way to each goal that goes round every trail that it can. This leaves out those that keep less
// clear of some resting droplet than the `usual` way does.
pub fn Terrain.cleanest_ways(
  self,
  from: Square,
  goals: [Square],
  partners: [Square],
  usual: [Direction],
) -> List<List<Direction>> {
  claim every way in result {
    any goal in goals { is_walk(@plate, spot_of(from), way, spot_of(goal)) }
  }

  var terrain = copy self
  for square in @trails { terrain.raise(square, shunned_trail_cost) }
  goals
    .map(goal => terrain.suggest(from, [goal], partners))
    .filter(way => @rests.all(rest => moves_near(from, way, rest) <= moves_near(from, usual, rest)))
}

fn Terrain.barring(self, partners: [Square]) -> Terrain {
  var terrain = copy self
  for square in partners { terrain.raise_around(square, partner_cost) }
  for square in @bystanders {
    if not partners.has(square) { terrain.raise_around(square, bystander_cost) }
  }

  terrain
}

fn passes(from: Square, moves: [Direction], place: Square) -> Bool {
  moves_near(from, moves, place) > 0
}

// How many of these moves end on or beside the place.
fn moves_near(from: Square, moves: [Direction], place: Square) -> Int {
  var square = from, count = 0
  for move in moves {
    square = Square { column: square.column + move.dx, row: square.row + move.dy }
    if square.is_near(place) { count += 1 }
  }

  count
}

fn Terrain.cheapest_moves(self, from: Square, goals: [Square]) -> List<Direction> {
  claim any goal in goals { is_walk(@plate, spot_of(from), result, spot_of(goal)) }

  paths = goals.map(goal => @cheapest_path(from, goal))
  (paths.min_by(path => path.cost) else panic("even the smallest plate has room for a merge")).moves
}

// A way of reaching a square. `previous` is the position of the settled visit that it came from.
data Visit { square: Square, cost: Int, previous: Size? = none, heading: Direction? = none }

// It's where the search starts, or else one move on from the visit that it names.
spec fn Visit.follows_on(self, plate: Plate, start: Square, settled: [Visit]) -> Bool {
  previous = @previous else return @square == start
  previous < settled.size
    and @heading is some(heading)
    and spot_of(settled[previous].square).moved(heading, 1) == spot_of(@square)
    and spot_of(@square).is_on(plate)
}

// Dijkstra's search. A square is visited once for each heading, so that turns can have a cost.
fn Terrain.cheapest_path(self, from: Square, to: Square) -> Path {
  claim is_walk(@plate, spot_of(from), result.moves, spot_of(to))

  var settled = List<Visit>(), is_settled = List.filled(@costs.size * 4, false)
  var frontier = Heap<Visit>()
  frontier.push(Visit { square: from, cost: 0 }, is_cheaper)

  while frontier.pop(is_cheaper) is some(visit) {
    // Every visit can be traced back to the start.
    invariant every it in settled { it.follows_on(@plate, from, settled) }
    invariant every it in frontier.items() { it.follows_on(@plate, from, settled) }

    if visit.square == to {
      return Path {
        moves: retrace(settled, visit, proof_only(@plate), proof_only(from)),
        cost: visit.cost,
      }
    }

    if visit.heading is some(heading) {
      slot = @position(visit.square) * 4 + Int(heading)
      if is_settled[slot] { continue }
      is_settled[slot] = true
    }

    for direction in Direction.all {
      invariant every it in frontier.items() { it.follows_on(@plate, from, settled + [visit]) }

      square = @plate.next_to(visit.square, direction) else continue
      turning = if visit.heading == direction { 0 } else { turn_cost }
      cost = visit.cost + @costs[@position(square)] + turning
      frontier.push(Visit { square, cost, previous: settled.size, heading: direction }, is_cheaper)
    }

    settled.push(visit)
  }

  panic("every square of a plate can be reached")
}

fn is_cheaper(one: Visit, another: Visit) -> Bool { one.cost < another.cost }

fn retrace(
  settled: [Visit],
  last: Visit,
  plate: ProofOnly<Plate>,
  start: ProofOnly<Square>,
) -> List<Direction> {
  proved require last.follows_on(plate, start, settled)
  proved require every it in settled { it.follows_on(plate, start, settled) }
  claim is_walk(plate, spot_of(start), result, spot_of(last.square))

  var moves = List<Direction>(), visit = copy last
  while visit.previous is some(previous) and visit.heading is some(heading) {
    invariant visit.follows_on(plate, start, settled)
    invariant is_walk(plate, spot_of(visit.square), moves.reversed(), spot_of(last.square))

    moves.push(heading)
    visit = settled[previous]
  }

  moves.reversed()
}
