// The edits that add to a plan. Each goes on from a droplet's last action by the playhead's tick.
import ./droplet { Droplet }
import ./edits { Edit, Refusal, check_start, present }
import ./grid { Direction, Square }
import ./ledger { Share }
import ./meaning {
  has_part_in, is_possible, is_unaffected, is_walk, is_wash_after, spot_after, spot_of,
}
import ./pathfinder { Terrain }
import ./plan { Dose, Plan, Split, Step }
import ./route { Stop }
import ./run { Run }
import ./schedule { stops_in }
import ./track { holding_squares, resting_place, start_of, stay_at, unused_name }
import ./warning { Warning }

pub fn dispense(run: Run, dose: Dose) -> Edit {
  claim if succeeds and run.plan.plate.has(dose.square) { result.is_sound(run) }

  droplet = unused_name(run) else fail Refusal.no_names_left
  check_start(run, droplet, dose)
  Edit {
    steps: run.plan.steps + [Step { droplet, action: :dispense(dose) }],
    focus: run.plan.steps.size,
  }
}

// These moves replace the rest of the track, unless they end on it or a merge, a split or a drain
// is still to come.
pub fn travel(run: Run, droplet: Droplet, tick: Int, moves: [Direction]) -> Edit {
  claim if succeeds { result.is_sound(run) }
  claim if succeeds and moves.size > 0 { result.sends_off(run, droplet, tick) }

  stop = present(run, droplet, tick).stop
  var square = stop.square
  for at, direction in moves {
    invariant is_walk(run.plan.plate, spot_of(stop.square), moves[..at], spot_of(square))

    spec before = square
    square = run.plan.plate.next_to(square, direction) else fail Refusal.no_room_to_move(droplet)
    proof meaning.walks_on(
      run.plan.plate,
      spot_of(stop.square),
      moves[..at],
      spot_of(before),
      direction,
    )
  }

  (earlier, added) = (steps_up_to(run, stop), moves_of(droplet, moves))
  proof meaning.takes_walk(run.plan.plate, earlier, droplet, moves, added, spot_of(square))
  head = earlier + added
  Edit {
    steps: splice(run, stop, head, square, keeps_goal: false),
    focus: if moves.is_empty() { stop.began_by } else { head.size - 1 },
  }
}

pub fn travel_to(run: Run, droplet: Droplet, tick: Int, goal: Square) -> Edit {
  claim if succeeds { result.is_sound(run) }
  claim if succeeds and stay_at(run, droplet, tick)?.stop.square != goal {
    result.sends_off(run, droplet, tick)
  }

  stop = present(run, droplet, tick).stop
  terrain = Terrain(run, stop, steps_up_to(run, stop))
  travel(run, droplet, tick, terrain.suggest(stop.square, [goal], holding_squares(run, stop)))
}

// The last tick at which the droplet is still on its square, once it has been given the moves that
// `travel` or `travel_to` made at this tick. The edit can change which waits are inserted, so this
// is read from the run that it would lead to.
pub fn departure(run: Run, droplet: Droplet, tick: Int, made: Edit) -> Int {
  claim if succeeds and made.sends_off(run, droplet, tick) {
    stay_at(run, droplet, tick) is some(now)
      and any stay in Run(Plan { ..run.plan, steps: made.steps }).stays {
        (stay.stop.droplet, stay.stop.square) == (droplet, now.stop.square)
          and stay.stop.began_by == now.stop.began_by
          and stay.leaves == result + 1
      }
  }

  stop = present(run, droplet, tick).stop
  first_move = position_after(run, stop)
  edited = Run(Plan { ..run.plan, steps: made.steps })
  proof if made.sends_off(run, droplet, tick) {
    route.keeps_stop(run.plan.steps, stop, made.steps, stops_in(edited.stays), first_move)
  }

  edited.ticks[first_move] - 1
}

pub fn wait(run: Run, droplet: Droplet, tick: Int) -> Edit {
  claim if succeeds { result.is_sound(run) }

  at = position_after(run, present(run, droplet, tick).stop)
  var steps = copy run.plan.steps
  steps.insert(at, Step { droplet, action: :wait })
  spec (plate, original) = (run.plan.plate, run.plan.steps)
  proof meaning.keeps_steps(plate, original[..at] + [steps[at]], original, at, original.size)
  Edit { steps, focus: at }
}

pub fn split(run: Run, droplet: Droplet, tick: Int, toward: Direction, share: Share) -> Edit {
  claim if succeeds { result.is_sound(run) }

  check_can_mix(run, droplet)
  stop = present(run, droplet, tick).stop
  child = unused_name(run) else fail Refusal.no_names_left
  plate = run.plan.plate
  (some(square), some(half)) = (
    plate.next_to(stop.square, toward.opposite()),
    plate.next_to(stop.square, toward),
  ) else fail Refusal.no_room_to_split(droplet)

  (earlier, step) =
    (steps_up_to(run, stop), Step { droplet, action: :split(Split { child, toward, share }) })
  proof meaning.adds_step(plate, earlier, step)
  Edit {
    steps: splice(run, stop, earlier + [step], square, new_halves: [half]),
    focus: earlier.size,
  }
}

fn check_can_mix(run: Run, droplet: Droplet) {
  if run.stays.any(stay => stay.stop.droplet == droplet and stay.stop.is_wash) {
    fail Refusal.would_cause(:mixes_wash(droplet))
  }
}

// The joiner goes from the end of its track to line up with the end of the keeper's, and they
// merge.
pub fn merge(run: Run, keeper: Droplet, joiner: Droplet) -> Edit {
  require keeper != joiner
  claim if succeeds { result.is_sound(run) }

  check_can_mix(run, keeper)
  check_can_mix(run, joiner)
  (kept, start) = (open_end(run, keeper), open_end(run, joiner))
  moves = way_to_merge(run, kept, start)
  steps = with_merge(run, kept, start, moves)
  proof lines_up(run, kept, start, moves)
  Edit { steps, focus: steps.size - 1 }
}

// The cheapest way to a side of the keeper, unless that brings a warning of residue and another
// doesn't. The terrain can't judge the square where they meet, since that takes a new mixture.
fn way_to_merge(run: Run, kept: Stop, start: Stop) -> List<Direction> {
  claim any side: Direction {
    is_walk(run.plan.plate, spot_of(start.square), result, spot_of(kept.square).moved(side, 2))
  }

  (plate, target) = (run.plan.plate, kept.square)
  goals = Direction.all.filter_map(
    side => plate.square(target.column + 2 * side.dx, target.row + 2 * side.dy)
  )
  terrain = Terrain(run, start, run.plan.steps)
  usual = terrain.suggest(start.square, goals, [target])
  known = Set.of(plain_crossings(run))
  first = trial(run, kept, start, usual) else return usual
  if first.crossings.all(it => known.has(it)) { return usual }

  most_collisions = collisions(first)
  clean = terrain.cleanest_ways(start.square, goals, [target], usual).filter_map(way => {
    tried = try trial(run, kept, start, way)
    is_clean = tried.crossings.all(it => known.has(it)) and collisions(tried) <= most_collisions
    if is_clean { (tried.near_misses.size, way) } else { none }
  })

  (_, best) = clean.min_by(((near_misses, way)) => (near_misses, way.size)) else return usual
  best
}

fn with_merge(run: Run, kept: Stop, start: Stop, moves: [Direction]) -> List<Step> {
  (keeper, joiner) = (kept.droplet, start.droplet)
  run.plan.steps + moves_of(joiner, moves) + [Step { droplet: keeper, action: :merge(joiner) }]
}

// Like any suggested route, a merge goes by the plate as it is before waits are inserted. This is
// none if there are too many steps.
fn trial(run: Run, kept: Stop, start: Stop, moves: [Direction]) -> Run? {
  Run(Plan { plate: run.plan.plate, steps: with_merge(run, kept, start, moves) }) catch _ {
    return none
  }
}

fn plain_crossings(run: Run) -> List<Warning> {
  if run.resolved == 0 { return copy run.crossings }
  run.with_switch(false).crossings
}

// How often a droplet comes onto a square that another liquid is still on. That brings no warning
// of residue, but a way is no cleaner for it.
fn collisions(run: Run) -> Int {
  liquids = run.stays.filter(stay => not stay.stop.is_wash)
  liquids.sum(
    comer => liquids.count(
      host => host.stop.square == comer.stop.square
        and host.covers(comer.arrives)
        and not host.stop.mixture.is_same_liquid(comer.stop.mixture)
    )
  )
}

// The droplet goes from the end of its track to the edge, unless it's there already, and drains.
pub fn drain(run: Run, droplet: Droplet) -> Edit {
  claim if succeeds { result.is_sound(run) }

  (plate, start) = (run.plan.plate, open_end(run, droplet))
  edges = plate.squares().filter(square => plate.has_on_edge(square))
  moves = Terrain(run, start, run.plan.steps).suggest(start.square, edges, [])

  steps = run.plan.steps + moves_of(droplet, moves) + [Step { droplet, action: :drain }]
  proof reaches_drain(run, start, moves, edges)
  Edit { steps, focus: steps.size - 1 }
}

// The stop at the end of a droplet's track, if more can be added there.
fn open_end(run: Run, droplet: Droplet) -> Stop {
  if resting_place(run, droplet) is some(stay) { return stay.stop }
  if run.plan.steps.has(Step { droplet, action: :drain }) { fail Refusal.already_drains(droplet) }
  fail Refusal.already_merges(droplet)
}

// Dispenses a droplet somewhere else, from where it finds its way to where it was going.
pub fn relocate(run: Run, droplet: Droplet, square: Square) -> Edit {
  claim if succeeds and run.plan.plate.has(square) { result.is_sound(run) }

  stop = (start_of(run, droplet) else fail Refusal.absent(droplet)).stop
  var head = steps_up_to(run, stop)
  if edit head[stop.began_by].action is :dispense(dose) and dose.square != square {
    dose.square = square
    check_start(run, droplet, dose)
  }

  proof if run.plan.plate.has(square) {
    meaning.takes_its_step(run.plan.plate, run.plan.steps, stop.began_by)
    meaning.starts_elsewhere(
      run.plan.plate,
      steps_up_to(run, stop),
      stop.began_by,
      head[stop.began_by],
    )
  }

  Edit { steps: splice(run, stop, head, square), focus: stop.began_by }
}

// Where in the plan a step goes, if it's to follow straight on from this stop.
fn position_after(run: Run, stop: Stop) -> Size {
  proved require stop.is_in_place(run.plan.steps)
  claim result == (stop.ended_by else run.plan.steps.size)
  claim is_possible(run.plan.plate, run.plan.steps[..result])
  claim spot_after(run.plan.steps[..result], stop.droplet) == spot_of(stop.square)
  claim is_wash_after(run.plan.steps[..result], stop.droplet) == stop.is_wash

  at = stop.ended_by else run.plan.steps.size
  proof route.stays_put(run.plan.steps, stop, at)
  at
}

fn moves_of(droplet: Droplet, moves: [Direction]) -> List<Step> {
  moves.map(direction => Step { droplet, action: :move(direction) })
}

fn steps_up_to(run: Run, stop: Stop) -> List<Step> {
  proved require stop.is_in_place(run.plan.steps)
  claim identical(result, run.plan.steps[..(stop.ended_by else run.plan.steps.size)])
  claim is_possible(run.plan.plate, result)
    and spot_after(result, stop.droplet) == spot_of(stop.square)
    and is_wash_after(result, stop.droplet) == stop.is_wash

  run.plan.steps[..position_after(run, stop)]
}

// Puts the rest of the plan after `head`, which is the steps up to `stop` with an edit that brings
// its droplet to `square`. In the middle of a track that's a detour. It rejoins the old route if
// it's on it. Otherwise it finds its own way to where that stretch was leading, if a merge, a
// split or a drain is due there, or with `keeps_goal`. So those still happen where they did.
// That way keeps clear of `new_halves`, which the edit has split off and the run doesn't have yet.
fn splice(
  run: Run,
  stop: Stop,
  take head: List<Step>,
  square: Square,
  keeps_goal: Bool = true,
  new_halves: [Square] = [],
) -> List<Step> {
  proved require stop.is_in_place(run.plan.steps)
  claim if is_detour(run, stop, head, square) { is_possible(run.plan.plate, result) }
  claim head.is_prefix_of(result)

  stretch = stretch_from(run, stop)
  rejoined = stretch.find_where(it => it.square == square)
  goal = stretch[rejoined else stretch.size - 1]
  goes_on =
    goal.ended_by is not none or (keeps_goal and stretch.any(it => it.square != stop.square))

  spec (plate, original, is_sound) =
    (run.plan.plate, run.plan.steps, is_detour(run, stop, head, square))
  var steps = head
  if rejoined is none and goes_on {
    partners = holding_squares(run, stop) + new_halves
    moves = Terrain(run, stop, steps).suggest(square, [goal.square], partners)
    added = moves_of(stop.droplet, moves)
    proof if is_sound {
      meaning.takes_walk(plate, steps, stop.droplet, moves, added, spot_of(goal.square))
    }

    steps.append(added)
  }

  // The detour takes the place of the droplet's old steps as far as the goal.
  (from, to) = (position_after(run, stop), position_after(run, goal))
  for at in from..to {
    invariant if is_sound {
      is_possible(plate, steps)
        and (goal.ended_by is none or spot_after(steps, stop.droplet) == spot_of(goal.square))
        and is_wash_after(steps, stop.droplet) == stop.is_wash
        and spares_others(stop.droplet, steps, original, at)
    }

    step = run.plan.steps[at]
    proof meaning.takes_its_step(plate, original, at)
    proof meaning.adds_step(plate, original[..at], step)
    if step.involves(stop.droplet) { continue }
    proof if is_sound { meaning.keeps_step(plate, steps, original[..at], step) }
    steps.push(step)
  }

  proof if is_sound {
    prove has_part_in(stop.droplet, original[..to][goal.began_by])
    meaning.keeps_steps(plate, steps, original, to, original.size)
  }

  steps + run.plan.steps[to..]
}

// Whether `head` can be carried out, brings the stop's droplet to `square`, and affects no other.
spec fn is_detour(run: Run, stop: Stop, head: [Step], square: Square) -> Bool {
  is_possible(run.plan.plate, head)
    and spot_after(head, stop.droplet) == spot_of(square)
    and is_wash_after(head, stop.droplet) == stop.is_wash
    and spares_others(stop.droplet, head, run.plan.steps, stop.ended_by else run.plan.steps.size)
}

// Whether the plan's other droplets are just as they were after its first steps.
spec fn spares_others(droplet: Droplet, edited: [Step], original: [Step], count: Int) -> Bool {
  0 <= count <= original.size and every other: Droplet {
    other == droplet
      or meaning.is_unused(original, other)
      or is_unaffected(other, edited, original[..count])
  }
}

// This stop and those after it, up to the droplet's next merge or split, or the end of its track.
fn stretch_from(run: Run, stop: Stop) -> List<Stop> {
  proved require stop.is_in_place(run.plan.steps)
  claim result.size > 0 and every it in result { is_reached_alone(it, stop, run.plan.steps) }

  var stretch: List<Stop> = [stop]
  for at, stay in run.stays {
    if stay.stop.droplet != stop.droplet or stay.stop.began_by <= stop.began_by { continue }
    if run.plan.steps[stay.stop.began_by].partner() is not none { break }
    prove every step in stop.began_by + 1..stay.stop.began_by {
      if has_part_in(stop.droplet, run.plan.steps[step]) { run.plan.steps[step].partner() is none }
    } by {
      route.has_an_earlier_stop(run.plan.plate, run.plan.steps, stops_in(run.stays), at, step)
    }

    proof route.keeps_its_bottle(run.plan.plate, run.plan.steps, stop, stay.stop.began_by + 1)
    stretch.push(stay.stop)
  }

  stretch
}

// Whether a droplet gets to this stop from the start by steps in which no other has a part.
spec fn is_reached_alone(stop: Stop, start: Stop, steps: [Step]) -> Bool {
  stop.is_in_place(steps)
    and stop.droplet == start.droplet
    and stop.is_wash == start.is_wash
    and start.began_by <= stop.began_by
    and every at in start.began_by + 1..=stop.began_by {
      if has_part_in(stop.droplet, steps[at]) { steps[at].partner() is none }
    }
}

// A walk to two squares from the keeper lets the joiner merge with it.
proof fn lines_up(run: Run, kept: Stop, start: Stop, moves: [Direction]) {
  spec (plate, steps) = (run.plan.plate, run.plan.steps)
  spec (from, target) = (spot_of(start.square), spot_of(kept.square))

  require kept.is_in_place(steps) and start.is_in_place(steps)
  require kept.ended_by is none and start.ended_by is none and kept.droplet != start.droplet
  require not kept.is_wash and not start.is_wash
  require any side: Direction { is_walk(plate, from, moves, target.moved(side, 2)) }

  spec added = moves.map(direction => Step { droplet: start.droplet, action: :move(direction) })
  claim is_possible(
    plate,
    steps + added + [Step { droplet: kept.droplet, action: :merge(start.droplet) }],
  )

  route.stays_put(steps, kept, steps.size)
  route.stays_put(steps, start, steps.size)
  if Direction.all.first_where(it => is_walk(plate, from, moves, target.moved(it, 2)))
      is some(side) {
    meaning.takes_walk(plate, steps, start.droplet, moves, added, target.moved(side, 2))
  }
}

// A walk to an edge lets the droplet drain.
proof fn reaches_drain(run: Run, start: Stop, moves: [Direction], edges: [Square]) {
  spec (plate, steps, from) = (run.plan.plate, run.plan.steps, spot_of(start.square))

  require start.is_in_place(steps) and start.ended_by is none
  require every edge in edges { plate.has_on_edge(edge) }
  require any edge in edges { is_walk(plate, from, moves, spot_of(edge)) }

  spec added = moves.map(direction => Step { droplet: start.droplet, action: :move(direction) })
  claim is_possible(plate, steps + added + [Step { droplet: start.droplet, action: :drain }])

  route.stays_put(steps, start, steps.size)
  if edges.first_where(edge => is_walk(plate, from, moves, spot_of(edge))) is some(edge) {
    meaning.takes_walk(plate, steps, start.droplet, moves, added, spot_of(edge))
  }
}
