// The edits that add to a plan. Each goes on from a droplet's last action by the playhead's tick.
import ./clean_side { way_to_merge, with_merge }
import ./detour { splice }
import ./droplet { Droplet }
import ./edits { Edit, Refusal, check_start, moves_of, position_after, present, steps_up_to }
import ./grid { Direction, Square }
import ./ledger { Share }
import ./meaning { is_possible, is_walk, spot_of }
import ./pathfinder { Terrain }
import ./plan { Dose, Split, Step }
import ./route { Stop }
import ./run { Run }
import ./track { holding_squares, resting_place, start_of, stay_at, unused_name }

pub fn dispense(run: Run, dose: Dose) -> Edit {
  claim if succeeds and run.plan.plate.has(dose.square) { result.is_sound(run) }

  droplet = unused_name(run) else fail Refusal.no_names_left
  check_start(run, droplet, dose)
  Edit {
    steps: run.plan.steps + [Step { droplet, action: :dispense(dose) }],
    focus: run.plan.steps.size,
  }
}

// These moves replace the rest of the track, unless they end on it or a merge, a split or a drain
// is still to come.
pub fn travel(run: Run, droplet: Droplet, tick: Int, moves: [Direction]) -> Edit {
  claim if succeeds { result.is_sound(run) }
  claim if succeeds and moves.size > 0 { result.sends_off(run, droplet, tick) }

  stop = present(run, droplet, tick).stop
  var square = stop.square
  for at, direction in moves {
    invariant is_walk(run.plan.plate, spot_of(stop.square), moves[..at], spot_of(square))

    spec before = square
    square = run.plan.plate.next_to(square, direction) else fail Refusal.no_room_to_move(droplet)
    proof meaning.walks_on(
      run.plan.plate,
      spot_of(stop.square),
      moves[..at],
      spot_of(before),
      direction,
    )
  }

  (earlier, added) = (steps_up_to(run, stop), moves_of(droplet, moves))
  proof meaning.takes_walk(run.plan.plate, earlier, droplet, moves, added, spot_of(square))
  head = earlier + added
  Edit {
    steps: splice(run, stop, head, square, keeps_goal: false),
    focus: if moves.is_empty() { stop.began_by } else { head.size - 1 },
  }
}

pub fn travel_to(run: Run, droplet: Droplet, tick: Int, goal: Square) -> Edit {
  claim if succeeds { result.is_sound(run) }
  claim if succeeds and stay_at(run, droplet, tick)?.stop.square != goal {
    result.sends_off(run, droplet, tick)
  }

  stop = present(run, droplet, tick).stop
  terrain = Terrain(run, stop, steps_up_to(run, stop))
  travel(run, droplet, tick, terrain.suggest(stop.square, [goal], holding_squares(run, stop)))
}

pub fn wait(run: Run, droplet: Droplet, tick: Int) -> Edit {
  claim if succeeds { result.is_sound(run) }

  at = position_after(run, present(run, droplet, tick).stop)
  var steps = copy run.plan.steps
  steps.insert(at, Step { droplet, action: :wait })
  spec (plate, original) = (run.plan.plate, run.plan.steps)
  proof meaning.keeps_steps(plate, original[..at] + [steps[at]], original, at, original.size)
  Edit { steps, focus: at }
}

pub fn split(run: Run, droplet: Droplet, tick: Int, toward: Direction, share: Share) -> Edit {
  claim if succeeds { result.is_sound(run) }

  check_can_mix(run, droplet)
  stop = present(run, droplet, tick).stop
  child = unused_name(run) else fail Refusal.no_names_left
  plate = run.plan.plate
  (some(square), some(half)) = (
    plate.next_to(stop.square, toward.opposite()),
    plate.next_to(stop.square, toward),
  ) else fail Refusal.no_room_to_split(droplet)

  (earlier, step) =
    (steps_up_to(run, stop), Step { droplet, action: :split(Split { child, toward, share }) })
  proof meaning.adds_step(plate, earlier, step)
  Edit {
    steps: splice(run, stop, earlier + [step], square, new_halves: [half]),
    focus: earlier.size,
  }
}

fn check_can_mix(run: Run, droplet: Droplet) {
  if run.stays.any(stay => stay.stop.droplet == droplet and stay.stop.is_wash) {
    fail Refusal.would_cause(:mixes_wash(droplet))
  }
}

// The joiner goes from the end of its track to line up with the end of the keeper's, and they
// merge.
pub fn merge(run: Run, keeper: Droplet, joiner: Droplet) -> Edit {
  require keeper != joiner
  claim if succeeds { result.is_sound(run) }

  check_can_mix(run, keeper)
  check_can_mix(run, joiner)
  (kept, start) = (open_end(run, keeper), open_end(run, joiner))
  moves = way_to_merge(run, kept, start)
  steps = with_merge(run, kept, start, moves)
  proof lines_up(run, kept, start, moves)
  Edit { steps, focus: steps.size - 1 }
}

// The droplet goes from the end of its track to the edge, unless it's there already, and drains.
pub fn drain(run: Run, droplet: Droplet) -> Edit {
  claim if succeeds { result.is_sound(run) }

  (plate, start) = (run.plan.plate, open_end(run, droplet))
  edges = plate.squares().filter(square => plate.has_on_edge(square))
  moves = Terrain(run, start, run.plan.steps).suggest(start.square, edges, [])

  steps = run.plan.steps + moves_of(droplet, moves) + [Step { droplet, action: :drain }]
  proof reaches_drain(run, start, moves, edges)
  Edit { steps, focus: steps.size - 1 }
}

// The stop at the end of a droplet's track, if more can be added there.
fn open_end(run: Run, droplet: Droplet) -> Stop {
  if resting_place(run, droplet) is some(stay) { return stay.stop }
  if run.plan.steps.has(Step { droplet, action: :drain }) { fail Refusal.already_drains(droplet) }
  fail Refusal.already_merges(droplet)
}

// Dispenses a droplet somewhere else, from where it finds its way to where it was going.
pub fn relocate(run: Run, droplet: Droplet, square: Square) -> Edit {
  claim if succeeds and run.plan.plate.has(square) { result.is_sound(run) }

  stop = (start_of(run, droplet) else fail Refusal.absent(droplet)).stop
  var head = steps_up_to(run, stop)
  if edit head[stop.began_by].action is :dispense(dose) and dose.square != square {
    dose.square = square
    check_start(run, droplet, dose)
  }

  proof if run.plan.plate.has(square) {
    meaning.takes_its_step(run.plan.plate, run.plan.steps, stop.began_by)
    meaning.starts_elsewhere(
      run.plan.plate,
      steps_up_to(run, stop),
      stop.began_by,
      head[stop.began_by],
    )
  }

  Edit { steps: splice(run, stop, head, square), focus: stop.began_by }
}

// A walk to two squares from the keeper lets the joiner merge with it.
proof fn lines_up(run: Run, kept: Stop, start: Stop, moves: [Direction]) {
  spec (plate, steps) = (run.plan.plate, run.plan.steps)
  spec (from, target) = (spot_of(start.square), spot_of(kept.square))

  require kept.is_in_place(steps) and start.is_in_place(steps)
  require kept.ended_by is none and start.ended_by is none and kept.droplet != start.droplet
  require not kept.is_wash and not start.is_wash
  require any side: Direction { is_walk(plate, from, moves, target.moved(side, 2)) }

  spec added = moves.map(direction => Step { droplet: start.droplet, action: :move(direction) })
  claim is_possible(
    plate,
    steps + added + [Step { droplet: kept.droplet, action: :merge(start.droplet) }],
  )

  route.stays_put(steps, kept, steps.size)
  route.stays_put(steps, start, steps.size)
  if Direction.all.first_where(it => is_walk(plate, from, moves, target.moved(it, 2)))
      is some(side) {
    meaning.takes_walk(plate, steps, start.droplet, moves, added, target.moved(side, 2))
  }
}

// A walk to an edge lets the droplet drain.
proof fn reaches_drain(run: Run, start: Stop, moves: [Direction], edges: [Square]) {
  spec (plate, steps, from) = (run.plan.plate, run.plan.steps, spot_of(start.square))

  require start.is_in_place(steps) and start.ended_by is none
  require every edge in edges { plate.has_on_edge(edge) }
  require any edge in edges { is_walk(plate, from, moves, spot_of(edge)) }

  spec added = moves.map(direction => Step { droplet: start.droplet, action: :move(direction) })
  claim is_possible(plate, steps + added + [Step { droplet: start.droplet, action: :drain }])

  route.stays_put(steps, start, steps.size)
  if edges.first_where(edge => is_walk(plate, from, moves, spot_of(edge))) is some(edge) {
    meaning.takes_walk(plate, steps, start.droplet, moves, added, spot_of(edge))
  }
}
