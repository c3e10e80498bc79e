// Chooses the side from which a droplet comes to a merge. A clean side is one that can be reached
// and met with no new warning of residue.
import ./edits { moves_of }
import ./grid { Direction }
import ./meaning { is_walk, spot_of }
import ./pathfinder { Terrain }
import ./plan { Plan, Step }
import ./route { Stop }
import ./run { Run }
import ./warning { Warning }

// The cheapest way to a side of the keeper, unless that brings a warning of residue and another
// doesn't. The terrain can't judge the square where they meet, since that takes a new mixture.
internal fn way_to_merge(run: Run, kept: Stop, start: Stop) -> List<Direction> {
  claim any side: Direction {
    is_walk(run.plan.plate, spot_of(start.square), result, spot_of(kept.square).moved(side, 2))
  }

  (plate, target) = (run.plan.plate, kept.square)
  goals = Direction.all.filter_map(
    side => plate.square(target.column + 2 * side.dx, target.row + 2 * side.dy)
  )
  terrain = Terrain(run, start, run.plan.steps)
  usual = terrain.suggest(start.square, goals, [target])
  known = Set.of(plain_crossings(run))
  first = trial(run, kept, start, usual) else return usual
  if first.crossings.all(it => known.has(it)) { return usual }

  most_collisions = collisions(first)
  clean = terrain.cleanest_ways(start.square, goals, [target], usual).filter_map(way => {
    tried = try trial(run, kept, start, way)
    is_clean = tried.crossings.all(it => known.has(it)) and collisions(tried) <= most_collisions
    if is_clean { (tried.near_misses.size, way) } else { none }
  })

  (_, best) = clean.min_by(((near_misses, way)) => (near_misses, way.size)) else return usual
  best
}

// The plan's steps, and then the joiner's moves and the merge.
internal fn with_merge(run: Run, kept: Stop, start: Stop, moves: [Direction]) -> List<Step> {
  (keeper, joiner) = (kept.droplet, start.droplet)
  run.plan.steps + moves_of(joiner, moves) + [Step { droplet: keeper, action: :merge(joiner) }]
}

// Like any suggested route, a merge goes by the plate as it is before waits are inserted. This is
// none if there are too many steps.
fn trial(run: Run, kept: Stop, start: Stop, moves: [Direction]) -> Run? {
  Run(Plan { plate: run.plan.plate, steps: with_merge(run, kept, start, moves) }) catch _ {
    return none
  }
}

// The crossings that there are before waits are inserted.
fn plain_crossings(run: Run) -> List<Warning> {
  if run.resolved == 0 { return copy run.crossings }
  run.with_switch(false).crossings
}

// How often a droplet comes onto a square that another liquid is still on. That brings no warning
// of residue, but a way is no cleaner for it.
fn collisions(run: Run) -> Int {
  liquids = run.stays.filter(stay => not stay.stop.is_wash)
  liquids.sum(
    comer => liquids.count(
      host => host.stop.square == comer.stop.square
        and host.covers(comer.arrives)
        and not host.stop.mixture.is_same_liquid(comer.stop.mixture)
    )
  )
}
