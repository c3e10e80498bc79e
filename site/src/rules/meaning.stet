// What a plan's steps mean, for the claims. None of this runs, and it shares no code with ./route
// or ./ledger, so that a mistake in those can't also be made here.
import ./droplet { Droplet }
import ./grid { Direction, Plate, Square }
import ./mixture { Mixture, Reagent }
import ./plan { Dose, Step }

part proofs/meaning

// A square that may be off the plate.
pub spec data Spot { column: Int, row: Int }

pub spec fn spot_of(square: Square) -> Spot { Spot { column: square.column, row: square.row } }

pub spec fn Spot.is_on(self, plate: Plate) -> Bool {
  0 <= @column < plate.columns and 0 <= @row < plate.rows
}

pub spec fn Spot.is_on_edge(self, plate: Plate) -> Bool {
  @is_on(plate) and not (0 < @column < plate.columns - 1 and 0 < @row < plate.rows - 1)
}

pub spec fn Spot.moved(self, direction: Direction, distance: Int) -> Spot {
  match direction {
    :up => Spot { column: @column, row: @row - distance }
    :right => Spot { column: @column + distance, row: @row }
    :down => Spot { column: @column, row: @row + distance }
    :left => Spot { column: @column - distance, row: @row }
  }
}

pub spec fn has_part_in(droplet: Droplet, step: Step) -> Bool {
  droplet == step.droplet or match step.action {
    :merge(joiner) => droplet == joiner
    :split(split) => droplet == split.child
    else => false
  }
}

// Whether there's a step at this position, and its droplet just stands still.
pub spec fn is_wait_at(steps: [Step], position: Size?) -> Bool {
  position is some(at) and at < steps.size and steps[at].action is :wait
}

pub spec fn is_drain_at(steps: [Step], position: Size?) -> Bool {
  position is some(at) and at < steps.size and steps[at].action is :drain
}

// Where a droplet is after these steps. It's none before it's made, and once it has been absorbed
// or drained.
pub spec fn spot_after(steps: [Step], droplet: Droplet) -> Spot? {
  step = steps.last() else return none
  earlier = steps[..steps.size - 1]
  if not has_part_in(droplet, step) { return spot_after(earlier, droplet) }
  if step.action is :dispense(dose) { return spot_of(dose.square) }

  from = spot_after(earlier, step.droplet) else return none
  match step.action {
    :move(direction) => from.moved(direction, 1)
    :split(split) => from.moved(split.toward, if droplet == split.child { 1 } else { -1 })
    :merge(joiner) => {
      if droplet == joiner { return none }
      other = spot_after(earlier, joiner) else return none
      Spot { column: (from.column + other.column) / 2, row: (from.row + other.row) / 2 }
    }
    :drain => none
    else => from
  }
}

// Whether the droplet is on the plate after these steps, and came from the bottle of wash.
pub spec fn is_wash_after(steps: [Step], droplet: Droplet) -> Bool {
  step = steps.last() else return false
  if not has_part_in(droplet, step) or step.action is :move(_) | :wait {
    return is_wash_after(steps[..steps.size - 1], droplet)
  }

  step.action is :dispense(dose) and dose.reagent == :wash
}

pub spec fn is_unused(steps: [Step], droplet: Droplet) -> Bool {
  every step in steps { not has_part_in(droplet, step) }
}

pub spec fn can_come_on(plate: Plate, dose: Dose) -> Bool {
  spot = spot_of(dose.square)
  if dose.due == 0 { spot.is_on(plate) } else { spot.is_on_edge(plate) }
}

// Whether this step can come next.
pub spec fn can_take(plate: Plate, earlier: [Step], step: Step) -> Bool {
  if step.action is :dispense(dose) {
    return is_unused(earlier, step.droplet) and can_come_on(plate, dose)
  }

  from = spot_after(earlier, step.droplet) else return false
  match step.action {
    :move(direction) => from.moved(direction, 1).is_on(plate)
    :split(split) => is_unused(earlier, split.child)
      and not is_wash_after(earlier, step.droplet)
      and from.moved(split.toward, 1).is_on(plate)
      and from.moved(split.toward, -1).is_on(plate)
    :merge(joiner) => not is_wash_after(earlier, step.droplet)
      and not is_wash_after(earlier, joiner)
      and any side: Direction { spot_after(earlier, joiner) == from.moved(side, 2) }
    :drain => from.is_on_edge(plate)
    else => true
  }
}

// Whether the steps can all be carried out. This leaves out the limit on how many there are.
pub spec fn is_possible(plate: Plate, steps: [Step]) -> Bool {
  step = steps.last() else return true
  earlier = steps[..steps.size - 1]
  is_possible(plate, earlier) and can_take(plate, earlier, step)
}

// Whether these moves lead from one spot to the other, without leaving the plate.
pub spec fn is_walk(plate: Plate, from: Spot, moves: [Direction], to: Spot) -> Bool {
  first = moves.first() else return from == to
  from.moved(first, 1).is_on(plate) and is_walk(plate, from.moved(first, 1), moves[1..], to)
}

// Whether what the step at `left_by` left behind is a droplet's own trail after these steps. That's
// what it has left since it was dispensed or came out of a split, and both partners' at a merge.
pub spec fn is_own_after(steps: [Step], droplet: Droplet, left_by: Int) -> Bool {
  claim if result { 0 <= left_by < steps.size }

  step = steps.last() else return false
  earlier = steps[..steps.size - 1]
  if not has_part_in(droplet, step) { return is_own_after(earlier, droplet, left_by) }

  match step.action {
    :dispense(_) | :split(_) => false
    :merge(joiner) => droplet == step.droplet
      and (left_by == earlier.size
        or is_own_after(earlier, droplet, left_by)
        or is_own_after(earlier, joiner, left_by))
    else => left_by == earlier.size or is_own_after(earlier, droplet, left_by)
  }
}

// Whether it counts as their own for the droplets that take the step at `at`. In a merge either
// partner's trail does, and in a split the parent's does for both halves.
pub spec fn is_own_at(steps: [Step], at: Size, left_by: Int) -> Bool {
  step = steps.get(at) else return false
  is_own_after(steps[..at], step.droplet, left_by)
    or (step.action is :merge(joiner) and is_own_after(steps[..at], joiner, left_by))
}

// Liquid is counted in drips, which are small enough that no split has to round. A step makes them
// this many times smaller.
pub spec fn fineness(step: Step) -> Int {
  if step.action is :split(split) { split.share.whole } else { 1 }
}

pub spec fn drips_per_microliter(steps: [Step]) -> Int {
  claim result > 0

  step = steps.last() else return 1
  drips_per_microliter(steps[..steps.size - 1]) * fineness(step)
}

// How much of a reagent a droplet holds after these steps.
pub spec fn drips_after(steps: [Step], droplet: Droplet, reagent: Reagent) -> Int {
  step = steps.last() else return 0
  earlier = steps[..steps.size - 1]
  if not has_part_in(droplet, step) {
    return drips_after(earlier, droplet, reagent) * fineness(step)
  }

  had = drips_after(earlier, step.droplet, reagent)
  match step.action {
    :dispense(dose) => if dose.reagent == reagent {
      dose.volume * drips_per_microliter(earlier)
    } else {
      0
    }
    :merge(joiner) => if droplet == joiner {
      0
    } else {
      had + drips_after(earlier, joiner, reagent)
    }
    :split(split) => {
      share = split.share
      had * if droplet == split.child { share.part } else { share.whole - share.part }
    }
    else => had
  }
}

// Whether this is the droplet's volume, amounts and concentrations after these steps.
pub spec fn is_mixture_after(steps: [Step], droplet: Droplet, mixture: Mixture) -> Bool {
  volume = Reagent.all.sum(reagent => drips_after(steps, droplet, reagent))
  mixture.volume.equals(volume, drips_per_microliter(steps)) and every reagent: Reagent {
    drips = drips_after(steps, droplet, reagent)
    mixture.amount(reagent).equals(drips, drips_per_microliter(steps))
      and mixture.concentration(reagent).equals(drips, volume)
  }
}
