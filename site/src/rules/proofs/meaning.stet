// Facts about what steps mean, which the proofs of runs and of edits use.
part of meaning

pub proof fn begins_possibly(plate: Plate, steps: [Step], count: Int) {
  require 0 <= count <= steps.size
  claim if is_possible(plate, steps) { is_possible(plate, steps[..count]) }

  if count < steps.size { begins_possibly(plate, steps[..steps.size - 1], count) }
}

pub proof fn unused_is_nowhere(steps: [Step], droplet: Droplet) {
  claim if is_unused(steps, droplet) { spot_after(steps, droplet) is none }

  if steps.size > 0 { unused_is_nowhere(steps[..steps.size - 1], droplet) }
}

pub proof fn unused_is_empty(steps: [Step], droplet: Droplet, reagent: Reagent) {
  claim if is_unused(steps, droplet) { drips_after(steps, droplet, reagent) == 0 }

  if steps.size > 0 { unused_is_empty(steps[..steps.size - 1], droplet, reagent) }
}

// Only a dispense, a merge or a split changes a mixture, and only those of its own droplets.
pub proof fn keeps_mixture(earlier: [Step], step: Step, droplet: Droplet, mixture: Mixture) {
  require is_mixture_after(earlier, droplet, mixture)
  require not has_part_in(droplet, step) or step.action is :move(_) | :wait
  claim is_mixture_after(earlier + [step], droplet, mixture)

  (steps, factor) = (earlier + [step], fineness(step))
  volume = Reagent.all.sum(reagent => drips_after(earlier, droplet, reagent))
  prove every reagent: Reagent {
    drips_after(steps, droplet, reagent) == drips_after(earlier, droplet, reagent) * factor
  }

  prove Reagent.all.sum(reagent => drips_after(steps, droplet, reagent)) == volume * factor
}

// Whether a droplet can do after the `edited` steps whatever it could do after the `original` ones.
pub spec fn is_unaffected(droplet: Droplet, edited: [Step], original: [Step]) -> Bool {
  spot_after(edited, droplet) == spot_after(original, droplet)
    and is_wash_after(edited, droplet) == is_wash_after(original, droplet)
    and if is_unused(original, droplet) { is_unused(edited, droplet) }
}

pub proof fn adds_step(plate: Plate, steps: [Step], step: Step) {
  claim is_possible(plate, steps + [step])
    == (is_possible(plate, steps) and can_take(plate, steps, step))
  claim every droplet: Droplet {
    is_unused(steps + [step], droplet)
      == (is_unused(steps, droplet) and not has_part_in(droplet, step))
  }

  claim every droplet: Droplet {
    if not has_part_in(droplet, step) {
      spot_after(steps + [step], droplet) == spot_after(steps, droplet)
        and is_wash_after(steps + [step], droplet) == is_wash_after(steps, droplet)
    }
  }
}

pub proof fn takes_its_step(plate: Plate, steps: [Step], at: Int) {
  require is_possible(plate, steps) and 0 <= at < steps.size
  claim is_possible(plate, steps[..at]) and can_take(plate, steps[..at], steps[at])
  claim identical(steps[..at + 1], steps[..at] + [steps[at]])
}

// A step can be kept if the edit hasn't affected its droplets.
pub proof fn keeps_step(plate: Plate, edited: [Step], original: [Step], step: Step) {
  require is_possible(plate, edited) and can_take(plate, original, step)
  require every droplet: Droplet {
    if has_part_in(droplet, step) { is_unaffected(droplet, edited, original) }
  }

  claim is_possible(plate, edited + [step])
  claim every droplet: Droplet {
    if is_unaffected(droplet, edited, original) {
      is_unaffected(droplet, edited + [step], original + [step])
    }
  }

  adds_step(plate, original, step)
}

pub spec fn is_idle(droplet: Droplet, steps: [Step], from: Int, to: Int) -> Bool {
  every at, step in steps {
    if from <= at < to { not has_part_in(droplet, step) }
  }
}

// The same, of a run of steps.
pub proof fn keeps_steps(plate: Plate, edited: [Step], steps: [Step], from: Int, to: Int) {
  require is_possible(plate, edited) and is_possible(plate, steps) and 0 <= from <= to <= steps.size
  require every droplet: Droplet {
    is_unaffected(droplet, edited, steps[..from]) or is_idle(droplet, steps, from, to)
  }

  claim is_possible(plate, edited + steps[from..to])
  claim every droplet: Droplet {
    if is_unaffected(droplet, edited, steps[..from]) {
      is_unaffected(droplet, edited + steps[from..to], steps[..to])
    }
  }

  claim every droplet: Droplet {
    if is_idle(droplet, steps, from, to) {
      spot_after(edited + steps[from..to], droplet) == spot_after(edited, droplet)
        and is_wash_after(edited + steps[from..to], droplet) == is_wash_after(edited, droplet)
    }
  }

  if from == to { return }
  keeps_steps(plate, edited, steps, from, to - 1)
  takes_its_step(plate, steps, to - 1)
  keeps_step(plate, edited + steps[from..to - 1], steps[..to - 1], steps[to - 1])
}

// A droplet that has been absorbed or drained never comes back.
pub proof fn stays_gone(plate: Plate, steps: [Step], at: Int, droplet: Droplet) {
  require is_possible(plate, steps) and 0 <= at < steps.size and takes_off(steps[at], droplet)
  claim is_idle(droplet, steps, at + 1, steps.size) and spot_after(steps, droplet) is none

  if at + 1 < steps.size {
    earlier = steps[..steps.size - 1]
    stays_gone(plate, earlier, at, droplet)
  }
}

pub spec fn takes_off(step: Step, droplet: Droplet) -> Bool {
  step.action == :merge(droplet) or (step.action is :drain and step.droplet == droplet)
}

// A dose's reagent, volume and tick, and a split's share, make no difference to where droplets go.
// But only one that never merges or splits can become a wash.
pub proof fn swaps_step(plate: Plate, steps: [Step], at: Int, step: Step) {
  require is_possible(plate, steps)
    and 0 <= at < steps.size
    and is_swap(plate, steps, steps[at], step)
  claim is_possible(plate, steps.with_item_at(at, step))

  swaps_within(plate, steps, at, step, steps.size)
}

pub spec fn is_swap(plate: Plate, steps: [Step], before: Step, after: Step) -> Bool {
  after.droplet == before.droplet and match (after.action, before.action) {
    (:dispense(one), :dispense(another)) => one.square == another.square
      and (one.due == another.due or can_come_on(plate, one))
      and (one.reagent != :wash or another.reagent == :wash or never_mixes(steps, after.droplet))
    (:split(one), :split(another)) => one.child == another.child and one.toward == another.toward
    else => after == before
  }
}

pub spec fn never_mixes(steps: [Step], droplet: Droplet) -> Bool {
  every step in steps {
    not (has_part_in(droplet, step) and step.action is :merge(_) | :split(_))
  }
}

proof fn swaps_within(plate: Plate, steps: [Step], at: Int, step: Step, count: Int) {
  require is_possible(plate, steps)
    and 0 <= at < steps.size
    and is_swap(plate, steps, steps[at], step)
  require 0 <= count <= steps.size

  spec edited = steps.with_item_at(at, step)
  claim is_possible(plate, edited[..count])
  claim every droplet: Droplet {
    spot_after(edited[..count], droplet) == spot_after(steps[..count], droplet)
      and is_unused(edited[..count], droplet) == is_unused(steps[..count], droplet)
      and if is_wash_after(edited[..count], droplet) {
        is_wash_after(steps[..count], droplet) or never_mixes(steps, droplet)
      }
  }

  if count == 0 { return }
  swaps_within(plate, steps, at, step, count - 1)
  takes_its_step(plate, steps, count - 1)
  prove identical(edited[..count], edited[..count - 1] + [edited[count - 1]])
  adds_step(plate, steps[..count - 1], steps[count - 1])
  adds_step(plate, edited[..count - 1], edited[count - 1])
}

pub proof fn walks_on(plate: Plate, from: Spot, moves: [Direction], to: Spot, next: Direction) {
  require is_walk(plate, from, moves, to) and to.moved(next, 1).is_on(plate)
  claim is_walk(plate, from, moves + [next], to.moved(next, 1))

  if moves.size > 0 {
    walks_on(plate, from.moved(moves[0], 1), moves[1..], to, next)
  }
}

// A walk can be added to the steps, and affects no other droplet.
pub proof fn takes_walk(
  plate: Plate,
  steps: [Step],
  droplet: Droplet,
  moves: [Direction],
  added: [Step],
  to: Spot,
) {
  require is_possible(plate, steps)
  require spot_after(steps, droplet) is some(from) and is_walk(plate, from, moves, to)
  require added.size == moves.size
  require every at, step in added { step.droplet == droplet and step.action == :move(moves[at]) }
  claim is_possible(plate, steps + added) and spot_after(steps + added, droplet) == to
  claim is_wash_after(steps + added, droplet) == is_wash_after(steps, droplet)
  claim every other: Droplet {
    other == droplet or is_unaffected(other, steps + added, steps)
  }

  decreases moves.size

  if moves.size > 0 {
    takes_walk(plate, steps + [added[0]], droplet, moves[1..], added[1..], to)
  }
}

// A droplet that has done nothing yet can be dispensed on any other square.
pub proof fn starts_elsewhere(plate: Plate, steps: [Step], at: Int, step: Step) {
  require is_possible(plate, steps) and 0 <= at < steps.size and steps[at].action is :dispense(_)
  require step.droplet == steps[at].droplet and is_idle(step.droplet, steps, at + 1, steps.size)
  require step.action is :dispense(dose) and can_come_on(plate, dose)

  spec edited = steps.with_item_at(at, step)
  claim is_possible(plate, edited)
  claim step.action is :dispense(dose)
    and spot_after(edited, step.droplet) == spot_of(dose.square)
    and is_wash_after(edited, step.droplet) == (dose.reagent == :wash)
  claim every other: Droplet { other == step.droplet or is_unaffected(other, edited, steps) }

  takes_its_step(plate, steps, at)
  adds_step(plate, steps[..at], steps[at])
  keeps_steps(plate, steps[..at] + [step], steps, at + 1, steps.size)
}
