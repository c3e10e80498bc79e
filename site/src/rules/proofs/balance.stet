// Why nothing is lost. The stops that a step begins hold as much as those that it ends, plus any
// dose, unless it's a drain, which begins none. So it doesn't matter which steps have been taken.
part of balance

// How many times smaller the drips get, from this step to the end of the plan.
spec fn fineness_from(steps: [Step], at: Int) -> Int {
  claim result > 0
  decreases steps.size - at

  if 0 <= at < steps.size { fineness(steps[at]) * fineness_from(steps, at + 1) } else { 1 }
}

proof fn ends_as_fine(steps: [Step], at: Int) {
  require 0 <= at <= steps.size
  claim drips_per_microliter(steps[..at]) * fineness_from(steps, at) == drips_per_microliter(steps)
  decreases steps.size - at

  if at < steps.size { ends_as_fine(steps, at + 1) }
}

// What a droplet holds after so many steps, in the drips of the whole plan.
spec fn held(steps: [Step], count: Int, droplet: Droplet, reagent: Reagent) -> Int {
  if not (0 <= count <= steps.size) { return 0 }
  drips_after(steps[..count], droplet, reagent) * fineness_from(steps, count)
}

spec fn load(steps: [Step], stop: Stop, reagent: Reagent) -> Int {
  held(steps, stop.began_by + 1, stop.droplet, reagent)
}

proof fn is_exact(steps: [Step], stop: Stop, reagent: Reagent) {
  require stop.has_its_mixture(steps)

  spec unit = drips_per_microliter(steps)
  claim stop.mixture.amount(reagent).equals(load(steps, stop, reagent), unit)
  claim drips_in(stop, reagent, unit) == load(steps, stop, reagent)

  count = stop.began_by + 1
  ends_as_fine(steps, count)
  fraction.scales(
    stop.mixture.amount(reagent),
    drips_after(steps[..count], stop.droplet, reagent),
    drips_per_microliter(steps[..count]),
    fineness_from(steps, count),
  )
}

proof fn keeps_its_load(steps: [Step], stop: Stop, count: Int, reagent: Reagent) {
  require stop.is_in_place(steps) and stop.is_held_after(count) and count <= steps.size
  claim held(steps, count, stop.droplet, reagent) == load(steps, stop, reagent)

  if count > stop.began_by + 1 { keeps_its_load(steps, stop, count - 1, reagent) }
}

// One step, as its droplets see it.
proof fn step_conserves(plate: Plate, steps: [Step], at: Int, reagent: Reagent) {
  require 0 <= at < steps.size and can_take(plate, steps[..at], steps[at])

  spec step = steps[at]
  spec after = held(steps, at + 1, step.droplet, reagent)
  spec before = held(steps, at, step.droplet, reagent)
  claim match step.action {
    :dispense(_) => after == dose_of(step, reagent) * drips_per_microliter(steps)
    :merge(joiner) => joiner != step.droplet and after == before + held(steps, at, joiner, reagent)
    :split(split) =>
      split.child != step.droplet and after + held(steps, at + 1, split.child, reagent) == before
    else => after == before
  }

  ends_as_fine(steps, at)
  meaning.unused_is_nowhere(steps[..at], step.droplet)
  prove fineness_from(steps, at) == fineness(step) * fineness_from(steps, at + 1)
}

spec fn begun(steps: [Step], stop: Stop, at: Int, reagent: Reagent) -> Int {
  if stop.began_by == at { load(steps, stop, reagent) } else { 0 }
}

spec fn ended(steps: [Step], stop: Stop, at: Int, reagent: Reagent) -> Int {
  if stop.ended_by == at { load(steps, stop, reagent) } else { 0 }
}

// The sum of a list whose terms are all 0, apart from one or two.
proof fn sum_of_two(stops: [Stop], i: Int, j: Int, term: fn(Stop) -> Int) {
  require every at, stop in stops { at == i or at == j or term(stop) == 0 }
  claim stops.sum(term)
    == (if 0 <= i < stops.size { term(stops[i]) } else { 0 })
      + (if 0 <= j < stops.size and j != i { term(stops[j]) } else { 0 })

  if stops.size > 0 { sum_of_two(stops[..stops.size - 1], i, j, term) }
}

proof fn sum_of_begun(plate: Plate, steps: [Step], stops: [Stop], at: Int, reagent: Reagent) {
  require are_stops_of(steps, stops) and 0 <= at < steps.size
  require can_take(plate, steps[..at], steps[at]) and steps[at].action is not :drain

  spec step = steps[at]
  claim stops.sum(stop => begun(steps, stop, at, reagent))
    == held(steps, at + 1, step.droplet, reagent)
      + if step.action is :split(split) { held(steps, at + 1, split.child, reagent) } else { 0 }

  step_conserves(plate, steps, at, reagent)
  other = if step.action is :split(split) { split.child } else { step.droplet }
  prove route.has_stop(stops, step.droplet, at) and route.has_stop(stops, other, at)

  if stops.find_where(stop => stop.droplet == step.droplet and stop.began_by == at) is some(i)
      and stops.find_where(stop => stop.droplet == other and stop.began_by == at) is some(j) {
    sum_of_two(stops, i, j, stop => begun(steps, stop, at, reagent))
  }
}

proof fn sum_of_ended(plate: Plate, steps: [Step], stops: [Stop], at: Int, reagent: Reagent) {
  require is_possible(plate, steps) and are_stops_of(steps, stops) and 0 <= at < steps.size
  require can_take(plate, steps[..at], steps[at])

  spec step = steps[at]
  claim stops.sum(stop => ended(steps, stop, at, reagent)) == match step.action {
    :dispense(_) => 0
    :merge(joiner) => held(steps, at, step.droplet, reagent) + held(steps, at, joiner, reagent)
    else => held(steps, at, step.droplet, reagent)
  }

  if step.action is :dispense(_) {
    route.only_a_dispense_ends_nothing(plate, steps, stops, at)
    return
  }

  step_conserves(plate, steps, at, reagent)
  other = if step.action is :merge(joiner) { joiner } else { step.droplet }
  route.is_at_a_stop(steps, stops, step.droplet, at)
  route.is_at_a_stop(steps, stops, other, at)
  route.is_at_one_stop(steps, stops, at)

  if stops.find_where(stop => stop.droplet == step.droplet and stop.is_held_after(at)) is some(i)
      and stops.find_where(stop => stop.droplet == other and stop.is_held_after(at)) is some(j) {
    // Each of the two still holds what it came with.
    keeps_its_load(steps, stops[i], at, reagent)
    keeps_its_load(steps, stops[j], at, reagent)
    sum_of_two(stops, i, j, stop => ended(steps, stop, at, reagent))
  }
}

// What a stop adds to the plate and the drain together, counting only those of the first steps that
// are done.
spec fn share_of_plate(
  steps: [Step],
  stop: Stop,
  is_done: [Bool],
  count: Int,
  reagent: Reagent,
) -> Int {
  has_begun = stop.began_by < count and is_done.get(stop.began_by) == true
  has_ended = stop.ended_by is some(at)
    and at < count
    and is_done.get(at) == true
    and not is_drain_at(steps, stop.ended_by)
  (if has_begun { load(steps, stop, reagent) } else { 0 })
    - if has_ended { load(steps, stop, reagent) } else { 0 }
}

proof fn sum_by_terms(
  stops: [Stop],
  after: fn(Stop) -> Int,
  before: fn(Stop) -> Int,
  gain: fn(Stop) -> Int,
  loss: fn(Stop) -> Int,
) {
  require every stop in stops { after(stop) == before(stop) + gain(stop) - loss(stop) }
  claim stops.sum(after) == stops.sum(before) + stops.sum(gain) - stops.sum(loss)

  if stops.size > 0 {
    sum_by_terms(stops[..stops.size - 1], after, before, gain, loss)
  }
}

proof fn balances(
  plate: Plate,
  steps: [Step],
  stops: [Stop],
  is_done: [Bool],
  count: Int,
  reagent: Reagent,
) {
  require is_possible(plate, steps) and are_stops_of(steps, stops)
  require 0 <= count <= steps.size and is_done.size == steps.size
  claim stops.sum(stop => share_of_plate(steps, stop, is_done, count, reagent))
    == total_dose(steps, is_done, count, reagent) * drips_per_microliter(steps)

  if count == 0 { return }
  at = count - 1
  balances(plate, steps, stops, is_done, at, reagent)
  if is_done[at] and steps[at].action is not :drain {
    meaning.begins_possibly(plate, steps, count)
    step_conserves(plate, steps, at, reagent)
    sum_of_begun(plate, steps, stops, at, reagent)
    sum_of_ended(plate, steps, stops, at, reagent)
    sum_by_terms(
      stops,
      stop => share_of_plate(steps, stop, is_done, count, reagent),
      stop => share_of_plate(steps, stop, is_done, at, reagent),
      stop => begun(steps, stop, at, reagent),
      stop => ended(steps, stop, at, reagent),
    )
  } else {
    prove stops.sum(stop => share_of_plate(steps, stop, is_done, count, reagent))
      == stops.sum(stop => share_of_plate(steps, stop, is_done, at, reagent))
  }
}
