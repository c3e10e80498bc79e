// The earliest tick for each step, under a growing set of orders between steps.
import ./plan { Step }
import ./route { Stop }
import ./schedule { delays_no_first_dose, step_ticks }
import ./zone { Order }

pub type Timetable { pub readonly ticks: List<Size>, followers: List<List<Order>> }

// Starts with just the orders that the plan itself imposes.
pub fn Timetable.new(steps: [Step], stops: [Stop]) -> Timetable {
  var followers = List.filled(steps.size, List<Order>())
  for stop in stops {
    if stop.ended_by is some(then) {
      followers[stop.began_by].push(Order { first: stop.began_by, then })
    }
  }

  Timetable { ticks: step_ticks(steps, stops, List.filled(steps.size, 0)), followers }
}

// Returns none if the orders would leave some step waiting for itself. The work that it does is
// taken from `effort`.
pub fn Timetable.with_orders(self, orders: [Order], edit effort: Int) -> Timetable? {
  var timetable = copy self
  effort -= @ticks.size + orders.size
  for order in orders {
    if not timetable.impose(order, edit effort) { return none }
  }

  timetable
}

// Puts off the later step, and whatever follows it, for as long as is needed.
fn Timetable.impose(edit self, order: Order, edit effort: Int) -> Bool {
  @followers[order.first].push(order)
  var pending: List<Order> = [order]
  while pending.pop() is some(next) {
    effort -= 1
    if next.holds(@ticks) { continue }
    if next.then == order.first { return false }

    @ticks[next.then] = @ticks[next.first] + next.gap
    pending.extend(@followers[next.then])
  }

  true
}

// A timetable is better if it ends sooner, and then if it delays less.
pub fn Timetable.cost(self) -> (Int, Int) { (@ticks.max() else 0, @ticks.sum()) }

// How many ticks later each step is than the plan would allow, given the steps that lead to it.
pub fn Timetable.waits(self, steps: [Step], stops: [Stop]) -> List<Size> {
  claim result.size == @ticks.size
  claim delays_no_first_dose(result, steps)

  var waits = copy @ticks
  for stop in stops {
    step = stop.ended_by else continue
    waits[step] = min(waits[step], @ticks[step] - @ticks[stop.began_by] - 1)
  }

  for at, step in steps {
    :dispense(dose) = step.action else continue

    // No zone puts off one that's due at 0, but this way no proof has to look inside the search.
    waits[at] = if dose.due == 0 { 0 } else { @ticks[at] - dose.due }
  }

  waits
}
