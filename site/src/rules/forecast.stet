// When an edit that hasn't been made yet would take effect. It can change which waits are inserted,
// so that's read from the run that it would lead to.
import ./droplet { Droplet }
import ./edits { Edit, position_after, present }
import ./plan { Plan }
import ./route
import ./run { Run }
import ./schedule { stops_in }
import ./track { stay_at }

// The last tick at which the droplet is still on its square, once it has been given the moves that
// `travel` or `travel_to` made at this tick.
pub fn departure(run: Run, droplet: Droplet, tick: Int, made: Edit) -> Int {
  claim if succeeds and made.sends_off(run, droplet, tick) {
    stay_at(run, droplet, tick) is some(now)
      and any stay in Run(Plan { ..run.plan, steps: made.steps }).stays {
        (stay.stop.droplet, stay.stop.square) == (droplet, now.stop.square)
          and stay.stop.began_by == now.stop.began_by
          and stay.leaves == result + 1
      }
  }

  stop = present(run, droplet, tick).stop
  first_move = position_after(run, stop)
  edited = run_after(run, made)
  proof if made.sends_off(run, droplet, tick) {
    route.keeps_stop(run.plan.steps, stop, made.steps, stops_in(edited.stays), first_move)
  }

  edited.ticks[first_move] - 1
}

// The tick at which the droplet that `dispense` has added would come on.
pub fn arrival(run: Run, made: Edit) -> Int { run_after(run, made).ticks[made.steps.size - 1] }

fn run_after(run: Run, made: Edit) -> Run { Run(Plan { ..run.plan, steps: made.steps }) }
