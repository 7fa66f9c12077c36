part of behaviortree

// A robot's *alarm* is the next tick in which one of its timers runs out. It's set whenever the
// robot's state changes, so no other tick has to look at its timers.

// Works out a robot's alarm from its state. It follows the jumps that `run` would take if nothing
// happened, which pass every timer that's running. They may stop short for a robot that's moving on
// anyway, but its alarm is set again in the next tick.
fn Program.next_alarm(self, state: [u8], now: Time) -> Time {
  var at = @start, soonest = u64.max_value()
  loop {
    at = match @code[at] {
      :resume(slot, _) => @points[slot.point(state)].next
      :is_at(_, _, exits) => exits.on_failure
      :has_run_out(timer, exits) => {
        soonest = min(soonest, timer.ticks_left(state, now))
        exits.on_failure
      }
      else => return now +% soonest
    }
  }
}

// Gives each robot whose alarm is for this tick work to do, whatever the world says about it.
fn wake(alarms: [Time], now: Time, edit routines: [Routine]) {
  for robot, alarm in alarms {
    if alarm == now { routines[robot] = Routine { form: moving_on } }
  }
}
