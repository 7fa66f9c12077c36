part of behaviortree

// A robot's *alarm* is the fleet's next tick in which one of its timers runs out. It's set whenever
// the robot's state changes or it carries on from a hold, so no other tick has to look at its
// timers.

const never_runs_out = u64.max_value()  // No timer has this many ticks left.

// Returns the time that a robot's timers go by, while it isn't held.
inline fn Program.robot_time(
  self,
  robot: Size,
  clocks: [RobotClock],
  fleet_time: FleetTime,
) -> RobotTime {
  if @has_timers { clocks[robot].time_at(fleet_time) } else { fleet_time }
}

inline fn Program.set_alarm(
  self,
  robot: Size,
  state: [u8],
  robot_time: RobotTime,
  fleet_time: FleetTime,
  edit alarms: [FleetTime],
) {
  proved require @is_valid(state)

  if @has_timers {
    alarms[robot] = fleet_time +% @ticks_to_alarm(state, robot_time)
  }
}

// Works out the ticks until a robot's alarm, from its state and its time. It follows the jumps
// that `run` would take if nothing happened. They test every running timer but the rests, which are
// in the watches at its points. They may stop short for a robot that's moving on anyway, whose
// alarm is set again in the next tick.
inline fn Program.ticks_to_alarm(self, state: [u8], robot_time: RobotTime) -> u64 {
  proved require @is_valid(state)

  var at = @start, soonest = never_runs_out
  loop {
    // These are jumps that `run` could take, so they all go down.
    invariant @outline.may_run(at, state)
    decreases at

    spec from = at
    at = match @code[at] {
      :resume(slot, _) if slot.point(state) != slot.base => {
        point = @points[slot.point(state)]
        soonest = min(soonest, @shortest_rest(point.watch, state, robot_time))
        point.next
      }
      :is_at(_, _, exits) => exits.on_failure
      :has_run_out(timer, exits) => {
        soonest = min(soonest, timer.ticks_left(state, robot_time))
        exits.on_failure
      }
      else => return soonest
    }

    proof steps_safely(self, from, state, at, state)
  }
}

// Returns the ticks until the next rest runs out, of this watch and those around it.
fn Program.shortest_rest(self, innermost: WatchId?, state: [u8], robot_time: RobotTime) -> u64 {
  var link = innermost, shortest = never_runs_out
  while link is some(id) {
    decreases if link is some(next) { next + 1 } else { 0 }

    if @watches[id].rest_left(state, robot_time) is some(left) { shortest = min(shortest, left) }
    link = @watches[id].outer
  }

  shortest
}

// Gives each robot whose alarm is for this tick work to do, whatever the world says about it. A
// stopped robot's alarm is from before its hold, and doesn't count.
fn wake(alarms: [FleetTime], fleet_time: FleetTime, edit routines: [Routine]) {
  claim every robot, routine in routines {
    before = (old routines)[robot]
    routine
      == if alarms.get(robot) == fleet_time and before.form != stopped {
        woken_routine
      } else {
        before
      }
  }

  for robot, alarm in alarms {
    if alarm == fleet_time and routines[robot].form != stopped { routines[robot] = woken_routine }
  }
}
