// There are two kinds of time. Both are only ever used for differences, so they may wrap.

// How many ticks a fleet has had. Alarms go by this.
pub type FleetTime = u64

// The fleet's time, less the ticks in which one robot has been held. Its timers go by this.
pub type RobotTime = u64

// Tells one robot's time, without having to be moved on in each tick. While the robot isn't held,
// the two times advance together, so the clock keeps how far the robot's is behind. While it's
// held, its time stands still, so the clock keeps that. It never needs both, so they share eight
// bytes, and its owner has to know whether the robot is held.
pub type RobotClock { lag_or_time: u64 }

// Returns the clock of a robot that has never been held.
pub inline fn RobotClock.new() -> RobotClock { RobotClock { lag_or_time: 0 } }

// Returns the time of a robot that isn't held.
pub inline fn RobotClock.time_at(self, fleet_time: FleetTime) -> RobotTime {
  lag = @lag_or_time
  fleet_time -% lag
}

// Returns the time of a robot that's held.
pub inline fn RobotClock.held_time(self) -> RobotTime { @lag_or_time }

pub inline fn RobotClock.hold(edit self, fleet_time: FleetTime) {
  claim @held_time() == (old self).time_at(fleet_time)

  @lag_or_time = @time_at(fleet_time)
}

pub inline fn RobotClock.release(edit self, fleet_time: FleetTime) {
  claim @time_at(fleet_time) == (old self).held_time()

  lag = fleet_time -% @held_time()
  @lag_or_time = lag
}
