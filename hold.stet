part of behaviortree

// A hold leaves a robot's bytes as they are, so it's still at its actions, but they aren't running.
// It has the stopped routine until the tick after its release, which acts on the results that the
// hold heard, and starts the other actions again.

type Mode =
  | working
  | held
  | released  // It hasn't had a tick since.

// Returns the commands that cancel whatever the robot is doing, as `reset` does, but keeps its
// progress, and the result of each action that turns out to have ended. Until it's released, ticks
// ask nothing about it and give it no commands, and its timers stand still.
pub fn Fleet.hold<C: Plain, A: Plain, W: World<C, A>>(
  edit self,
  robot: Size,
  edit world: W,
) -> List<Command<A>> {
  require robot < @size()
  claim terminates
  claim @has_touched_only(old self, robot) and @states == old @states

  // Each of its jobs ends exactly once, and none is left running.
  claim every job: Job<A> { @accounts_for(job, old self, result) }
  claim @mode_of(robot) == :held and result.all(command => command is :cancel(_))

  // It loses no result, and takes no time from any timer.
  claim @has_kept_results(old self, robot)
  claim every other in 0..@size() { @has_aged(old self, other, 0) }

  commands = @stop(robot, edit world)
  if @modes[robot] != :held and @program.has_timers { @clocks[robot].hold(@fleet_time) }
  @modes[robot] = :held
  @routines[robot] = stopped_routine
  commands
}

// Lets a held robot carry on in the next tick, which decides just as if there had been no hold.
// Each action that the hold canceled starts again, unless the robot leaves it in that tick.
pub fn Fleet.release(edit self, robot: Size) {
  require robot < @size()
  claim identical(self, Fleet { ..old self, modes: @modes, clocks: @clocks })
  claim @modes
    == if (old self).is_held(robot) {
      (old @modes).with_item_at(robot, :released)
    } else {
      old @modes
    }

  claim every job: Job<A> { @is_running(job) == (old self).is_running(job) }
  claim every other in 0..@size() { @has_aged(old self, other, 0) }

  if @modes[robot] != :held { return }
  if @program.has_timers { @clocks[robot].release(@fleet_time) }
  @modes[robot] = :released
}

// Says whether the robot has been held, and hasn't been released since.
pub fn Fleet.is_held(self, robot: Size) -> Bool {
  require robot < @size()
  claim result == (@mode_of(robot) == :held)

  @modes[robot] == :held
}

// Says whether a robot has a turn in this tick, and puts one that was released back to work.
inline fn takes_turn(robot: Size, routine: Routine, edit modes: [Mode]) -> Bool {
  // Testing the form first saves most robots from reading their modes.
  if routine.form != stopped { return true }
  if modes[robot] == :held { return false }
  modes[robot] = :working
  true
}
