part of behaviortree

// A hold leaves a robot's bytes as they are, so it's still at its actions, but they aren't running.
// It has the stopped routine until the tick after its release, which acts on the results that the
// hold heard, and starts the other actions again.

type Mode =
  | working
  | held
  | released  // It hasn't had a tick since.

// Returns the commands that cancel whatever the robot is doing, as `reset` does, but keeps its
// progress, and the result of each action that turns out to have ended. Until it's released, ticks
// ask nothing about it and give it no commands, and its timers stand still.
pub fn Fleet.hold<C: Plain, A: Plain, W: World<C, A>>(
  edit self,
  robot: Size,
  edit world: W,
) -> List<Command<A>> {
  require robot < @size()
  claim terminates
  claim @has_touched_only(old self, robot) and @states == old @states

  // Each of its jobs ends exactly once, and none is left running.
  claim every job: Job<A> { @accounts_for(job, old self, result) }
  claim @mode_of(robot) == :held and result.all(command => command is :cancel(_))

  // It loses no result, and takes no time from any timer.
  claim @has_kept_results(old self, robot)
  claim every other in 0..@size() { @has_aged(old self, other, 0) }

  commands = @stop(robot, edit world)
  if @modes[robot] != :held and @program.has_timers { @clocks[robot].hold(@fleet_time) }
  @modes[robot] = :held
  @routines[robot] = stopped_routine
  commands
}

// Lets a held robot carry on in the next tick, which decides just as if there had been no hold.
// Each action that the hold canceled starts again, unless the robot leaves it in that tick.
pub fn Fleet.release(edit self, robot: Size) {
  require robot < @size()
  claim identical(self, Fleet { ..old self, modes: @modes, clocks: @clocks })
  claim @modes
    == if (old self).is_held(robot) {
      (old @modes).with_item_at(robot, :released)
    } else {
      old @modes
    }

  claim every job: Job<A> { @is_running(job) == (old self).is_running(job) }
  claim every other in 0..@size() { @has_aged(old self, other, 0) }

  if @modes[robot] != :held { return }
  if @program.has_timers { @clocks[robot].release(@fleet_time) }
  @modes[robot] = :released
}

// Says whether the robot has been held, and hasn't been released since.
pub fn Fleet.is_held(self, robot: Size) -> Bool {
  require robot < @size()
  claim result == (@mode_of(robot) == :held)

  @modes[robot] == :held
}

// Returns the time that a robot's timers go by, while it isn't held.
inline fn Program.robot_time(
  self,
  robot: Size,
  clocks: [RobotClock],
  fleet_time: FleetTime,
) -> RobotTime {
  if @has_timers { clocks[robot].time_at(fleet_time) } else { fleet_time }
}

// Gives a robot its first tick since it was released.
fn Fleet.carry_on<C: Plain, A: Plain, W: World<C, A>>(
  edit self,
  robot: Size,
  edit world: W,
  edit commands: List<Command<A>>,
) {
  proved require robot < @size() and @mode_of(robot) == :released
  proved require @transcript.about(robot).is_empty() and are_in_order(commands, robot)
  proved require every job: Job<A> {
    if job.robot == robot { @transcript.finishes(job) == 0 }
  }

  claim @size() == (old self).size() and @fleet_time == old @fleet_time
  claim @has_asked_only(old self, robot, robot + 1)
    and @has_planned_only(old self, robot, robot + 1)
  claim are_in_order(commands, robot + 1)
    and @accounts_for_range(robot, robot + 1, old self, old commands, commands)

  (size, lanes) = (@program.bytes_per_robot, @program.lanes_per_robot)
  proof is_in_fleet(robot, @routines.size - 1, size)
  robot_time = @program.robot_time(robot, @clocks, @fleet_time)
  edit state = @states[robot * size..(robot + 1) * size]
  prove state == (old self).state_of(robot)
  @routines[robot] = @program.restart(
    robot,
    robot_time,
    @results[robot * lanes..(robot + 1) * lanes],
    edit state,
    edit world,
    edit @transcript,
    edit @scratch,
    edit commands,
  )
  if @program.has_timers {
    @alarms[robot] = @fleet_time +% @program.ticks_to_alarm(state, robot_time)
  }

  @modes[robot] = :working
  proof others_are_untouched(@program, robot, old @states, old @routines, @states, @routines)
}

// Ticks a robot that has no jobs to poll or cancel, so each action that it ends up at gets a start.
// `results` has what its hold heard in each lane. Returns its next routine.
fn Program.restart<C: Plain, A: Plain, W: World<C, A>>(
  self,
  robot: Size,
  robot_time: RobotTime,
  results: [Status],
  edit state: [u8],
  edit world: W,
  edit transcript: Transcript<C, A>,
  edit scratch: Scratch,
  edit commands: List<Command<A>>,
) -> Routine {
  spec parked = @parked_at(old state)
  proved require @is_valid(state) and @is_clean(scratch)
  proved require transcript.about(robot).is_empty() and are_in_order(commands, robot)

  claim @is_valid(state) and @is_routine_for(result, state) and @is_clean(scratch)
  claim transcript.has_only(old transcript, robot, @rechecks_for(parked))
    and transcript.has_same_finishes(old transcript)
  claim are_in_order(commands, robot + 1)
  claim every job: Job<A> {
    if job.robot == robot {
      tally(job, 0, commands).explains(false, @runs(robot, @parked_at(state), job))
    } else {
      tally(job, 0, commands) == tally(job, 0, old commands)
    }
  }

  var slot = @root
  spec var done = 0
  loop {
    invariant @is_valid(state) and @parked_at(state) == parked and @is_clean(scratch)
    invariant 0 <= done < parked.size and slot.point_in(state) == parked[done]

    // It has rechecked the points so far, and polled nothing.
    invariant transcript.has_only(old transcript, robot, @rechecks_for(parked[..done]))
      and transcript.has_same_finishes(old transcript)
    decreases parked.size - done

    id = slot.point(state)
    var events = Events {}
    if @points[id].wait is :action(task, _) { events.status = results[task.lane] }
    _ = @recheck(
      id,
      robot,
      robot_time,
      edit events,
      edit state,
      edit world,
      edit transcript,
      edit scratch.next_interrupt,
    )
    scratch.events[id] = events
    proof has_route(self, state)
    spec done += 1
    slot = @points[id].next_slot else break
  }

  @run(robot, robot_time, edit state, edit world, edit scratch)
  var lanes_used: Size = 0
  routine = @plan(state, edit scratch.after, edit lanes_used)
  proof hands_over(
    self,
    robot,
    [],
    scratch.surprises,
    @parked_at(state),
    scratch.before,
    scratch.after,
    @lanes_per_robot,
  )
  @hand_over(robot, scratch.before, scratch.after, edit commands)
  proof adds_handover(
    self,
    robot,
    [],
    scratch.surprises,
    @parked_at(state),
    old commands,
    commands[(old commands).size..],
  )
  scratch.after.fill(none)
  routine
}
