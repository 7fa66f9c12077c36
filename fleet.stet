part of behaviortree

// How an action, or a robot's whole tree, is getting on.
pub type Status = running | succeeded | failed

// One run of an action by one robot. Robots are numbered from 0. No two jobs that a robot is
// running have the same lane, even if they have the same action, so a table of robots by lanes can
// hold them.
pub data Job<A: Plain> { robot: Size, lane: Size, action: A }

pub type Command<A: Plain> = start(Job<A>) | cancel(Job<A>)

// What a fleet needs to ask about the robots that it drives.
pub trait World<C: Plain, A: Plain> {
  // Says whether a condition holds for a robot now.
  holds(edit self, robot: Size, condition: C) -> Bool

  // Says how a job is getting on. Each later `tick` asks once, until the job ends, and so does a
  // `reset` or a `hold` of its robot. Any answer but :running ends it, and it then gets no cancel.
  poll(edit self, job: Job<A>) -> Status
}

// Many robots that run one program.
pub type Fleet<C: Plain, A: Plain> {
  pub readonly program: Program<C, A>,
  states: List<u8>,          // Each robot's bytes, one robot after another.
  routines: List<Routine>,   // One for each robot, and then the spare one.
  modes: List<Mode>,         // One for each robot.
  alarms: List<FleetTime>,   // One for each robot, if the program has timers.
  clocks: List<RobotClock>,  // The same. Each tells its robot's time, which a hold stops.
  // For each robot, and then each lane, what the poll of its last hold or reset said. It's read
  // only for the actions that a released robot is at, all of which its hold polled.
  results: List<Status>,
  fleet_time: FleetTime = 0,
  scratch: Scratch,
  transcript: Transcript<C, A>,
}
  claim @routines.last() == spare_routine
  claim @routines.size >= 1 and @states.size == (@routines.size - 1) * @program.bytes_per_robot
  claim @alarms.size == @clocks.size == if @program.has_timers { @routines.size - 1 } else { 0 }
  claim @results.size == (@routines.size - 1) * @program.lanes_per_robot
  // Each robot is at points of the program, and its routine says just what its bytes do, except
  // within a tick whose alarm has woken it, and from a hold until it carries on.
  claim @program.are_robots(@states, @routines)
  claim are_modes_for(@modes, @routines)
  claim every pub method {
    if (old self).are_all_planned() { @are_all_planned() }
  }
  // No robot leaves a surprise or a lane in the scratch space for the next.
  claim @program.is_clean(@scratch)
  claim every method { identical(@program, old @program) }

pub fn Fleet.new(take program: Program<C, A>, robots: Size) -> Fleet<C, A> {
  claim result.size() == robots and every robot in 0..robots { result.is_at_start(robot) }
  claim result.are_all_planned() and every mode in result.modes { mode == :working }

  states = List.filled(robots * program.bytes_per_robot, u8(0))
  scratch = Scratch.new(program)
  var routines = List.filled(robots + 1, first_routine)
  routines[robots] = spare_routine
  modes = List.filled(robots, Mode.working)
  alarms = List.filled(if program.has_timers { robots } else { 0 }, u64(0))
  clocks = List.filled(alarms.size, RobotClock.new())
  results = List.filled(robots * program.lanes_per_robot, Status.running)
  proof robots_begin(program, [], [spare_routine], states, routines)
  Fleet {
    program,
    states,
    routines,
    modes,
    alarms,
    clocks,
    results,
    scratch,
    transcript: Transcript.new(),
  }
}

// In any fleet, each running job has a lane that no other job of its robot has.
pub proof fn jobs_have_own_lanes<C: Plain, A: Plain>(fleet: Fleet<C, A>) {
  claim fleet.has_jobs_in_lanes()

  prove every robot in 0..fleet.routines.size - 1 {
    fleet.program.are_apart(fleet.program.parked_at(fleet.state_of(robot)))
  } by {
    has_route(fleet.program, fleet.state_of(robot))
  }
}

// The number of robots.
pub fn Fleet.size(self) -> Size { @routines.size - 1 }

// Adds a robot, which begins its tree on the next tick, and returns its number.
pub fn Fleet.add_robot(edit self) -> Size {
  claim result == (old self).size() == @size() - 1 and @is_at_start(result)
  claim every robot in 0..result { @state_of(robot) == (old self).state_of(robot) }
  claim @modes == old @modes + [Mode.working]
  claim (old @results).is_prefix_of(@results)
    and every robot in 0..result { @has_aged(old self, robot, 0) }

  @states.grow_by(@program.bytes_per_robot, 0)
  @routines[@routines.size - 1] = first_routine
  @routines.push(spare_routine)
  @modes.push(:working)
  @results.grow_by(@program.lanes_per_robot, :running)
  if @program.has_timers {
    @alarms.push(@fleet_time)
    @clocks.push(RobotClock.new())
  }

  proof robots_begin(@program, old @states, old @routines, @states, @routines)
  @size() - 1
}

// Says whether the robot's tree ended in the last tick, and how. If so, the next begins it again.
// It's :running from a hold until the tick after the release.
pub fn Fleet.status(self, robot: Size) -> Status {
  require robot < @size()

  if @modes[robot] != :working { return :running }
  point = @program.root.point(@states[robot * @program.bytes_per_robot..])
  if @program.points[point].wait is :ended(status) { status } else { :running }
}

// Advances every robot that isn't held, and returns the commands to carry out, in order, before the
// next tick. Each robot's cancels come before its starts.
pub fn Fleet.tick<C: Plain, A: Plain, W: World<C, A>>(
  edit self,
  edit world: W,
) -> List<Command<A>> {
  claim terminates
  claim @size() == (old self).size() and @fleet_time == old @fleet_time +% 1

  // It polls each running job once, and rechecks just the conditions that may interrupt.
  claim every robot in 0..@size() { @has_asked(old self, robot) }

  // Every started action ends exactly once, and a robot's cancels come before its starts.
  claim every job: Job<A> { @accounts_for(job, old self, result) }
  claim are_in_order(result, @size())

  // A held robot's time stands still, its results are kept, and it gets no commands.
  claim every robot in 0..@size() {
    @has_aged(old self, robot, if (old self).is_held(robot) { 0 } else { 1 })
  }

  claim @results == old @results
  claim every job: Job<A> {
    if (old self).mode_of(job.robot) == :held { @transcript.tally(job, result) == Tally {} }
  }

  @begin_tick()
  gather(@size(), (from, to, edit commands) => @tick_range(from, to, edit world, edit commands))
}

// Gives the same commands as `tick`, and is several times faster, if you can tell which robots have
// news. `has_news` is called once for each robot, before it's advanced. It has to return true if
// one of the robot's jobs has ended, or one of its conditions has changed, since the last call.
// That includes a condition that's blocking a branch. If it returns false, a robot that's only
// waiting for its actions and timers is asked nothing, so nothing can interrupt it. A timer's
// running out isn't news: the fleet sees to that itself. Nor is a release, and a held robot's news
// is ignored.
//
// If you find news by comparing conditions, compare with those at the last tick of either kind, or
// you'll miss a change that a plain `tick` saw and that has since been undone.
pub fn Fleet.tick_with_news<C: Plain, A: Plain, W: World<C, A>>(
  edit self,
  edit world: W,
  has_news: fn(edit W, Size) -> Bool,
) -> List<Command<A>> {
  claim terminates
  claim @size() == (old self).size() and @fleet_time == old @fleet_time +% 1
  claim every robot in 0..@size() { @has_asked(old self, robot) or @has_skipped(old self, robot) }
  claim every robot in 0..@size() { @mode_of(robot) != :released }

  // Every started action ends exactly once, and a robot's cancels come before its starts.
  claim every job: Job<A> { @accounts_for(job, old self, result) }
  claim are_in_order(result, @size())

  // A held robot's time stands still, its results are kept, and it gets no commands.
  claim every robot in 0..@size() {
    @has_aged(old self, robot, if (old self).is_held(robot) { 0 } else { 1 })
  }

  claim @results == old @results
  claim every job: Job<A> {
    if (old self).mode_of(job.robot) == :held { @transcript.tally(job, result) == Tally {} }
  }

  @begin_tick()
  gather(@size(), (from, to, edit commands) => {
    for robot in from..to {
      invariant every other in 0..@size() {
        @has_skipped(old self, other) or other < robot and @has_asked(old self, other)
      }

      invariant every other in 0..robot { @is_planned(other) and @mode_of(other) != :released }

      // A robot that's skipped has no polls and no commands, so its jobs run on.
      invariant every job: Job<A> {
        @accounts_for(job, old self, commands)
          and (job.robot < robot or @transcript.tally(job, commands) == Tally {})
      }

      if has_news(edit world, robot) or not @routines[robot].waits_for_news() {
        @tick_range(robot, robot + 1, edit world, edit commands)
      }
    }
  })
}

fn Fleet.begin_tick(edit self) {
  claim @size() == (old self).size()
    and @states == old @states
    and @fleet_time == old @fleet_time +% 1
  claim @modes == old @modes
  claim identical(@transcript, Transcript<C, A>.new())

  @transcript = Transcript.new()
  @fleet_time = @fleet_time +% 1
  wake(@alarms, @fleet_time, edit @routines)
}

// Returns the commands that `add` adds for each range of robots, in order.
inline fn gather<A: Plain>(
  robots: Size,
  add: fn(Size, Size, edit List<Command<A>>),
) -> List<Command<A>> {
  // The first few robots tell how many commands to expect. In an emergency the list is larger than
  // the fleet itself, and growing it by steps would leave the smaller copies in memory.
  var commands = List<Command<A>>()
  sample = robots / 16
  if sample > 0 {
    add(0, sample, edit commands)
    commands.reserve(commands.size * 17)
  }

  add(sample, robots, edit commands)
  commands
}

// Advances the robots from `from` up to `to`. Most only follow their routines. Each of the others,
// unless it's held, is ticked and has its alarm set.
fn Fleet.tick_range<C: Plain, A: Plain, W: World<C, A>>(
  edit self,
  from: Size,
  to: Size,
  edit world: W,
  edit commands: List<Command<A>>,
) {
  proved require from <= to <= @size()
  proved require every robot in from..to { @transcript.about(robot).is_empty() }
  proved require are_in_order(commands, from)
  proved require every job: Job<A> {
    if from <= job.robot { @transcript.tally(job, commands) == Tally {} }
  }

  claim @size() == (old self).size() and @fleet_time == old @fleet_time
  claim @has_advanced(from, to, old self, old commands, commands)

  size = @program.bytes_per_robot
  var robot = from
  while robot < to {
    invariant @is_between_robots(old self) and from <= robot <= to
    invariant @has_advanced(from, robot, old self, old commands, commands)
    decreases to - robot

    proof can_follow_all(@program, @states, @routines)
    if @routines[robot].form < irregular {
      robot = @program.follow(
        @routines[..=to],
        robot,
        edit world,
        edit @transcript,
        edit @scratch.surprises,
      ) else return
    }

    if takes_turn(robot, @routines[robot], edit @modes) {
      spec (states, routines) = (@states, @routines)
      proof is_in_fleet(robot, @routines.size - 1, size)
      robot_time = @program.robot_time(robot, @clocks, @fleet_time)
      edit state = @states[robot * size..(robot + 1) * size]
      @program.tick_robot(
        robot,
        robot_time,
        @results,
        edit @routines[robot],
        edit state,
        edit world,
        edit @transcript,
        edit @scratch,
        edit commands,
      )
      @program.set_alarm(robot, state, robot_time, @fleet_time, edit @alarms)
      proof others_are_untouched(@program, robot, states, routines, @states, @routines)
      prove @accounts_for_range(from, robot + 1, old self, old commands, commands)
    }

    robot += 1
  }
}

// Returns the commands that cancel whatever the robot is doing, and puts it back at the beginning
// of its tree. Do this for every robot before you drop a fleet, or their actions are left running.
// A held robot stays held.
pub fn Fleet.reset<C: Plain, A: Plain, W: World<C, A>>(
  edit self,
  robot: Size,
  edit world: W,
) -> List<Command<A>> {
  require robot < @size()
  claim terminates
  claim @size() == (old self).size() and @fleet_time == old @fleet_time
  claim @has_touched_only(old self, robot) and @modes == old @modes
  claim every other in 0..@size() { @has_aged(old self, other, 0) }

  // Each of its jobs ends exactly once, and none is left running.
  claim every job: Job<A> { @accounts_for(job, old self, result) }
  claim @is_at_start(robot) and result.all(command => command is :cancel(_))
  claim @routines[robot]
    == if @mode_of(robot) == :working { first_routine } else { stopped_routine }

  commands = @stop(robot, edit world)
  size = @program.bytes_per_robot
  spec (states, routines) = (@states, @routines)
  edit state = @states[robot * size..(robot + 1) * size]
  state.fill(0)

  // Its next tick sets its alarm.
  if @modes[robot] == :working { @routines[robot] = first_routine }
  proof begins_validly(@program, state)
  proof others_are_untouched(@program, robot, states, routines, @states, @routines)
  commands
}

// Returns the cancels for the jobs that a robot is running, and keeps their results. Without
// `inline`, the benchmark's ticks with news took 6% more instructions.
inline fn Fleet.stop<C: Plain, A: Plain, W: World<C, A>>(
  edit self,
  robot: Size,
  edit world: W,
) -> List<Command<A>> {
  proved require robot < @size()
  claim @has_touched_only(old self, robot) and @states == old @states and @modes == old @modes
  claim @routines == old @routines
  claim result.all(command => command is :cancel(_))
  claim every job: Job<A> {
    @transcript.tally(job, result).explains(job.robot == robot and @is_running(job), false)
  }

  claim @has_kept_results(old self, robot)

  @transcript = Transcript.new()
  if @modes[robot] != :working { return [] }
  (size, lanes) = (@program.bytes_per_robot, @program.lanes_per_robot)
  prove @states[robot * size..(robot + 1) * size] == (old self).state_of(robot)
  @program.cancel_jobs(
    robot,
    @states[robot * size..(robot + 1) * size],
    edit @results[robot * lanes..(robot + 1) * lanes],
    edit world,
    edit @transcript,
  )
}

// Polls a robot's jobs, puts each one's result in its lane, and returns a cancel for each that's
// still running.
fn Program.cancel_jobs<C: Plain, A: Plain, W: World<C, A>>(
  self,
  robot: Size,
  state: [u8],
  edit results: [Status],
  edit world: W,
  edit transcript: Transcript<C, A>,
) -> List<Command<A>> {
  spec parked = @parked_at(state)
  proved require @is_valid(state) and identical(transcript, Transcript<C, A>.new())
  claim transcript.differs_only_in(Transcript<C, A>.new(), robot)
  claim result.all(command => command is :cancel(_))
  claim every job: Job<A> {
    transcript.tally(job, result).explains(@runs(robot, parked, job), false)
  }

  claim every job: Job<A> {
    if @runs(robot, parked, job) { transcript.agrees_with(results, job) }
  }

  spec var done = 0
  proof has_route(self, state)
  var commands = List<Command<A>>(), link: Slot? = @root
  while link is some(slot) {
    invariant 0 <= done <= parked.size
      and if link is some(next) {
        done < parked.size and next.point_in(state) == parked[done]
      } else {
        done == parked.size
      }

    invariant transcript.differs_only_in(Transcript<C, A>.new(), robot)
    invariant commands.all(command => command is :cancel(_))
    invariant every job: Job<A> {
      transcript.tally(job, commands).explains(@runs(robot, parked[..done], job), false)
        and transcript.tally(job, commands).starts == 0
    }

    invariant every job: Job<A> {
      if @runs(robot, parked[..done], job) { transcript.agrees_with(results, job) }
    }

    decreases parked.size - done

    proof runs_one_more(self, robot, parked, done)
    spec done += 1
    point = @points[slot.point(state)]
    link = point.next_slot
    :action(task, _) = point.wait else continue
    results[task.lane] = transcript.poll(task.job(robot), edit world)
    if results[task.lane] == :running { commands.push(:cancel(task.job(robot))) }
  }

  commands
}
