part of behaviortree

// A hold leaves a robot's bytes as they are, so it's still at its actions, but they aren't running.
// It has no routine until the tick after its release, which starts them again.

type Mode =
  | working
  | held
  | released  // It hasn't had a tick since.

// Returns the commands that cancel whatever the robot is doing, as `reset` does, but keeps its
// progress. Until it's released, ticks ask nothing about it and give it no commands. Its timers run
// on.
pub fn Fleet.hold<C: Plain, A: Plain, W: World<C, A>>(
  edit self,
  robot: Size,
  edit world: W,
) -> List<Command<A>> {
  require robot < @size()

  commands = @stop(robot, edit world)
  if @modes[robot] == :working and @program.has_timers { @alarms[robot] = @now +% 1 }
  @modes[robot] = :held
  commands
}

// Lets a held robot carry on in the next tick, which starts again each action that it was at,
// unless an interrupt or a timeout displaces it.
pub fn Fleet.release(edit self, robot: Size) {
  require robot < @size()

  if @modes[robot] == :held { @modes[robot] = :released }
}

pub fn Fleet.is_held(self, robot: Size) -> Bool {
  require robot < @size()

  @modes[robot] == :held
}

// Gives a robot its first tick since it was released.
fn Fleet.carry_on<C: Plain, A: Plain, W: World<C, A>>(
  edit self,
  robot: Size,
  edit world: W,
  edit commands: List<Command<A>>,
) {
  hint.no_inline()  // It's rare, so it's kept out of the loop over robots.
  size = @program.bytes_per_robot
  edit state = @states[robot * size..(robot + 1) * size]
  since = if @program.has_timers { @alarms[robot] } else { @now }
  @routines[robot] = @program.restart(
    robot,
    since,
    @now,
    edit state,
    edit world,
    edit @transcript,
    edit @scratch,
    edit commands,
  )
  if @program.has_timers { @alarms[robot] = @program.next_alarm(state, @now) }
  @modes[robot] = :working
}

// Ticks a robot that has no jobs to poll or cancel, so each action that it ends up at gets a start.
// `since` is the first tick after its hold. Returns its next routine.
fn Program.restart<C: Plain, A: Plain, W: World<C, A>>(
  self,
  robot: Size,
  since: Time,
  now: Time,
  edit state: [u8],
  edit world: W,
  edit transcript: Transcript<C, A>,
  edit scratch: Scratch,
  edit commands: List<Command<A>>,
) -> Routine {
  var slot = @root
  loop {
    id = slot.point(state)
    var news = News {}
    _ = @recheck(
      id,
      robot,
      since,
      now,
      edit news,
      edit state,
      edit world,
      edit transcript,
      edit scratch.next_interrupt,
    )
    scratch.news[id] = news
    slot = @points[id].next_slot else break
  }

  @run(robot, since, now, edit state, edit world, edit scratch)
  var lanes_used: Size = 0
  routine = @plan(state, edit scratch.after, edit lanes_used)
  @hand_over(robot, scratch.before, scratch.after, edit commands)
  scratch.after.fill(none)
  routine
}
