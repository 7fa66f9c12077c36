part of behaviortree

// How an action, or a robot's whole tree, is getting on.
pub type Status = running | succeeded | failed

// One run of an action by one robot. Robots are numbered from 0.
pub data Job<A: Plain> { robot: Size, action: A }

pub type Command<A: Plain> = start(Job<A>)

// What a fleet needs to ask about the robots that it drives.
pub trait World<C: Plain, A: Plain> {
  // Says whether a condition holds for a robot now.
  holds(edit self, robot: Size, condition: C) -> Bool

  // Says how a job is getting on. It's called once in each tick, from the one after the job's start
  // until the job ends. Any answer but :running ends it.
  poll(edit self, job: Job<A>) -> Status
}

// Many robots that run one program.
pub type Fleet<C: Plain, A: Plain> {
  pub readonly program: Program<C, A>,
  states: List<u8>,  // Each robot's bytes, one robot after another.
  scratch: Scratch,
}

// Working space for the robot that's being ticked. Nothing in it carries over to another.
type Scratch {
  statuses: List<Status>,  // For each point that the robot is parked at, what its poll said.
}

pub fn Fleet.new(take program: Program<C, A>, robots: Size) -> Fleet<C, A> {
  states = List.filled(robots * program.bytes_per_robot, u8(0))
  scratch = Scratch { statuses: List.filled(program.points.size, Status.running) }
  Fleet { program, states, scratch }
}

// The number of robots.
pub fn Fleet.size(self) -> Size { @states.size / @program.bytes_per_robot }

// Says whether the robot's tree ended in the last tick, and how. If so, the next begins it again.
pub fn Fleet.status(self, robot: Size) -> Status {
  require robot < @size()

  point = @program.point_in(@program.root, @states[robot * @program.bytes_per_robot..])
  if @program.points[point].wait is :ended(status) { status } else { :running }
}

// Advances every robot, and returns the commands to carry out, in order, before the next tick.
pub fn Fleet.tick<C: Plain, A: Plain, W: World<C, A>>(
  edit self,
  edit world: W,
) -> List<Command<A>> {
  var commands = List<Command<A>>()
  size = @program.bytes_per_robot
  for robot in 0..@size() {
    edit state = @states[robot * size..(robot + 1) * size]
    if not @program.observe(robot, state, edit world, edit @scratch) { continue }
    @program.run(robot, edit state, edit world, edit @scratch)
    if @program.points[@program.point_in(@program.root, state)].wait is :action(action, _) {
      commands.push(:start(Job { robot, action }))
    }
  }

  commands
}

// Polls the robot's action, and returns whether the robot has anything to decide. Most robots in
// most ticks don't, so this is the hot path, and it runs no instructions.
inline fn Program.observe<C: Plain, A: Plain, W: World<C, A>>(
  self,
  robot: Size,
  state: [u8],
  edit world: W,
  edit scratch: Scratch,
) -> Bool {
  id = @point_in(@root, state)
  :action(action, _) = @points[id].wait else return true
  status = world.poll(Job { robot, action })
  scratch.statuses[id] = status
  status != :running
}

// Runs instructions until the robot has to wait.
fn Program.run<C: Plain, A: Plain, W: World<C, A>>(
  self,
  robot: Size,
  edit state: [u8],
  edit world: W,
  edit scratch: Scratch,
) {
  var at = @start
  loop {
    at = match @code[at] {
      :halt => return
      :test(condition, exits) => exits.after(world.holds(robot, condition))
      :clear(field, next) => {
        field.store(edit state, 0)
        next
      }
      :count(counter, limit, exits) => {
        count = counter.load(state)
        if count < limit { counter.store(edit state, count + 1) }
        exits.after(count < limit)
      }
      :park(slot, point, next) => {
        slot.store(edit state, point)
        next
      }
      :resume(slot, entry) => {
        id = @point_in(slot, state)
        if id == not_begun { entry } else { @points[id].after(scratch.statuses[id]) }
      }
    }
  }
}

fn Exits.after(self, is_success: Bool) -> Address {
  if is_success { @on_success } else { @on_failure }
}

fn Point.after(self, status: Status) -> Address {
  if status != :running and @wait is :action(_, exits) {
    exits.after(status == :succeeded)
  } else {
    @next
  }
}
