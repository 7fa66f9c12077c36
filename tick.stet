part of behaviortree

// One robot's tick has three stages. `observe` asks the world what has happened, `run` moves the
// robot to its next point, and the commands are the difference between what was running before and
// what's running after. No instruction starts or cancels anything, so no jump can forget to.

// Working space for the robot that's being ticked. Nothing in it carries over to another.
type Scratch {
  news: List<News>,  // For each point that the robot is parked at, what `observe` found.
}

// `interrupt` is the outermost watch that has fired.
data News { status: Status = :running, interrupt: WatchId? = none }

fn Scratch.new<C: Plain, A: Plain>(program: Program<C, A>) -> Scratch {
  Scratch { news: List.filled(program.points.size, News {}) }
}

// Polls the robot's action, rechecks the conditions that may interrupt it, and returns whether it
// has anything to decide. Most robots in most ticks don't, so this is the hot path, and it runs no
// instructions.
inline fn Program.observe<C: Plain, A: Plain, W: World<C, A>>(
  self,
  robot: Size,
  state: [u8],
  edit world: W,
  edit scratch: Scratch,
) -> Bool {
  id = @point_in(@root, state)
  point = @points[id]
  var news = News {}, has_work = true
  if point.wait is :action(action, _) {
    news.status = world.poll(Job { robot, action })
    has_work = news.status != :running
  }

  var link = point.watch
  while link is some(watch_id) {
    watch = @watches[watch_id]
    if not world.holds(robot, watch.condition) {
      news.interrupt = watch_id
      has_work = true
    }

    link = watch.outer
  }

  scratch.news[id] = news
  has_work
}

// Acts on what `observe` found, and adds the robot's commands.
fn Program.advance<C: Plain, A: Plain, W: World<C, A>>(
  self,
  robot: Size,
  edit state: [u8],
  edit world: W,
  edit scratch: Scratch,
  edit commands: List<Command<A>>,
) {
  before = @point_in(@root, state)
  is_unfinished = scratch.news[before].status == :running
  @run(robot, edit state, edit world, edit scratch)
  after = @point_in(@root, state)
  if is_unfinished and after == before { return }
  if is_unfinished and @points[before].wait is :action(action, _) {
    commands.push(:cancel(Job { robot, action }))
  }

  if @points[after].wait is :action(action, _) { commands.push(:start(Job { robot, action })) }
}

// Runs instructions until the robot has to wait.
fn Program.run<C: Plain, A: Plain, W: World<C, A>>(
  self,
  robot: Size,
  edit state: [u8],
  edit world: W,
  edit scratch: Scratch,
) {
  var at = @start
  loop {
    at = match @code[at] {
      :halt => return
      :test(condition, exits) => exits.after(world.holds(robot, condition))
      :clear(field, next) => {
        field.store(edit state, 0)
        next
      }
      :count(counter, limit, exits) => {
        count = counter.load(state)
        if count < limit { counter.store(edit state, count + 1) }
        exits.after(count < limit)
      }
      :park(slot, point, next) => {
        slot.store(edit state, point)
        next
      }
      :resume(slot, entry) => {
        id = @point_in(slot, state)
        news = scratch.news[id]
        if id == not_begun {
          entry
        } else if news.interrupt is some(watch) {
          @watches[watch].target
        } else {
          @points[id].after(news.status)
        }
      }
    }
  }
}

fn Exits.after(self, is_success: Bool) -> Address {
  if is_success { @on_success } else { @on_failure }
}

fn Point.after(self, status: Status) -> Address {
  if status != :running and @wait is :action(_, exits) {
    exits.after(status == :succeeded)
  } else {
    @next
  }
}
