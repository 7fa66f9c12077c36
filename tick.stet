part of behaviortree

// One robot's tick has three stages. Its routine or `observe` asks the world what has happened,
// `run` moves the robot to its next points, and the commands are the difference between what was
// running before and what's running after. No instruction starts or cancels anything, so no jump
// can forget to.

// Working space for the robot that's being ticked. Nothing in it carries over to another.
type Scratch {
  surprises: List<Surprise>,  // For each point. They're blank between robots.
  news: List<News>,  // For each point that the robot is parked at, what `run` has to act on.
  next_interrupt: List<WatchId?>,  // For each watch that has fired, the next one in that has too.
  before_trial: List<u8>,  // The robot's bytes, which a branch that's on trial may overwrite.

  // For each lane, the point of the action that's running there, before and after `run`. They're
  // blank between robots.
  before: List<PointId?>,
  after: List<PointId?>,
}

// `interrupt` is the outermost watch that has fired, and hasn't been acted on yet.
data News { status: Status = :running, interrupt: WatchId? = none }

// How the answers at a point differed from the last. `changed` has the conditions of its checklist
// that haven't been passed to `note_change` yet.
data Surprise { news: News = News {}, changed: Answers = 0 }

fn Scratch.new<C: Plain, A: Plain>(program: Program<C, A>) -> Scratch {
  Scratch {
    surprises: List.filled(program.points.size, Surprise {}),
    news: List.filled(program.points.size, News {}),
    next_interrupt: List.filled(program.watches.size, none),
    before_trial: List.filled(program.bytes_per_robot, u8(0)),
    before: List.filled(program.lanes_per_robot, none),
    after: List.filled(program.lanes_per_robot, none),
  }
}

// Polls the actions of a robot that has no routine, and rechecks the conditions that may interrupt
// them. Returns whether the answers were the same as the last, and otherwise leaves surprises.
inline fn Program.observe<C: Plain, A: Plain, W: World<C, A>>(
  self,
  robot: Size,
  edit state: [u8],
  edit world: W,
  edit scratch: Scratch,
) -> Bool {
  var slot = @root, is_calm = true
  loop {
    id = slot.point(state)
    point = @points[id]
    edit news = scratch.surprises[id].news
    if point.wait is :action(task, _) {
      news.status = world.poll(task.job(robot))
      is_calm &= news.status == :running
    }

    var link = point.watch
    while link is some(watch_id) {
      watch = @watches[watch_id]
      link = watch.outer
      if world.holds(robot, watch.condition) != watch.last_answer.load(state) {
        @note_change(watch_id, edit news, edit state, edit scratch.next_interrupt)
        is_calm = false
      }
    }

    slot = point.next_slot else return is_calm
  }
}

// Records that a watch's condition has changed. Call it from the innermost watch out.
inline fn Program.note_change(
  self,
  id: WatchId,
  edit news: News,
  edit state: [u8],
  edit next_interrupt: [WatchId?],
) {
  watch = @watches[id]
  holds = not watch.last_answer.load(state)
  watch.last_answer.store(edit state, holds)
  if holds == (watch.trigger == :rise) {
    next_interrupt[id] = news.interrupt
    news.interrupt = id
  }
}

// Acts on the robot's surprises, adds its commands, and returns its next routine.
inline fn Program.advance<C: Plain, A: Plain, W: World<C, A>>(
  self,
  robot: Size,
  edit state: [u8],
  edit world: W,
  edit scratch: Scratch,
  edit commands: List<Command<A>>,
) -> Routine {
  var lanes_used: Size = 0, has_work = false
  var slot = @root
  loop {
    id = slot.point(state)
    news = @take_surprise(id, edit state, edit scratch)
    scratch.news[id] = news
    has_work |= news != News {} or @checklists.by_point[id].form == moving_on
    if news.status == :running { @put_in_lane(id, edit scratch.before, edit lanes_used) }
    slot = @points[id].next_slot else break
  }

  if has_work { @run(robot, edit state, edit world, edit scratch) }
  routine = @plan(state, id => @put_in_lane(id, edit scratch.after, edit lanes_used))
  if lanes_used == 0 { return routine }
  @hand_over(robot, scratch.before[..lanes_used], scratch.after[..lanes_used], edit commands)
  for lane in 0..lanes_used { (scratch.before[lane], scratch.after[lane]) = (none, none) }
  routine
}

// Turns a point's surprise into news, and leaves it blank for the next robot.
inline fn Program.take_surprise(
  self,
  id: PointId,
  edit state: [u8],
  edit scratch: Scratch,
) -> News {
  surprise = replace(edit scratch.surprises[id], Surprise {})
  var news = surprise.news, changed = surprise.changed
  while changed != 0 {
    bit = changed.bit_width() - 1
    changed ^= u16(1) << bit
    watch = @checklists.watches[@checklists.by_point[id].watched.first + bit]
    @note_change(watch, edit news, edit state, edit scratch.next_interrupt)
  }

  news
}

// If a point has an action, puts it in its lane, and raises `lanes_used` to cover that.
inline fn Program.put_in_lane(self, id: PointId, edit lanes: [PointId?], edit lanes_used: Size) {
  if @points[id].wait is :action(task, _) {
    lanes[task.lane] = id
    lanes_used = max(lanes_used, Int(task.lane) + 1)
  }
}

// Adds the commands that take a robot from one set of running actions to another. An action that's
// in both was never left, since no tick leaves a branch and enters it again.
fn Program.hand_over(
  self,
  robot: Size,
  before: [PointId?],
  after: [PointId?],
  edit commands: List<Command<A>>,
) {
  require before.size == after.size

  // Each action that's left gets one cancel, and each that's new gets one start.
  claim identical(
    commands,
    old commands
      + only_in(before, after, 0).map(id => Command<A>.cancel(@job(robot, id)))
      + only_in(after, before, 0).map(id => Command<A>.start(@job(robot, id))),
  )

  // No cancel comes after a start.
  claim every i in (old commands).size..commands.size {
    every j in i..commands.size { commands[i] is :cancel(_) or commands[j] is :start(_) }
  }

  // Lanes are numbered from the end of the tree, so going backward gives the tree's order.
  for lane, point in reverse before {
    invariant identical(
      commands,
      old commands + only_in(before, after, lane).map(id => Command<A>.cancel(@job(robot, id))),
    )

    if point is some(id) and point != after[lane] { commands.push(:cancel(@job(robot, id))) }
  }

  spec with_cancels = commands
  for lane, point in reverse after {
    invariant identical(
      commands,
      with_cancels + only_in(after, before, lane).map(id => Command<A>.start(@job(robot, id))),
    )

    if point is some(id) and point != before[lane] { commands.push(:start(@job(robot, id))) }
  }
}

// The points in `these` that aren't in the same lane of `those`, from the last lane down to `lane`.
spec fn only_in(these: [PointId?], those: [PointId?], lane: Int) -> [PointId] {
  if not 0 <= lane < min(these.size, those.size) { return [] }
  later = only_in(these, those, lane + 1)
  if these[lane] is some(id) and these[lane] != those[lane] { later + [id] } else { later }
}

fn Program.job(self, robot: Size, id: PointId) -> Job<A> {
  :action(task, _) = @points[id].wait else panic("only an action's point is put in a lane")
  task.job(robot)
}

// Runs instructions until the robot has to wait.
inline fn Program.run<C: Plain, A: Plain, W: World<C, A>>(
  self,
  robot: Size,
  edit state: [u8],
  edit world: W,
  edit scratch: Scratch,
) {
  var at = @start
  var on_trial: WatchId? = none, after_trial = halt
  while at != halt {
    at = match @code[at] {
      :halt => return
      :test(condition, exits) => exits.after(world.holds(robot, condition))
      :latch(watch, exits) => exits.after(@latch(watch, robot, edit state, edit world))
      :give_up(watch, _) if on_trial == watch => {
        state.copy_from(scratch.before_trial)
        on_trial = none
        after_trial
      }
      :give_up(watch, next) => {
        _ = @latch(watch, robot, edit state, edit world)
        next
      }
      :clear(field, next) => {
        field.store(edit state, 0)
        next
      }
      :count(counter, limit, exits) => {
        count = counter.load(state)
        if count < limit { counter.store(edit state, count + 1) }
        exits.after(count < limit)
      }
      :park(slot, number, next) => {
        slot.store(edit state, number)
        next
      }
      :is_at(slot, number, exits) => exits.after(slot.load(state) == number)
      :resume(slot, entry) => {
        id = slot.point(state)
        news = scratch.news[id]
        if id == slot.base {
          entry
        } else if news.interrupt is some(watch) {
          scratch.news[id].interrupt = scratch.next_interrupt[watch]
          if @watches[watch].trigger == :rise {
            scratch.before_trial.copy_from(state)
            on_trial = watch
            after_trial = at
          }

          @watches[watch].target
        } else {
          @points[id].after(news.status)
        }
      }
    }
  }
}

fn Program.latch<C: Plain, A: Plain, W: World<C, A>>(
  self,
  watch: WatchId,
  robot: Size,
  edit state: [u8],
  edit world: W,
) -> Bool {
  holds = world.holds(robot, @watches[watch].condition)
  @watches[watch].last_answer.store(edit state, holds)
  holds
}

fn Exits.after(self, is_success: Bool) -> Address {
  if is_success { @on_success } else { @on_failure }
}

fn Point.after(self, status: Status) -> Address {
  if status != :running and @wait is :action(_, exits) {
    exits.after(status == :succeeded)
  } else {
    @next
  }
}
