part of behaviortree

// One robot's tick has three stages. Its routine or `observe` asks the world what has happened,
// `run` moves the robot to its next points, and the commands are the difference between what was
// running before and what's running after. No instruction starts or cancels anything, so no jump
// can forget to.

// Working space for the robot that's being ticked. Nothing in it carries over to another: each part
// is either blank between robots, as Fleet claims, or written before it's read.
type Scratch {
  surprises: List<Surprise>,  // For each point. They're blank between robots.
  events: List<Events>,  // For each point that the robot is parked at, what `run` has to act on.
  next_interrupt: List<WatchId?>,  // For each watch that has fired, the next one in that has too.
  before_trial: List<u8>,  // The robot's bytes, which a branch that's on trial may overwrite.

  // For each lane, the point of the action that's running there, before and after `run`. They're
  // blank between robots.
  before: List<PointId?>,
  after: List<PointId?>,
}

// What has happened at one point: how its action is getting on, and the outermost watch that has
// fired and hasn't been acted on yet.
data Events { status: Status = :running, interrupt: WatchId? = none }

// How the answers at a point differed from those expected. `changed` has the conditions of its
// checklist that haven't been passed to `note_change` yet.
data Surprise { events: Events = Events {}, changed: Answers = 0 }

fn Scratch.new<C: Plain, A: Plain>(program: Program<C, A>) -> Scratch {
  claim program.is_clean(result)

  Scratch {
    surprises: List.filled(program.points.size, Surprise {}),
    events: List.filled(program.points.size, Events {}),
    next_interrupt: List.filled(program.watches.size, none),
    before_trial: List.filled(program.bytes_per_robot, u8(0)),
    before: List.filled(program.lanes_per_robot, none),
    after: List.filled(program.lanes_per_robot, none),
  }
}

// Ticks a robot that has no routine to follow, or that has followed its own and been surprised.
// If it was stopped, none of its actions is running, so each that it ends up at gets a start.
inline fn Program.tick_robot<C: Plain, A: Plain, W: World<C, A>>(
  self,
  robot: Size,
  robot_time: RobotTime,
  results: [Status],
  edit routine: Routine,
  edit state: [u8],
  edit world: W,
  edit transcript: Transcript<C, A>,
  edit scratch: Scratch,
  edit commands: List<Command<A>>,
) {
  spec parked = @parked_at(old state)
  spec running = if (old routine).form == stopped { [] } else { parked }
  proved require @is_valid(state) and @may_be_routine_for(routine, state)
  proved require @is_surprised(scratch, routine.points())
  proved require identical(transcript.about(robot), @notes_for(robot, routine.points()))
  proved require are_in_order(commands, robot)
  proved require every job: Job<A> {
    if job.robot == robot {
      transcript.finishes(job) == Int(@has_finished(robot, scratch.surprises, job))
    }
  }

  claim @is_valid(state) and @is_routine_for(routine, state) and @is_clean(scratch)
  claim transcript.has_only(
    old transcript,
    robot,
    @notes_in_tick(robot, parked, (old routine).form == stopped),
  )
  claim are_in_order(commands, robot + 1)
  claim every job: Job<A> {
    if job.robot == robot {
      transcript.tally(job, commands)
        .explains(@runs(robot, running, job), @runs(robot, @parked_at(state), job))
    } else {
      transcript.tally(job, commands) == (old transcript).tally(job, old commands)
    }
  }

  proof can_follow_routine(self, routine, state)
  proof if routine.form < irregular { routine_asks_the_same(self, robot, routine, state) }
  form = routine.form
  is_calm = form >= irregular
    and @observe(
      robot,
      robot_time,
      form,
      results,
      edit state,
      edit world,
      edit transcript,
      edit scratch,
    )
  if not is_calm {
    spec surprises = scratch.surprises
    routine = @advance(robot, robot_time, form, edit state, edit world, edit scratch, edit commands)
    proof adds_handover(
      self,
      robot,
      running,
      surprises,
      @parked_at(state),
      old commands,
      commands[(old commands).size..],
    )
  }

  prove every job: Job<A> {
    if job.robot == robot { tally(job, 0, old commands) == Tally {} }
  } by {
    has_no_commands(old commands, job)
  }
}

// Polls the actions of a robot that has no routine to follow, and rechecks the conditions that may
// interrupt them. Returns whether it's calm, which means that it's only waiting and the answers
// were as expected. Otherwise it leaves them as surprises.
//
// A stopped robot has no jobs to poll, so it goes by what its hold kept in the fleet's `results`.
// Its events are left for `run` directly, so it has no surprises.
inline fn Program.observe<C: Plain, A: Plain, W: World<C, A>>(
  self,
  robot: Size,
  robot_time: RobotTime,
  form: Form,
  results: [Status],
  edit state: [u8],
  edit world: W,
  edit transcript: Transcript<C, A>,
  edit scratch: Scratch,
) -> Bool {
  spec parked = @parked_at(old state)
  proved require @is_valid(state) and @is_clean(scratch)
  proved require transcript.about(robot).is_empty()

  claim @is_valid(state) and @parked_at(state) == parked and @is_surprised(scratch, parked)
  claim if result {
    form == irregular and state == old state and @is_clean(scratch)
  }

  claim transcript.has_only(old transcript, robot, @notes_in_tick(robot, parked, form == stopped))
  claim @has_heard(transcript, old transcript, robot, scratch.surprises)
  claim if form == stopped { @is_clean(scratch) }

  var slot = @root, is_calm = form == irregular
  spec var done = 0
  proof has_route(self, state)
  loop {
    invariant @is_valid(state)
      and @parked_at(state) == parked
      and @is_surprised(scratch, parked[..done])
    invariant 0 <= done < parked.size and slot.point_in(state) == parked[done]
    invariant if is_calm {
      form == irregular and state == old state and @is_clean(scratch)
    }

    invariant transcript.has_only(
      old transcript,
      robot,
      @notes_in_tick(robot, parked[..done], form == stopped),
    )
    invariant if form == stopped { @is_clean(scratch) }
    decreases parked.size - done

    spec (heard, known) = (transcript, scratch.surprises)
    id = slot.point(state)
    point = @points[id]
    var events = Events {}
    if point.wait is :action(task, _) {
      events.status = if form == stopped {
        results[robot * @lanes_per_robot + task.lane]
      } else {
        transcript.poll(task.job(robot), edit world)
      }

      is_calm &= events.status == :running
    }

    is_calm &= @recheck(
      id,
      robot,
      robot_time,
      edit events,
      edit state,
      edit world,
      edit transcript,
      edit scratch.next_interrupt,
    )
    if not is_calm {
      if form == stopped {
        scratch.events[id] = events
      } else {
        scratch.surprises[id].events = events
      }
    }

    proof has_route(self, state)
    proof if form != stopped {
      hears_one_more(
        self,
        robot,
        parked,
        done,
        old transcript,
        heard,
        transcript,
        known,
        scratch.surprises,
      )
    }

    spec done += 1
    slot = point.next_slot else return is_calm
  }
}

// Rechecks the conditions that may interrupt a robot at a point, from the innermost out. Returns
// whether the answers were as expected, and no rest has run out.
inline fn Program.recheck<C: Plain, A: Plain, W: World<C, A>>(
  self,
  id: PointId,
  robot: Size,
  robot_time: RobotTime,
  edit events: Events,
  edit state: [u8],
  edit world: W,
  edit transcript: Transcript<C, A>,
  edit next_interrupt: [WatchId?],
) -> Bool {
  spec noted = (old transcript).about(robot)
  spec conditions = @conditions_at(id)
  proved require @is_valid(state) and @parked_at(state).has(id) and @is_queue(next_interrupt)
  proved require events.interrupt is none
  claim @has_noted(id, old events, events, old state, state, next_interrupt)
  claim if result { state == old state and events == old events }
  claim transcript.has_only(old transcript, robot, noted.with_rechecks(conditions))
  claim transcript.has_same_finishes(old transcript)

  var link = @points[id].watch, is_calm = true
  proof watches_are_beside(self, id, state)
  proof chains_go_out(self)
  while link is some(watch_id) {
    invariant @has_noted(id, old events, events, old state, state, next_interrupt)
    invariant watched(@watches, link).is_prefix_of(@watches_at(id))
    invariant if link is some(next) and events.interrupt is some(inner) { next < inner }
    invariant transcript.has_only(
      old transcript,
      robot,
      noted.with_rechecks(conditions[watched(@watches, link).size..]),
    )
    decreases if link is some(next) { next + 1 } else { 0 }

    watch = @watches[watch_id]
    prove watched(@watches, link) == watched(@watches, watch.outer) + [watch_id]
    link = watch.outer
    if watch.rest_left(state, robot_time) == 0 {
      spec bytes = state
      watch.expected.store(edit state, false)  // The branch may interrupt again, from this tick on.
      proof flips_safely(self, id, watch_id, bytes, state)
      is_calm = false
    }

    if transcript.recheck(robot, watch.condition, edit world) != watch.expected.load(state) {
      spec bytes = state
      @note_change(watch_id, edit events, edit state, edit next_interrupt)
      proof flips_safely(self, id, watch_id, bytes, state)
      is_calm = false
    }
  }

  is_calm
}

// Records that a watch didn't get the answer that it expects. Call it from the innermost watch out.
inline fn Program.note_change(
  self,
  id: WatchId,
  edit events: Events,
  edit state: [u8],
  edit next_interrupt: [WatchId?],
) {
  proved require @is_queue(next_interrupt) and @may_queue(id, events.interrupt)
  claim @is_queue(next_interrupt) and @only_flips(id, old state, state)
  claim events == old events or events == Events { ..old events, interrupt: id }

  watch = @watches[id]
  if watch.trigger == :when and watch.expected.load(state) {
    watch.expected.store(edit state, false)  // The branch that failed may interrupt again.
  } else {
    next_interrupt[id] = events.interrupt
    events.interrupt = id
  }
}

// Acts on the robot's surprises, adds its commands, and returns its next routine. `form` is that of
// the routine that it had.
inline fn Program.advance<C: Plain, A: Plain, W: World<C, A>>(
  self,
  robot: Size,
  robot_time: RobotTime,
  form: Form,
  edit state: [u8],
  edit world: W,
  edit scratch: Scratch,
  edit commands: List<Command<A>>,
) -> Routine {
  spec running = if form == stopped { [] } else { @parked_at(old state) }
  proved require @is_valid(state) and @is_surprised(scratch, running)
  claim @is_valid(state) and @is_routine_for(result, state) and @is_clean(scratch)
  claim commands.size >= (old commands).size
    and identical(commands[..(old commands).size], old commands)
  claim @is_handover(
    robot,
    running,
    old scratch.surprises,
    @parked_at(state),
    commands[(old commands).size..],
  )

  var lanes_used: Size = 0
  has_work = form == stopped  // It has its events already, and no running action to put in a lane.
    or @take_surprises(edit state, edit scratch, edit lanes_used)
    or form == moving_on
  if has_work {
    @run(robot, robot_time, edit state, edit world, edit scratch)
  }

  routine = @plan(state, edit scratch.after, edit lanes_used)
  proof has_route(self, old state)
  proof hands_over(
    self,
    robot,
    running,
    old scratch.surprises,
    @parked_at(state),
    scratch.before,
    scratch.after,
    min(lanes_used, @lanes_per_robot),
  )
  if lanes_used == 0 { return routine }
  @hand_over(robot, scratch.before[..lanes_used], scratch.after[..lanes_used], edit commands)
  for lane in 0..lanes_used { (scratch.before[lane], scratch.after[lane]) = (none, none) }
  routine
}

// Turns the robot's surprises into events, and puts the actions that are still running in the lanes
// of `scratch.before`. Returns whether there are any events.
inline fn Program.take_surprises(
  self,
  edit state: [u8],
  edit scratch: Scratch,
  edit lanes_used: Size,
) -> Bool {
  spec parked = @parked_at(old state)
  proved require @is_valid(state) and @is_surprised(scratch, parked) and lanes_used == 0
  claim @is_valid(state) and @is_usable(scratch) and @has_surprises_at(scratch.surprises, [])
  claim @is_table(scratch.before, lanes_used, still_running(parked, old scratch.surprises))
    and is_blank_from(scratch.after, 0)

  var slot = @root, has_events = false
  spec var done = 0
  proof has_route(self, state)
  loop {
    invariant @is_valid(state) and @parked_at(state) == parked
    invariant 0 <= done < parked.size and slot.point_in(state) == parked[done]
    invariant @is_usable(scratch) and @has_surprises_at(scratch.surprises, parked[done..])
    invariant @is_table(
      scratch.before,
      lanes_used,
      still_running(parked[..done], old scratch.surprises),
    ) and is_blank_from(scratch.after, 0)
    invariant every i in done..parked.size {
      scratch.surprises[parked[i]] == (old scratch.surprises)[parked[i]]
    }

    decreases parked.size - done

    id = slot.point(state)
    surprise = replace(edit scratch.surprises[id], Surprise {})
    events = @events_from(surprise, id, edit state, edit scratch.next_interrupt)
    scratch.events[id] = events
    has_events |= events != Events {}
    prove parked[..done + 1] == parked[..done] + [Int(id)]
    if events.status == :running { @put_in_lane(id, edit scratch.before, edit lanes_used) }
    proof has_route(self, state)
    spec done += 1
    slot = @points[id].next_slot else return has_events
  }
}

// Turns a point's surprise into events.
inline fn Program.events_from(
  self,
  surprise: Surprise,
  id: PointId,
  edit state: [u8],
  edit next_interrupt: [WatchId?],
) -> Events {
  proved require @is_valid(state) and @parked_at(state).has(id) and @is_queue(next_interrupt)
  proved require @is_surprise_at(id, surprise)
  claim @has_noted(id, surprise.events, result, old state, state, next_interrupt)

  var events = surprise.events, changed = surprise.changed
  spec ids = @watches_at(id)
  spec var left = ids.size
  proof watches_are_beside(self, id, state)
  proof lists_agree(self)
  while changed != 0 {
    invariant @has_noted(id, surprise.events, events, old state, state, next_interrupt)
    invariant 0 <= left <= ids.size
    invariant if changed != 0 { surprise.changed != 0 and changed < 1 << left }
    invariant if changed != 0 and events.interrupt is some(inner) {
      every i in 0..left { ids[i] < inner }
    }

    decreases left

    bit = changed.bit_width() - 1
    prove 0 <= bit < left by { cases left }
    prove (changed ^ (u16(1) << bit)) < 1 << bit by { cases bit }
    changed ^= u16(1) << bit
    watch = @checklists.watches[@checklists.by_point[id].watched.first + bit]
    prove watch == ids[bit]
    spec left = bit
    spec bytes = state
    @note_change(watch, edit events, edit state, edit next_interrupt)
    proof flips_safely(self, id, watch, bytes, state)
  }

  events
}

// If a point has an action, puts it in its lane, and raises `lanes_used` to cover that.
inline fn Program.put_in_lane(self, id: PointId, edit lanes: [PointId?], edit lanes_used: Size) {
  if @points[id].wait is :action(task, _) {
    lanes[task.lane] = id
    lanes_used = max(lanes_used, Int(task.lane) + 1)
  }
}

// Adds the commands that take a robot from one set of running actions to another. An action that's
// in both was never left, since no tick leaves a branch and enters it again.
fn Program.hand_over(
  self,
  robot: Size,
  before: [PointId?],
  after: [PointId?],
  edit commands: List<Command<A>>,
) {
  require before.size == after.size

  // Each action that's left gets one cancel, and each that's new gets one start.
  claim identical(
    commands,
    old commands
      + cancels_and_starts(@only_in(robot, before, after, 0), @only_in(robot, after, before, 0)),
  )

  // No cancel comes after a start.
  claim every i in (old commands).size..commands.size {
    every j in i..commands.size { commands[i] is :cancel(_) or commands[j] is :start(_) }
  }

  // Lanes are numbered from the end of the tree, so going backward gives the tree's order.
  for lane, point in reverse before {
    invariant identical(
      commands,
      old commands + @only_in(robot, before, after, lane).map(job => Command<A>.cancel(job)),
    )

    if point is some(id) and point != after[lane] { commands.push(:cancel(@job(robot, id))) }
  }

  spec with_cancels = commands
  for lane, point in reverse after {
    invariant identical(
      commands,
      with_cancels + @only_in(robot, after, before, lane).map(job => Command<A>.start(job)),
    )

    if point is some(id) and point != before[lane] { commands.push(:start(@job(robot, id))) }
  }
}

fn Program.job(self, robot: Size, id: PointId) -> Job<A> {
  claim @has_job_at(robot, id, result)

  :action(task, _) = @points[id].wait else panic("only an action's point is put in a lane")
  task.job(robot)
}

// Runs instructions until the robot has to wait.
inline fn Program.run<C: Plain, A: Plain, W: World<C, A>>(
  self,
  robot: Size,
  robot_time: RobotTime,
  edit state: [u8],
  edit world: W,
  edit scratch: Scratch,
) {
  proved require @is_valid(state) and @is_usable(scratch)
  claim terminates
  claim @is_valid(state) and @is_usable(scratch)
  claim scratch
    == Scratch { ..old scratch, events: scratch.events, before_trial: scratch.before_trial }

  var at = @start
  var on_trial: WatchId? = none, after_trial = halt

  // Where the robot last went on from a point. Every jump goes down, so a branch whose entry is
  // below this wasn't running, and has been begun in this tick.
  var resumed_at = @start
  while at != halt {
    invariant @outline.may_run(at, state) and state.size == @bytes_per_robot
    invariant if on_trial is not none { @outline.may_run(after_trial, scratch.before_trial) }
    invariant @is_usable(scratch)

    // Every jump goes down, but the one that undoes a trial. Each trial uses up an interrupt.
    decreases (@interrupts_left(scratch.events), Int(on_trial is not none), at)

    spec (from, bytes) = (at, state)
    spec is_undoing = @code[at] is :give_up(watch, _) and on_trial == watch
    at = match @code[at] {
      :halt => return
      :test(condition, exits) => exits.after(world.holds(robot, condition))
      :latch(watch, exits) => exits.after(@latch(watch, robot, edit state, edit world))
      :give_up(watch, _) if on_trial == watch => {
        state.copy_from(scratch.before_trial)
        on_trial = none
        after_trial
      }
      :give_up(watch, next) if @watches[watch].target < resumed_at => {
        @watches[watch].expected.store(edit state, false)  // It's only blocked, so keep trying it.
        next
      }
      :give_up(watch, next) => {
        _ = @latch(watch, robot, edit state, edit world)
        next
      }
      :clear(field, next) => {
        field.store(edit state, 0)
        next
      }
      :count(counter, limit, exits) => {
        count = counter.load(state)
        if count < limit { counter.store(edit state, count + 1) }
        exits.after(count < limit)
      }
      :park(slot, number, next) => {
        slot.store(edit state, number)
        next
      }
      :is_at(slot, number, exits) => exits.after(slot.load(state) == number)
      :begin_timer(timer, next) => {
        timer.begin(edit state, robot_time)
        next
      }
      :has_run_out(timer, exits) => exits.after(timer.ticks_left(state, robot_time) == 0)
      :resume(slot, entry) => {
        id = slot.point(state)
        events = scratch.events[id]
        if id == slot.base {
          entry
        } else if events.interrupt is some(watch) {
          scratch.events[id].interrupt = scratch.next_interrupt[watch]
          if @watches[watch].trigger == :when {
            scratch.before_trial.copy_from(state)
            on_trial = watch
            after_trial = at
          }

          resumed_at = @watches[watch].target
          resumed_at
        } else {
          resumed_at = @points[id].after(events.status)
          resumed_at
        }
      }
    }

    proof if not is_undoing { steps_safely(self, from, bytes, at, state) }
  }

  proof parked_with_siblings(@outline, 0, state)
}

fn Program.latch<C: Plain, A: Plain, W: World<C, A>>(
  self,
  watch: WatchId,
  robot: Size,
  edit state: [u8],
  edit world: W,
) -> Bool {
  holds = world.holds(robot, @watches[watch].condition)
  @watches[watch].expected.store(edit state, holds)
  holds
}

fn Exits.after(self, is_success: Bool) -> Address {
  if is_success { @on_success } else { @on_failure }
}

fn Point.after(self, status: Status) -> Address {
  if status != :running and @wait is :action(_, exits) {
    exits.after(status == :succeeded)
  } else {
    @next
  }
}
