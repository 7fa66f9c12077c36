part of behaviortree

// What a tick has to ask, and what it takes for a checklist or a routine to ask just that.

// The job that a robot is running while it's at a point.
spec fn Program.job_at(self, robot: Size, id: Int) -> Job<A>? {
  if not 0 <= id < @points.size { return none }
  :action(task, _) = @points[id].wait else return none
  Job { robot, lane: task.lane, action: task.action }
}

// The conditions that may interrupt it there.
spec fn Program.conditions_at(self, id: Int) -> [C] {
  claim result.size == @watches_at(id).size

  @watches_at(id).map(watch => @watches[watch].condition)
}

// Adds what a tick has to ask at a point: how its job is getting on, and whether each condition
// that may interrupt it holds.
spec fn Program.noting(self, notes: Notes<C, A>, robot: Size, id: Int) -> Notes<C, A> {
  polled = if @job_at(robot, id) is some(job) { notes.with_poll(job) } else { notes }
  polled.with_rechecks(@conditions_at(id))
}

// All that a tick has to ask about a robot that's at these points.
spec fn Program.notes_for(self, robot: Size, points: [Int]) -> Notes<C, A> {
  last = points.last() else return Notes<C, A> {}
  @noting(@notes_for(robot, points[..points.size - 1]), robot, last)
}

// The same, without the polls.
spec fn Program.rechecks_for(self, points: [Int]) -> Notes<C, A> {
  last = points.last() else return Notes<C, A> {}
  @rechecks_for(points[..points.size - 1]).with_rechecks(@conditions_at(last))
}

// What a tick has to ask, by whether a hold has stopped the robot.
spec fn Program.notes_in_tick(self, robot: Size, points: [Int], is_stopped: Bool) -> Notes<C, A> {
  if is_stopped { @rechecks_for(points) } else { @notes_for(robot, points) }
}

// A watch and those around it, from the outermost in.
spec fn chain<C: Plain>(watches: [Watch<C>], innermost: Int) -> [WatchId] {
  decreases innermost
  claim every id in result { id <= innermost and id < watches.size }
  claim every j in 0..result.size {
    every i in 0..j { result[i] < result[j] }
  }

  if not 0 <= innermost < min(watches.size, 1 << 32) { return [] }
  around = if watches[innermost].outer is some(outer) and outer < innermost {
    chain(watches, outer)
  } else {
    []
  }

  around + [u32(innermost)]
}

spec fn watched<C: Plain>(watches: [Watch<C>], innermost: WatchId?) -> [WatchId] {
  if innermost is some(id) { chain(watches, id) } else { [] }
}

spec fn Checklists.spells(self, span: Span, ids: [WatchId]) -> Bool {
  span.count == ids.size <= max_span
    and span.first + span.count <= @watches.size
    and every i in 0..ids.size { @watches[span.first + i] == ids[i] }
}

spec fn Checklists.has_conditions_of(self, watches: [Watch<C>]) -> Bool {
  @conditions.size == @watches.size and every i, id in @watches {
    id < watches.size and identical(@conditions[i], watches[id].condition)
  }
}

// Whether a point's checklist has just its action and its watches.
spec fn Checklists.is_list_for(
  self,
  list: Checklist<A>,
  point: Point<A>,
  watches: [Watch<C>],
) -> Bool {
  (if list.form < irregular { @spells(list.watched, watched(watches, point.watch)) })
    and match point.wait {
      :next_tick | :ended(_) => list.form == moving_on
      :other_slots | :long_pause =>
        list.form == irregular or list.form == no_poll + list.watched.count < irregular
      :action(task, _) => {
        list.form == irregular
          or list.form == list.watched.count < no_poll
            and list.lane == task.lane
            and list.action is some(action)
            and identical(action, task.action)
      }
    }
}

spec fn Checklists.agrees_with(self, points: [Point<A>], watches: [Watch<C>]) -> Bool {
  opaque

  claim if result { @by_point.size == points.size }

  @has_conditions_of(watches)
    and @by_point.size == points.size
    and every id in 0..points.size { @is_list_for(@by_point[id], points[id], watches) }
}

spec fn Checklists.form_at(self, id: Int) -> Form {
  if 0 <= id < @by_point.size { @by_point[id].form } else { irregular }
}

spec fn Checklists.watches_in(self, span: Span) -> [WatchId] {
  if span.first + span.count <= @watches.size {
    @watches[span.first..span.first + span.count]
  } else {
    []
  }
}

// Whether a point has a checklist, with a condition for each of these bits.
spec fn Checklists.can_ask(self, id: Int, answers: Answers) -> Bool {
  @form_at(id) < irregular
    and @form_at(id) % no_poll == @by_point[id].watched.count
    and answers < 1 << @by_point[id].watched.count
}

// Whether `ask` can leave this at a point.
spec fn Checklists.is_surprise_at(self, id: Int, surprise: Surprise) -> Bool {
  surprise.events.interrupt is none and @can_ask(id, surprise.changed)
}

// Whether it can leave these, after asking at just these points.
spec fn Checklists.are_surprises_at(self, surprises: [Surprise], points: [Int]) -> Bool {
  surprises.size == @by_point.size and every id, surprise in surprises {
    surprise == Surprise {} or points.has(id) and @is_surprise_at(id, surprise)
  }
}

// The points that a routine asks about.
spec fn Routine.points(self) -> [Int] {
  if @form < irregular { [Int(@point)] + unpack(@children, @point) } else { [] }
}

spec fn unpack(children: Int, point: Int) -> [Int] {
  if children <= 0 { [] } else { [point - children % 256] + unpack(children / 256, point) }
}

// The answers that these watches expect, with the first in the lowest bit.
spec fn Program.flag_bits(self, ids: [WatchId], state: [u8]) -> Int {
  claim 0 <= result < 1 << ids.size

  if ids.is_empty() { return 0 }
  2 * @flag_bits(ids[1..], state)
    + Int(ids[0] < @watches.size and @watches[ids[0]].expected.is_set(state))
}

// Whether a routine says just what a robot's bytes do.
spec fn Program.is_routine_for(self, routine: Routine, state: [u8]) -> Bool {
  opaque

  parked = @parked_at(state)
  @is_plan_for(routine.form, unpack(routine.children, routine.point), parked, state)
    and if routine.form < irregular {
      routine.point == parked[0]
        and routine.expected == @flag_bits(@watches_at(routine.point), state)
    }
}

// The same, or else an alarm has woken the robot or a hold has stopped it, and it's yet to be
// advanced.
spec fn Program.may_be_routine_for(self, routine: Routine, state: [u8]) -> Bool {
  @is_routine_for(routine, state) or routine == woken_routine or routine == stopped_routine
}

// Whether a robot's routine says just what its bytes do, if it's working.
spec fn Fleet.is_planned(self, robot: Int) -> Bool {
  0 <= robot < @routines.size
    and (@mode_of(robot) != :working or @program.is_routine_for(@routines[robot], @state_of(robot)))
}

spec fn Fleet.are_all_planned(self) -> Bool {
  every robot in 0..@routines.size - 1 { @is_planned(robot) }
}

// Whether a routine's form and children suit a robot that's at these points.
spec fn Program.is_plan_for(self, form: Form, children: [Int], parked: [Int], state: [u8]) -> Bool {
  parked.size > 0
    and form != stopped
    and (form == moving_on) == (any id in parked { @checklists.form_at(id) == moving_on })
    and if form < irregular {
      form == @checklists.form_at(parked[0])
        and children == parked[1..].filter(id => @checklists.form_at(id) != no_poll)
        and every id in children {
          @checklists.form_at(id) < irregular
            and @checklists.by_point[id].watched.usual == @flag_bits(@watches_at(id), state)
        }
    }
}

// What `follow` needs of a routine.
spec fn Program.can_follow(self, routine: Routine) -> Bool {
  lists = @checklists
  children = unpack(routine.children, routine.point)
  if routine.form < irregular {
    routine.form == lists.form_at(routine.point)
      and lists.can_ask(routine.point, routine.expected)
      and (routine.form >= no_poll or children.is_empty())
      and (every id in children {
        0 <= id < lists.by_point.size and lists.can_ask(id, lists.by_point[id].watched.usual)
      })
      and @are_apart(routine.points())
  }
}

// Whether the robots from `from` up to `to` have been asked their routines' questions, and no
// others.
spec fn Program.has_followed(
  self,
  transcript: Transcript<C, A>,
  earlier: Transcript<C, A>,
  routines: [Routine],
  from: Int,
  to: Int,
) -> Bool {
  every robot: Size {
    if from <= robot < min(to, routines.size) {
      identical(transcript.about(robot), @notes_for(robot, routines[robot].points()))
    } else {
      identical(transcript.about(robot), earlier.about(robot))
    }
  }
}

// Whether a robot has been asked about just the jobs it was running, and just the conditions that
// may interrupt it, once each, and is now working. One that was held has to have been skipped.
spec fn Fleet.has_asked(self, earlier: Fleet<C, A>, robot: Size) -> Bool {
  parked = @program.parked_at(earlier.state_of(robot))
  match earlier.mode_of(robot) {
    :working => @mode_of(robot) == :working
      and identical(@transcript.about(robot), @program.notes_for(robot, parked))
    :released => @mode_of(robot) == :working
      and identical(@transcript.about(robot), @program.rechecks_for(parked))
    :held => @has_skipped(earlier, robot)
  }
}

// Whether it's as it was, and has been asked nothing.
spec fn Fleet.has_skipped(self, earlier: Fleet<C, A>, robot: Size) -> Bool {
  @state_of(robot) == earlier.state_of(robot)
    and @mode_of(robot) == earlier.mode_of(robot)
    and @transcript.about(robot).is_empty()
}

// Whether all but one robot have been skipped, and have the same routines, alarms and results.
spec fn Fleet.has_touched_only(self, earlier: Fleet<C, A>, robot: Int) -> Bool {
  @routines.size == earlier.routines.size
    and @fleet_time == earlier.fleet_time
    and every other in 0..@routines.size - 1 {
      other == robot
        or @has_skipped(earlier, other)
          and @routines[other] == earlier.routines[other]
          and @alarms.get(other) == earlier.alarms.get(other)
          and @results_of(other) == earlier.results_of(other)
    }
}

spec fn Fleet.has_asked_only(self, earlier: Fleet<C, A>, from: Int, to: Int) -> Bool {
  every robot: Size {
    if from <= robot < to {
      @has_asked(earlier, robot)
    } else {
      (robot >= @routines.size - 1 or @state_of(robot) == earlier.state_of(robot))
        and @mode_of(robot) == earlier.mode_of(robot)
        and identical(@transcript.about(robot), earlier.transcript.about(robot))
    }
  }
}

spec fn Fleet.has_planned_only(self, earlier: Fleet<C, A>, from: Int, to: Int) -> Bool {
  @routines.size == earlier.routines.size and every robot in 0..@routines.size - 1 {
    if from <= robot < to {
      @is_planned(robot)
    } else {
      @routines[robot] == earlier.routines[robot]
    }
  }
}
