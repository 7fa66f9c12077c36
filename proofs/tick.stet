part of behaviortree

// Lemmas about routines, and about the stages of a tick.

proof fn packs_one_more(children: Int, count: Int, point: Int, child: Int) {
  spec more = children + (point - child) * capacity(count)

  require 0 <= children < capacity(count),
    unpack(children, point).size == count,
    0 < point - child <= 255
  decreases count

  claim unpack(more, point) == unpack(children, point) + [child]
  claim more < capacity(count + 1)

  if count > 0 {
    prove capacity(count) == 256 * capacity(count - 1)
    packs_one_more(children / 256, count - 1, point, child)
  }
}

proof fn lists_agree<C: Plain, A: Plain>(program: Program<C, A>) {
  spec lists = program.checklists
  claim every id in 0..program.points.size {
    list = lists.by_point[id]
    lists.is_list_for(list, program.points[id], program.watches)
      and if list.form < irregular { lists.watches_in(list.watched) == program.watches_at(id) }
  }
}

proof fn can_follow_routine<C: Plain, A: Plain>(
  program: Program<C, A>,
  routine: Routine,
  state: [u8],
) {
  require program.is_valid(state), program.may_be_routine_for(routine, state)
  claim program.can_follow(routine)
  claim every id in routine.points() { program.parked_at(state).has(id) }

  has_route(program, state)
  lists_agree(program)
  if routine.form < irregular {
    parked = program.parked_at(state)
    children = unpack(routine.children, routine.point)
    prove every id in children { parked[1..].has(id) }
    prove every j in 0..children.size {
      every i in 0..j { children[i] != children[j] }
    }

    prove every a in parked {
      every b in parked {
        a == b or program.lane_at(a) is none or program.lane_at(a) != program.lane_at(b)
      }
    }
  }
}

// Zeroed bytes are a robot that hasn't begun.
proof fn begins_validly<C: Plain, A: Plain>(program: Program<C, A>, state: [u8]) {
  require state.size == program.bytes_per_robot, every byte in state { byte == 0 }
  claim program.is_valid(state) and program.parked_at(state) == [0]
  claim program.is_routine_for(first_routine, state)
}

proof fn chains_go_out<C: Plain, A: Plain>(program: Program<C, A>) {
  claim every id, watch in program.watches {
    if watch.outer is some(outer) { outer < id }
  }
}

proof fn can_follow_all<C: Plain, A: Plain>(
  program: Program<C, A>,
  states: [u8],
  routines: [Routine],
) {
  require program.are_robots(states, routines)
  claim every robot in 0..routines.size - 1 { program.can_follow(routines[robot]) } by {
    can_follow_routine(program, routines[robot], program.state_in(states, robot))
  }

  claim every robot: Size {
    if robot < routines.size - 1 and routines[robot].form < irregular {
      identical(
        program.notes_for(robot, routines[robot].points()),
        program.notes_for(robot, program.parked_at(program.state_in(states, robot))),
      )
    }
  } by {
    routine_asks_the_same(program, robot, routines[robot], program.state_in(states, robot))
  }
}

proof fn is_in_fleet(robot: Int, robots: Int, size: Int) {
  require 0 <= robot < robots, size >= 0
  claim 0 <= robot * size and robot * size + size == (robot + 1) * size <= robots * size
}

// Adding zeroed bytes adds robots that haven't begun.
proof fn robots_begin<C: Plain, A: Plain>(
  program: Program<C, A>,
  old_states: [u8],
  old_routines: [Routine],
  states: [u8],
  routines: [Routine],
) {
  spec size = program.bytes_per_robot
  spec first = old_routines.size - 1

  require first >= 0, old_states.size == first * size, states.size == (routines.size - 1) * size
  require program.are_robots(old_states, old_routines)
  require old_states.is_prefix_of(states), first < routines.size
  require every robot in 0..first { routines[robot] == old_routines[robot] }
  require every at in old_states.size..states.size { states[at] == 0 }
  require every robot in first..routines.size - 1 { routines[robot] == first_routine }

  claim program.are_robots(states, routines)
  claim every robot in first..routines.size - 1 {
    program.parked_at(program.state_in(states, robot)) == [0]
      and program.is_routine_for(routines[robot], program.state_in(states, robot))
  }

  claim every robot in 0..first {
    program.state_in(states, robot) == program.state_in(old_states, robot)
  }

  prove every robot in first..routines.size - 1 {
    program.parked_at(program.state_in(states, robot)) == [0]
      and program.is_valid(program.state_in(states, robot))
      and program.is_routine_for(routines[robot], program.state_in(states, robot))
  } by {
    begins_validly(program, program.state_in(states, robot))
  }
}

// Changing one robot's bytes and routine changes no other's.
proof fn others_are_untouched<C: Plain, A: Plain>(
  program: Program<C, A>,
  robot: Int,
  old_states: [u8],
  old_routines: [Routine],
  states: [u8],
  routines: [Routine],
) {
  spec size = program.bytes_per_robot
  spec robots = routines.size - 1

  require 0 <= robot < robots, states.size == robots * size, old_routines.size == routines.size
  require Extent { from: robot * size, to: (robot + 1) * size }.has_all_changes(old_states, states)
  require routines == old_routines.with_item_at(robot, routines[robot])
  require program.are_robots(old_states, old_routines)
  require program.is_valid(program.state_in(states, robot)),
    program.may_be_routine_for(routines[robot], program.state_in(states, robot))

  claim every other in 0..robots {
    other == robot or program.state_in(states, other) == program.state_in(old_states, other)
  }

  claim program.are_robots(states, routines)
}

// Following a routine asks just what `observe` would.
proof fn routine_asks_the_same<C: Plain, A: Plain>(
  program: Program<C, A>,
  robot: Size,
  routine: Routine,
  state: [u8],
) {
  require program.is_valid(state), program.is_routine_for(routine, state), routine.form < irregular
  claim identical(
    program.notes_for(robot, routine.points()),
    program.notes_for(robot, program.parked_at(state)),
  )

  parked = program.parked_at(state)
  skips_nothing(program, robot, parked[0], parked[1..])
}

proof fn skips_nothing<C: Plain, A: Plain>(
  program: Program<C, A>,
  robot: Size,
  first: Int,
  rest: [Int],
) {
  spec kept = rest.filter(id => program.checklists.form_at(id) != no_poll)

  decreases rest.size

  claim identical(
    program.notes_for(robot, [first] + kept),
    program.notes_for(robot, [first] + rest),
  )

  if rest.last() is some(last) {
    front = rest[..rest.size - 1]
    skips_nothing(program, robot, first, front)
    notes_one_more(program, robot, [first] + front, last)
    notes_one_more(
      program,
      robot,
      [first] + front.filter(id => program.checklists.form_at(id) != no_poll),
      last,
    )
    lists_agree(program)
    prove rest == front + [last]
  }
}

proof fn notes_one_more<C: Plain, A: Plain>(
  program: Program<C, A>,
  robot: Size,
  points: [Int],
  id: Int,
) {
  claim identical(
    program.notes_for(robot, points + [id]),
    program.noting(program.notes_for(robot, points), robot, id),
  )
}
