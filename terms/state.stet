part of behaviortree

// What a robot's bytes have to hold, between ticks and at each stage of one. Bytes that no active
// strand is using may hold anything, which is what lets other branches share them.
//
// The children of a fork nest. A strand's *region* runs from its slot to the end of its bytes, and
// has in it the regions of its later siblings and of its own children.

spec fn Slot.point_in(self, state: [u8]) -> Int { @base + @field.value(state) }

// Where a strand is, if its slot holds one of its own points.
spec fn Outline.place_of(self, id: Int, state: [u8]) -> Place? {
  if not @has_strand(id) { return none }
  place = @place(@strands[id].slot.point_in(state)) else return none
  if place.strand == id { place } else { none }
}

// Whether a strand is at one of its own points, and so is every strand below that point.
spec fn Outline.is_parked(self, id: Int, state: [u8]) -> Bool {
  @place_of(id, state) is some(place)
    and if place.child is some(child) { @are_parked(child, state) }
}

// The same, of a strand and its later siblings.
spec fn Outline.are_parked(self, id: Int, state: [u8]) -> Bool {
  decreases @strands.size - id

  place = @place_of(id, state) else return false
  (if place.child is some(child) { id < child < @strands.size and @are_parked(child, state) })
    and (@strands[id].is_last or @are_parked(id + 1, state))
}

spec fn Outline.are_cleared(self, id: Int, state: [u8]) -> Bool {
  decreases @strands.size - id

  @has_strand(id)
    and @strands[id].slot.field.value(state) == 0
    and (@strands[id].is_last or @are_cleared(id + 1, state))
}

// Whether a strand and its later siblings can take their turns.
spec fn Outline.are_ready(self, id: Int, state: [u8]) -> Bool {
  @are_parked(id, state) or @are_cleared(id, state)
}

// Whether the root leads to a strand, and everything beside the way there is in order.
spec fn Outline.is_reached(self, id: Int, state: [u8]) -> Bool {
  decreases id

  if id == 0 { return true }
  if not @has_strand(id) { return false }
  if not @strands[id].is_first {
    return @is_parked(id - 1, state) and @is_reached(id - 1, state)
  }

  parent = @strands[id].parent
  0 <= parent < id
    and @place_of(parent, state) is some(place)
    and place.child == id
    and @is_reached(parent, state)
    and (@strands[parent].is_last or @are_ready(parent + 1, state))
}

spec fn Outline.has_turn(self, id: Int, state: [u8]) -> Bool {
  @has_strand(id) and @is_reached(id, state) and (@strands[id].is_last or @are_ready(id + 1, state))
}

// Whether the bytes are as the instruction at an address needs them.
spec fn Outline.may_run(self, address: Int, state: [u8]) -> Bool {
  if not 0 <= address < @stages.size { return false }
  id = @stages[address].strand
  match @stages[address].phase {
    :resuming => @is_reached(id, state) and @are_ready(id, state)
    :inside => @has_turn(id, state)
    :cleared(child) => @has_turn(id, state) and @are_cleared(child, state)
    :waiting => @has_turn(id, state) and @is_parked(id, state)
  }
}

// The points of a strand, of those below it and of its later siblings, in the tree's order.
spec fn Outline.parked_at(self, id: Int, state: [u8]) -> [Int] {
  decreases @strands.size - id

  place = @place_of(id, state) else return []
  below = if place.child is some(child) and id < child < @strands.size {
    @parked_at(child, state)
  } else {
    []
  }

  later = if @strands[id].is_last { [] } else { @parked_at(id + 1, state) }
  [@strands[id].slot.point_in(state)] + below + later
}

spec fn Strand.region(self) -> Extent { Extent { from: @slot.field.at, to: @bytes.to } }

spec fn Extent.is_same_in(self, a: [u8], b: [u8]) -> Bool {
  a.size == b.size and every i in 0..a.size {
    if @from <= i < @to { a[i] == b[i] }
  }
}

spec fn Extent.has_all_changes(self, a: [u8], b: [u8]) -> Bool {
  a.size == b.size and every i in 0..a.size { @from <= i < @to or a[i] == b[i] }
}

spec fn extent_of(field: Field) -> Extent { Extent { from: field.at, to: field.end() } }

// Whether these can be a robot's bytes between ticks.
spec fn Program.is_valid(self, state: [u8]) -> Bool {
  state.size == @bytes_per_robot and @outline.are_parked(0, state)
}

// The points that a robot is parked at.
spec fn Program.parked_at(self, state: [u8]) -> [Int] { @outline.parked_at(0, state) }

spec fn Program.lane_at(self, id: Int) -> Int? {
  if 0 <= id < @points.size and @points[id].wait is :action(task, _) {
    Int(task.lane)
  } else {
    none
  }
}

// Whether these are different points, whose actions are in different lanes.
spec fn Program.are_apart(self, points: [Int]) -> Bool {
  (every id in points {
    0 <= id < @points.size and if @lane_at(id) is some(lane) { lane < @lanes_per_robot }
  })
    and every j in 0..points.size {
      every i in 0..j {
        points[i] != points[j]
          and (@lane_at(points[i]) is none or @lane_at(points[i]) != @lane_at(points[j]))
      }
    }
}

// Whether following `next_slot` from the root visits just these points.
spec fn Program.is_route(self, parked: [Int], state: [u8]) -> Bool {
  parked.size > 0
    and parked[0] == @root.point_in(state)
    and @are_apart(parked)
    and (@points[parked[0]].wait is :other_slots or parked.size == 1)
    and every i in 0..parked.size {
      match @points[parked[i]].next_slot {
        none => i == parked.size - 1
        some(slot) => i + 1 < parked.size and slot.point_in(state) == parked[i + 1]
      }
    }
}

// The watches that may interrupt a robot at a point, from the outermost in.
spec fn Program.watches_at(self, id: Int) -> [WatchId] {
  if 0 <= id < @points.size { watched(@watches, @points[id].watch) } else { [] }
}

// Whether a watch, if there's one, is in the same strand as a point.
spec fn Program.is_beside(self, watch: WatchId?, point: Int) -> Bool {
  if watch is some(id) {
    id < @outline.posts.size
      and @outline.place(point) is some(place)
      and place.strand == @outline.posts[id].strand
  }
}

// Whether the instruction at `at` can take the bytes `a` to `b`, and jump to `to`.
spec fn Program.is_step(self, at: Int, a: [u8], to: Int, b: [u8]) -> Bool {
  require 0 <= at < @code.size

  match @code[at] {
    :halt => false
    :test(_, exits) | :is_at(_, _, exits) | :has_run_out(_, exits) => exits.has(to) and a == b
    :latch(watch, exits) => exits.has(to) and @only_flips(watch, a, b)
    :give_up(watch, next) => to == next and @only_flips(watch, a, b)
    :count(counter, _, exits) => exits.has(to) and extent_of(counter).has_all_changes(a, b)
    :begin_timer(timer, next) => to == next and extent_of(timer.field).has_all_changes(a, b)
    :clear(field, next) =>
      to == next and extent_of(field).has_all_changes(a, b) and field.value(b) == 0
    :park(field, number, next) =>
      to == next and extent_of(field).has_all_changes(a, b) and field.value(b) == number
    :resume(slot, entry) => a == b
      and if slot.field.value(a) == 0 { to == entry } else { @leads_to(slot.point_in(a), to) }
  }
}

spec fn Exits.has(self, address: Int) -> Bool { address == @on_success or address == @on_failure }

spec fn Program.only_flips(self, watch: WatchId, a: [u8], b: [u8]) -> Bool {
  watch < @watches.size and @watches[watch].expected.has_all_changes(a, b)
}

spec fn Program.leads_to(self, id: Int, to: Int) -> Bool {
  0 <= id < @points.size
    and (to == @points[id].next
      or @points[id].wait is :action(_, exits) and exits.has(to)
      or any watch in 0..min(@watches.size, 1 << 32) {
        @watches[watch].target == to and @is_beside(u32(watch), id)
      })
}

// One robot's bytes, out of a fleet's.
spec fn Program.state_in(self, states: [u8], robot: Int) -> [u8] {
  opaque

  from = robot * @bytes_per_robot
  if 0 <= from and from + @bytes_per_robot <= states.size {
    states[from..from + @bytes_per_robot]
  } else {
    []
  }
}

spec fn Program.are_robots(self, states: [u8], routines: [Routine]) -> Bool {
  every robot in 0..routines.size - 1 {
    @is_valid(@state_in(states, robot))
      and @may_be_routine_for(routines[robot], @state_in(states, robot))
  }
}

spec fn Fleet.state_of(self, robot: Int) -> [u8] { @program.state_in(@states, robot) }

spec fn Fleet.mode_of(self, robot: Int) -> Mode { @modes.get(robot) else :working }

spec fn Fleet.results_of(self, robot: Int) -> [Status] {
  lanes = @program.lanes_per_robot
  if 0 <= robot and (robot + 1) * lanes <= @results.size {
    @results[robot * lanes..(robot + 1) * lanes]
  } else {
    []
  }
}

// The time that a robot's timers go by, if its tree has any.
spec fn Fleet.time_of(self, robot: Size) -> RobotTime? {
  clock = try @clocks.get(robot)
  if @mode_of(robot) == :held {
    clock.held_time()
  } else {
    @program.robot_time(robot, @clocks, @fleet_time)
  }
}

// Whether that's this many ticks on from an earlier fleet's.
spec fn Fleet.has_aged(self, earlier: Fleet<C, A>, robot: Size, ticks: u64) -> Bool {
  if earlier.time_of(robot) is some(time) { @time_of(robot) == time +% ticks }
}

// Whether each robot has a mode, and just those that aren't working have the stopped routine.
spec fn are_modes_for(modes: [Mode], routines: [Routine]) -> Bool {
  modes.size == routines.size - 1 and every robot, mode in modes {
    if mode == :working {
      routines[robot].form != stopped
    } else {
      routines[robot] == stopped_routine
    }
  }
}

// Whether it has an earlier fleet's sizes, and keeps those of Fleet's claims that may be broken
// within a robot's turn.
spec fn Fleet.is_between_robots(self, earlier: Fleet<C, A>) -> Bool {
  @routines.size == earlier.routines.size
    and @states.size == earlier.states.size
    and @routines.last() == spare_routine
    and @program.are_robots(@states, @routines)
    and @program.is_clean(@scratch)
    and are_modes_for(@modes, @routines)
}

// Whether it's yet to begin its tree, and so is running nothing.
spec fn Fleet.is_at_start(self, robot: Size) -> Bool {
  @program.parked_at(@state_of(robot)) == [Int(not_begun)]
    and @program.job_at(robot, not_begun) is none
}
