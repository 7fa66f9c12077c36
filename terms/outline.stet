part of behaviortree

// What the compiler proves of every program, and what the proofs about a tick start from.
//
// An *outline* labels each instruction, point and watch with the *strand* that it belongs to. The
// root of the tree is strand 0, and each child of a parallel or a race is another. A strand has a
// slot, and a range of bytes and of lanes that no strand beside it shares. The outline exists only
// in proofs.

spec data Outline {
  strands: List<Strand>,
  stages: List<Stage>,   // For each instruction.
  places: List<Place?>,  // For each point, unless its links aren't set yet.
  posts: List<Post>,     // For each watch.
}

// The children of one fork are numbered in a row. Their slots go up, and their ranges go down.
spec data Strand {
  slot: Slot,
  parent: Int,
  is_first: Bool,
  is_last: Bool,
  bytes: Extent,  // For the counters, flags and slots of the nodes in it.
  lanes: Extent,
  exits: Exits,      // Its fork's.
  on_wait: Address,  // Where its fork goes when the last child has had its turn.
  next_slot: Slot?,  // The slot to visit after its own, and any below it.
}

spec data Extent { from: Int, to: Int }

spec data Stage { strand: Int, phase: Phase }

spec type Phase =
  | resuming  // It's this strand's turn.
  | inside    // It's on its way to its next point.
  // It's entering a fork, and has zeroed the slots of this child and the later ones.
  | cleared(Int)
  | waiting  // It's at a point, and so is every strand below it.

// `child` is the first child, if the point is a fork's, and `lane` is its action's.
spec data Place { strand: Int, child: Int?, lane: Int? }

// The flags of a watch, and of those around it, are all before the byte `free`.
spec data Post { strand: Int, free: Int }

spec fn Extent.is_within(self, outer: Extent) -> Bool { outer.from <= @from <= @to <= outer.to }

spec fn Outline.has_strand(self, id: Int) -> Bool { 0 <= id < @strands.size }

spec fn Outline.place(self, point: Int) -> Place? {
  if 0 <= point < @places.size { @places[point] } else { none }
}

spec fn Outline.is_at(self, address: Int, strand: Int, phase: Phase) -> Bool {
  0 <= address < @stages.size and @stages[address] == Stage { strand, phase }
}

// A strand may jump within itself, or out of its fork.
spec fn Outline.may_go(self, id: Int, to: Int) -> Bool {
  @has_strand(id)
    and 0 <= to < @stages.size
    and (@is_at(to, id, :inside)
      or id > 0 and (to == @strands[id].exits.on_success or to == @strands[id].exits.on_failure))
}

spec fn Outline.may_exit(self, id: Int, exits: Exits) -> Bool {
  @may_go(id, exits.on_success) and @may_go(id, exits.on_failure)
}

// Once it's at a point, it may also pass the turn on.
spec fn Outline.may_wait(self, id: Int, to: Int) -> Bool {
  @has_strand(id)
    and 0 <= to < @stages.size
    and (@may_go(id, to)
      or @is_at(to, id, :waiting)
      or id > 0
        and if @strands[id].is_last {
          to == @strands[id].on_wait
        } else {
          @is_at(to, id + 1, :resuming)
        })
}

// Strands that can be active together share no byte and no lane.
spec fn Outline.is_apart(self, id: Int) -> Bool {
  require @has_strand(id)

  strand = @strands[id]
  if not (strand.slot.field.end() <= strand.bytes.from <= strand.bytes.to
      and 0 <= strand.lanes.from <= strand.lanes.to) {
    return false
  }

  if id == 0 {
    return strand.parent == 0
      and strand.is_first
      and strand.is_last
      and strand.slot.field.at == 0
      and strand.next_slot is none
  }

  if not 0 <= strand.parent < id { return false }
  parent = @strands[strand.parent]
  is_in_parent = Extent { from: strand.slot.field.at, to: strand.bytes.to }.is_within(parent.bytes)
    and strand.lanes.is_within(parent.lanes)
  if not is_in_parent or strand.is_first != @strands[id - 1].is_last { return false }
  if strand.is_last { return strand.next_slot == parent.next_slot }
  if id + 1 == @strands.size { return false }
  next = @strands[id + 1]
  next.parent == strand.parent
    and strand.next_slot == next.slot
    and strand.slot.field.end() <= next.slot.field.at
    and next.bytes.to <= strand.bytes.from
    and next.lanes.to <= strand.lanes.from
}

spec fn Outline.is_in_strand(self, place: Place) -> Bool {
  @has_strand(place.strand)
    and (if place.child is some(child) {
      child > 0
        and @has_strand(child)
        and @strands[child].is_first
        and @strands[child].parent == place.strand
    })
    and if place.lane is some(lane) {
      place.child is none
        and @strands[place.strand].lanes.from <= lane < @strands[place.strand].lanes.to
    }
}

// Whether the strands and points make a tree, in which nothing clashes.
spec fn Outline.is_tree(self) -> Bool {
  @strands.size > 0
    and @strands[@strands.size - 1].is_last
    and (every id in 0..@strands.size { @is_apart(id) })
    and (every id in 1..@strands.size {
      @may_exit(@strands[id].parent, @strands[id].exits)
        and @may_wait(@strands[id].parent, @strands[id].on_wait)
    })
    and every point in 0..@places.size {
      if @places[point] is some(place) { @is_in_strand(place) }
    }
}

// The slot to visit after a point's.
spec fn Outline.slot_after(self, place: Place) -> Slot? {
  require @is_in_strand(place)

  if place.child is some(child) { @strands[child].slot } else { @strands[place.strand].next_slot }
}

// The bytes that the flags of a point's watches may be in.
spec fn Outline.flag_room(self, place: Place) -> Extent {
  require @is_in_strand(place)

  bytes = @strands[place.strand].bytes
  if place.child is some(child) {
    Extent { ..bytes, to: @strands[child].slot.field.at }
  } else {
    bytes
  }
}

spec fn Outline.is_posted(self, watch: WatchId?, strand: Int, free: Int) -> Bool {
  if watch is some(id) {
    id < @posts.size and @posts[id].strand == strand and @posts[id].free <= free
  }
}

spec fn Outline.allows_instruction<C: Plain>(
  self,
  instruction: Instruction<C>,
  stage: Stage,
) -> Bool {
  id = stage.strand
  if not @has_strand(id) { return false }
  strand = @strands[id]
  match instruction {
    :halt => id == 0 and stage.phase is :waiting
    :test(_, exits) => stage.phase is :inside and @may_exit(id, exits)
    :latch(watch, exits) =>
      stage.phase is :inside and @is_posted(watch, id, strand.bytes.to) and @may_exit(id, exits)
    :give_up(watch, next) =>
      stage.phase is :inside and @is_posted(watch, id, strand.bytes.to) and @may_go(id, next)
    :count(counter, _, exits) =>
      stage.phase is :inside and strand.holds(counter) and @may_exit(id, exits)
    :clear(field, next) => stage.phase is :inside and strand.holds(field) and @may_go(id, next)
      or @clears_slot(field, stage, next)
    :park(field, number, next) => {
      place = @place(strand.slot.base + number) else return false
      field == strand.slot.field and place.strand == id and @may_park(place, stage.phase, next)
    }
    :resume(slot, entry) => stage.phase is :resuming and slot == strand.slot and @may_go(id, entry)
    :begin_timer(timer, next) =>
      stage.phase is :inside and strand.holds(timer.field) and @may_go(id, next)
    :is_at(_, _, exits) | :has_run_out(_, exits) => stage.phase is :waiting
      and @may_wait(id, exits.on_success)
      and @may_wait(id, exits.on_failure)
  }
}

spec fn Strand.holds(self, field: Field) -> Bool {
  @bytes.from <= field.at and field.end() <= @bytes.to
}

// A fork's slots are zeroed from the last to the first.
spec fn Outline.clears_slot(self, field: Field, stage: Stage, next: Int) -> Bool {
  0 <= next < @stages.size
    and @stages[next].strand == stage.strand
    and @stages[next].phase is :cleared(child)
    and child > 0
    and @has_strand(child)
    and @strands[child].parent == stage.strand
    and field == @strands[child].slot.field
    and stage.phase == if @strands[child].is_last { Phase.inside } else { Phase.cleared(child + 1) }
}

spec fn Outline.may_park(self, place: Place, phase: Phase, next: Int) -> Bool {
  @may_follow(place, next)
    and phase == if place.child is some(child) { Phase.cleared(child) } else { Phase.inside }
}

// Where a strand may go from a point.
spec fn Outline.may_follow(self, place: Place, next: Int) -> Bool {
  if place.child is some(child) {
    @is_at(next, child, :resuming)
  } else {
    @may_wait(place.strand, next)
  }
}

spec fn Outline.allows_point<A: Plain>(self, point: Point<A>, place: Place) -> Bool {
  @is_in_strand(place)
    and @may_follow(place, point.next)
    and point.next_slot == @slot_after(place)
    and @is_posted(point.watch, place.strand, @flag_room(place).to)
    and match point.wait {
      :action(task, exits) =>
        place.lane is some(lane) and lane == task.lane and @may_exit(place.strand, exits)
      :other_slots => place.lane is none
      :next_tick | :long_pause | :ended(_) => place.lane is none and place.child is none
    }
}

spec fn Outline.allows_watch<C: Plain>(self, id: Int, watch: Watch<C>, post: Post) -> Bool {
  @may_go(post.strand, watch.target)
    and watch.expected.is_within(@strands[post.strand].bytes.from, post.free)
    and @is_posted(watch.outer, post.strand, post.free)
    and if watch.outer is some(outer) { outer < id }
}

spec fn Instruction.jumps_below(self, at: Int) -> Bool {
  match self {
    :halt => true
    :test(_, exits)
      | :latch(_, exits)
      | :count(_, _, exits)
      | :is_at(_, _, exits)
      | :has_run_out(_, exits) => exits.are_below(at)
    :give_up(_, next)
      | :clear(_, next)
      | :park(_, _, next)
      | :resume(_, next)
      | :begin_timer(_, next) => next < at
  }
}

spec fn Point.jumps_below(self, at: Int) -> Bool {
  @next < at and if @wait is :action(_, exits) { exits.are_below(at) }
}

spec fn Exits.are_below(self, at: Int) -> Bool { @on_success < at and @on_failure < at }

// Whether a program keeps to the outline.
spec fn Outline.describes<C: Plain, A: Plain>(
  self,
  code: [Instruction<C>],
  points: [Point<A>],
  watches: [Watch<C>],
) -> Bool {
  opaque

  claim if result {
    @is_tree()
      and @stages.size == code.size
      and @places.size == points.size
      and @posts.size == watches.size
  }

  @is_tree()
    and @stages.size == code.size
    and @places.size == points.size
    and @posts.size == watches.size
    and @place(not_begun) is not none
    and points[not_begun].wait is :next_tick
    and (every at in 0..code.size {
      @allows_instruction(code[at], @stages[at]) and code[at].jumps_below(at)
    })
    and (every id in 0..points.size {
      if @places[id] is some(place) { @allows_point(points[id], place) }
    })
    and (every id in 0..watches.size { @allows_watch(id, watches[id], @posts[id]) })
    // A strand is resumed only to a lower address, like any other jump.
    and every at in 0..code.size {
      strand = @stages[at].strand
      if @stages[at].phase is :resuming {
        (every id in 0..points.size {
          if @places[id] is some(place) and place.strand == strand { points[id].jumps_below(at) }
        })
          and every id in 0..watches.size {
            if @posts[id].strand == strand { watches[id].target < at }
          }
      }
    }
}

// Whether points and watches can still be added to a strand.
spec fn Outline.is_open(self, id: Int) -> Bool {
  every at in 0..@stages.size { not @is_at(at, id, :resuming) }
}

// Whether this is an earlier outline with more in it, and the same strands still open.
spec fn Outline.extends(self, earlier: Outline) -> Bool { @extends_but_for(earlier, none, none) }

// The same, but one strand may have been closed, and one point's links set.
spec fn Outline.extends_but_for(self, earlier: Outline, closed: Int?, point: PointId?) -> Bool {
  earlier.strands.is_prefix_of(@strands)
    and earlier.stages.is_prefix_of(@stages)
    and earlier.posts.is_prefix_of(@posts)
    and earlier.places.size <= @places.size
    and (every id in 0..earlier.places.size {
      @places[id] == earlier.places[id] or point is some(set) and set == id
    })
    and every at in earlier.stages.size..@stages.size {
      if @stages[at].phase is :resuming {
        @stages[at].strand >= earlier.strands.size or @stages[at].strand == closed
      }
    }
}

// Whether the root has this slot, and all of a robot's bytes and lanes.
spec fn Outline.begins_with(self, root: Slot, bytes: Int, lanes: Int) -> Bool {
  @has_strand(0)
    and @strands[0].slot == root
    and root.base == not_begun
    and @strands[0].bytes.to == bytes
    and @strands[0].lanes.to == lanes
    and @is_at(halt, 0, :waiting)
    and @place(not_begun) == Place { strand: 0, child: none, lane: none }
}

// The outline of a program that has only `halt` and `not_begun`.
spec fn Outline.new(root: Slot, bytes: Int, lanes: Int) -> Outline {
  strand = Strand {
    slot: root,
    parent: 0,
    is_first: true,
    is_last: true,
    bytes: Extent { from: root.field.end(), to: root.field.end() + bytes },
    lanes: Extent { from: 0, to: lanes },
    exits: Exits { on_success: halt, on_failure: halt },
    on_wait: halt,
    next_slot: none,
  }

  Outline {
    strands: [strand],
    stages: [Stage { strand: 0, phase: :waiting }],
    places: [Place { strand: 0, child: none, lane: none }],
    posts: [],
  }
}

spec fn Stage.at(self, phase: Phase) -> Stage { Stage { ..self, phase } }

// The stage at which a fork has zeroed the slots of its children from `child` up to `end`.
spec fn Stage.clearing(self, child: Int, end: Int) -> Stage {
  if child < end { @at(:cleared(child)) } else { self }
}

spec fn Scope.place<A: Plain>(self, wait: Wait<A>) -> Place {
  Place {
    strand: @stage.strand,
    child: if @stage.phase is :cleared(child) { child } else { none },
    lane: if wait is :action(task, _) { Int(task.lane) } else { none },
  }
}

spec fn Draft.is_outlined(self) -> Bool { @outline.describes(@code, @points, @watches) }

// Whether a scope is in an open strand, which has room for a node with these needs.
spec fn Outline.has_scope(self, scope: Scope, wanted: Needs) -> Bool {
  id = scope.stage.strand
  @has_strand(id)
    and @is_open(id)
    and scope.stage.phase is :inside
    and scope.slot == @strands[id].slot
    and scope.next_slot == @strands[id].next_slot
    and @may_wait(id, scope.on_wait)
    and @is_posted(scope.watch, id, scope.free)
    and Extent { from: scope.free, to: scope.free + wanted.bytes }.is_within(@strands[id].bytes)
    and Extent { from: scope.lane, to: scope.lane + wanted.lanes }.is_within(@strands[id].lanes)
}

// Whether the strands from `first` are the children of a fork that has this scope and these slots.
spec fn Outline.has_fork(self, first: Int, slots: [Slot], scope: Scope) -> Bool {
  id = scope.stage.strand
  @has_strand(id)
    and @is_open(id)
    and scope.stage.phase is :inside
    and scope.slot == @strands[id].slot
    and 0 < first
    and first + slots.size <= @strands.size
    and scope.free <= @strands[id].bytes.to
    and @is_posted(scope.watch, id, scope.free)
    and (every i in 0..slots.size {
      child = @strands[first + i]
      child.parent == id
        and child.slot == slots[i]
        and child.slot.field.at >= scope.free
        and child.is_first == (i == 0)
        and child.is_last == (i == slots.size - 1)
    })
    and if slots.is_empty() {
      @may_wait(id, scope.on_wait) and scope.next_slot == @strands[id].next_slot
    } else {
      @is_at(scope.on_wait, first, :resuming) and scope.next_slot == slots[0]
    }
}

spec fn child_strands<C: Plain, A: Plain>(
  children: [Node<C, A>],
  slots: [Slot],
  width: Width,
  scope: Scope,
  exits: Exits,
  on_wait: Address,
) -> [Strand] {
  require slots.size == children.size

  free = scope.free + slots.size * width
  range_list(0, slots.size).map(index => Strand {
    slot: slots[index],
    parent: scope.stage.strand,
    is_first: index == 0,
    is_last: index == slots.size - 1,
    bytes: Extent {
      from: free + total_bytes(children[index + 1..], width),
      to: free + total_bytes(children[index..], width),
    },
    lanes: Extent {
      from: scope.lane + total_lanes(children[index + 1..]),
      to: scope.lane + total_lanes(children[index..]),
    },
    exits,
    on_wait,
    next_slot: if index == slots.size - 1 { scope.next_slot } else { slots[index + 1] },
  })
}
