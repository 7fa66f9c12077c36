part of behaviortree

// The terms in which the compiler's claims describe how it lays out a tree.

// The number of places where a robot can wait in a node.
spec fn point_count<C: Plain, A: Plain>(node: Node<C, A>) -> Int {
  claim result >= 0

  match node.shape {
    :action(_) => 1
    :check(_) => 0
    :invert(child) | :timeout(_, child) | :as_long_as(_, child) => point_count(child)
    :retry(attempts, _, child) => point_count(child) + Int(attempts > 1)
    :sequence(children) | :fallback(children) => children.sum(child => point_count(child))
    :priority(branches, otherwise) =>
      point_count(otherwise) + branches.sum(branch => point_count(branch.body))
    :parallel(children) => children.sum(child => point_count(child)) + children.size + 1
    :race(children) => children.sum(child => point_count(child)) + 1
  }
}

spec fn total_points<C: Plain, A: Plain>(nodes: [Node<C, A>]) -> Int {
  claim result >= 0

  nodes.sum(node => point_count(node))
}

spec fn count_below<C: Plain, A: Plain>(children: [Node<C, A>], join: Join) -> Int {
  total_points(children) + if join == :all_succeed { children.size } else { 0 }
}

// The bytes that a node needs beside its slot. Children that run one at a time need only as many as
// the largest of them. `width` is that of the slots in the fork around it, if there's one.
spec fn byte_count<C: Plain, A: Plain>(node: Node<C, A>, width: Width?) -> Int {
  claim result >= 0

  match node.shape {
    :action(_) | :check(_) => 0
    :invert(child) | :as_long_as(_, child) => byte_count(child, width)
    :retry(attempts, pause, child) =>
      counter_bytes(attempts) + max(pause_bytes(attempts, pause), byte_count(child, width))
    :timeout(length, child) => bytes_in(length) + byte_count(child, width)
    :sequence(children) | :fallback(children) =>
      largest(children.map(child => byte_count(child, width)))
    :priority(branches, otherwise) => {
      bodies = branches.map(branch => byte_count(branch.body, width))
      rests = branches.map(branch => rest_bytes(branch))
      (branches.size + 7) / 8 + with_rests(bodies, rests, byte_count(otherwise, width))
    }
    :parallel(children) => {
      inner = slot_width(count_below(children, :all_succeed), width)
      children.size * inner + children.sum(child => byte_count(child, inner))
    }
    :race(children) => {
      inner = slot_width(count_below(children, :first_ends), width)
      children.size * inner + children.sum(child => byte_count(child, inner))
    }
  }
}

spec fn counter_bytes(attempts: Int) -> Int {
  if attempts > 1 { bytes_in(attempts - 1) } else { 0 }
}

spec fn pause_bytes(attempts: Int, pause: Int) -> Int {
  if attempts > 1 and pause > 1 { bytes_in(pause) } else { 0 }
}

spec fn rest_bytes<C: Plain, A: Plain>(branch: Branch<C, A>) -> Int {
  claim result >= 0

  if branch.rest is some(length) { bytes_in(length) } else { 0 }
}

// The bytes for the bodies and the rests of a priority's branches, and for its `last` child. A body
// runs alone, or else its branch may be resting while a later one runs.
spec fn with_rests(bodies: [Int], rests: [Int], last: Int) -> Int {
  claim if last >= 0 and (every rest in rests { rest >= 0 }) { result >= 0 }

  if bodies.is_empty() or rests.is_empty() { return last }
  max(bodies[0], rests[0] + with_rests(bodies[1..], rests[1..], last))
}

spec fn slot_width(points: Int, outer: Width?) -> Width { outer else u8(min(bytes_in(points), 8)) }

// The most actions that a node can run at once.
spec fn lane_count<C: Plain, A: Plain>(node: Node<C, A>) -> Int {
  claim result >= 0

  match node.shape {
    :action(_) => 1
    :check(_) => 0
    :invert(child) | :as_long_as(_, child) | :retry(_, _, child) | :timeout(_, child) =>
      lane_count(child)
    :sequence(children) | :fallback(children) => largest(children.map(child => lane_count(child)))
    :priority(branches, otherwise) =>
      max(largest(branches.map(branch => lane_count(branch.body))), lane_count(otherwise))
    :parallel(children) | :race(children) => children.sum(child => lane_count(child))
  }
}

spec fn largest(numbers: [Int]) -> Int {
  claim result >= 0 and every number in numbers { number <= result }

  if numbers.is_empty() { 0 } else { max(numbers[0], largest(numbers[1..])) }
}

// What a node adds to a program.
spec data Needs { points: Int, bytes: Int, lanes: Int }

spec fn needs<C: Plain, A: Plain>(node: Node<C, A>, scope: Scope) -> Needs {
  Needs {
    points: point_count(node),
    bytes: byte_count(node, scope.fork_width()),
    lanes: lane_count(node),
  }
}

// What the nodes from `first` on need, if they run one at a time.
spec fn needs_in_turn<C: Plain, A: Plain>(nodes: [Node<C, A>], first: Int, scope: Scope) -> Needs {
  require 0 <= first <= nodes.size

  Needs {
    points: total_points(nodes[first..]),
    bytes: largest(nodes.map(node => byte_count(node, scope.fork_width()))[first..]),
    lanes: largest(nodes.map(node => lane_count(node))[first..]),
  }
}

// What a priority needs for its flags, its rests, its `otherwise`, and its branches from `first`
// on.
spec fn priority_needs<C: Plain, A: Plain>(
  branches: [Branch<C, A>],
  first: Int,
  otherwise: Node<C, A>,
  scope: Scope,
) -> Needs {
  require 0 <= first <= branches.size

  last = needs(otherwise, scope)
  bodies = branches.map(branch => byte_count(branch.body, scope.fork_width()))
  rests = branches.map(branch => rest_bytes(branch))
  Needs {
    points: last.points + branches[first..].sum(branch => point_count(branch.body)),
    bytes: rest_at(branches, first) + with_rests(bodies[first..], rests[first..], last.bytes),
    lanes: max(largest(branches.map(branch => lane_count(branch.body))[first..]), last.lanes),
  }
}

// How far into a priority's bytes a branch's rest and its body begin.
spec fn rest_at<C: Plain, A: Plain>(branches: [Branch<C, A>], index: Int) -> Int {
  require 0 <= index <= branches.size

  (branches.size + 7) / 8 + branches[..index].sum(branch => rest_bytes(branch))
}

spec fn timeout_needs<C: Plain, A: Plain>(length: Int, child: Node<C, A>, scope: Scope) -> Needs {
  own = needs(child, scope)
  Needs { ..own, bytes: bytes_in(length) + own.bytes }
}

spec fn retry_needs<C: Plain, A: Plain>(
  attempts: Int,
  pause: Int,
  child: Node<C, A>,
  scope: Scope,
) -> Needs {
  own = needs(child, scope)
  Needs {
    ..own,
    points: own.points + Int(attempts > 1),
    bytes: counter_bytes(attempts) + max(pause_bytes(attempts, pause), own.bytes),
  }
}

spec fn fork_needs<C: Plain, A: Plain>(children: [Node<C, A>], join: Join, scope: Scope) -> Needs {
  width = slot_width(count_below(children, join), scope.fork_width())
  Needs {
    points: count_below(children, join) + 1,
    bytes: children.size * width + total_bytes(children, width),
    lanes: total_lanes(children),
  }
}

spec fn total_bytes<C: Plain, A: Plain>(nodes: [Node<C, A>], width: Width) -> Int {
  claim result >= 0

  nodes.sum(node => byte_count(node, width))
}

spec fn total_lanes<C: Plain, A: Plain>(nodes: [Node<C, A>]) -> Int {
  claim result >= 0

  nodes.sum(node => lane_count(node))
}

spec fn Scope.fork_width(self) -> Width? {
  if @slot.field.at == 0 { none } else { @slot.field.width }
}

// Whether a node with these needs can be emitted in the scope.
spec fn Draft.can_add(self, wanted: Needs, scope: Scope, exits: Exits) -> Bool {
  @has_room(scope.slot, wanted.points)
    and @is_outlined()
    and @outline.has_scope(scope, wanted)
    and @outline.may_exit(scope.stage.strand, exits)
    and (scope.slot == @root) == (scope.slot.field.at == 0)
    and @root.field.at == 0
    and scope.slot.field.end() <= scope.free <= @bytes_per_robot
    and scope.lane <= @lanes_per_robot
}

// Whether this is an earlier draft and a node that begins at `entry`.
spec fn Draft.has_added(
  self,
  earlier: Draft<C, A>,
  wanted: Needs,
  scope: Scope,
  entry: Address,
) -> Bool {
  @has_taken(earlier, wanted, scope)
    and @outline.extends(earlier.outline)
    and @outline.may_go(scope.stage.strand, entry)
}

// Whether what's been added took just what it needs.
spec fn Draft.has_taken(self, earlier: Draft<C, A>, wanted: Needs, scope: Scope) -> Bool {
  @is_outlined()
    and @has_grown_within(earlier, scope)
    and @points.size == earlier.points.size + wanted.points
    and @bytes_per_robot == max(earlier.bytes_per_robot, scope.free + wanted.bytes)
    and @lanes_per_robot == max(earlier.lanes_per_robot, scope.lane + wanted.lanes)
}

// Whether what's been added took no bytes, lanes or strands.
spec fn Draft.has_grown_in_place(self, earlier: Draft<C, A>, scope: Scope) -> Bool {
  @is_outlined()
    and @has_grown_within(earlier, scope)
    and @outline.extends(earlier.outline)
    and @outline.strands == earlier.outline.strands
    and @bytes_per_robot == earlier.bytes_per_robot
    and @lanes_per_robot == earlier.lanes_per_robot
}

// Whether these are the points that have been added, and none has its links yet.
spec fn Draft.has_reserved(self, earlier: Draft<C, A>, points: [PointId]) -> Bool {
  @points.size == earlier.points.size + points.size and every i in 0..points.size {
    points[i] == earlier.points.size + i and @outline.place(earlier.points.size + i) is none
  }
}

// Whether `count` watches from `first` on are in a scope, and have the bits from the byte `at` on.
spec fn Draft.has_flags(self, first: Int, count: Int, at: Int, scope: Scope) -> Bool {
  0 <= first
    and first + count <= min(@watches.size, @outline.posts.size)
    and every id in first..first + count {
      @watches[id].expected.is_bit(8 * at + id - first)
        and @outline.posts[id] == Post { strand: scope.stage.strand, free: scope.free }
    }
}

// Whether the slots have this width, and follow one another from the byte `at`.
spec fn is_row(slots: [Slot], at: Int, width: Int) -> Bool {
  (every slot in slots {
    slot.field.width == width
      and at <= slot.field.at
      and slot.field.end() <= at + slots.size * width
  }) and every i in 1..slots.size { slots[i - 1].field.end() <= slots[i].field.at }
}

// Whether a slot can hold the next `count` points.
spec fn Draft.has_room(self, slot: Slot, count: Int) -> Bool {
  slot.base < @points.size and @points.size + count - slot.base <= capacity(slot.field.width)
}

// The number that an instruction reads or writes, if there's one.
spec fn Instruction.field(self) -> Field? {
  match self {
    :clear(field, _) | :count(field, _, _) | :park(field, _, _) | :is_at(field, _, _) => field
    :resume(slot, _) => slot.field
    :begin_timer(timer, _) | :has_run_out(timer, _) => timer.field
    :halt | :test(_, _) | :latch(_, _) | :give_up(_, _) => none
  }
}

spec fn Instruction.touches(self, field: Field) -> Bool {
  @field() is some(own) and own.overlaps(field)
}

// Whether the instructions and watches from these on use only the scope's slot and its free bytes.
spec fn Draft.keeps_to(self, scope: Scope, first_address: Int, first_watch: Int) -> Bool {
  (every at in max(first_address, 0)..@code.size {
    if @code[at].field() is some(field) { field == scope.slot.field or field.at >= scope.free }
  })
    and every id in max(first_watch, 0)..@watches.size {
      not @watches[id].expected.is_in(0, scope.free)
    }
}

// Whether this is an earlier draft, and more instructions and watches that keep to the scope.
spec fn Draft.has_grown_within(self, earlier: Draft<C, A>, scope: Scope) -> Bool {
  @root == earlier.root
    and @code.size >= earlier.code.size
    and @watches.size >= earlier.watches.size
    and (every at in 0..earlier.code.size { identical(@code[at], earlier.code[at]) })
    and (every id in 0..earlier.watches.size {
      @watches[id].expected == earlier.watches[id].expected
    })
    and @keeps_to(scope, earlier.code.size, earlier.watches.size)
}

spec fn Needs.is_within(self, all: Needs) -> Bool {
  @points <= all.points and @bytes <= all.bytes and @lanes <= all.lanes
}
