part of behaviortree

// Flattens a tree into jump instructions, and lays out the bytes that each robot keeps.
pub fn compile<C: Plain, A: Plain>(tree: Node<C, A>) -> Program<C, A> {
  // Branches that can't be active together share their bytes and lanes, and no others do.
  claim result.bytes_per_robot == bytes_in(point_count(tree) + 2) + byte_count(tree, none)
  claim result.lanes_per_robot == lane_count(tree)

  root = Slot.new(points_in(tree) + 2, base: not_begun)  // Two more are for the tree's endings.
  var draft = Draft<C, A> {
    code: [:halt],
    points: [Point { wait: :next_tick, next: halt }],
    watches: [],
    root,
    bytes_per_robot: root.field.end(),
    lanes_per_robot: 0,
  }

  scope = Scope {
    slot: root,
    on_wait: halt,
    watch: none,
    next_slot: none,
    free: root.field.end(),
    lane: 0,
  }

  succeeded = draft.add_point(:ended(:succeeded), scope)
  failed = draft.add_point(:ended(:failed), scope)
  on_success = draft.emit_park(succeeded, scope)
  on_failure = draft.emit_park(failed, scope)
  entry = draft.emit_node(tree, scope, Exits { on_success, on_failure })
  draft.points[succeeded].next = entry
  draft.points[failed].next = entry
  start = draft.emit(:resume(root, entry))
  Draft { code, points, watches, bytes_per_robot, lanes_per_robot, .. } = take draft
  checklists = Checklists.new(points, watches)
  Program { code, points, watches, checklists, start, root, bytes_per_robot, lanes_per_robot }
}

// As much of a Program as has been compiled. Some of its jumps may not be filled in yet.
type Draft<C: Plain, A: Plain> {
  code: List<Instruction<C>>,
  points: List<Point<A>>,
  watches: List<Watch<C>>,
  root: Slot,
  bytes_per_robot: Size,
  lanes_per_robot: Size,
}

// The number of points that `emit_node` adds. A slot's width depends on it.
fn points_in<C: Plain, A: Plain>(node: Node<C, A>) -> Int {
  claim terminates
  claim result == point_count(node)

  var count = 0
  match node.shape {
    :action(_) => count = 1
    :check(_) => {}
    // allow(deep-input): It goes only as deep as the tree, which the program builds by calls.
    :invert(child) | :as_long_as(_, child) => count = points_in(child)
    :retry(attempts, child) => count = points_in(child) + Int(attempts > 1)
    :sequence(children) | :fallback(children) => {
      for child in children { count += points_in(child) }
    }
    :priority(branches, otherwise) => {
      count = points_in(otherwise)
      for branch in branches { count += points_in(branch.body) }
    }
    :parallel(children) => count = points_below(children, :all_succeed) + 1
    :race(children) => count = points_below(children, :first_ends) + 1
  }

  count
}

// The number of points that a fork's children can park at.
fn points_below<C: Plain, A: Plain>(children: [Node<C, A>], join: Join) -> Int {
  claim result == count_below(children, join)

  var count = if join == :all_succeed { children.size } else { 0 }
  for child in children { count += points_in(child) }
  count
}

// What a node needs to know about the nodes around it.
data Scope {
  slot: Slot,        // Where it keeps its point.
  on_wait: Address,  // Where it jumps when it has to wait for a later tick.
  watch: WatchId?,   // The innermost of the conditions that may interrupt it.
  next_slot: Slot?,  // The slot to visit after its own, and any below it.

  // The first byte that's not in use while the node runs. Children that run one at a time are all
  // given the same one, which is how they share bytes. So a node must set its bytes as it's
  // entered.
  free: Size,
  lane: Size,  // The first lane that's not in use. Lanes are shared in the same way.
}

fn Scope.point<A: Plain>(self, wait: Wait<A>) -> Point<A> {
  Point { wait, next: @on_wait, watch: @watch, next_slot: @next_slot }
}

// Returns the address of the node's first instruction. Code is emitted from the end of the tree to
// its beginning, so every instruction's targets are known, and are at lower addresses than it is.
fn Draft.emit_node(edit self, node: Node<C, A>, scope: Scope, exits: Exits) -> Address {
  proved require @can_add(needs(node, scope), scope)
  claim terminates
  claim @has_added(old self, needs(node, scope), scope)

  match node.shape {
    :action(what) => {
      @lanes_per_robot = max(@lanes_per_robot, scope.lane + 1)
      point = @add_point(:action(Task { action: what, lane: u32(scope.lane) }, exits), scope)
      @emit_park(point, scope)
    }
    :check(condition) => @emit(:test(condition, exits))
    :invert(child) => {
      // allow(deep-input): It goes only as deep as the tree, which the program builds by calls.
      @emit_node(child, scope, Exits { on_success: exits.on_failure, on_failure: exits.on_success })
    }
    :sequence(children) => {
      var next = exits.on_success
      for index, child in reverse children {
        invariant @has_added(old self, needs_in_turn(children, index, scope), scope)

        proof one_more_in_turn(children, index, scope)
        next = @emit_node(child, scope, Exits { ..exits, on_success: next })
      }

      next
    }
    :fallback(children) => {
      var next = exits.on_failure
      for index, child in reverse children {
        invariant @has_added(old self, needs_in_turn(children, index, scope), scope)

        proof one_more_in_turn(children, index, scope)
        next = @emit_node(child, scope, Exits { ..exits, on_failure: next })
      }

      next
    }
    :retry(attempts, child) => @emit_retry(attempts, child, scope, exits)
    :as_long_as(condition, child) => {
      watch = @add_watch(Watch {
        condition,
        last_answer: Flag.always_set(),
        trigger: :fall,
        target: exits.on_failure,
        outer: scope.watch,
      })

      body = @emit_node(child, Scope { ..scope, watch }, exits)
      @emit(:test(condition, Exits { ..exits, on_success: body }))
    }
    :priority(branches, otherwise) => @emit_priority(branches, otherwise, scope, exits)
    :parallel(children) => @emit_fork(children, :all_succeed, scope, exits)
    :race(children) => @emit_fork(children, :first_ends, scope, exits)
  }
}

fn Draft.emit_retry(
  edit self,
  attempts: Attempts,
  child: Node<C, A>,
  scope: Scope,
  exits: Exits,
) -> Address {
  proved require @can_add(retry_needs(attempts, child, scope), scope)
  claim @has_added(old self, retry_needs(attempts, child, scope), scope)

  // Only the retry's own two instructions can touch its counter.
  claim if attempts > 1 {
    result == @code.size - 1
      and @code[result] is :clear(counter, _)
      and @code[old @code.size + 1] is :count(counted, _, _)
      and counted == counter
      and not counter.overlaps(scope.slot.field)
      and (every at in old @code.size + 2..result { not @code[at].touches(counter) })
      and every id in old @watches.size..@watches.size {
        not @watches[id].last_answer.is_in(counter.at, counter.end())
      }
  }

  if attempts == 1 { return @emit_node(child, scope, exits) }
  limit = u64(attempts - 1)
  counter = Field { at: u32(scope.free), width: width_for(limit) }
  inner = @reserve(counter.width, scope)
  pause = @add_point(:next_tick, scope)
  again = @emit_park(pause, scope)
  on_failure = @emit(:count(counter, limit, Exits { ..exits, on_success: again }))
  attempt = @emit_node(child, inner, Exits { ..exits, on_failure })
  @points[pause].next = attempt
  @emit(:clear(counter, attempt))
}

fn Draft.emit_priority(
  edit self,
  branches: [Branch<C, A>],
  otherwise: Node<C, A>,
  scope: Scope,
  exits: Exits,
) -> Address {
  proved require @can_add(priority_needs(branches, 0, otherwise, scope), scope)
  claim @has_added(old self, priority_needs(branches, 0, otherwise, scope), scope)

  // Each branch has a flag of its own, which nothing else in the priority can touch.
  spec first = old @watches.size
  claim first + branches.size <= @watches.size
  claim every id in first..first + branches.size {
    flag = @watches[id].last_answer
    flag.overlaps(flag)
      and (every other in id + 1..@watches.size { not flag.overlaps(@watches[other].last_answer) })
      and every at in old @code.size..@code.size {
        not (@code[at].field() is some(field) and flag.is_in(field.at, field.end()))
      }
  }

  var inner = @reserve(branches.size.ceil_div(8), scope), watches = List<WatchId>()
  for index, branch in branches {
    invariant @watches.size == first + index and identical(@watches[..first], old @watches)
    invariant every i in 0..index {
      watches[i] == first + i and @watches[first + i].last_answer.is_bit(8 * scope.free + i)
    }

    watch = @add_watch(Watch {
      condition: branch.condition,
      last_answer: Flag(scope.free, index),
      trigger: :rise,
      target: halt,  // This is set below.
      outer: inner.watch,
    })

    watches.push(watch)
    inner.watch = watch
  }

  var next = @emit_node(otherwise, inner, exits)
  for index, watch in reverse watches {
    invariant @has_added(old self, priority_needs(branches, index, otherwise, scope), scope)
    invariant @watches.size >= first + branches.size
    invariant every i in 0..branches.size {
      @watches[first + i].last_answer.is_bit(8 * scope.free + i)
    }

    invariant @keeps_to(inner, old @code.size, first + branches.size)

    proof one_more_branch(branches, index, otherwise, scope)
    inner.watch = @watches[watch].outer  // Only the branches before this one may interrupt it.
    on_failure = @emit(:give_up(watch, next))
    body = @emit_node(branches[index].body, inner, Exits { ..exits, on_failure })
    @watches[watch].target = body
    next = @emit(:latch(watch, Exits { on_success: body, on_failure: next }))
  }

  prove every id in first..first + branches.size {
    every other in first..first + branches.size {
      @watches[id].last_answer.overlaps(@watches[other].last_answer) == (id == other)
    }
  } by {
    bits_overlap(
      @watches[id].last_answer,
      8 * scope.free + id - first,
      @watches[other].last_answer,
      8 * scope.free + other - first,
    )
  }

  next
}

type Join = all_succeed | first_ends

// The children take turns: where one has to wait, the next resumes. A child that decides the result
// jumps straight out, and the others are canceled because nothing leads to their slots any more.
fn Draft.emit_fork(
  edit self,
  children: [Node<C, A>],
  join: Join,
  scope: Scope,
  exits: Exits,
) -> Address {
  proved require @can_add(fork_needs(children, join, scope), scope)
  claim @has_added(old self, fork_needs(children, join, scope), scope)

  // An outermost fork numbers its points afresh, so that its slots can be narrower than the root's.
  model = if scope.slot != @root {
    scope.slot
  } else {
    Slot.new(points_below(children, join), base: u32(@points.size - 1))
  }

  width = model.field.width
  slots = List.filled_by(children.size, index => model.moved_to(scope.free + index * width))

  // A parallel's children park at these when they've succeeded, and it ends when all are there.
  var done = List<PointId>(), next = scope.on_wait
  if join == :all_succeed {
    next = exits.on_success
    for slot in slots {
      point = @add_point(:other_slots, scope)  // Its links are set below.
      done.push(point)
      next = @emit(:is_at(slot.field, slot.number_for(point), Exits {
        on_success: next,
        on_failure: scope.on_wait,
      }))
    }
  }

  // Each child's bytes and lanes begin where the last one's ended. The program's totals measure
  // that, so they're wound back for now, to leave out branches that can't be active with this one.
  (other_bytes, other_lanes) = (@bytes_per_robot, @lanes_per_robot)
  (@bytes_per_robot, @lanes_per_robot) = (scope.free + slots.size * width, scope.lane)
  var next_slot = scope.next_slot
  for index, slot in reverse slots {
    invariant @points.size == old @points.size + done.size + total_points(children[index..])
    invariant @has_grown_within(old self, scope)
    invariant @bytes_per_robot
      == scope.free + slots.size * width + total_bytes(children[index..], width)
    invariant @lanes_per_robot == scope.lane + total_lanes(children[index..])

    inner = Scope {
      slot,
      on_wait: next,
      watch: none,
      next_slot,
      free: @bytes_per_robot,
      lane: @lanes_per_robot,
    }

    var child_exits = exits
    if join == :all_succeed {
      @points[done[index]] = inner.point(:other_slots)
      child_exits.on_success = @emit_park(done[index], inner)
    }

    next = @emit(:resume(slot, @emit_node(children[index], inner, child_exits)))
    next_slot = slot
  }

  @bytes_per_robot = max(@bytes_per_robot, other_bytes)
  @lanes_per_robot = max(@lanes_per_robot, other_lanes)
  fork = Scope { ..scope, on_wait: next, next_slot }
  var entry = @emit_park(@add_point(:other_slots, fork), fork)
  for slot in slots { entry = @emit(:clear(slot.field, entry)) }
  entry
}

// Sets aside the scope's first free bytes, and returns the scope that's left.
fn Draft.reserve(edit self, bytes: Size, scope: Scope) -> Scope {
  free = scope.free + bytes
  @bytes_per_robot = max(@bytes_per_robot, free)
  Scope { ..scope, free }
}

fn Draft.emit(edit self, instruction: Instruction<C>) -> Address {
  @code.push(instruction)
  u32(@code.size - 1)
}

fn Draft.emit_park(edit self, point: PointId, scope: Scope) -> Address {
  // A point's number fits its slot, and isn't the 0 that stands for not having begun.
  proved require 0 < point - scope.slot.base < capacity(scope.slot.field.width)

  @emit(:park(scope.slot.field, scope.slot.number_for(point), scope.on_wait))
}

fn Draft.add_point(edit self, wait: Wait<A>, scope: Scope) -> PointId {
  @points.push(scope.point(wait))
  u32(@points.size - 1)
}

fn Draft.add_watch(edit self, watch: Watch<C>) -> WatchId {
  @watches.push(watch)
  u32(@watches.size - 1)
}
