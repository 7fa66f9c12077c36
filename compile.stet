part of behaviortree

// Flattens a tree into jump instructions, and lays out the bytes that each robot keeps.
pub fn compile<C: Plain, A: Plain>(tree: Node<C, A>) -> Program<C, A> {
  // Branches that can't be active together share their bytes and lanes, and no others do.
  claim result.bytes_per_robot == bytes_in(point_count(tree) + 2) + byte_count(tree, none)
  claim result.lanes_per_robot == lane_count(tree)

  root = Slot.new(points_in(tree) + 2, base: not_begun)  // Two more are for the tree's endings.
  var draft = Draft<C, A> {
    code: [:halt],
    points: [Point { wait: :next_tick, next: halt }],
    watches: [],
    root,
    bytes_per_robot: root.field.end(),
    lanes_per_robot: 0,
    outline: proof_only(Outline.new(root, byte_count(tree, none), lane_count(tree))),
  }

  scope = Scope {
    slot: root,
    on_wait: halt,
    watch: none,
    next_slot: none,
    free: root.field.end(),
    lane: 0,
    stage: proof_only(Stage { strand: 0, phase: :inside }),
  }

  succeeded = draft.add_point(:ended(:succeeded), scope)
  failed = draft.add_point(:ended(:failed), scope)
  on_success = draft.emit_park(succeeded, scope)
  on_failure = draft.emit_park(failed, scope)
  entry = draft.emit_node(tree, scope, Exits { on_success, on_failure })
  draft.set_next(succeeded, entry)
  draft.set_next(failed, entry)
  start = draft.emit(:resume(root, entry), proof_only(scope.stage.at(:resuming)))
  Draft { code, points, watches, bytes_per_robot, lanes_per_robot, outline, .. } = take draft
  checklists = Checklists.new(points, watches)
  has_timers = code.any(instruction => instruction is :begin_timer(_, _))
  Program {
    code,
    points,
    watches,
    checklists,
    start,
    root,
    has_timers,
    bytes_per_robot,
    lanes_per_robot,
    outline,
  }
}

// As much of a Program as has been compiled. Some of its jumps may not be filled in yet.
type Draft<C: Plain, A: Plain> {
  code: List<Instruction<C>>,
  points: List<Point<A>>,
  watches: List<Watch<C>>,
  root: Slot,
  bytes_per_robot: Size,
  lanes_per_robot: Size,
  outline: ProofOnly<Outline>,
}

// The number of points that `emit_node` adds. A slot's width depends on it.
fn points_in<C: Plain, A: Plain>(node: Node<C, A>) -> Int {
  claim terminates
  claim result == point_count(node)

  var count = 0
  match node.shape {
    :action(_) => count = 1
    :check(_) => {}
    // allow(deep-input): It goes only as deep as the tree, which the program builds by calls.
    :invert(child) | :timeout(_, child) | :as_long_as(_, child) => count = points_in(child)
    :retry(attempts, _, child) => count = points_in(child) + Int(attempts > 1)
    :sequence(children) | :fallback(children) => {
      for child in children { count += points_in(child) }
    }
    :priority(branches, otherwise) => {
      count = points_in(otherwise)
      for branch in branches { count += points_in(branch.body) }
    }
    :parallel(children) => count = points_below(children, :all_succeed) + 1
    :race(children) => count = points_below(children, :first_ends) + 1
  }

  count
}

// The number of points that a fork's children can park at.
fn points_below<C: Plain, A: Plain>(children: [Node<C, A>], join: Join) -> Int {
  claim result == count_below(children, join)

  var count = if join == :all_succeed { children.size } else { 0 }
  for child in children { count += points_in(child) }
  count
}

// What a node needs to know about the nodes around it.
data Scope {
  slot: Slot,        // Where it keeps its point.
  on_wait: Address,  // Where it jumps when it has to wait for a later tick.
  watch: WatchId?,   // The innermost of the conditions that may interrupt it.
  next_slot: Slot?,  // The slot to visit after its own, and any below it.

  // The first byte that's not in use while the node runs. Children that run one at a time are all
  // given the same one, which is how they share bytes. So a node must set its bytes as it's
  // entered.
  free: Size,
  lane: Size,  // The first lane that's not in use. Lanes are shared in the same way.
  stage: ProofOnly<Stage>,
}

fn Scope.point<A: Plain>(self, wait: Wait<A>) -> Point<A> {
  Point { wait, next: @on_wait, watch: @watch, next_slot: @next_slot }
}

// Returns the address of the node's first instruction. Code is emitted from the end of the tree to
// its beginning, so every instruction's targets are known, and are at lower addresses than it is.
fn Draft.emit_node(edit self, node: Node<C, A>, scope: Scope, exits: Exits) -> Address {
  proved require @can_add(needs(node, scope), scope, exits)
  claim terminates
  claim @has_added(old self, needs(node, scope), scope, result)

  match node.shape {
    :action(what) => {
      @lanes_per_robot = max(@lanes_per_robot, scope.lane + 1)
      point = @add_point(:action(Task { action: what, lane: u32(scope.lane) }, exits), scope)
      @emit_park(point, scope)
    }
    :check(condition) => @emit(:test(condition, exits), scope.stage)
    :invert(child) => {
      // allow(deep-input): It goes only as deep as the tree, which the program builds by calls.
      @emit_node(child, scope, Exits { on_success: exits.on_failure, on_failure: exits.on_success })
    }
    :sequence(children) => {
      var next = exits.on_success
      for index, child in reverse children {
        invariant @has_added(old self, needs_in_turn(children, index, scope), scope, next)

        proof one_more_in_turn(children, index, scope)
        next = @emit_node(child, scope, Exits { ..exits, on_success: next })
      }

      next
    }
    :fallback(children) => {
      var next = exits.on_failure
      for index, child in reverse children {
        invariant @has_added(old self, needs_in_turn(children, index, scope), scope, next)

        proof one_more_in_turn(children, index, scope)
        next = @emit_node(child, scope, Exits { ..exits, on_failure: next })
      }

      next
    }
    :retry(attempts, pause, child) => @emit_retry(attempts, pause, child, scope, exits)
    :timeout(length, child) => @emit_timeout(length, child, scope, exits)
    :as_long_as(condition, child) => {
      watch = @add_watch(
        Watch {
          condition,
          expected: Flag.always_set(),
          trigger: :as_long_as,
          target: exits.on_failure,
          outer: scope.watch,
        },
        scope,
      )

      body = @emit_node(child, Scope { ..scope, watch }, exits)
      @emit(:test(condition, Exits { ..exits, on_success: body }), scope.stage)
    }
    :priority(branches, otherwise) => @emit_priority(branches, otherwise, scope, exits)
    :parallel(children) => @emit_fork(children, :all_succeed, scope, exits)
    :race(children) => @emit_fork(children, :first_ends, scope, exits)
  }
}

fn Draft.emit_retry(
  edit self,
  attempts: Attempts,
  pause: Ticks,
  child: Node<C, A>,
  scope: Scope,
  exits: Exits,
) -> Address {
  proved require @can_add(retry_needs(attempts, pause, child, scope), scope, exits)
  claim @has_added(old self, retry_needs(attempts, pause, child, scope), scope, result)

  // Its counter can count every attempt, and only the retry's own two instructions can touch it.
  spec counting = old @code.size + 1 + Int(pause > 1)
  claim if attempts > 1 {
    result == @code.size - 1
      and @code[result] is :clear(counter, _)
      and @code[counting] is :count(counted, limit, _)
      and counted == counter
      and limit == attempts - 1 < capacity(counter.width)
      and not counter.overlaps(scope.slot.field)
      and (every at in old @code.size..result { at == counting or not @code[at].touches(counter) })
      and every id in old @watches.size..@watches.size {
        not @watches[id].expected.is_in(counter.at, counter.end())
      }
  }

  if attempts == 1 { return @emit_node(child, scope, exits) }
  limit = u64(attempts - 1)
  counter = Field { at: u32(scope.free), width: width_for(limit) }
  inner = @reserve(counter.width, scope)

  // A pause of one tick needs no timer. A longer one shares the child's bytes.
  timer: Timer? = if pause > 1 { Timer(inner.free, pause) } else { none }
  paused = @add_point(if timer is none { :next_tick } else { :long_pause }, scope)
  var again = @emit_park(paused, scope)
  if timer is some(own) {
    _ = @reserve(own.field.width, inner)
    again = @emit(:begin_timer(own, again), scope.stage)
  }

  on_failure = @emit(:count(counter, limit, Exits { ..exits, on_success: again }), scope.stage)
  attempt = @emit_node(child, inner, Exits { ..exits, on_failure })
  next = if timer is some(own) { @emit_timer_test(own, attempt, scope) } else { attempt }
  @set_next(paused, next)
  @emit(:clear(counter, attempt), scope.stage)
}

// Wherever the child has to wait, it goes by way of the timer. So it has its turn first, and an
// interrupt from further out never gets there.
fn Draft.emit_timeout(
  edit self,
  length: Ticks,
  child: Node<C, A>,
  scope: Scope,
  exits: Exits,
) -> Address {
  proved require @can_add(timeout_needs(length, child, scope), scope, exits)
  claim @has_added(old self, timeout_needs(length, child, scope), scope, result)

  // It begins a timer of its length and tests the same one, which nothing in the child can touch.
  claim result == @code.size - 1
    and @code[result] is :begin_timer(own, _)
    and own.length == length
    and @code[old @code.size] is :has_run_out(tested, _)
    and tested == own
    and not own.field.overlaps(scope.slot.field)
    and (every at in old @code.size + 1..result { not @code[at].touches(own.field) })
    and every id in old @watches.size..@watches.size {
      not @watches[id].expected.is_in(own.field.at, own.field.end())
    }

  timer = Timer(scope.free, length)
  var inner = @reserve(timer.field.width, scope)
  inner.on_wait = @emit_timer_test(timer, exits.on_failure, scope)
  entry = @emit_node(child, inner, exits)
  @emit(:begin_timer(timer, entry), scope.stage)
}

// Returns an address that goes to `target` if the timer runs out, and otherwise waits.
fn Draft.emit_timer_test(edit self, timer: Timer, target: Address, scope: Scope) -> Address {
  proved require @is_outlined()
    and @outline.may_go(scope.stage.strand, target)
    and @outline.may_wait(scope.stage.strand, scope.on_wait)

  ways = Exits { on_success: target, on_failure: scope.on_wait }
  @emit(:has_run_out(timer, ways), proof_only(scope.stage.at(:waiting)))
}

fn Draft.emit_priority(
  edit self,
  branches: [Branch<C, A>],
  otherwise: Node<C, A>,
  scope: Scope,
  exits: Exits,
) -> Address {
  proved require @can_add(priority_needs(branches, 0, otherwise, scope), scope, exits)
  claim @has_added(old self, priority_needs(branches, 0, otherwise, scope), scope, result)

  // Each branch has a flag of its own, which nothing else in the priority can touch.
  spec first = old @watches.size
  claim first + branches.size <= @watches.size
  claim every id in first..first + branches.size {
    flag = @watches[id].expected
    flag.overlaps(flag)
      and (every other in id + 1..@watches.size { not flag.overlaps(@watches[other].expected) })
      and every at in old @code.size..@code.size {
        not (@code[at].field() is some(field) and flag.is_in(field.at, field.end()))
      }
  }

  flagged = @reserve(branches.size.ceil_div(8), scope)
  watches = @add_branch_watches(branches, scope.free, flagged, exits.on_failure)

  // A branch rests only while a later one runs. So its timer comes before the later ones' bytes,
  // and shares those of its own body and the earlier ones'.
  var inner = @reserve(branches.sum(branch => branch.rest_width()), flagged)
  inner.watch = watches.last() else scope.watch
  proof otherwise_fits(branches, otherwise, scope)  // The proof is slow without this.
  var next = @emit_node(otherwise, inner, exits)
  for index, watch in reverse watches {
    invariant @has_added(old self, priority_needs(branches, index, otherwise, scope), scope, next)
    invariant inner.free == scope.free + rest_at(branches, index)
    invariant @has_flags(first, branches.size, scope.free, flagged)
    invariant @keeps_to(flagged, old @code.size, first + branches.size)

    proof one_more_branch(branches, index, otherwise, scope)
    inner.watch = @watches[watch].outer  // Only the branches before this one may interrupt it.
    inner.free -= branches[index].rest_width()
    next = @emit_branch(branches[index], watch, inner, exits, later: next)
  }

  prove every id in first..first + branches.size {
    every other in first..first + branches.size {
      @watches[id].expected.overlaps(@watches[other].expected) == (id == other)
    }
  } by {
    bits_overlap(
      @watches[id].expected,
      8 * scope.free + id - first,
      @watches[other].expected,
      8 * scope.free + other - first,
    )
  }

  next
}

fn Branch.rest_width(self) -> Size {
  claim result == rest_bytes(self)

  if @rest is some(length) { width_for(u64(length)) } else { 0 }
}

// Adds a watch for each branch of a priority, each inside the last, with flags from the byte
// `flags` on. They all lead to `target` until `emit_branch` sets theirs.
fn Draft.add_branch_watches(
  edit self,
  branches: [Branch<C, A>],
  flags: Size,
  scope: Scope,
  target: Address,
) -> List<WatchId> {
  spec first = old @watches.size
  spec strand = scope.stage.strand
  proved require @is_outlined() and @outline.is_open(strand) and @outline.may_go(strand, target)
  proved require @outline.is_posted(scope.watch, strand, scope.free)
  proved require @outline.strands[strand].bytes.from <= flags
    and 8 * flags + branches.size <= 8 * scope.free

  claim identical(self, Draft { ..old self, watches: @watches, outline: @outline })
  claim @is_outlined() and @outline.extends(old @outline)
  claim @watches.size == first + branches.size and identical(@watches[..first], old @watches)
  claim @has_flags(first, branches.size, flags, scope)
  claim result.size == branches.size and every i, id in result { id == first + i }

  var watches = List<WatchId>()
  for index, branch in branches {
    invariant @watches.size == first + index and identical(@watches[..first], old @watches)

    watch = Watch {
      condition: branch.condition,
      expected: Flag(flags, index),
      trigger: if branch.is_strict { :strict } else { :when },
      target,
      outer: watches.last() else scope.watch,
    }

    watches.push(@add_watch(watch, scope))
  }

  watches
}

// Returns the address that tries a branch of a priority, if its condition holds. `exits` are the
// priority's, and `later` tries the branches after this one.
fn Draft.emit_branch(
  edit self,
  branch: Branch<C, A>,
  watch: WatchId,
  scope: Scope,
  exits: Exits,
  later: Address,
) -> Address {
  proved require @can_add(needs(branch.body, scope), scope, exits)
  proved require scope.free + rest_bytes(branch) <= @outline.strands[scope.stage.strand].bytes.to
  proved require @outline.may_go(scope.stage.strand, later)
  proved require @outline.is_posted(watch, scope.stage.strand, scope.free)
  claim @has_added(old self, needs(branch.body, scope), scope, result)

  on_failure = if branch.is_strict {
    exits.on_failure
  } else {
    after = if branch.rest is some(length) {
      @emit_rest(length, watch, scope, later)
    } else {
      later
    }

    @emit(:give_up(watch, after), scope.stage)
  }

  entry = @emit_node(branch.body, scope, Exits { ..exits, on_failure })
  @set_target(watch, entry)
  @emit(:latch(watch, Exits { on_success: entry, on_failure: later }), scope.stage)
}

// Returns the address that begins a branch's rest, and goes on to `later`. A branch that's only
// blocked may come this way too, but its watch then expects false, so the timer is never read.
fn Draft.emit_rest(
  edit self,
  length: Ticks,
  watch: WatchId,
  scope: Scope,
  later: Address,
) -> Address {
  proved require @is_outlined() and watch < @watches.size
  proved require @outline.has_scope(scope, Needs { points: 0, bytes: bytes_in(length), lanes: 0 })
    and @outline.may_go(scope.stage.strand, later)
  claim @has_grown_in_place(old self, scope) and @points.size == old @points.size
  claim @outline.may_go(scope.stage.strand, result)

  timer = Timer(scope.free, length)
  @set_rest(watch, timer)
  @emit(:begin_timer(timer, later), scope.stage)
}

type Join = all_succeed | first_ends

// The children take turns: where one has to wait, the next resumes. A child that decides the result
// jumps straight out, and the others are canceled because nothing leads to their slots any more.
fn Draft.emit_fork(
  edit self,
  children: [Node<C, A>],
  join: Join,
  scope: Scope,
  exits: Exits,
) -> Address {
  proved require @can_add(fork_needs(children, join, scope), scope, exits)
  claim @has_added(old self, fork_needs(children, join, scope), scope, result)

  // An outermost fork numbers its points afresh, so that its slots can be narrower than the root's.
  model = if scope.slot != @root {
    scope.slot
  } else {
    Slot.new(points_below(children, join), base: u32(@points.size - 1))
  }

  width = model.field.width
  slots = model.row_from(scope.free, children.size)
  (done, on_wait) = @emit_join(slots, join, scope, exits)
  spec first = @outline.strands.size
  spec strands = child_strands(children, slots, width, scope, exits, on_wait)
  proof children_are_apart(@outline, children, slots, width, scope, exits, on_wait)
  @add_strands(proof_only(strands))
  prove @outline.strands.size == first + slots.size  // The loop's proof is slow without this.

  // Each child's bytes and lanes begin where the last one's ended. The program's totals measure
  // that, so they're wound back for now, to leave out branches that can't be active with this one.
  (other_bytes, other_lanes) = (@bytes_per_robot, @lanes_per_robot)
  (@bytes_per_robot, @lanes_per_robot) = (scope.free + slots.size * width, scope.lane)
  var next = on_wait, next_slot = scope.next_slot
  spec declared = @outline
  for index, slot in reverse slots {
    invariant @points.size == old @points.size + done.size + total_points(children[index..])
    invariant @bytes_per_robot
      == scope.free + slots.size * width + total_bytes(children[index..], width)
    invariant @lanes_per_robot == scope.lane + total_lanes(children[index..])
    invariant @has_grown_within(old self, scope) and @is_outlined()
    invariant @outline.extends(old @outline)
    invariant declared.strands.is_prefix_of(@outline.strands)
      and declared.stages.is_prefix_of(@outline.stages)
    invariant every i in 0..index { @outline.is_open(first + i) }
    invariant every i in 0..min(index, done.size) { @outline.places[old @points.size + i] is none }
    invariant if index == slots.size {
      next == on_wait and next_slot == scope.next_slot
    } else {
      @outline.is_at(next, first + index, :resuming) and next_slot == slots[index]
    }

    inner = Scope {
      slot,
      on_wait: next,
      watch: none,
      next_slot,
      free: @bytes_per_robot,
      lane: @lanes_per_robot,
      stage: proof_only(Stage { strand: first + index, phase: :inside }),
    }

    proof one_more_child(children, index, width)
    prove @outline.strands[first + index] == strands[index]
    prove @outline.has_scope(inner, needs(children[index], inner))
    next = @emit_child(children[index], done.get(index), inner, exits)
    next_slot = slot
  }

  @bytes_per_robot = max(@bytes_per_robot, other_bytes)
  @lanes_per_robot = max(@lanes_per_robot, other_lanes)
  prove every i in 0..slots.size { @outline.strands[first + i] == strands[i] }
  fork = Scope { ..scope, on_wait: next, next_slot }
  @emit_fork_entry(slots, fork, proof_only(Extent { from: first, to: first + slots.size }))
}

// Returns where a fork goes when its last child has had its turn. A parallel's children park at
// points of their own when they've succeeded, and it ends when all are there. Those are returned
// too.
fn Draft.emit_join(
  edit self,
  slots: [Slot],
  join: Join,
  scope: Scope,
  exits: Exits,
) -> (List<PointId>, Address) {
  spec strand = scope.stage.strand
  proved require @is_outlined()
    and @outline.may_exit(strand, exits)
    and @outline.may_wait(strand, scope.on_wait)
  proved require every slot in slots { slot.field.at >= scope.free }
  claim @has_grown_in_place(old self, scope) and @outline.may_wait(strand, result.1)
  claim result.0.size == (if join == :all_succeed { slots.size } else { 0 })
  claim @has_reserved(old self, result.0)

  var done = List<PointId>()
  if join == :first_ends { return (done, scope.on_wait) }
  var next = exits.on_success
  for index, slot in slots {
    invariant @has_grown_in_place(old self, scope) and @outline.may_wait(strand, next)
    invariant done.size == index and @has_reserved(old self, done)

    point = @reserve_point(scope)
    done.push(point)
    ways = Exits { on_success: next, on_failure: scope.on_wait }
    next =
      @emit(:is_at(slot.field, slot.number_for(point), ways), proof_only(scope.stage.at(:waiting)))
  }

  (done, next)
}

// Returns the address that resumes a child of a fork. It parks at `done`, if there's one, when it
// has succeeded.
fn Draft.emit_child(
  edit self,
  child: Node<C, A>,
  done: PointId?,
  scope: Scope,
  exits: Exits,
) -> Address {
  proved require @can_add(needs(child, scope), scope, exits)
  proved require if done is some(id) {
    scope.slot.base < id < @points.size and @outline.places[id] is none
  }

  claim @has_taken(old self, needs(child, scope), scope)
  claim @outline.extends_but_for(old @outline, scope.stage.strand, done)
  claim @outline.is_at(result, scope.stage.strand, :resuming)

  var own_exits = exits
  if done is some(point) {
    @set_point(point, :other_slots, scope)
    own_exits.on_success = @emit_park(point, scope)
  }

  entry = @emit_node(child, scope, own_exits)
  @emit(:resume(scope.slot, entry), proof_only(scope.stage.at(:resuming)))
}

// Returns the address that zeroes a fork's slots, parks at its point, and goes to its first child.
fn Draft.emit_fork_entry(
  edit self,
  slots: [Slot],
  scope: Scope,
  children: ProofOnly<Extent>,
) -> Address {
  spec strand = scope.stage.strand
  spec first = children.from
  spec end = children.to
  proved require end == first + slots.size
  proved require @is_outlined()
    and @has_room(scope.slot, 1)
    and @outline.has_fork(first, slots, scope)
  claim @has_grown_in_place(old self, scope) and @points.size == old @points.size + 1
  claim @outline.is_at(result, strand, :inside)

  fork = Scope { ..scope, stage: proof_only(scope.stage.clearing(first, end)) }
  var entry = @emit_park(@add_point(:other_slots, fork), fork)
  for index, slot in slots {
    invariant @outline.is_at(entry, strand, scope.stage.clearing(first + index, end).phase)

    entry =
      @emit(:clear(slot.field, entry), proof_only(scope.stage.clearing(first + index + 1, end)))
  }

  entry
}

// Sets aside the scope's first free bytes, and returns the scope that's left.
fn Draft.reserve(edit self, bytes: Size, scope: Scope) -> Scope {
  free = scope.free + bytes
  @bytes_per_robot = max(@bytes_per_robot, free)
  Scope { ..scope, free }
}

fn Draft.emit(edit self, instruction: Instruction<C>, stage: ProofOnly<Stage>) -> Address {
  proved require @is_outlined() and @outline.allows_instruction(instruction, stage)
  claim @is_outlined()

  @outline = proof_only(Outline { ..@outline, stages: @outline.stages + [stage] })
  @code.push(instruction)
  u32(@code.size - 1)
}

fn Draft.emit_park(edit self, point: PointId, scope: Scope) -> Address {
  // A point's number fits its slot, and isn't the 0 that stands for not having begun.
  proved require 0 < point - scope.slot.base < capacity(scope.slot.field.width)
  proved require @is_outlined()
    and @outline.allows_instruction(
      Instruction<C>.park(scope.slot.field, u32(point - scope.slot.base), scope.on_wait),
      scope.stage,
    )

  @emit(:park(scope.slot.field, scope.slot.number_for(point), scope.on_wait), scope.stage)
}

fn Draft.add_point(edit self, wait: Wait<A>, scope: Scope) -> PointId {
  proved require @is_outlined() and @outline.is_open(scope.stage.strand)
  proved require @outline.allows_point(scope.point(wait), scope.place(wait))
  claim @is_outlined()

  @outline = proof_only(Outline { ..@outline, places: @outline.places + [scope.place(wait)] })
  @points.push(scope.point(wait))
  u32(@points.size - 1)
}

// Returns the number for a point whose links aren't known yet. `set_point` fills it in.
fn Draft.reserve_point(edit self, scope: Scope) -> PointId {
  proved require @is_outlined()
  claim @is_outlined()

  @outline = proof_only(Outline { ..@outline, places: @outline.places + [none] })
  @points.push(scope.point(:other_slots))
  u32(@points.size - 1)
}

fn Draft.set_point(edit self, id: PointId, wait: Wait<A>, scope: Scope) {
  proved require @is_outlined() and @outline.is_open(scope.stage.strand)
  proved require id < @points.size and @outline.places[id] is none
  proved require @outline.allows_point(scope.point(wait), scope.place(wait))
  claim @is_outlined()

  @outline =
    proof_only(Outline { ..@outline, places: @outline.places.with_item_at(id, scope.place(wait)) })
  @points[id] = scope.point(wait)
}

fn Draft.set_next(edit self, id: PointId, next: Address) {
  proved require @is_outlined()
    and @outline.place(id) is some(place)
    and @outline.is_open(place.strand)
    and @outline.may_follow(place, next)
  claim @is_outlined()

  @points[id].next = next
}

fn Draft.add_watch(edit self, watch: Watch<C>, scope: Scope) -> WatchId {
  spec post = Post { strand: scope.stage.strand, free: scope.free }
  proved require @is_outlined() and @outline.is_open(post.strand)
  proved require @outline.allows_watch(@watches.size, watch, post)
  claim @is_outlined()

  @outline = proof_only(Outline { ..@outline, posts: @outline.posts + [post] })
  @watches.push(watch)
  u32(@watches.size - 1)
}

fn Draft.set_target(edit self, id: WatchId, target: Address) {
  proved require @is_outlined() and id < @watches.size
  proved require @outline.is_open(@outline.posts[id].strand)
    and @outline.may_go(@outline.posts[id].strand, target)
  claim @is_outlined()

  @watches[id].target = target
}

fn Draft.set_rest(edit self, id: WatchId, rest: Timer) {
  proved require @is_outlined() and id < @watches.size
  claim @is_outlined()

  @watches[id].rest = rest
}

fn Draft.add_strands(edit self, strands: ProofOnly<List<Strand>>) {
  proved require @is_outlined()
    and Outline { ..@outline, strands: @outline.strands + strands }.is_tree()
  claim @is_outlined()
  claim every id in (old @outline).strands.size..@outline.strands.size { @outline.is_open(id) }

  @outline = proof_only(Outline { ..@outline, strands: @outline.strands + strands })
}
