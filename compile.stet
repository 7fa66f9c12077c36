part of behaviortree

// Flattens a tree into jump instructions, and lays out the bytes that each robot keeps.
pub fn compile<C: Plain, A: Plain>(tree: Node<C, A>) -> Program<C, A> {
  // A slot's width depends on the number of points, which only compiling tells.
  narrow = compile_with(tree, 1)
  width = width_for(u64(narrow.points.size - 1))
  if width == 1 { narrow } else { compile_with(tree, width) }
}

fn compile_with<C: Plain, A: Plain>(tree: Node<C, A>, slot_width: Width) -> Program<C, A> {
  root = Field { at: 0, width: slot_width }
  var program = Program<C, A> {
    code: [:halt],
    points: [Point { wait: :next_tick, next: halt }],
    watches: [],
    start: halt,
    root,
    bytes_per_robot: root.end(),
  }

  scope = Scope { slot: root, on_wait: halt, watch: none, free: root.end() }
  succeeded = program.add_point(:ended(:succeeded), scope)
  failed = program.add_point(:ended(:failed), scope)
  on_success = program.emit_park(succeeded, scope)
  on_failure = program.emit_park(failed, scope)
  entry = program.emit_node(tree, scope, Exits { on_success, on_failure })
  program.points[succeeded].next = entry
  program.points[failed].next = entry
  program.start = program.emit(:resume(root, entry))
  program
}

// What a node needs to know about the nodes around it.
data Scope {
  slot: Field,       // Where it keeps its point.
  on_wait: Address,  // Where it jumps when it has to wait for a later tick.
  watch: WatchId?,   // The innermost of the conditions that may interrupt it.

  // The first byte that's not in use while the node runs. Children that run one at a time are all
  // given the same one, which is how they share bytes. So a node must set its bytes as it's
  // entered.
  free: Size,
}

// Returns the address of the node's first instruction. Code is emitted from the end of the tree to
// its beginning, so every instruction's targets are known, and are at lower addresses than it is.
fn Program.emit_node(edit self, node: Node<C, A>, scope: Scope, exits: Exits) -> Address {
  match node.shape {
    :action(what) => @emit_park(@add_point(:action(what, exits), scope), scope)
    :check(condition) => @emit(:test(condition, exits))
    :invert(child) => {
      @emit_node(child, scope, Exits { on_success: exits.on_failure, on_failure: exits.on_success })
    }
    :sequence(children) => {
      var next = exits.on_success
      for child in reverse children {
        next = @emit_node(child, scope, Exits { ..exits, on_success: next })
      }

      next
    }
    :fallback(children) => {
      var next = exits.on_failure
      for child in reverse children {
        next = @emit_node(child, scope, Exits { ..exits, on_failure: next })
      }

      next
    }
    :retry(attempts, child) => @emit_retry(attempts, child, scope, exits)
    :as_long_as(condition, child) => {
      watch = @add_watch(Watch {
        condition,
        last_answer: Flag.always_set(),
        trigger: :fall,
        target: exits.on_failure,
        outer: scope.watch,
      })

      body = @emit_node(child, Scope { ..scope, watch }, exits)
      @emit(:test(condition, Exits { ..exits, on_success: body }))
    }
    :priority(branches, otherwise) => @emit_priority(branches, otherwise, scope, exits)
  }
}

fn Program.emit_retry(
  edit self,
  attempts: Attempts,
  child: Node<C, A>,
  scope: Scope,
  exits: Exits,
) -> Address {
  if attempts == 1 { return @emit_node(child, scope, exits) }
  limit = u64(attempts - 1)
  counter = Field { at: scope.free, width: width_for(limit) }
  inner = @reserve(counter.width, scope)
  pause = @add_point(:next_tick, scope)
  again = @emit_park(pause, scope)
  on_failure = @emit(:count(counter, limit, Exits { ..exits, on_success: again }))
  attempt = @emit_node(child, inner, Exits { ..exits, on_failure })
  @points[pause].next = attempt
  @emit(:clear(counter, attempt))
}

fn Program.emit_priority(
  edit self,
  branches: [Branch<C, A>],
  otherwise: Node<C, A>,
  scope: Scope,
  exits: Exits,
) -> Address {
  var inner = @reserve(branches.size.ceil_div(8), scope), watches = List<WatchId>()
  for index, branch in branches {
    watch = @add_watch(Watch {
      condition: branch.condition,
      last_answer: Flag(scope.free, index),
      trigger: :rise,
      target: halt,  // This is set below.
      outer: inner.watch,
    })

    watches.push(watch)
    inner.watch = watch
  }

  var next = @emit_node(otherwise, inner, exits)
  for index, watch in reverse watches {
    inner.watch = @watches[watch].outer  // Only the branches before this one may interrupt it.
    on_failure = @emit(:give_up(watch, next))
    body = @emit_node(branches[index].body, inner, Exits { ..exits, on_failure })
    @watches[watch].target = body
    next = @emit(:latch(watch, Exits { on_success: body, on_failure: next }))
  }

  next
}

// Sets aside the scope's first free bytes, and returns the scope that's left.
fn Program.reserve(edit self, bytes: Size, scope: Scope) -> Scope {
  free = scope.free + bytes
  @bytes_per_robot = max(@bytes_per_robot, free)
  Scope { ..scope, free }
}

fn Program.emit(edit self, instruction: Instruction<C>) -> Address {
  @code.push(instruction)
  u32(@code.size - 1)
}

fn Program.emit_park(edit self, point: PointId, scope: Scope) -> Address {
  @emit(:park(scope.slot, point, scope.on_wait))
}

fn Program.add_point(edit self, wait: Wait<A>, scope: Scope) -> PointId {
  @points.push(Point { wait, next: scope.on_wait, watch: scope.watch })
  u32(@points.size - 1)
}

fn Program.add_watch(edit self, watch: Watch<C>) -> WatchId {
  @watches.push(watch)
  u32(@watches.size - 1)
}
