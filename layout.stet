part of behaviortree

// The terms in which the compiler's claims describe how it lays out a tree.

// The number of places where a robot can wait in a node.
spec fn point_count<C: Plain, A: Plain>(node: Node<C, A>) -> Int {
  claim result >= 0

  match node.shape {
    :action(_) => 1
    :check(_) => 0
    :invert(child) | :as_long_as(_, child) => point_count(child)
    :retry(attempts, child) => point_count(child) + Int(attempts > 1)
    :sequence(children) | :fallback(children) => children.sum(child => point_count(child))
    :priority(branches, otherwise) =>
      point_count(otherwise) + branches.sum(branch => point_count(branch.body))
    :parallel(children) => children.sum(child => point_count(child)) + children.size + 1
    :race(children) => children.sum(child => point_count(child)) + 1
  }
}

spec fn total_points<C: Plain, A: Plain>(nodes: [Node<C, A>]) -> Int {
  claim result >= 0

  nodes.sum(node => point_count(node))
}

spec fn count_below<C: Plain, A: Plain>(children: [Node<C, A>], join: Join) -> Int {
  total_points(children) + if join == :all_succeed { children.size } else { 0 }
}

// Whether a slot can hold the next `count` points.
spec fn Program.has_room(self, slot: Slot, count: Int) -> Bool {
  slot.base < @points.size and @points.size + count - slot.base <= capacity(slot.field.width)
}

// The number that an instruction reads or writes, if there's one.
spec fn Instruction.field(self) -> Field? {
  match self {
    :clear(field, _) | :count(field, _, _) | :park(field, _, _) | :is_at(field, _, _) => field
    :resume(slot, _) => slot.field
    :halt | :test(_, _) | :latch(_, _) | :give_up(_, _) => none
  }
}

spec fn Instruction.touches(self, field: Field) -> Bool {
  @field() is some(own) and own.overlaps(field)
}

// Whether the instructions and watches from these on use only the scope's slot and its free bytes.
spec fn Program.keeps_to(self, scope: Scope, first_address: Int, first_watch: Int) -> Bool {
  (every at in max(first_address, 0)..@code.size {
    if @code[at].field() is some(field) { field == scope.slot.field or field.at >= scope.free }
  })
    and every id in max(first_watch, 0)..@watches.size {
      not @watches[id].last_answer.is_in(0, scope.free)
    }
}

// Whether this is an earlier program, and more instructions and watches that keep to the scope.
spec fn Program.has_grown_within(self, earlier: Program<C, A>, scope: Scope) -> Bool {
  @code.size >= earlier.code.size
    and @watches.size >= earlier.watches.size
    and (every at in 0..earlier.code.size { identical(@code[at], earlier.code[at]) })
    and (every id in 0..earlier.watches.size { identical(@watches[id], earlier.watches[id]) })
    and @keeps_to(scope, earlier.code.size, earlier.watches.size)
}
