part of behaviortree

// The terms in which the compiler's claims describe how it lays out a tree.

// The number of places where a robot can wait in a node.
spec fn point_count<C: Plain, A: Plain>(node: Node<C, A>) -> Int {
  claim result >= 0

  match node.shape {
    :action(_) => 1
    :check(_) => 0
    :invert(child) | :as_long_as(_, child) => point_count(child)
    :retry(attempts, child) => point_count(child) + Int(attempts > 1)
    :sequence(children) | :fallback(children) => children.sum(child => point_count(child))
    :priority(branches, otherwise) =>
      point_count(otherwise) + branches.sum(branch => point_count(branch.body))
    :parallel(children) => children.sum(child => point_count(child)) + children.size + 1
    :race(children) => children.sum(child => point_count(child)) + 1
  }
}

spec fn total_points<C: Plain, A: Plain>(nodes: [Node<C, A>]) -> Int {
  claim result >= 0

  nodes.sum(node => point_count(node))
}

spec fn count_below<C: Plain, A: Plain>(children: [Node<C, A>], join: Join) -> Int {
  total_points(children) + if join == :all_succeed { children.size } else { 0 }
}

// Whether a slot can hold the next `count` points.
spec fn Program.has_room(self, slot: Slot, count: Int) -> Bool {
  slot.base < @points.size and @points.size + count - slot.base <= capacity(slot.field.width)
}
