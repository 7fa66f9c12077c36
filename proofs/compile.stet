part of behaviortree

// Lemmas about the terms in terms/layout.stet and terms/outline.stet.

proof fn one_more_in_turn<C: Plain, A: Plain>(nodes: [Node<C, A>], index: Int, scope: Scope) {
  require 0 <= index < nodes.size

  spec later = needs_in_turn(nodes, index + 1, scope)
  spec own = needs(nodes[index], scope)
  spec both = needs_in_turn(nodes, index, scope)
  claim both == Needs {
    points: own.points + later.points,
    bytes: max(own.bytes, later.bytes),
    lanes: max(own.lanes, later.lanes),
  }

  claim both.is_within(needs_in_turn(nodes, 0, scope))

  largest_from(nodes.map(node => byte_count(node, scope.fork_width())), index)
  largest_from(nodes.map(node => lane_count(node)), index)
}

proof fn one_more_branch<C: Plain, A: Plain>(
  branches: [Branch<C, A>],
  index: Int,
  otherwise: Node<C, A>,
  scope: Scope,
) {
  require 0 <= index < branches.size

  spec later = priority_needs(branches, index + 1, otherwise, scope)
  spec own = needs(branches[index].body, scope)
  spec both = priority_needs(branches, index, otherwise, scope)
  claim both == Needs {
    points: own.points + later.points,
    bytes: max(rest_at(branches, index) + own.bytes, later.bytes),
    lanes: max(own.lanes, later.lanes),
  }

  claim both.is_within(priority_needs(branches, 0, otherwise, scope))
  claim rest_at(branches, index + 1)
    == rest_at(branches, index) + rest_bytes(branches[index])
    <= later.bytes

  bodies = branches.map(branch => byte_count(branch.body, scope.fork_width()))
  rests = branches.map(branch => rest_bytes(branch))
  with_rests_from(bodies, rests, needs(otherwise, scope).bytes, index)
  largest_from(branches.map(branch => lane_count(branch.body)), index)
}

proof fn otherwise_fits<C: Plain, A: Plain>(
  branches: [Branch<C, A>],
  otherwise: Node<C, A>,
  scope: Scope,
) {
  spec own = needs(otherwise, scope)
  spec last = priority_needs(branches, branches.size, otherwise, scope)
  claim last == Needs { ..own, bytes: rest_at(branches, branches.size) + own.bytes }
  claim last.is_within(priority_needs(branches, 0, otherwise, scope))
}

proof fn with_rests_from(bodies: [Int], rests: [Int], last: Int, index: Int) {
  require 0 <= index < bodies.size == rests.size

  spec both = with_rests(bodies[index..], rests[index..], last)
  claim both
    == max(bodies[index], rests[index] + with_rests(bodies[index + 1..], rests[index + 1..], last))
  claim rests[..index].sum() + both <= with_rests(bodies, rests, last)

  if index > 0 { with_rests_from(bodies[1..], rests[1..], last, index - 1) }
}

proof fn largest_from(numbers: [Int], index: Int) {
  require 0 <= index < numbers.size
  claim largest(numbers[index..]) == max(numbers[index], largest(numbers[index + 1..]))
  claim largest(numbers[index..]) <= largest(numbers)

  if index > 0 { largest_from(numbers[1..], index - 1) }
}

proof fn one_more_child<C: Plain, A: Plain>(nodes: [Node<C, A>], index: Int, width: Width) {
  require 0 <= index < nodes.size

  spec (both, later) = (nodes[index..], nodes[index + 1..])
  claim total_points(both) == point_count(nodes[index]) + total_points(later) <= total_points(nodes)
  claim total_bytes(both, width)
    == byte_count(nodes[index], width) + total_bytes(later, width)
    <= total_bytes(nodes, width)
  claim total_lanes(both) == lane_count(nodes[index]) + total_lanes(later) <= total_lanes(nodes)
}

proof fn children_are_apart<C: Plain, A: Plain>(
  outline: Outline,
  children: [Node<C, A>],
  slots: [Slot],
  width: Width,
  scope: Scope,
  exits: Exits,
  on_wait: Address,
) {
  spec wanted = Needs {
    points: 0,
    bytes: slots.size * width + total_bytes(children, width),
    lanes: total_lanes(children),
  }

  spec strands = child_strands(children, slots, width, scope, exits, on_wait)
  spec grown = Outline { ..outline, strands: outline.strands + strands }

  require slots.size == children.size, is_row(slots, scope.free, width)
  require outline.is_tree(), outline.has_scope(scope, wanted)
  require outline.may_exit(scope.stage.strand, exits), outline.may_wait(scope.stage.strand, on_wait)

  claim grown.is_tree()

  spec first = outline.strands.size
  prove every id in 0..first { grown.is_apart(id) } by { prove outline.is_apart(id) }
  prove outline.is_apart(scope.stage.strand)
  prove every id in first..grown.strands.size { grown.is_apart(id) } by {
    one_more_child(children, id - first, width)
    prove grown.strands[id] == strands[id - first]
  }
}
