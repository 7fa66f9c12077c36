test "points are counted exactly, for each kind of node" {
  a: Node<Char, Char> = action('a')
  trees: List<Node<Char, Char>> = [
    a,
    check('X'),
    invert(a),
    as_long_as('X', a),
    retry(1, a),
    retry(2, a),
    sequence([a, a]),
    fallback([a, a, a]),
    priority([when('X', a), when('Y', retry(2, a))], a),
    parallel([a, race([a, parallel([])])]),
    race([a, parallel([a, a]), race([])]),
  ]

  tree = trees[each(0..trees.size)]

  // It can be not begun, or ended two ways.
  expect compile(tree).points.size == points_in(tree) + 3
}
