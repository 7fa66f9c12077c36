import behaviortree { action, as_long_as, parallel, retry, sequence }
import ./rig { Rig, Tree }

test "a robot keeps its place in a tree that needs three-byte slots" {
  leaf: Tree = action('a')
  var rig = Rig(sequence([action('b')] + List.filled(70_000, leaf)))
  expect rig.fleet.program.bytes_per_robot == 3
  expect rig.tick() == "start b"
  expect rig.tick() == ""
  expect rig.tick(done: "b") == "start a"
}

test "an interrupt reaches every action of a deep tree, though they're all alike" {
  var tree: Tree = action('a')
  for _ in 1..1000 { tree = retry(2, parallel([tree, action('a')])) }
  var rig = Rig(as_long_as('X', tree))
  expect rig.fleet.program.lanes_per_robot == 1000
  expect rig.tick(facts: "X").count("start a") == 1000
  expect rig.tick(facts: "X") == ""
  expect rig.tick() == "cancel a, ".repeat(1000) + "failed"
}
