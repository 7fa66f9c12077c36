import behaviortree {
  action, check, compile, fallback, parallel, priority, race, retry, sequence, when,
}
import ./rig { Rig, Tree }

test "a parallel waits for all of its children" {
  var rig = Rig(parallel([sequence([action('a'), action('b')]), action('c')]))
  expect rig.tick() == "start a, start c"
  expect rig.tick(done: "c") == ""
  expect rig.tick(done: "a") == "start b"
  expect rig.tick(done: "b") == "succeeded"
  expect rig.tick() == "start a, start c"
}

test "a child that fails cancels only the siblings that are still running" {
  var rig = Rig(fallback([parallel([action('a'), action('b'), action('c')]), action('d')]))
  expect rig.tick() == "start a, start b, start c"
  expect rig.tick(done: "c", failed: "b") == "cancel a, start d"
}

test "an action that would be canceled in the tick that it starts is never started" {
  var rig = Rig(parallel([sequence([action('a'), action('b')]), action('c'), check('X')]))
  expect rig.tick() == "failed"
  expect rig.tick(facts: "X") == "start a, start c"
  expect rig.tick(done: "a", failed: "c") == "failed"
}

test "the first child of a race to end decides it, and a tie goes to the first listed" {
  var rig = Rig(race([action('a'), action('b')]))
  expect rig.tick() == "start a, start b"
  expect rig.tick(done: "b") == "cancel a, succeeded"
  expect rig.tick() == "start a, start b"
  expect rig.tick(done: "b", failed: "a") == "failed"
}

test "an interrupt cancels every action that it displaces before any of its own begin" {
  lower: Tree = parallel([action('c'), race([action('d'), action('e')])])
  var rig = Rig(priority([when('X', parallel([action('a'), action('b')]))], lower))
  expect rig.tick() == "start c, start d, start e"
  expect rig.tick(facts: "X") == "cancel c, cancel d, cancel e, start a, start b"
}

test "an interrupt in one child leaves its siblings running" {
  var rig = Rig(parallel([priority([when('X', action('a'))], action('b')), action('c')]))
  expect rig.tick() == "start b, start c"
  expect rig.tick(facts: "X") == "cancel b, start a"
}

test "an empty parallel succeeds, and an empty race runs on" {
  var empty_parallel = Rig(parallel([])), empty_race = Rig(race([]))
  expect empty_parallel.tick() == "succeeded"
  expect empty_race.tick() == "" and empty_race.tick() == ""
}

test "children that run together get their own bytes and lanes, and other branches reuse them" {
  one: Tree = retry(3, action('a'))
  pair = parallel([one, one])
  program = compile(sequence([pair, pair, retry(2, one), pair]))
  expect program.bytes_per_robot == 5 and program.lanes_per_robot == 2
}

test "a parallel's slots take one byte in a large tree, unless it's large itself" {
  (count, bytes) = each((252, 4), (253, 6))
  leaf: Tree = action('a')
  pair: Tree = parallel([sequence([action('b')] + List.filled(count - 1, leaf)), action('c')])
  var rig = Rig(sequence([pair] + List.filled(300, leaf)))
  expect rig.fleet.program.bytes_per_robot == bytes
  expect rig.tick() == "start b, start c"
  expect rig.tick(done: "bc") == "start a"
  for _ in 1..count { expect rig.tick(done: "a") == "start a" }
  expect rig.tick(failed: "a") == "failed"
}
