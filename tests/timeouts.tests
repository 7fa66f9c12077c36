// The conditions are that the battery is Low and the charger is Free. The actions are to charge,
// drop, grip, call for help and work.
import behaviortree {
  action, check, compile, fallback, parallel, priority, sequence, timeout, when,
}
import ./rig { Rig, Tree }

fn timed_grip() -> Tree {
  fallback([timeout(3, sequence([action('g'), action('d')])), action('h')])
}

test "a timeout cancels its child and fails, and asks nothing until then" {
  var rig = Rig(timed_grip())
  expect rig.tick() == "start g"
  rig.idle(2)
  expect rig.tick() == "cancel g, start h"
  rig.idle(600)
}

test "no action starts in the tick that its timeout runs out" {
  var rig = Rig(timed_grip())
  expect rig.tick() == "start g"
  rig.idle(2)
  expect rig.tick(done: "g") == "start h"
}

test "a child that ends in that tick keeps its result" {
  var rig = Rig(timed_grip())
  expect rig.tick() == "start g"
  expect rig.tick(done: "g") == "start d"
  rig.idle(1)
  expect rig.tick(done: "d") == "succeeded"
}

test "the try of a blocked branch neither delays nor restarts a timeout" {
  blocked: Tree = parallel([timeout(9, action('c')), check('F')])
  var rig = Rig(priority([when('L', blocked)], timeout(3, action('w'))))
  expect rig.tick() == "start w"
  expect rig.tick(facts: "L") == ""
  rig.idle(1)
  expect rig.tick(facts: "L") == "cancel w, failed"
}

test "an interrupt wins over a timeout that it displaces, but not over one around it" {
  var inside = Rig(priority([when('L', action('c'))], timeout(1, action('w'))))
  expect inside.tick() == "start w"
  expect inside.tick(facts: "L") == "cancel w, start c"

  var around = Rig(timeout(1, priority([when('L', action('c'))], action('w'))))
  expect around.tick() == "start w"
  expect around.tick(facts: "L") == "cancel w, failed"
}

test "a timeout runs out in exactly its tick, at each width of timer" {
  length = each(1, 255, 256, 257, 65_536)
  var rig = Rig(timeout(length, action('w')))
  expect rig.tick() == "start w"
  rig.idle(length - 1)
  expect rig.tick() == "cancel w, failed"
}

test "timeouts in a row share a byte, and those that run together don't" {
  one: Tree = timeout(255, action('w'))
  expect compile(sequence(List.filled(50, one))).bytes_per_robot == 2
  expect compile(timeout(256, one)).bytes_per_robot == 4
  expect compile(parallel([one, one])).bytes_per_robot == 5
}
