// The conditions are that the battery is Low and the charger is Free. The actions are to charge,
// drop, grip, call for help and work.
import behaviortree {
  action, check, fallback, parallel, priority, retry, sequence, timeout, wait, when,
}
import ./rig { Rig, Tree }

fn timed_grip() -> Tree { fallback([timeout(5, action('g')), timeout(3, action('h'))]) }

// With 256 ticks and more, a timer's one byte has come round again.
fn long_hold() -> Int { each(4, 5, 254, 255, 256, 257, 258, 259, 260, 600) }

test "a timer runs on through a short hold, and runs out in its own tick" {
  var rig = Rig(timed_grip())
  expect rig.tick() == "start g"
  expect rig.hold_for(2) == "cancel g"
  expect rig.tick() == "start g"
  rig.idle(1)
  expect rig.tick() == "cancel g, start h"
}

test "an action doesn't start again once its timeout has run out, and the next has its whole time" {
  var rig = Rig(timed_grip())
  expect rig.tick() == "start g"
  expect rig.hold_for(long_hold()) == "cancel g"
  expect rig.tick() == "start h"
  rig.idle(2)
  expect rig.tick() == "cancel h, failed"
}

test "a timeout around a parallel has its whole time, if it begins after a long hold" {
  var rig = Rig(sequence([wait(5), timeout(3, parallel([action('g'), action('h')]))]))
  expect rig.tick() == ""
  expect rig.hold_for(long_hold()) == ""
  expect rig.tick() == "start g, start h"
  rig.idle(2)
  expect rig.tick() == "cancel g, cancel h, failed"
}

test "holding a robot again loses none of the ticks that it has missed" {
  var rig = Rig(timed_grip())
  expect rig.tick() == "start g"
  expect rig.hold() == "cancel g"
  rig.idle(6)
  expect rig.hold_for(0) == ""
  expect rig.hold_for(1) == ""
  expect rig.tick() == "start h"
}

test "a wait, a pause and a rest that ran out during a hold are over when the robot carries on" {
  var rig = Rig(parallel([
    sequence([wait(4), action('d')]),
    retry(2, action('g'), pause: 4),
    priority([when('L', action('c'), rest: 4)], action('w')),
  ]))

  expect rig.tick(facts: "L") == "start g, start c"
  expect rig.tick(facts: "L", failed: "gc") == "start w"
  expect rig.hold_for(long_hold()) == "cancel w"
  expect rig.tick(facts: "L") == "start d, start g, start c"
}

test "a timeout runs out during a hold that came between two attempts" {
  var rig = Rig(timeout(5, retry(2, timeout(2, action('g')))))
  expect rig.tick() == "start g"
  expect rig.tick(failed: "g") == ""
  expect rig.hold_for(long_hold()) == ""
  expect rig.tick() == "failed"
}

test "the try of a blocked branch doesn't hide a timeout that ran out during a hold" {
  blocked: Tree = timeout(9, sequence([check('F'), action('c')]))
  var rig = Rig(priority([when('L', blocked)], timeout(5, action('w'))))
  expect rig.tick() == "start w"
  expect rig.hold_for(long_hold()) == "cancel w"
  expect rig.tick(facts: "L") == "failed"
}

test "a timeout's child has its turn first, whichever of them ran out first during a hold" {
  var rig = Rig(timeout(3, wait(each(2, 4))))
  expect rig.tick() == ""
  expect rig.hold_for(9) == ""
  expect rig.tick() == "succeeded"
}
