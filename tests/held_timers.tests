// The conditions are that the battery is Low and the charger is Free. The actions are to charge,
// drive or drop, grip, call for help, sound the siren and work.
import behaviortree {
  action, check, fallback, parallel, priority, race, retry, sequence, timeout, wait, when,
}
import ./rig { Rig, Tree }

fn timed_grip() -> Tree { fallback([timeout(5, action('g')), timeout(3, action('h'))]) }

// With 256 ticks and more, a timer's one byte has come round again.
fn long_hold() -> Int { each(4, 5, 254, 255, 256, 257, 258, 259, 260, 600) }

test "a siren sounds for its whole time, though a hold comes in the middle" {
  var rig = Rig(sequence([race([wait(30), action('s')]), action('d')]))
  expect rig.tick() == "start s"
  expect rig.hold_for(40) == "cancel s"
  expect rig.tick() == "start s"
  rig.idle(28)
  expect rig.tick() == "cancel s, start d"
}

test "an action that starts again has what was left of its timeout" {
  var rig = Rig(priority([when('L', timeout(50, action('c')))], action('w')))
  expect rig.tick(facts: "L") == "start c"
  rig.idle(9)
  expect rig.hold_for(each(300, 70_000)) == "cancel c"
  expect rig.tick(facts: "L") == "start c"
  rig.idle(39)
  expect rig.tick(facts: "L") == "cancel c, start w"
}

test "a hold doesn't change which of two timers runs out first" {
  gripping: Tree = race([wait(10), timeout(5, action('g'))])
  var rig = Rig(fallback([sequence([gripping, action('d')]), action('h')]))
  expect rig.tick() == "start g"
  expect rig.hold_for(20) == "cancel g"
  expect rig.tick() == "start g"
  rig.idle(3)
  expect rig.tick() == "cancel g, start h"
}

test "a timeout around a longer wait fails, however long the hold" {
  var rig = Rig(timeout(10, wait(20)))
  expect rig.tick() == ""
  expect rig.hold_for(long_hold()) == ""
  expect rig.tick() == ""
  rig.idle(8)
  expect rig.tick() == "failed"
}

test "a hold stops a pause and a rest" {
  var rig = Rig(priority([when('L', action('c'), rest: 20)], retry(2, action('g'), pause: 5)))
  expect rig.tick(facts: "L") == "start c"
  expect rig.tick(facts: "L", failed: "c") == "start g"
  expect rig.tick(facts: "L", failed: "g") == ""
  expect rig.hold_for(100) == ""
  expect rig.tick(facts: "L") == ""
  rig.idle(3)
  expect rig.tick(facts: "L") == "start g"
  expect rig.hold_for(10) == "cancel g"
  expect rig.tick(facts: "L") == "start g"
  rig.idle(12)
  expect rig.tick(facts: "L") == "cancel g, start c"
}

test "an action doesn't start again if its timeout runs out in the tick after the release" {
  var rig = Rig(fallback([timeout(2, action('g')), action('h')]))
  expect rig.tick() == "start g"
  rig.idle(1)
  expect rig.hold_for(2) == "cancel g"
  expect rig.tick() == "start h"
}

test "the timeout that follows a stopped one has its whole time" {
  var rig = Rig(timed_grip())
  expect rig.tick() == "start g"
  expect rig.hold_for(long_hold()) == "cancel g"
  expect rig.tick() == "start g"
  rig.idle(3)
  expect rig.tick() == "cancel g, start h"
  rig.idle(2)
  expect rig.tick() == "cancel h, failed"
}

test "a timeout around a parallel has its whole time, if it begins in the tick after a release" {
  var rig = Rig(sequence([wait(5), timeout(3, parallel([action('g'), action('h')]))]))
  expect rig.tick() == ""
  rig.idle(4)
  expect rig.hold_for(long_hold()) == ""
  expect rig.tick() == "start g, start h"
  rig.idle(2)
  expect rig.tick() == "cancel g, cancel h, failed"
}

test "holding or releasing a robot again neither adds to its timers nor takes from them" {
  var rig = Rig(timed_grip())
  expect rig.tick() == "start g"
  expect rig.hold() == "cancel g"
  rig.idle(6)
  expect rig.hold_for(0) == ""
  expect rig.hold_for(1) == ""
  rig.release()
  expect rig.tick() == "start g"
  rig.release()
  rig.idle(3)
  expect rig.tick() == "cancel g, start h"
}

test "a wait, a pause and a rest that were due in one tick still are after a hold" {
  var rig = Rig(parallel([
    sequence([wait(5), action('d')]),
    retry(2, action('g'), pause: 4),
    priority([when('L', action('c'), rest: 4)], action('w')),
  ]))

  expect rig.tick(facts: "L") == "start g, start c"
  expect rig.tick(facts: "L", failed: "gc") == "start w"
  expect rig.hold_for(long_hold()) == "cancel w"
  expect rig.tick(facts: "L") == "start w"
  rig.idle(2)
  expect rig.tick(facts: "L") == "cancel w, start d, start g, start c"
}

test "a hold that comes between two attempts stops the timeout around them" {
  var rig = Rig(timeout(5, retry(2, timeout(9, action('g')))))
  expect rig.tick() == "start g"
  expect rig.tick(failed: "g") == ""
  expect rig.hold_for(long_hold()) == ""
  expect rig.tick() == "start g"
  rig.idle(2)
  expect rig.tick() == "cancel g, failed"
}

test "the try of a blocked branch doesn't hide a timeout that runs out after a release" {
  blocked: Tree = timeout(9, sequence([check('F'), action('c')]))
  var rig = Rig(priority([when('L', blocked)], timeout(5, action('w'))))
  expect rig.tick() == "start w"
  rig.idle(4)
  expect rig.hold_for(long_hold()) == "cancel w"
  expect rig.tick(facts: "L") == "failed"
}

test "a timeout's child has its turn first, if both run out in the tick after a release" {
  var rig = Rig(timeout(3, wait(3)))
  expect rig.tick() == ""
  rig.idle(2)
  expect rig.hold_for(9) == ""
  expect rig.tick() == "succeeded"
}
