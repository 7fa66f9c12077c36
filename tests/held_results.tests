// The conditions are that there's an Emergency and the battery is Low. The actions are to beep,
// charge, drive, grip, call for help, put down, stop and work.
import behaviortree {
  action, fallback, parallel, priority, race, retry, sequence, strict, timeout, when,
}
import ./rig { Rig }

// Returns a robot that was held for a tick just after it had put its load down, and then released.
fn after_putting_down() -> Rig {
  var rig = Rig(priority([when('L', action('c'))], sequence([action('p'), action('d')])))
  expect rig.tick() == "start p"
  expect rig.hold(done: "p") == ""
  rig.idle(1)
  rig.release()
  rig
}

test "an action that had succeeded by a hold isn't done again, or polled again" {
  var rig = after_putting_down()
  expect rig.tick() == "start d" and rig.polls == 0
}

test "its result outlasts another hold and release" {
  var rig = after_putting_down()
  expect rig.hold() == "" and rig.polls == 0
  rig.release()
  expect rig.tick() == "start d" and rig.polls == 0
}

test "a reset drops its result" {
  var rig = after_putting_down()
  expect rig.reset() == "" and rig.polls == 0
  expect rig.tick() == "start p"
  expect rig.hold_for(1) == "cancel p"
  expect rig.tick() == "start p"
}

test "an interrupt in the tick after the release wins over its result" {
  var rig = after_putting_down()
  expect rig.tick(facts: "L") == "start c"
  expect rig.tick(facts: "L", failed: "c") == "start p"
}

test "each child of a parallel keeps its own result, and a failure uses up an attempt" {
  var rig = Rig(parallel([action('d'), retry(2, action('g')), action('b')]))
  expect rig.tick() == "start d, start g, start b"
  expect rig.hold(done: "b", failed: "g") == "cancel d"
  rig.release()
  expect rig.tick() == "start d"
  expect rig.tick() == "start g"
  expect rig.tick(failed: "g") == "cancel d, failed"
}

test "a kept result stands, though a timeout runs out in the tick after the release" {
  var rig = Rig(fallback([timeout(2, action('g')), action('h')]))
  expect rig.tick() == "start g"
  rig.idle(1)
  expect rig.hold(done: "g") == ""
  rig.idle(2)
  rig.release()
  expect rig.tick() == "succeeded"
}

test "a kept result is used only once" {
  var rig = Rig(sequence([action('p'), action('d')]))
  expect rig.tick() == "start p"
  expect rig.hold(done: "p") == ""
  rig.release()
  expect rig.tick() == "start d"
  expect rig.hold_for(1) == "cancel d"
  expect rig.tick() == "start d"
}

test "a tie between the results that a hold keeps goes to the first child of a race" {
  var rig = Rig(fallback([race([action('g'), action('b')]), action('h')]))
  expect rig.tick() == "start g, start b"
  expect rig.hold(done: "b", failed: "g") == ""
  rig.release()
  expect rig.tick() == "start h"
}

test "the rest that follows a kept failure begins in the tick after the release" {
  var rig = Rig(priority([when('L', action('c'), rest: 3)], action('w')))
  expect rig.tick(facts: "L") == "start c"
  expect rig.hold(failed: "c") == ""
  rig.idle(10)
  rig.release()
  expect rig.tick(facts: "L") == "start w"
  rig.idle(2)
  expect rig.tick(facts: "L") == "cancel w, start c"
}

test "a strict branch's kept failure fails its priority, though the emergency is over" {
  var rig = Rig(fallback([priority([strict('E', action('s'))], action('d')), action('h')]))
  expect rig.tick(facts: "E") == "start s"
  expect rig.hold(failed: "s") == ""
  rig.release()
  expect rig.tick() == "start h"
}
