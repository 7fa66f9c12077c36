// A branch is blocked while its condition holds, but its body would fail at once.
import behaviortree { action, check, parallel, priority, retry, sequence, when }
import ./rig { Rig, Tree }

// The conditions are that the battery is Low and the charger is Free, and that there's an Order and
// the Aisle is clear. The actions are to beep, charge, fetch, grip and work.
fn charging() -> Tree {
  priority([when('L', sequence([check('F'), action('c')]))], action('w'))
}

test "a blocked branch takes over in the tick that it's clear" {
  var rig = Rig(charging())
  expect rig.tick() == "start w"
  expect rig.tick(facts: "L") == ""
  expect rig.tick(facts: "L") == ""
  expect rig.tick(facts: "LF") == "cancel w, start c"
}

test "so does one that was blocked on the way in, but not one that ran and failed" {
  var rig = Rig(charging())
  expect rig.tick(facts: "L") == "start w"
  expect rig.tick(facts: "LF") == "cancel w, start c"
  expect rig.tick(facts: "LF", failed: "c") == "start w"
  expect rig.tick(facts: "LF") == ""
  expect rig.tick(facts: "F") == ""
  expect rig.tick(facts: "LF") == "cancel w, start c"
}

test "a try that fails leaves the running branch its count of attempts" {
  blocked: Tree = parallel([retry(5, action('c')), check('F')])
  var rig = Rig(priority([when('L', blocked)], retry(2, action('g'))))
  expect rig.tick(facts: "L") == "start g"
  expect rig.tick(facts: "L", failed: "g") == ""
  expect rig.tick(facts: "L") == "start g"
  expect rig.tick(facts: "L", failed: "g") == "failed"
}

test "each of two blocked branches takes over when it's clear" {
  charge: Tree = sequence([check('F'), action('c')])
  fetch: Tree = sequence([check('A'), action('f')])
  var rig = Rig(priority([when('L', charge), when('O', fetch)], action('w')))
  expect rig.tick(facts: "LO") == "start w"
  expect rig.tick(facts: "LOA") == "cancel w, start f"
  expect rig.tick(facts: "LOAF") == "cancel f, start c"
}

test "a try that fails doesn't undo a takeover in the branch beside it" {
  var rig = Rig(parallel([
    priority([when('L', action('c'))], action('w')),
    priority([when('L', check('F'))], action('b')),
  ]))

  expect rig.tick() == "start w, start b"
  expect rig.tick(facts: "L") == "cancel w, start c"
  expect rig.tick(facts: "L") == ""
}
