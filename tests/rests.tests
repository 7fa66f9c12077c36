// The conditions are that the battery is Low, the charger is Free and there's an Order. The actions
// are to charge, fetch and work.
import behaviortree { action, check, compile, priority, sequence, timeout, when }
import ./rig { Rig, Tree }

fn charging() -> Tree {
  priority([when('L', sequence([check('F'), action('c')]), rest: 3)], action('w'))
}

fn charging_or_fetching() -> Tree {
  priority([when('L', action('c'), rest: 4), when('O', action('f'), rest: 2)], action('w'))
}

test "a branch that has failed may interrupt again once it has rested" {
  var rig = Rig(charging())
  expect rig.tick(facts: "LF") == "start c"
  expect rig.tick(facts: "LF", failed: "c") == "start w"
  rig.idle(2)
  expect rig.tick(facts: "LF") == "cancel w, start c"
  expect rig.tick(facts: "LF", failed: "c") == "start w"

  // It's blocked when this rest runs out, and that try begins no other.
  for _ in 7..=9 { expect rig.tick(facts: "L") == "" }
  expect rig.tick(facts: "LF") == "cancel w, start c"
  expect rig.tick(facts: "LF", failed: "c") == "start w"

  // This one is over early.
  expect rig.tick(facts: "F") == ""
  expect rig.tick(facts: "LF") == "cancel w, start c"
}

test "each branch rests separately" {
  var rig = Rig(charging_or_fetching())
  expect rig.tick(facts: "LO") == "start c"
  expect rig.tick(facts: "LO", failed: "c") == "start f"
  expect rig.tick(facts: "LO", failed: "f") == "start w"
  rig.idle(1)
  expect rig.tick(facts: "LO") == "cancel w, start f"
  expect rig.tick(facts: "LO") == "cancel f, start c"
}

test "a rest is over when the priority reaches its branch afresh" {
  var rig = Rig(charging_or_fetching())
  expect rig.tick(facts: "O") == "start f"
  expect rig.tick(facts: "O", failed: "f") == "start w"
  expect rig.tick(facts: "LO") == "cancel w, start c"
  expect rig.tick(facts: "LO", failed: "c") == "start f"
}

test "a rest that's over early, or never began, wakes no robot" {
  var rig = Rig(charging())
  expect rig.tick(facts: "L") == "start w"
  rig.idle(300)
  expect rig.tick(facts: "LF") == "cancel w, start c"
  expect rig.tick(facts: "LF", failed: "c") == "start w"
  expect rig.tick(facts: "F") == ""
  rig.idle(300)
}

test "a rest shares the bytes of its own body and the earlier ones, but not the later ones" {
  plain: Tree = action('w')
  timed = timeout(9, plain)
  expect compile(priority([when('L', timed), when('O', timed, rest: 9)], plain)).bytes_per_robot
    == 3
  expect compile(priority([when('L', plain, rest: 9)], timed)).bytes_per_robot == 4
  expect compile(charging_or_fetching()).bytes_per_robot == 4
}
