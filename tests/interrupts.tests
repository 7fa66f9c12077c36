import behaviortree { action, as_long_as, check, fallback, retry, sequence }
import ./rig { Rig }

test "an action is canceled when its condition stops holding, before the next one starts" {
  var rig = Rig(fallback([as_long_as('X', action('a')), action('b')]))
  expect rig.tick(facts: "X") == "start a"
  expect rig.tick(facts: "X") == "" and rig.asked == "X"
  expect rig.tick() == "cancel a, start b"
  expect rig.tick(facts: "X") == "" and rig.asked == ""
}

test "an action that finishes as it's interrupted isn't canceled too" {
  var rig = Rig(as_long_as('X', sequence([action('a'), action('b')])))
  expect rig.tick(facts: "X") == "start a"
  expect rig.tick(done: "a") == "failed"
}

test "when two conditions stop holding at once, the outer one decides" {
  var rig = Rig(as_long_as('X', fallback([as_long_as('Y', action('a')), action('b')])))
  expect rig.tick(facts: "XY") == "start a"
  expect rig.tick() == "cancel a, failed"
}

test "a retry can be interrupted between its attempts" {
  var rig = Rig(as_long_as('X', retry(9, check('Y'))))
  expect rig.tick(facts: "X") == ""
  expect rig.tick(facts: "Y") == "failed"
}
