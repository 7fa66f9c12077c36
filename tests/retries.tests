import behaviortree { action, check, compile, fallback, retry, sequence, timeout }
import ./rig { Rig, Tree }

test "a retry tries again on the next tick, and gives up after its attempts" {
  var rig = Rig(retry(2, action('a')))
  expect rig.tick() == "start a"
  expect rig.tick(failed: "a") == ""
  expect rig.tick() == "start a"
  expect rig.tick(failed: "a") == "failed"
}

test "a retry makes exactly its attempts, at each width of counter" {
  attempts = each(1, 2, 256, 257, 65_537)
  var rig = Rig(retry(attempts, check('X')))
  for _ in 1..attempts { expect rig.tick() == "" }
  expect rig.tick() == "failed"
}

test "a tick ends even if the attempts never would" {
  var rig = Rig(retry(Int.max_value(), retry(Int.max_value(), check('X'))))
  expect rig.tick() == "" and rig.asked == "X"
  expect rig.tick(facts: "X") == "succeeded"
}

test "a retry doesn't inherit the count of one that shares its byte" {
  var rig = Rig(fallback([retry(2, check('X')), retry(3, check('Y'))]))
  expect rig.fleet.program.bytes_per_robot == 2
  expect List.filled_by(4, _ => rig.tick()) == ["", "", "", "failed"]
}

test "retries in a row share a byte, and nested ones don't" {
  one: Tree = retry(3, action('a'))
  expect compile(sequence(List.filled(50, one))).bytes_per_robot == 2
  expect compile(retry(3, sequence([one, one]))).bytes_per_robot == 3
}

test "a retry pauses between its attempts, but not after the last" {
  var rig = Rig(retry(2, timeout(2, action('a')), pause: 3))
  expect rig.tick() == "start a"
  rig.idle(1)
  expect rig.tick() == "cancel a"
  rig.idle(2)
  expect rig.tick() == "start a"
  rig.idle(1)
  expect rig.tick() == "cancel a, failed"
  expect rig.tick() == "start a"
}

test "an attempt doesn't start if a timeout runs out along with the pause" {
  var rig = Rig(timeout(4, retry(2, action('a'), pause: 3)))
  expect rig.tick() == "start a"
  expect rig.tick(failed: "a") == ""
  rig.idle(2)
  expect rig.tick() == "failed"
}

test "a pause shares the child's bytes, and takes none if it's one tick or never comes" {
  one: Tree = action('a')
  expect compile(retry(2, one, pause: 300)).bytes_per_robot == 4
  expect compile(retry(2, timeout(300, one), pause: 300)).bytes_per_robot == 4
  expect compile(retry(2, one, pause: 1)).bytes_per_robot == 2
  expect compile(retry(1, one, pause: 300)).bytes_per_robot == 1
}
