import behaviortree { action, check, compile, fallback, retry, sequence }
import ./rig { Rig, Tree }

test "a retry tries again on the next tick, and gives up after its attempts" {
  var rig = Rig(retry(2, action('a')))
  expect rig.tick() == "start a"
  expect rig.tick(failed: "a") == ""
  expect rig.tick() == "start a"
  expect rig.tick(failed: "a") == "failed"
}

test "a retry makes exactly its attempts, at each width of counter" {
  attempts = each(1, 2, 256, 257, 65_537)
  var rig = Rig(retry(attempts, check('X')))
  for _ in 1..attempts { expect rig.tick() == "" }
  expect rig.tick() == "failed"
}

test "a tick ends even if the attempts never would" {
  var rig = Rig(retry(Int.max_value(), retry(Int.max_value(), check('X'))))
  expect rig.tick() == "" and rig.asked == "X"
  expect rig.tick(facts: "X") == "succeeded"
}

test "a retry doesn't inherit the count of one that shares its byte" {
  var rig = Rig(fallback([retry(2, check('X')), retry(3, check('Y'))]))
  expect rig.fleet.program.bytes_per_robot == 2
  expect List.filled_by(4, _ => rig.tick()) == ["", "", "", "failed"]
}

test "retries in a row share a byte, and nested ones don't" {
  one: Tree = retry(3, action('a'))
  expect compile(sequence(List.filled(50, one))).bytes_per_robot == 2
  expect compile(retry(3, sequence([one, one]))).bytes_per_robot == 3
}
