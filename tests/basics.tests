import behaviortree { action, check, fallback, invert, sequence }
import ./rig { Rig, Tree }

test "a sequence resumes mid-action, and begins again after it ends" {
  var rig = Rig(sequence([action('a'), action('b')]))
  expect rig.tick() == "start a"
  expect rig.tick() == ""
  expect rig.tick(done: "a") == "start b"
  expect rig.tick(done: "b") == "succeeded"
  expect rig.tick() == "start a"
  expect rig.tick(failed: "a") == "failed"
}

test "a fallback tries its children until one succeeds" {
  var rig = Rig(fallback([check('X'), action('a'), action('b'), action('c')]))
  expect rig.tick(facts: "X") == "succeeded"
  expect rig.tick() == "start a"
  expect rig.tick(failed: "a") == "start b"
  expect rig.tick(done: "b") == "succeeded"
}

test "a check isn't asked again while the robot is mid-action" {
  var rig = Rig(sequence([check('X'), action('a')]))
  expect rig.tick(facts: "X") == "start a" and rig.asked == "X"
  expect rig.tick() == "" and rig.asked == ""
}

test "invert swaps success and failure" {
  var rig = Rig(sequence([invert(check('X')), invert(action('a'))]))
  expect rig.tick(facts: "X") == "failed"
  expect rig.tick() == "start a"
  expect rig.tick(failed: "a") == "succeeded"
}

test "an empty sequence succeeds, and an empty fallback fails" {
  var empty_sequence = Rig(sequence([])), empty_fallback = Rig(fallback([]))
  expect empty_sequence.tick() == "succeeded"
  expect empty_fallback.tick() == "failed"
}

test "a robot's place takes one byte, and a second only in a large tree" {
  (count, bytes) = each((253, 1), (254, 2))
  steps: List<Tree> = List.filled_by(count, i => action(if i % 2 == 0 { 'a' } else { 'b' }))
  var rig = Rig(sequence(steps))
  expect rig.fleet.program.bytes_per_robot == bytes
  for i in 0..count {
    expect rig.tick(done: "ab") == if i % 2 == 0 { "start a" } else { "start b" }
  }

  expect rig.tick(done: "ab") == "succeeded"
}
