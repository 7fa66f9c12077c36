// The condition is an Emergency. The actions are to drive and grip.
import behaviortree { action, compile, priority, sequence, timeout, wait, when }
import ./rig { Rig, Tree }

test "a wait begins when the robot reaches it, and succeeds when it runs out" {
  var rig = Rig(sequence([action('d'), wait(300), action('g')]))
  expect rig.tick() == "start d"
  expect rig.tick(done: "d") == ""
  rig.idle(299)
  expect rig.tick() == "start g"
}

test "waits in a row share their bytes, and take no lane" {
  one: Tree = wait(300)
  many = compile(sequence(List.filled(50, one)))
  expect many.bytes_per_robot == compile(one).bytes_per_robot == 3
  expect many.lanes_per_robot == 0
}

test "a wait can displace a timeout, which has its whole length the next time" {
  var rig = Rig(priority([when('E', wait(2))], timeout(2, action('d'))))
  expect rig.tick() == "start d"
  expect rig.tick(facts: "E") == "cancel d"
  expect rig.tick() == ""
  expect rig.tick() == "succeeded"
  expect rig.tick() == "start d"
  rig.idle(1)
  expect rig.tick() == "cancel d, failed"
}
