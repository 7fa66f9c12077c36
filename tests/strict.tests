// The conditions are an Emergency, a Fire and that the Brakes are OK. The actions are to call for
// help, drive, evacuate and halt.
import behaviortree { action, as_long_as, check, fallback, priority, sequence, strict, when }
import ./rig { Rig, Tree }

test "a robot doesn't drive on when its halt fails" {
  var rig = Rig(priority([strict('E', action('h'))], action('d')))
  expect rig.fleet.program.bytes_per_robot == 2
  expect rig.tick() == "start d"
  expect rig.tick(facts: "E") == "cancel d, start h"
  expect rig.tick(facts: "E", failed: "h") == "failed"
  expect rig.tick(facts: "E") == "start h"
  expect rig.tick() == ""
  expect rig.tick(done: "h") == "succeeded"
  expect rig.tick() == "start d"
}

test "nor after one false reading" {
  var rig = Rig(priority([strict('E', as_long_as('E', action('h')))], action('d')))
  expect rig.tick(facts: "E") == "start h"
  expect rig.tick(facts: "E", misread: "E") == "cancel h, failed"
  expect rig.tick(facts: "E") == "start h"
}

test "a strict branch that fails at once still displaces the later one" {
  stop: Tree = sequence([check('B'), action('h')])
  var rig = Rig(fallback([priority([strict('E', stop)], action('d')), action('c')]))
  expect rig.tick() == "start d"
  expect rig.tick(facts: "E") == "cancel d, start c"
}

test "an earlier branch can displace a strict one, which is entered again if that fails" {
  var rig = Rig(priority([when('F', action('e')), strict('E', action('h'))], action('d')))
  expect rig.tick(facts: "E") == "start h"
  expect rig.tick(facts: "EF") == "cancel h, start e"
  expect rig.tick(facts: "EF", failed: "e") == "start h"
}

test "a strict branch's failure fails the priority, even once its condition is false" {
  var rig = Rig(priority([strict('E', action('h'))], action('d')))
  expect rig.tick(facts: "E") == "start h"
  expect rig.tick(failed: "h") == "failed"
  expect rig.tick() == "start d"
}

test "a blocked branch doesn't hide a strict one after it" {
  var rig = Rig(priority([when('F', check('B')), strict('E', action('h'))], action('d')))
  expect rig.tick(facts: "F") == "start d"
  expect rig.tick(facts: "EF") == "cancel d, start h"
}
