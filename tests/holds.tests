// The conditions are that there's an Emergency and the battery is Low. The actions are to beep,
// charge, drive, grip, halt, put down and work.
import behaviortree {
  Command, Fleet, Job, Status, World, action, compile, parallel, priority, retry, sequence, strict,
  wait, when,
}
import sim
import tasks
import ./rig { Rig, Tree }

test "a held robot does nothing, and then carries on from where it was" {
  var rig = Rig(sequence([action('d'), action('g'), action('p')]))
  expect rig.tick() == "start d"
  expect rig.tick(done: "d") == "start g"
  expect rig.hold() == "cancel g" and rig.fleet.is_held(0)
  for _ in 3..=4 { expect rig.tick() == "" and rig.polls == 0 }
  rig.release()
  expect not rig.fleet.is_held(0)
  expect rig.tick() == "start g" and rig.polls == 0
  expect rig.tick(done: "g") == "start p"
}

test "an action that has ended by the hold gets no cancel, and the others start again in their lanes" {
  var rig = Rig(parallel([action('d'), action('b'), action('p'), action('g')]))
  expect rig.tick() == "start d, start b, start p, start g"
  lanes = copy rig.lanes
  expect rig.tick(done: "b") == ""
  expect rig.hold(done: "p") == "cancel d, cancel g"
  expect rig.hold() == "" and rig.polls == 0
  rig.release()
  expect rig.tick() == "start d, start g" and rig.lanes == [lanes[0], lanes[3]]
}

test "a retry keeps its attempts, and a tree that had ended begins again" {
  var rig = Rig(retry(2, action('g')))
  expect rig.tick() == "start g"
  expect rig.tick(failed: "g") == ""
  expect rig.tick() == "start g"
  expect rig.hold() == "cancel g"
  rig.release()
  expect rig.tick() == "start g"
  expect rig.tick(failed: "g") == "failed"
  expect rig.hold() == "" and rig.fleet.status(0) == :running
  rig.release()
  expect rig.fleet.status(0) == :running
  expect rig.tick() == "start g"
}

test "no branch takes over from a held robot until the tick after its release" {
  var rig = Rig(priority([strict('E', action('h')), when('L', action('c'))], action('w')))
  expect rig.tick() == "start w"
  expect rig.hold() == "cancel w"
  expect rig.tick(facts: "E") == "" and rig.asked == "" and rig.was_skipped
  rig.release()
  expect rig.tick(facts: "L") == "start c"
}

test "a condition that goes false and comes back during a hold doesn't revive a failed branch" {
  var rig = Rig(priority([when('L', action('c'))], action('w')))
  expect rig.tick(facts: "L") == "start c"
  expect rig.tick(facts: "L", failed: "c") == "start w"
  expect rig.hold() == "cancel w"
  expect rig.tick() == ""
  rig.release()
  expect rig.tick(facts: "L") == "start w"
  expect rig.tick() == ""
  expect rig.tick(facts: "L") == "cancel w, start c"
}

test "a reset sends a held robot back to the beginning, and it stays held" {
  var rig = Rig(sequence([action('d'), action('g')]))
  expect rig.tick() == "start d"
  expect rig.tick(done: "d") == "start g"
  expect rig.hold() == "cancel g"
  expect rig.reset() == "" and rig.polls == 0 and rig.fleet.is_held(0)
  expect rig.tick() == ""
  rig.release()
  expect rig.tick() == "start d"
}

test "a released robot has nothing to poll or cancel until its next tick" {
  var rig = Rig(sequence([action('d'), action('g')]))
  expect rig.tick() == "start d"
  expect rig.tick(done: "d") == "start g"
  expect rig.hold() == "cancel g"
  rig.release()
  expect rig.hold() == "" and rig.polls == 0
  rig.release()
  rig.release()
  expect rig.tick() == "start g"
  expect rig.hold() == "cancel g"
  rig.release()
  expect rig.reset() == "" and rig.polls == 0 and not rig.fleet.is_held(0)
  expect rig.tick() == "start d"
}

type Pair { have_arrived: Bool = false }

Pair is World<Char, Char> {
  fn holds(edit self, _robot: Size, _condition: Char) -> Bool { false }

  fn poll(edit self, job: Job<Char>) -> Status {
    if @have_arrived and job.action == 'd' { :succeeded } else { :running }
  }
}

fn Pair.tick(edit self, edit fleet: Fleet<Char, Char>, uses_news: Bool) -> List<Command<Char>> {
  if uses_news {
    fleet.tick_with_news(edit self, (edit pair, _) => pair.have_arrived)
  } else {
    fleet.tick(edit self)
  }
}

fn start(robot: Size, what: Char) -> Command<Char> { :start(Job { robot, lane: 0, action: what }) }

test "one robot is held and released while another works" {
  uses_news = each(false, true)
  tree: Tree = sequence([action('d'), action('g')])
  var fleet = Fleet.new(compile(tree), 2), pair = Pair {}
  expect fleet.hold(1, edit pair).is_empty()
  expect pair.tick(edit fleet, uses_news) == [start(0, 'd')]
  fleet.release(0)
  fleet.release(1)
  expect pair.tick(edit fleet, uses_news) == [start(1, 'd')]
  pair.have_arrived = true
  expect pair.tick(edit fleet, uses_news) == [start(0, 'g'), start(1, 'g')]
}

test "a robot that's added later has its own time, which only its own hold stops" {
  uses_news = each(false, true)
  tree: Tree = sequence([wait(3), action('d')])
  var fleet = Fleet.new(compile(tree), 1), pair = Pair {}
  for tick in 1..=11 {
    due: List<Command<Char>> = match tick {
      4 => [start(0, 'd')]
      11 => [start(1, 'd')]
      else => []
    }

    expect pair.tick(edit fleet, uses_news) == due
    for robot in 0..fleet.size() { expect fleet.status(robot) == :running }
    if tick == 2 { expect fleet.add_robot() == 1 }
    if tick == 4 { expect fleet.hold(1, edit pair).is_empty() }
    if tick == 9 { fleet.release(1) }
  }
}

test "a robot number that's out of range panics, as it does in a reset" {
  sim.allow_panics(1)
  call = each("reset", "hold", "release", "is_held")
  expect tasks.isolated(() => {
    tree: Tree = action('d')
    var fleet = Fleet.new(compile(tree), 2), pair = Pair {}
    match call {
      "reset" => _ = fleet.reset(2, edit pair)
      "hold" => _ = fleet.hold(2, edit pair)
      "release" => fleet.release(2)
      else => _ = fleet.is_held(2)
    }
  }) fails tasks.StopReport { .. }
}
