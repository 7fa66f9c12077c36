// What README.md warns of, and the ways that it gives to avoid each. The conditions are that the
// Aisle is clear, there's an Emergency, the charger is Free and the battery is Low. The actions are
// to charge, drive, grip, halt and work.
import behaviortree {
  Fleet, Job, Status, World, action, as_long_as, check, compile, fallback, priority, retry,
  sequence, strict, when,
}
import ./rig { Rig, Tree }

test "an interrupt's success counts as that of the step that it interrupted" {
  halt: Tree = action('h')
  branch = if each(false, true) { strict('E', halt) } else { when('E', halt) }
  var rig = Rig(sequence([priority([branch], action('d')), action('g')]))
  expect rig.tick() == "start d"
  expect rig.tick(facts: "E") == "cancel d, start h"
  expect rig.tick(facts: "E", done: "h") == "start g"
}

test "it skips no step if the priority is outermost" {
  work: Tree = sequence([action('d'), action('g')])
  var rig = Rig(priority([strict('E', action('h')), when('L', action('c'))], work))
  expect rig.tick() == "start d"
  expect rig.tick(facts: "E") == "cancel d, start h"
  expect rig.tick(facts: "E", done: "h") == "succeeded"
  expect rig.tick(facts: "E") == "start h"
  expect rig.tick(done: "h") == "succeeded"
  expect rig.tick() == "start d"
  expect rig.tick(facts: "L") == "cancel d, start c"
  expect rig.tick(done: "c") == "succeeded"
  expect rig.tick() == "start d"
}

test "nor does it if the branch ends by failing" {
  charging: Tree = sequence([action('c'), fallback([])])
  var rig = Rig(sequence([priority([when('L', charging)], action('d')), action('g')]))
  expect rig.tick() == "start d"
  expect rig.tick(facts: "L") == "cancel d, start c"
  expect rig.tick(done: "c") == "start d"
  expect rig.tick(done: "d") == "start g"
}

test "a retry around its check stops a branch from being blocked" {
  var rig = Rig(priority([when('L', retry(3, sequence([check('F'), action('c')])))], action('w')))
  expect rig.tick() == "start w"
  expect rig.tick(facts: "L") == "cancel w"
  expect rig.tick(facts: "L") == ""
  expect rig.tick(facts: "L") == "start w"
  expect rig.tick(facts: "LF") == ""
  rig.idle(2000)
}

test "it's blocked if the check comes before the retry" {
  var rig = Rig(priority([when('L', sequence([check('F'), retry(3, action('c'))]))], action('w')))
  expect rig.tick() == "start w"
  for _ in 0..5 { expect rig.tick(facts: "L") == "" }
  expect rig.tick(facts: "LF") == "cancel w, start c"
}

// It finds news by comparing the aisle with how it was when it last looked.
type Aisle { is_clear: Bool = false, was_clear: Bool = false }

Aisle is World<Char, Char> {
  fn holds(edit self, _robot: Size, _condition: Char) -> Bool { @is_clear }
  fn poll(edit self, _job: Job<Char>) -> Status { :running }
}

fn Aisle.has_news(edit self, _robot: Size) -> Bool {
  replace(edit @was_clear, @is_clear) != @is_clear
}

test "a plain tick hides news from a caller that compares, unless it looks at that tick too" {
  looks_at_every_tick = each(false, true)
  tree: Tree = as_long_as('A', action('d'))
  drive = Job { robot: 0, lane: 0, action: 'd' }
  var fleet = Fleet.new(compile(tree), 1), aisle = Aisle {}
  expect fleet.tick_with_news(edit aisle, Aisle.has_news).is_empty()
  aisle.is_clear = true
  if looks_at_every_tick { _ = aisle.has_news(0) }
  expect fleet.tick(edit aisle) == [:start(drive)]
  aisle.is_clear = false
  commands = fleet.tick_with_news(edit aisle, Aisle.has_news)
  expect if looks_at_every_tick { commands == [:cancel(drive)] } else { commands.is_empty() }
}
