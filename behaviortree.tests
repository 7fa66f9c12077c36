import random
import ./tests/random_trees { Grower, build }

test "points are counted exactly, for each kind of node" {
  a: Node<Char, Char> = action('a')
  trees: List<Node<Char, Char>> = [
    a,
    check('X'),
    wait(2),
    timeout(2, a),
    invert(a),
    as_long_as('X', a),
    retry(1, a),
    retry(2, a),
    retry(2, a, pause: 2),
    sequence([a, a]),
    fallback([a, a, a]),
    priority([when('X', a), when('Y', retry(2, a))], a),
    parallel([a, race([a, parallel([])])]),
    race([a, parallel([a, a]), race([])]),
  ]

  tree = trees[each(0..trees.size)]

  // It can be not begun, or ended two ways.
  expect compile(tree).points.size == points_in(tree) + 3
}

// A fleet that never used a routine would keep every claim, and be much slower.
test "a robot that's waiting as usual has a routine" {
  guarded: Node<Int, Int> = as_long_as(0, action(1))
  var fleet = Fleet.new(compile(as_long_as(0, parallel([guarded, race([guarded, guarded])]))), 1)
  var world = Steady {}
  expect fleet.tick(edit world).size == 3
  expect fleet.routines[0].form < irregular
}

type Steady {}

Steady is World<Int, Int> {
  fn holds(edit self, _robot: Size, _condition: Int) -> Bool { true }
  fn poll(edit self, _job: Job<Int>) -> Status { :running }
}

// Fills the parts of the scratch space that aren't blank between robots with anything at all.
fn Fleet.scribble(edit self, edit rng: random.Rng) {
  watches = @program.watches.size
  for edit byte in @scratch.before_trial { byte = u8(rng.below(256)) }
  for edit next in @scratch.next_interrupt { next = any_watch(watches, edit rng) }
  for edit events in @scratch.events {
    events = Events { status: Status.all[rng.below(3)], interrupt: any_watch(watches, edit rng) }
  }
}

fn any_watch(count: Size, edit rng: random.Rng) -> WatchId? {
  if count > 0 and rng.chance(0.8) { u32(rng.below(count)) } else { none }
}

type Dice { rng: random.Rng, questions: Int = 0 }

Dice is World<Int, Int> {
  fn holds(edit self, _robot: Size, _condition: Int) -> Bool {
    @questions += 1
    @rng.chance(0.6)
  }

  fn poll(edit self, _job: Job<Int>) -> Status {
    @questions += 1
    if @rng.chance(0.6) { :running } else if @rng.chance(0.5) { :succeeded } else { :failed }
  }
}

// Two fleets of one robot, which are given the same calls and the same answers. A test tampers with
// `altered` in some way that should make no difference.
type Twins { usual: Fleet<Int, Int>, altered: Fleet<Int, Int>, dice: Dice, same_dice: Dice }

// `timing` is how often a node has a timer. If it's none, the seed decides.
fn Twins.new(seed: u64, size: Int, timing: F64? = none) -> Twins {
  var grower = Grower(seed)
  grower.timing = timing else grower.timing
  fleet = Fleet.new(compile(build(grower.grow(size))), 1)
  dice = Dice { rng: random.new(seed) }
  Twins { usual: fleet, altered: fleet, dice, same_dice: dice }
}

// Makes a call on each fleet, and expects the same of both.
fn Twins.expect_same(edit self, call: fn(edit Fleet<Int, Int>, edit Dice) -> List<Command<Int>>) {
  expect call(edit @altered, edit @same_dice) == call(edit @usual, edit @dice)
  expect @altered.status(0) == @usual.status(0) and @same_dice.questions == @dice.questions
}

// Sets the fleet's time so that it soon carries out of some number of bytes, or wraps.
fn Fleet.age(edit self, edit rng: random.Rng) {
  @fleet_time = (u64.max_value() >> (8 * rng.below(8))) - u64(rng.below(30))
}

test "whatever another robot has left in the scratch space changes nothing" (seed: u64, size: u8) {
  var twins = Twins(seed, size % 64), rng = random.new(~seed)
  for _ in 0..60 {
    twins.altered.scribble(edit rng)
    twins.expect_same((edit fleet, edit dice) => fleet.tick(edit dice))
    expect twins.altered.states == twins.usual.states
  }
}

test "timers do the same however long the fleet has been running" (seed: u64, size: u8) {
  var twins = Twins(seed, size % 32, timing: 0.5), rng = random.new(~seed)
  twins.altered.age(edit rng)
  for _ in 0..60 {
    has_news = rng.chance(0.2)
    twins.expect_same(
      (edit fleet, edit dice) => fleet.tick_with_news(edit dice, (edit _, _) => has_news)
    )
  }
}

test "a robot carries on alike whatever the clock and the scratch space hold" (
  seed: u64,
  size: u8,
) {
  var twins = Twins(seed, size % 48, timing: 0.4), rng = random.new(~seed)
  twins.altered.age(edit rng)
  for _ in 0..60 {
    if rng.chance(0.3) {
      twins.expect_same((edit fleet, edit dice) => fleet.hold(0, edit dice))
    }

    if rng.chance(0.3) {
      twins.usual.release(0)
      twins.altered.release(0)
    }

    twins.altered.scribble(edit rng)
    twins.expect_same((edit fleet, edit dice) => fleet.tick(edit dice))
  }
}

test "a fleet keeps alarms and clocks only if its tree has timers" {
  a: Node<Int, Int> = action(0)
  var fleet = Fleet.new(compile(priority([when(0, retry(3, a))], a)), 5)
  _ = fleet.add_robot()
  expect fleet.alarms.is_empty() and fleet.clocks.is_empty()
  expect Fleet.new(compile(timeout(1, a)), 5).alarms.size == 5
}

test "a reset drops just that robot's timers, and isn't a tick" {
  tree: Node<Int, Int> = timeout(3, action(0))
  var fleet = Fleet.new(compile(tree), 2), world = Steady {}
  expect fleet.tick(edit world).size == 2
  expect fleet.reset(0, edit world).size == 1
  statuses = List.filled_by(4, _ => {
    _ = fleet.tick_with_news(edit world, (edit _, _) => false)
    "{fleet.status(0)} {fleet.status(1)}"
  })

  expect statuses == ["running running", "running running", "running failed", "failed running"]
}
