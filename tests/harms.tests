// What must never happen to a robot, on random trees. These don't walk the plain tree, so they
// would catch a rule that it and the package both get wrong.
import behaviortree { Command, Fleet, Job, Status, World, compile }
import random
import ./plain { Gate, Use, Walker }
import ./random_trees { Grower, build }
import ./random_worlds { Surroundings }

// One robot, in a world that changes only between ticks. No two of its actions are the same.
type Floor {
  world: Surroundings,
  running: List<Int> = [],  // The actions that have been started, and haven't ended.
}

Floor is World<Int, Int> {
  fn holds(edit self, _robot: Size, condition: Int) -> Bool { @world.holds(condition) }

  fn poll(edit self, job: Job<Int>) -> Status {
    result = @world.poll(job.action)
    if result == :running { return :running }
    @running.retain(action => action != job.action)
    if result == :succeeded { :succeeded } else { :failed }
  }
}

fn Floor.new(seed: u64, conditions: Size, actions: Size, pace: F64 = 0.3) -> Floor {
  Floor { world: Surroundings(~seed, conditions, actions, pace, fickleness: 0.0) }
}

// If it's deaf, it wrongly says that there's never any news.
fn Floor.tick(
  edit self,
  edit fleet: Fleet<Int, Int>,
  uses_news: Bool,
  is_deaf: Bool = false,
) -> List<Command<Int>> {
  @world.move_on()
  @tick_as_is(edit fleet, uses_news, is_deaf)
}

// The same, without letting the world move on first.
fn Floor.tick_as_is(
  edit self,
  edit fleet: Fleet<Int, Int>,
  uses_news: Bool,
  is_deaf: Bool = false,
) -> List<Command<Int>> {
  has_news = @world.take_news(@running) and not is_deaf
  commands = if uses_news {
    fleet.tick_with_news(edit self, (edit _, _) => has_news)
  } else {
    fleet.tick(edit self)
  }

  @carry_out(commands)
  commands
}

fn Floor.carry_out(edit self, commands: [Command<Int>]) {
  for command in commands {
    match command {
      :start(job) => @running.push(job.action)
      :cancel(job) => @running.retain(action => action != job.action)
    }
  }
}

fn Floor.runs_any(self, actions: Set<Int>) -> Bool { @running.any(action => actions.has(action)) }

// A random tree whose actions all differ, and one robot that runs it.
type Scene { grower: Grower, tree: Walker, fleet: Fleet<Int, Int>, floor: Floor }

// `timing` is how often a node has a timer. If it's none, the seed decides.
fn Scene.new(
  seed: u64,
  grow: fn(edit Grower) -> Walker,
  timing: F64? = none,
  pace: F64 = 0.3,
) -> Scene {
  var grower = Grower(seed), actions: Size = 0
  grower.timing = timing else grower.timing
  var tree = grow(edit grower)
  number_actions(edit tree, edit actions)
  Scene {
    fleet: fleet_of(tree),
    floor: Floor(seed, grower.condition_count, actions, pace),
    grower,
    tree,
  }
}

fn Scene.tick(edit self, uses_news: Bool, is_deaf: Bool = false) -> List<Command<Int>> {
  @floor.tick(edit @fleet, uses_news, is_deaf)
}

fn Scene.hold(edit self) { @floor.carry_out(@fleet.hold(0, edit @floor)) }

// Returns a floor for the same tree, on which different things happen.
fn Scene.another_floor(self, seed: u64) -> Floor {
  Floor(seed, @grower.condition_count, actions_in(@tree).size)
}

fn fleet_of(tree: Walker, robots: Size = 1) -> Fleet<Int, Int> {
  Fleet.new(compile(build(tree)), robots)
}

// Numbers a tree's actions from the left, and counts them.
fn number_actions(edit node: Walker, edit count: Size) {
  if node.kind is :action(_) {
    node.kind = :action(Use { place: count, action: count })
    count += 1
  }

  for edit child in node.children { number_actions(edit child, edit count) }
}

fn actions_in(node: Walker) -> List<Int> {
  if node.kind is :action(use) { [use.action] } else { node.children.flat_map(actions_in) }
}

// Returns an action that's yet to be numbered.
fn new_action() -> Walker { Walker { kind: :action(Use { place: 0, action: 0 }) } }

// An `as_long_as`, as it can be seen from outside the package.
type Guard {
  condition: Int,
  own: Set<Int>,  // The actions under it.
}

fn guards_in(node: Walker) -> List<Guard> {
  var guards = node.children.flat_map(guards_in)
  :as_long_as(condition) = node.kind else return guards
  guards.push(Guard { condition, own: Set.of(actions_in(node)) })
  guards
}

fn Floor.expect_none_under_false(edit self, guards: [Guard]) {
  for guard in guards {
    if @runs_any(guard.own) { expect @holds(0, guard.condition) }
  }
}

test "no action runs on while an as_long_as around it is false" (seed: u64, size: u8, news: Bool) {
  var scene = Scene(seed, (edit grower) => grower.grow(size % 96))
  guards = guards_in(scene.tree)
  for _ in 0..100 {
    _ = scene.tick(news)
    scene.floor.expect_none_under_false(guards)
  }
}

test "an emergency at once replaces whatever a robot is doing" (seed: u64, size: u8, news: Bool) {
  (emergency, halt) = (0, 0)  // The tree's first action is the one that halts.
  var scene = Scene(seed, (edit grower) => Walker {
    kind: :priority([Gate { condition: emergency }]),
    children: [new_action(), grower.grow(size % 96)],
  })

  for _ in 0..100 {
    was_calm = not scene.floor.holds(0, emergency) and not scene.floor.running.has(halt)
    _ = scene.tick(news)
    if was_calm and scene.floor.holds(0, emergency) { expect scene.floor.running == [halt] }
  }
}

// A branch of a priority, as it can be seen from outside the package.
type Branch {
  gate: Gate,
  alone: Fleet<Int, Int>,  // A robot that has just the body as its tree, and hasn't begun.
  own: Set<Int>,           // The actions in the body.
  later: Set<Int>,         // The actions in the rest of the priority.
}

// Makes sure that a priority's child has an action running for as long as it runs, so that the
// commands show where the robot is.
fn with_waits_marked(node: Walker) -> Walker {
  children = node.children.map(child => {
    marked = with_waits_marked(child)
    if node.kind is :priority(_) and can_wait_idle(child) {
      Walker { kind: :race, children: [marked, new_action()] }
    } else {
      marked
    }
  })

  Walker { kind: node.kind, children }
}

fn can_wait_idle(node: Walker) -> Bool {
  node.kind is :retry(_, _) | :wait(_)
    or (node.kind is :race and node.children.is_empty())
    or node.children.any(can_wait_idle)
}

fn branches_in(node: Walker) -> List<Branch> {
  var branches = node.children.flat_map(branches_in)
  :priority(gates) = node.kind else return branches
  for index, gate in gates {
    branches.push(Branch {
      gate,
      alone: fleet_of(node.children[index]),
      own: Set.of(actions_in(node.children[index])),
      later: Set.of(node.children[index + 1..].flat_map(actions_in)),
    })
  }

  branches
}

fn Floor.could_begin(edit self, branch: Branch) -> Bool {
  var robot = copy branch.alone
  _ = robot.tick(edit self)
  robot.status(0) != :failed
}

test "a robot passes over a possible branch only after it has run and failed" (
  seed: u64,
  size: u8,
  news: Bool,
) {
  var scene = Scene(seed, (edit grower) => with_waits_marked(grower.grow(size % 96)))
  branches = branches_in(scene.tree)
  edit floor = scene.floor

  // Whether each branch has run and failed, its condition has held ever since, and its rest isn't
  // over.
  var has_failed = List.filled(branches.size, false), last_ran = List.filled(branches.size, 0)
  for now in 0..100 {
    was_running = branches.map(branch => floor.runs_any(branch.own))
    _ = floor.tick(edit scene.fleet, news)
    for i, branch in branches {
      if was_running[i] { last_ran[i] = now }
      if now - last_ran[i] == branch.gate.rest { has_failed[i] = false }

      // Nor may it be started over and over, or the later ones would never get anything done.
      if has_failed[i] { expect not floor.runs_any(branch.own) }

      is_passed_over = floor.holds(0, branch.gate.condition) and floor.runs_any(branch.later)
      has_failed[i] = is_passed_over and (was_running[i] or has_failed[i])
      if is_passed_over and not has_failed[i] { expect not floor.could_begin(branch) }
    }
  }
}

test "a branch that's always blocked changes no command" (seed: u64, size: u8, news: Bool) {
  var scene = Scene(seed, (edit grower) => grower.grow(size % 48))

  // Each try writes to the bytes that the body shares with the tree, and then fails.
  begun = Walker { kind: :parallel, children: [scene.grower.grow(16), Walker { kind: :fallback }] }
  above = Walker { kind: :priority([Gate { condition: 0 }]), children: [begun, scene.tree] }
  var other = fleet_of(above)
  for _ in 0..100 {
    var same_floor = copy scene.floor
    expect same_floor.tick(edit other, news) == scene.tick(news)
    expect other.status(0) == scene.fleet.status(0)
  }
}

fn Floor.expect_none_below_strict(edit self, branches: [Branch]) {
  for branch in branches {
    if branch.gate.is_strict and @holds(0, branch.gate.condition) {
      expect not @runs_any(branch.later)
    }
  }
}

test "nothing below a strict branch runs while its condition holds" (
  seed: u64,
  size: u8,
  news: Bool,
) {
  var scene = Scene(seed, (edit grower) => Walker {
    kind: :priority([Gate { condition: 0, is_strict: true }]),
    children: [grower.grow(size % 8), grower.grow(size % 96)],
  })

  branches = branches_in(scene.tree)
  for _ in 0..100 {
    _ = scene.tick(news)
    scene.floor.expect_none_below_strict(branches)
  }
}

// A timeout, as it can be seen from outside the package.
type Limit {
  length: Int,
  marker: Int,    // An action that runs for as long as the timeout does.
  own: Set<Int>,  // The actions under it.
  age: Int = 0,   // The robot's ticks since it last began.
}

fn with_timeouts_marked(node: Walker) -> Walker {
  children = node.children.map(with_timeouts_marked)
  if node.kind is not :timeout(_) { return Walker { kind: node.kind, children } }
  Walker {
    kind: node.kind,
    children: [Walker { kind: :race, children: [new_action()] + children }],
  }
}

fn limits_in(node: Walker) -> List<Limit> {
  var limits = node.children.flat_map(limits_in)
  :timeout(length) = node.kind else return limits
  actions = actions_in(node)
  limits.push(Limit { length, marker: actions[0], own: Set.of(actions) })
  limits
}

// Call this after each tick in which the robot isn't held. A start of one of `resumed` only makes
// up for a hold's cancel, so it isn't a new timeout.
fn Floor.expect_none_overdue(self, edit limits: [Limit], commands: [Command<Int>], resumed: [Int]) {
  for edit limit in limits {
    has_started = commands.any(command => command is :start(job) and job.action == limit.marker)
    limit.age = if has_started and not resumed.has(limit.marker) { 0 } else { limit.age + 1 }
    if limit.age >= limit.length { expect not @runs_any(limit.own) }
  }
}

test "no action outlasts a timeout around it, even if the caller reports no news" (
  seed: u64,
  size: u8,
  is_deaf: Bool,
) {
  var scene = Scene(
    seed,
    (edit grower) => with_timeouts_marked(grower.grow(size % 48)),
    timing: 0.5,
    pace: 0.1,
  )
  var limits = limits_in(scene.tree)
  for now in 0..100 {
    commands = scene.tick(uses_news: is_deaf or now % 3 != 0, is_deaf)
    scene.floor.expect_none_overdue(edit limits, commands, resumed: [])
  }
}

// Replaces each wait and timeout with a retry that counts the ticks. One that's too long for that
// stays.
fn count_ticks(edit node: Walker) {
  for edit child in node.children { count_ticks(edit child) }
  :wait(length) | :timeout(length) = node.kind else return
  if length == Int.max_value() { return }
  counter = Walker { kind: :retry(length + 1, 1), children: [Walker { kind: :fallback }] }
  node = if node.kind is :wait(_) {
    Walker { kind: :invert, children: [counter] }
  } else {
    Walker { kind: :race, children: [node.children[0], counter] }
  }
}

test "a wait or a timeout does just what counting the ticks would" (seed: u64, size: u8) {
  var scene = Scene(seed, (edit grower) => grower.grow(size % 48), timing: 0.5, pace: 0.05)
  var counting = copy scene.tree
  count_ticks(edit counting)
  var other = fleet_of(counting)
  for now in 0..300 {
    var same_floor = copy scene.floor
    expect scene.tick(uses_news: now % 3 != 0) == same_floor.tick(edit other, uses_news: false)
    expect other.status(0) == scene.fleet.status(0)
  }
}

// Most are short, and some are long enough for a timer's one byte to come round.
fn hold_length(edit rng: random.Rng) -> Int {
  if rng.chance(0.05) { 250 + rng.below(12) } else { rng.below(8) }
}

test "a held robot runs nothing, and its release starts nothing that mustn't run" (
  seed: u64,
  size: u8,
  news: Bool,
) {
  var scene = Scene(
    seed,
    (edit grower) => with_timeouts_marked(grower.grow(size % 48)),
    timing: 0.4,
    pace: 0.1,
  )
  (guards, branches) = (guards_in(scene.tree), branches_in(scene.tree))
  var limits = limits_in(scene.tree), rng = random.new(~seed)
  var resumed = List<Int>(), held_until = 0
  for now in 0..400 {
    if now > held_until and rng.chance(0.2) {
      resumed = copy scene.floor.running
      scene.hold()
      held_until = now + hold_length(edit rng)
    }

    if now == held_until { scene.fleet.release(0) }
    commands = scene.tick(news)
    if now < held_until {
      expect commands.is_empty() and scene.floor.running.is_empty()
      continue
    }

    scene.floor.expect_none_under_false(guards)
    scene.floor.expect_none_below_strict(branches)
    scene.floor.expect_none_overdue(edit limits, commands, resumed)
    resumed.clear()
  }
}

test "apart from its holds, a robot decides just as a twin that's never held" (
  seed: u64,
  size: u8,
) {
  var rng = random.new(~seed)
  var scene = Scene(
    seed,
    (edit grower) => if size % 5 == 0 { grower.resting_priority() } else { grower.grow(size % 48) },
    timing: 0.5,
    pace: [0.03, 0.3][rng.below(2)],
  )
  var twin = copy scene.fleet

  // What happens in the ticks that the twin doesn't have.
  var meanwhile = scene.another_floor(~seed)
  for _ in 0..100 {
    scene.floor.world.move_on()
    var twin_floor = copy scene.floor
    twin_commands = twin_floor.tick_as_is(edit twin, uses_news: false)
    holds = if rng.chance(0.2) { rng.between(1, 3) } else { 0 }
    for _ in 0..holds {
      scene.hold()
      for _ in 0..hold_length(edit rng) {
        expect meanwhile.tick(edit scene.fleet, rng.chance(0.5)).is_empty()
      }

      scene.fleet.release(0)
    }

    commands = scene.floor.tick_as_is(edit scene.fleet, rng.chance(0.7))
    running = scene.floor.running
    expect running.sorted() == twin_floor.running.sorted()
    expect scene.fleet.status(0) == twin.status(0)
    expect if holds == 0 { commands == twin_commands } else { commands.size == running.size }
  }
}

// Each robot has a floor of its own.
type Floors { floors: List<Floor> }

Floors is World<Int, Int> {
  fn holds(edit self, robot: Size, condition: Int) -> Bool { @floors[robot].holds(0, condition) }
  fn poll(edit self, job: Job<Int>) -> Status { @floors[job.robot].poll(job) }
}

test "holding and releasing its neighbors changes nothing for a robot" (seed: u64, size: u8) {
  scene = Scene(seed, (edit grower) => grower.grow(size % 48))
  var fleet = fleet_of(scene.tree, robots: 3), undisturbed = copy fleet, rng = random.new(~seed)
  var world = Floors { floors: List.filled_by(3, i => scene.another_floor(seed +% u64(i))) }
  for _ in 0..100 {
    for edit floor in world.floors { floor.world.move_on() }
    var same_world = copy world
    for robot in [0, 2] {
      if rng.chance(0.3) { expect only_for(1, fleet.hold(robot, edit world)).is_empty() }
      if rng.chance(0.3) { fleet.release(robot) }
    }

    expect only_for(1, fleet.tick(edit world)) == only_for(1, undisturbed.tick(edit same_world))
    expect fleet.status(1) == undisturbed.status(1) and not fleet.is_held(1)
  }
}

fn only_for(robot: Size, commands: [Command<Int>]) -> List<Command<Int>> {
  commands.filter(command => (command is :start(job) | :cancel(job)) and job.robot == robot)
}
