// What must never happen to a robot, on random trees. These don't walk the plain tree, so they
// would catch a rule that it and the package both get wrong.
import behaviortree { Command, Fleet, Job, Status, World, compile }
import random
import ./plain { Gate, Use, Walker }
import ./random_trees { Grower, build }
import ./random_worlds { Surroundings }

// One robot, in a world that changes only between ticks. No two of its actions are the same.
type Floor {
  world: Surroundings,
  running: List<Int> = [],  // The actions that have been started, and haven't ended.
}

Floor is World<Int, Int> {
  fn holds(edit self, _robot: Size, condition: Int) -> Bool { @world.holds(condition) }

  fn poll(edit self, job: Job<Int>) -> Status {
    result = @world.poll(job.action)
    if result == :running { return :running }
    @running.retain(action => action != job.action)
    if result == :succeeded { :succeeded } else { :failed }
  }
}

fn Floor.new(seed: u64, conditions: Size, actions: Size, pace: F64 = 0.3) -> Floor {
  Floor { world: Surroundings(~seed, conditions, actions, pace, fickleness: 0.0) }
}

// If it's deaf, it wrongly says that there's never any news.
fn Floor.tick(
  edit self,
  edit fleet: Fleet<Int, Int>,
  uses_news: Bool,
  is_deaf: Bool = false,
) -> List<Command<Int>> {
  @world.move_on()
  @tick_as_is(edit fleet, uses_news, is_deaf)
}

// The same, without letting the world move on first.
fn Floor.tick_as_is(
  edit self,
  edit fleet: Fleet<Int, Int>,
  uses_news: Bool,
  is_deaf: Bool = false,
) -> List<Command<Int>> {
  has_news = @world.take_news(@running) and not is_deaf
  commands = if uses_news {
    fleet.tick_with_news(edit self, (edit _, _) => has_news)
  } else {
    fleet.tick(edit self)
  }

  @carry_out(commands)
  commands
}

fn Floor.carry_out(edit self, commands: [Command<Int>]) {
  for command in commands {
    match command {
      :start(job) => @running.push(job.action)
      :cancel(job) => @running.retain(action => action != job.action)
    }
  }
}

// Numbers a tree's actions from the left, and lists for each the conditions of the `as_long_as`
// nodes around it.
fn number_actions(edit node: Walker, around: [Int], edit guards: List<List<Int>>) {
  if node.kind is :action(_) {
    node.kind = :action(Use { place: guards.size, action: guards.size })
    guards.push(around)
  }

  var inner: List<Int> = around
  if node.kind is :as_long_as(condition) { inner.push(condition) }
  for edit child in node.children { number_actions(edit child, inner, edit guards) }
}

test "no action runs on while an as_long_as around it is false" (seed: u64, size: u8, news: Bool) {
  var grower = Grower(seed), guards = List<List<Int>>()
  var tree = grower.grow(size % 96)
  number_actions(edit tree, [], edit guards)
  var fleet = Fleet.new(compile(build(tree)), 1)
  var floor = Floor(seed, grower.condition_count, guards.size)
  for _ in 0..100 {
    _ = floor.tick(edit fleet, news)
    for action in copy floor.running {
      for condition in guards[action] { expect floor.holds(0, condition) }
    }
  }
}

test "an emergency at once replaces whatever a robot is doing" (seed: u64, size: u8, news: Bool) {
  var grower = Grower(seed), guards = List<List<Int>>()
  (emergency, halt) = (0, 0)  // The tree's first action is the one that halts.
  stop = Walker { kind: :action(Use { place: 0, action: halt }) }
  var tree = Walker {
    kind: :priority([Gate { condition: emergency }]),
    children: [stop, grower.grow(size % 96)],
  }

  number_actions(edit tree, [], edit guards)
  var fleet = Fleet.new(compile(build(tree)), 1)
  var floor = Floor(seed, grower.condition_count, guards.size)
  for _ in 0..100 {
    was_calm = not floor.holds(0, emergency) and not floor.running.has(halt)
    _ = floor.tick(edit fleet, news)
    if was_calm and floor.holds(0, emergency) { expect floor.running == [halt] }
  }
}

// A branch of a priority, as it can be seen from outside the package.
type Branch {
  gate: Gate,
  alone: Fleet<Int, Int>,  // A robot that has just the body as its tree, and hasn't begun.
  own: Set<Int>,           // The actions in the body.
  later: Set<Int>,         // The actions in the rest of the priority.
}

// Makes sure that a priority's child has an action running for as long as it runs, so that the
// commands show where the robot is.
fn mark_waits(edit node: Walker) {
  for edit child in node.children {
    if node.kind is :priority(_) and can_wait_idle(child) {
      marker = Walker { kind: :action(Use { place: 0, action: 0 }) }
      child = Walker { kind: :race, children: [child, marker] }
    }

    mark_waits(edit child)
  }
}

fn can_wait_idle(node: Walker) -> Bool {
  node.kind is :retry(_, _) | :wait(_)
    or (node.kind is :race and node.children.is_empty())
    or node.children.any(can_wait_idle)
}

fn actions_in(node: Walker) -> List<Int> {
  if node.kind is :action(use) { [use.action] } else { node.children.flat_map(actions_in) }
}

fn branches_in(node: Walker) -> List<Branch> {
  var branches = node.children.flat_map(branches_in)
  :priority(gates) = node.kind else return branches
  for index, gate in gates {
    branches.push(Branch {
      gate,
      alone: Fleet.new(compile(build(node.children[index])), 1),
      own: Set.of(actions_in(node.children[index])),
      later: Set.of(node.children[index + 1..].flat_map(actions_in)),
    })
  }

  branches
}

fn Floor.runs_any(self, actions: Set<Int>) -> Bool { @running.any(action => actions.has(action)) }

fn Floor.could_begin(edit self, branch: Branch) -> Bool {
  var robot = copy branch.alone
  _ = robot.tick(edit self)
  robot.status(0) != :failed
}

test "a robot passes over a possible branch only after it has run and failed" (
  seed: u64,
  size: u8,
  news: Bool,
) {
  var grower = Grower(seed), guards = List<List<Int>>()
  var tree = grower.grow(size % 96)
  mark_waits(edit tree)
  number_actions(edit tree, [], edit guards)
  branches = branches_in(tree)
  var fleet = Fleet.new(compile(build(tree)), 1)
  var floor = Floor(seed, grower.condition_count, guards.size)

  // Whether each branch has run and failed, its condition has held ever since, and its rest isn't
  // over.
  var has_failed = List.filled(branches.size, false), last_ran = List.filled(branches.size, 0)
  for now in 0..100 {
    was_running = branches.map(branch => floor.runs_any(branch.own))
    _ = floor.tick(edit fleet, news)
    for i, branch in branches {
      if was_running[i] { last_ran[i] = now }
      if now - last_ran[i] == branch.gate.rest { has_failed[i] = false }

      // Nor may it be started over and over, or the later ones would never get anything done.
      if has_failed[i] { expect not floor.runs_any(branch.own) }

      is_passed_over = floor.holds(0, branch.gate.condition) and floor.runs_any(branch.later)
      has_failed[i] = is_passed_over and (was_running[i] or has_failed[i])
      if is_passed_over and not has_failed[i] { expect not floor.could_begin(branch) }
    }
  }
}

test "a branch that's always blocked changes no command" (seed: u64, size: u8, news: Bool) {
  var grower = Grower(seed), guards = List<List<Int>>()
  var tree = grower.grow(size % 48)
  number_actions(edit tree, [], edit guards)

  // Each try writes to the bytes that the body shares with the tree, and then fails.
  begun = Walker { kind: :parallel, children: [grower.grow(16), Walker { kind: :fallback }] }
  above = Walker { kind: :priority([Gate { condition: 0 }]), children: [begun, tree] }
  var fleet = Fleet.new(compile(build(tree)), 1), other = Fleet.new(compile(build(above)), 1)
  var floor = Floor(seed, grower.condition_count, guards.size)
  for _ in 0..100 {
    var same_floor = copy floor
    expect same_floor.tick(edit other, news) == floor.tick(edit fleet, news)
    expect other.status(0) == fleet.status(0)
  }
}

test "nothing below a strict branch runs while its condition holds" (
  seed: u64,
  size: u8,
  news: Bool,
) {
  var grower = Grower(seed), guards = List<List<Int>>()
  emergency = Gate { condition: 0, is_strict: true }
  children: List<Walker> = [grower.grow(size % 8), grower.grow(size % 96)]
  var tree = Walker { kind: :priority([emergency]), children }
  number_actions(edit tree, [], edit guards)
  branches = branches_in(tree).filter(branch => branch.gate.is_strict)
  var fleet = Fleet.new(compile(build(tree)), 1)
  var floor = Floor(seed, grower.condition_count, guards.size)
  for _ in 0..100 {
    _ = floor.tick(edit fleet, news)
    for branch in branches {
      if floor.holds(0, branch.gate.condition) { expect not floor.runs_any(branch.later) }
    }
  }
}

// A timeout, as it can be seen from outside the package.
type Limit {
  length: Int,
  marker: Int,    // An action that runs for as long as the timeout does.
  own: Set<Int>,  // The actions under it.
}

fn mark_timeouts(edit node: Walker) {
  for edit child in node.children {
    mark_timeouts(edit child)
    if node.kind is :timeout(_) {
      marker = Walker { kind: :action(Use { place: 0, action: 0 }) }
      child = Walker { kind: :race, children: [marker, child] }
    }
  }
}

fn limits_in(node: Walker) -> List<Limit> {
  var limits = node.children.flat_map(limits_in)
  :timeout(length) = node.kind else return limits
  actions = actions_in(node)
  limits.push(Limit { length, marker: actions[0], own: Set.of(actions) })
  limits
}

test "no action outlasts a timeout around it, even if the caller reports no news" (
  seed: u64,
  size: u8,
  is_deaf: Bool,
) {
  var grower = Grower(seed), guards = List<List<Int>>()
  grower.timing = 0.5
  var tree = grower.grow(size % 48)
  mark_timeouts(edit tree)
  number_actions(edit tree, [], edit guards)
  limits = limits_in(tree)
  var fleet = Fleet.new(compile(build(tree)), 1)
  var floor = Floor(seed, grower.condition_count, guards.size, pace: 0.1)
  var began = List.filled(limits.size, 0)
  for now in 0..100 {
    commands = floor.tick(edit fleet, uses_news: is_deaf or now % 3 != 0, is_deaf)
    for i, limit in limits {
      if commands.any(command => command is :start(job) and job.action == limit.marker) {
        began[i] = now
      }

      if now - began[i] >= limit.length { expect not floor.runs_any(limit.own) }
    }
  }
}

// Replaces each wait and timeout with a retry that counts the ticks, as users did before there were
// timers. One that's too long for that stays.
fn count_ticks(edit node: Walker) {
  for edit child in node.children { count_ticks(edit child) }
  :wait(length) | :timeout(length) = node.kind else return
  if length == Int.max_value() { return }
  counter = Walker { kind: :retry(length + 1, 1), children: [Walker { kind: :fallback }] }
  node = if node.kind is :wait(_) {
    Walker { kind: :invert, children: [counter] }
  } else {
    Walker { kind: :race, children: [node.children[0], counter] }
  }
}

test "a wait or a timeout does just what counting the ticks would" (seed: u64, size: u8) {
  var grower = Grower(seed), guards = List<List<Int>>()
  grower.timing = 0.5
  var tree = grower.grow(size % 48)
  number_actions(edit tree, [], edit guards)
  var counting = copy tree
  count_ticks(edit counting)
  var fleet = Fleet.new(compile(build(tree)), 1), other = Fleet.new(compile(build(counting)), 1)
  var floor = Floor(seed, grower.condition_count, guards.size, pace: 0.05)
  for now in 0..300 {
    var same_floor = copy floor
    expect floor.tick(edit fleet, uses_news: now % 3 != 0)
      == same_floor.tick(edit other, uses_news: false)
    expect other.status(0) == fleet.status(0)
  }
}

// Most are short, and some are long enough for a timer's one byte to come round.
fn hold_length(edit rng: random.Rng) -> Int {
  if rng.chance(0.05) { 250 + rng.below(12) } else { rng.below(8) }
}

test "a held robot runs nothing, and its release starts nothing that mustn't run" (
  seed: u64,
  size: u8,
  news: Bool,
) {
  var grower = Grower(seed), guards = List<List<Int>>(), rng = random.new(~seed)
  grower.timing = 0.4
  var tree = grower.grow(size % 48)
  mark_timeouts(edit tree)
  number_actions(edit tree, [], edit guards)
  limits = limits_in(tree)
  stops = branches_in(tree).filter(branch => branch.gate.is_strict)
  var fleet = Fleet.new(compile(build(tree)), 1)
  var floor = Floor(seed, grower.condition_count, guards.size, pace: 0.1)

  // A marker that was running at a hold may start again, but that isn't a new timeout.
  var began = List.filled(limits.size, 0), at_hold = List<Int>(), held_until = 0
  var time = 0  // The ticks in which it hasn't been held.
  for now in 0..400 {
    if now > held_until and rng.chance(0.2) {
      at_hold = floor.running
      floor.carry_out(fleet.hold(0, edit floor))
      held_until = now + hold_length(edit rng)
    }

    if now == held_until { fleet.release(0) }
    commands = floor.tick(edit fleet, news)
    if now < held_until { expect commands.is_empty() and floor.running.is_empty() }
    if now >= held_until { time += 1 }
    for action in copy floor.running {
      for condition in guards[action] { expect floor.holds(0, condition) }
    }

    for branch in stops {
      if floor.holds(0, branch.gate.condition) { expect not floor.runs_any(branch.later) }
    }

    for i, limit in limits {
      if commands.any(command => command is :start(job) and job.action == limit.marker)
          and not (now == held_until and at_hold.has(limit.marker)) {
        began[i] = time
      }

      if time - began[i] >= limit.length { expect not floor.runs_any(limit.own) }
    }
  }
}

test "apart from its holds, a robot decides just as a twin that's never held" (
  seed: u64,
  size: u8,
) {
  var grower = Grower(seed), guards = List<List<Int>>(), rng = random.new(~seed)
  grower.timing = 0.5
  var tree = if size % 5 == 0 { grower.resting_priority() } else { grower.grow(size % 48) }
  number_actions(edit tree, [], edit guards)
  var fleet = Fleet.new(compile(build(tree)), 1), twin = copy fleet
  var floor = Floor(seed, grower.condition_count, guards.size, pace: [0.03, 0.3][rng.below(2)])

  // What happens in the ticks that the twin doesn't have.
  var meanwhile = Floor(~seed, grower.condition_count, guards.size)
  for _ in 0..100 {
    floor.world.move_on()
    var twin_floor = copy floor
    twin_commands = twin_floor.tick_as_is(edit twin, uses_news: false)
    holds = if rng.chance(0.2) { rng.between(1, 3) } else { 0 }
    for _ in 0..holds {
      floor.carry_out(fleet.hold(0, edit floor))
      for _ in 0..hold_length(edit rng) {
        expect meanwhile.tick(edit fleet, rng.chance(0.5)).is_empty()
      }

      fleet.release(0)
    }

    commands = floor.tick_as_is(edit fleet, rng.chance(0.7))
    expect floor.running.sorted() == twin_floor.running.sorted()
    expect fleet.status(0) == twin.status(0)
    expect if holds == 0 { commands == twin_commands } else { commands.size == floor.running.size }
  }
}

// Each robot has a floor of its own.
type Floors { floors: List<Floor> }

Floors is World<Int, Int> {
  fn holds(edit self, robot: Size, condition: Int) -> Bool { @floors[robot].holds(0, condition) }
  fn poll(edit self, job: Job<Int>) -> Status { @floors[job.robot].poll(job) }
}

test "holding and releasing its neighbors changes nothing for a robot" (seed: u64, size: u8) {
  var grower = Grower(seed), guards = List<List<Int>>(), rng = random.new(~seed)
  var tree = grower.grow(size % 48)
  number_actions(edit tree, [], edit guards)
  var fleet = Fleet.new(compile(build(tree)), 3), undisturbed = copy fleet
  var world = Floors {
    floors: List.filled_by(3, i => Floor(seed +% u64(i), grower.condition_count, guards.size)),
  }

  for _ in 0..100 {
    for edit floor in world.floors { floor.world.move_on() }
    var same_world = copy world
    for robot in [0, 2] {
      if rng.chance(0.3) { expect only_for(1, fleet.hold(robot, edit world)).is_empty() }
      if rng.chance(0.3) { fleet.release(robot) }
    }

    expect only_for(1, fleet.tick(edit world)) == only_for(1, undisturbed.tick(edit same_world))
    expect fleet.status(1) == undisturbed.status(1) and not fleet.is_held(1)
  }
}

fn only_for(robot: Size, commands: [Command<Int>]) -> List<Command<Int>> {
  commands.filter(command => (command is :start(job) | :cancel(job)) and job.robot == robot)
}
