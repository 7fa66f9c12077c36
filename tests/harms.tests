// What must never happen to a robot, on random trees. These don't walk the plain tree, so they
// would catch a rule that it and the package both get wrong.
import behaviortree { Fleet, Job, Status, World, compile }
import ./plain { Use, Walker }
import ./random_trees { Grower, build }
import ./random_worlds { Surroundings }

// One robot, in a world that changes only between ticks. No two of its actions are the same.
type Floor {
  world: Surroundings,
  running: List<Int> = [],  // The actions that have been started, and haven't ended.
}

Floor is World<Int, Int> {
  fn holds(edit self, _robot: Size, condition: Int) -> Bool { @world.holds(condition) }

  fn poll(edit self, job: Job<Int>) -> Status {
    result = @world.poll(job.action)
    if result == :running { return :running }
    @running.retain(action => action != job.action)
    if result == :succeeded { :succeeded } else { :failed }
  }
}

fn Floor.new(seed: u64, conditions: Size, actions: Size) -> Floor {
  Floor { world: Surroundings(~seed, conditions, actions, pace: 0.3, fickleness: 0.0) }
}

fn Floor.tick(edit self, edit fleet: Fleet<Int, Int>, uses_news: Bool) {
  @world.move_on()
  has_news = @world.take_news(@running)
  commands = if uses_news {
    fleet.tick_with_news(edit self, (edit _, _) => has_news)
  } else {
    fleet.tick(edit self)
  }

  for command in commands {
    match command {
      :start(job) => @running.push(job.action)
      :cancel(job) => @running.retain(action => action != job.action)
    }
  }
}

// Numbers a tree's actions from the left, and lists for each the conditions of the `as_long_as`
// nodes around it.
fn number_actions(edit node: Walker, around: [Int], edit guards: List<List<Int>>) {
  if node.kind is :action(_) {
    node.kind = :action(Use { place: guards.size, action: guards.size })
    guards.push(around)
  }

  var inner: List<Int> = around
  if node.kind is :as_long_as(condition) { inner.push(condition) }
  for edit child in node.children { number_actions(edit child, inner, edit guards) }
}

test "no action runs on while an as_long_as around it is false" (seed: u64, size: u8, news: Bool) {
  var grower = Grower(seed), guards = List<List<Int>>()
  var tree = grower.grow(size % 96)
  number_actions(edit tree, [], edit guards)
  var fleet = Fleet.new(compile(build(tree)), 1)
  var floor = Floor(seed, grower.condition_count, guards.size)
  for _ in 0..100 {
    floor.tick(edit fleet, news)
    for action in copy floor.running {
      for condition in guards[action] { expect floor.holds(0, condition) }
    }
  }
}

test "an emergency at once replaces whatever a robot is doing" (seed: u64, size: u8, news: Bool) {
  var grower = Grower(seed), guards = List<List<Int>>()
  (emergency, halt) = (0, 0)  // The tree's first action is the one that halts.
  stop = Walker { kind: :action(Use { place: 0, action: halt }) }
  var tree = Walker { kind: :priority([emergency]), children: [stop, grower.grow(size % 96)] }
  number_actions(edit tree, [], edit guards)
  var fleet = Fleet.new(compile(build(tree)), 1)
  var floor = Floor(seed, grower.condition_count, guards.size)
  for _ in 0..100 {
    was_calm = not floor.holds(0, emergency) and not floor.running.has(halt)
    floor.tick(edit fleet, news)
    if was_calm and floor.holds(0, emergency) { expect floor.running == [halt] }
  }
}
