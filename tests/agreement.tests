// Runs fleets on random trees in random worlds, beside a plain tree for each robot.
import behaviortree { Command, Fleet, Job, Status, World, compile }
import random
import ./plain { Question, Turn, Use, Walker }
import ./random_trees { Grower, build }
import ./random_worlds { Result, Surroundings }

// Keeps its own books of what's running, from the commands alone. So its checks hold the package to
// the rules even where the plain tree would share a mistake.
type Audit {
  lanes: Size,
  worlds: List<Surroundings>,
  running: List<Job<Int>> = [],
  polled: List<Job<Int>> = [],
  finished: List<Job<Int>> = [],
  questions: List<(Size, Question)> = [],  // Each with its robot, in the order they were asked.

  // The use of an action that the plain tree started along with each job. It tells twins apart.
  uses: Map<Job<Int>, Use> = Map(),
  lanes_of: Map<Use, Size> = Map(),  // A use always starts in the same lane.
}

Audit is World<Int, Int> {
  fn holds(edit self, robot: Size, condition: Int) -> Bool {
    @questions.push((robot, :holds(condition)))
    @worlds[robot].holds(condition)
  }

  fn poll(edit self, job: Job<Int>) -> Status {
    @polled.push(job)
    @questions.push((job.robot, :poll(@uses[job])))
    status: Status = match @worlds[job.robot].poll(job.action) {
      :running => :running
      :succeeded => :succeeded
      :failed => :failed
    }

    if status != :running { @finished.push(job) }
    status
  }
}

// Takes the commands from a call that should have polled the jobs in `due`, once each.
fn Audit.settle(edit self, due: [Job<Int>], commands: [Command<Int>]) {
  expect @polled.size == due.size and due.all(job => @polled.has(job))
  @running.retain(job => not @finished.has(job))
  @polled.clear()
  @finished.clear()
  var started = List<Job<Int>>()
  for command in commands {
    match command {
      :start(job) => {
        expect job.lane < @lanes
        expect not @running.any(other => other.robot == job.robot and other.lane == job.lane)
        @running.push(job)
        started.push(job)
      }
      :cancel(job) => {
        expect @running.has(job)
        expect not started.any(other => other.robot == job.robot)
        @running.retain(other => other != job)
      }
    }
  }
}

fn Audit.reset(edit self, edit fleet: Fleet<Int, Int>, robot: Size) {
  due = @running.filter(job => job.robot == robot)
  commands = fleet.reset(robot, edit self)
  @settle(due, commands)
  expect commands.map(command => @uses[job_of(command)]).is_sorted()
  expect not @running.any(job => job.robot == robot)
}

fn Audit.hold(edit self, edit fleet: Fleet<Int, Int>, robot: Size, edit walker: Walker) {
  var turn = Turn { world: @worlds[robot] }
  walker.hold(edit turn)
  due = @running.filter(job => job.robot == robot)
  @questions.clear()
  commands = fleet.hold(robot, edit self)
  @settle(due, commands)
  @expect_commands(commands, turn)
  expect @questions == turn.asked.map(asked => (robot, asked))
  expect not @running.any(job => job.robot == robot) and fleet.status(robot) == :running
}

fn Audit.take_news(edit self, robot: Size) -> Bool {
  @worlds[robot].take_news(@running.filter(job => job.robot == robot).map(job => job.action))
}

fn Audit.tick_with_news(
  edit self,
  edit fleet: Fleet<Int, Int>,
  has_news: [Bool],
) -> List<Command<Int>> {
  fleet.tick_with_news(edit self, (edit audit, robot) => {
    audit.questions.push((robot, :has_news))
    has_news[robot]
  })
}

fn job_of(command: Command<Int>) -> Job<Int> {
  match command {
    :start(job) | :cancel(job) => job
  }
}

// Expects a robot's commands to be the plain tree's cancels and then its starts, from left to
// right.
fn Audit.expect_commands(edit self, commands: [Command<Int>], turn: Turn) {
  uses = turn.canceled.sorted() + turn.started.sorted()
  expect commands.map(command => job_of(command).action) == uses.map(use => use.action)
  for index, command in commands {
    expect (command is :cancel(_)) == (index < turn.canceled.size)
    match command {
      :cancel(job) => expect @uses[job] == uses[index]
      :start(job) => {
        @uses[job] = uses[index]
        expect @lanes_of.get_or_insert(uses[index], job.lane) == job.lane
      }
    }
  }
}

// One robot's plain tree, and what has been done to the robot.
type PlainRobot {
  walker: Walker,
  is_held: Bool = false,
  is_released: Bool = false,  // Whether it has been released since the last tick.
}

// Whether a tick has to ask about it.
fn PlainRobot.is_due(self, has_news: Bool) -> Bool {
  not @is_held and (has_news or @is_released or @walker.is_restless())
}

// A fleet, and beside it a plain tree for each robot.
type Comparison { tree: Walker, fleet: Fleet<Int, Int>, audit: Audit, robots: List<PlainRobot> }

// The last of the worlds is for a robot that's yet to be added.
fn Comparison.new(tree: Walker, take worlds: List<Surroundings>) -> Comparison {
  fleet = Fleet.new(compile(build(tree)), worlds.size - 1)
  robots = List.filled(fleet.size(), PlainRobot { walker: tree })
  Comparison { audit: Audit { lanes: fleet.program.lanes_per_robot, worlds }, tree, fleet, robots }
}

fn Comparison.add_robot(edit self) {
  expect @fleet.add_robot() == @robots.size
  @robots.push(PlainRobot { walker: @tree })
}

fn Comparison.hold(edit self, robot: Size) {
  @audit.hold(edit @fleet, robot, edit @robots[robot].walker)
  @robots[robot].is_held = true
}

fn Comparison.release(edit self, robot: Size) {
  @fleet.release(robot)
  edit plain = @robots[robot]
  plain.is_released |= replace(edit plain.is_held, false)
}

fn Comparison.reset(edit self, robot: Size) {
  @audit.reset(edit @fleet, robot)
  @robots[robot].walker = @tree
}

// Holds, releases and resets robots at random, as a caller may between two ticks.
fn Comparison.disturb(edit self, hold_chance: F64, reset_chance: F64, edit rng: random.Rng) {
  for robot in 0..@robots.size {
    // With two rounds, either call may come first, or be repeated.
    for _ in 0..if hold_chance > 0.0 { 2 } else { 0 } {
      if rng.chance(hold_chance) { @hold(robot) }
      if rng.chance(hold_chance) { @release(robot) }
    }

    if rng.chance(reset_chance) { @reset(robot) }
  }
}

// Ticks the fleet and the plain trees, and expects the same of both.
fn Comparison.tick(edit self, uses_news: Bool) {
  @audit.questions.clear()
  has_news = List.filled_by(@audit.worlds.size, robot => @audit.take_news(robot) or not uses_news)
  is_due = List.filled_by(@robots.size, robot => @robots[robot].is_due(has_news[robot]))
  var turns = @audit.worlds.map(world => Turn { world })
  commands = if uses_news {
    @audit.tick_with_news(edit @fleet, has_news)
  } else {
    @fleet.tick(edit @audit)
  }

  @audit.settle(@audit.running.filter(job => is_due[job.robot]), commands)
  expect commands.map(command => job_of(command).robot).is_sorted()
  var questions = List<(Size, Question)>()
  for robot in 0..@robots.size {
    // The plain tree is always walked, to show that skipping a robot changes no command.
    if not is_due[robot] { turns[robot].world.fickleness = 0.0 }
    @expect_as_plain(robot, commands, edit turns[robot])
    if uses_news { questions.push((robot, :has_news)) }
    if is_due[robot] {
      questions.append(turns[robot].asked.map(asked => (robot, asked)))
    }
  }

  // A world may change as it answers, so the order of the questions can change a decision.
  expect @audit.questions == questions
}

// Gives a robot's plain tree its turn, and expects the fleet's tick to have done the same.
fn Comparison.expect_as_plain(edit self, robot: Size, commands: [Command<Int>], edit turn: Turn) {
  edit plain = @robots[robot]
  status = if plain.is_held { Result.running } else { plain.walker.tick(edit turn) }
  plain.is_released = false
  @audit.expect_commands(commands.filter(command => job_of(command).robot == robot), turn)
  expect @fleet.status(robot).name == status.name and @fleet.is_held(robot) == plain.is_held
}

fn draw_worlds(
  count: Size,
  grower: Grower,
  paces: [F64],
  edit rng: random.Rng,
) -> List<Surroundings> {
  pace = paces[rng.below(paces.size)]
  fickleness = [0.0, 0.0, 0.1, 0.5][rng.below(4)]
  List.filled_by(count, _ => {
    seed = u64(rng.below(1 << 60))
    Surroundings(seed, grower.condition_count, grower.action_count, pace, fickleness)
  })
}

// Returns the fleet's bytes per robot. `hold_chance` is how often a robot is held, and also how
// often it's released, each time that there's a chance to.
fn compare(
  seed: u64,
  robots: Size,
  ticks: Int,
  grow: fn(edit Grower) -> Walker,
  reset_chance: F64 = 0.01,
  paces: [F64] = [0.1, 0.4, 0.8],
  hold_chance: F64 = 0.0,
) -> Size {
  var grower = Grower(seed), rng = random.new(~seed)
  tree = grow(edit grower)
  var comparison = Comparison(tree, draw_worlds(robots, grower, paces, edit rng))
  for tick in 0..ticks {
    if tick == 5 { comparison.add_robot() }
    for edit world in comparison.audit.worlds { world.move_on() }
    comparison.disturb(hold_chance, reset_chance, edit rng)
    comparison.tick(uses_news: rng.chance(0.3))
  }

  for robot in 0..robots { comparison.reset(robot) }
  expect comparison.audit.running.is_empty()
  comparison.fleet.program.bytes_per_robot
}

test "a fleet decides as the plain tree does" (seed: u64, tree_size: u8) {
  _ = compare(seed, robots: 3, ticks: 40, grow: (edit grower) => grower.grow(tree_size % 48))
}

test "so does one whose tree is too large for one-byte slots" {
  seed = u64(each(0..8))
  expect compare(seed, robots: 2, ticks: 150, grow: (edit grower) => grower.grow(900)) >= 2
}

test "so does one of many robots, whose commands are in order of robot" {
  seed = u64(each(0..6))
  _ = compare(seed, robots: 35, ticks: 20, grow: (edit grower) => grower.grow(30))
}

test "so does one whose priority has several bytes of flags" (seed: u64) {
  _ = compare(seed, robots: 2, ticks: 30, grow: (edit grower) => grower.wide_priority())
}

test "so does one whose retry counts past its first byte" {
  attempts = each(254..260)
  _ = compare(
    u64(attempts),
    robots: 2,
    ticks: 600,
    grow: (edit grower) => grower.hopeless(attempts),
    reset_chance: 0.0,
  )
}

test "so does one whose parallel is far into a large race" {
  seed = u64(each(0..16))
  _ = compare(seed, robots: 2, ticks: 40, grow: (edit grower) => grower.wide_slots())
}

// In a quiet world it's mostly timers that move a robot, and those of over 255 ticks run out too.
test "so does one that's full of timers" (seed: u64, tree_size: u8) {
  _ = compare(
    seed,
    robots: 2,
    ticks: if seed % 8 == 0 { 600 } else { 60 },
    grow: (edit grower) => {
      grower.timing = 0.5
      grower.grow(tree_size % 24)
    },
    reset_chance: 0.002,
    paces: [0.005, 0.05, 0.3],
  )
}

test "so does one that has several branches resting at once" (seed: u64) {
  _ = compare(seed, robots: 2, ticks: 80, grow: (edit grower) => grower.resting_priority(), paces: [
    0.005, 0.1,
  ])
}

// These three cross each limit of a routine, so that robots go in and out of having one.

test "so does one that watches many conditions at once" (seed: u64) {
  _ = compare(seed, robots: 2, ticks: 25, grow: (edit grower) => grower.many_branches())
}

test "so does one that runs many actions at once" (seed: u64) {
  _ = compare(seed, robots: 2, ticks: 25, grow: (edit grower) => grower.many_children())
}

test "so does one whose parallel has a long child" {
  length = each(250..260)
  _ = compare(u64(length), robots: 2, ticks: 60, grow: (edit grower) => grower.long_child(length))
}

// In the rest, robots are held and released at random.

test "so does one whose robots are held" (seed: u64, tree_size: u8) {
  _ = compare(
    seed,
    robots: 3,
    ticks: 40,
    grow: (edit grower) => grower.grow(tree_size % 48),
    reset_chance: 0.03,
    hold_chance: if seed % 2 == 0 { 0.1 } else { 0.4 },
  )
}

// Some of these holds last for over 255 ticks.
test "so does one whose timers are stopped by holds" (seed: u64, tree_size: u8) {
  is_long = seed % 8 == 0
  _ = compare(
    seed,
    robots: 2,
    ticks: if is_long { 900 } else { 80 },
    grow: (edit grower) => {
      grower.timing = 0.6
      if tree_size % 5 == 0 { grower.resting_priority() } else { grower.grow(tree_size % 24) }
    },
    reset_chance: 0.002,
    paces: [0.005, 0.05, 0.3],
    hold_chance: if is_long { 0.003 } else { 0.1 },
  )
}

test "so does one whose held robots are many, or have too many questions for a routine" {
  seed = u64(each(0..12))
  _ = compare(
    seed,
    robots: 20,
    ticks: 20,
    grow: (edit grower) => if seed % 2 == 0 {
      grower.many_branches()
    } else {
      grower.many_children()
    },
    hold_chance: 0.1,
  )
}
