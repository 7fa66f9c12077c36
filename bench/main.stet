// Times a shift of a large fleet on a busy floor, and checks as it goes that every started action
// ends exactly once. The arguments are the tree, and the numbers of robots and of ticks. With
// `news` after them, the floor also keeps track of which robots have any, and calls
// `tick_with_news`.
import behaviortree as bt
import random
import ./trees { Action, Condition, Tree }

// A running job, and when and how it will finish.
data Run { action: Action, ends_at: u32, result: bt.Status }

type Floor {
  lanes: Size,
  facts: List<u32>,    // For each robot, a bit for each condition.
  runs: List<Run?>,    // By robot, and then by lane.
  news_at: List<u32>,  // The next tick in which each robot may have news, if that's being tracked.
  rng: random.Rng,
  now: u32 = 0,
  started: Int = 0,
  finished: Int = 0,
  canceled: Int = 0,
  digest: u32 = 0,  // Of every command in order, so that two builds can be compared.
}

Floor is bt.World<Condition, Action> {
  fn holds(edit self, robot: Size, condition: Condition) -> Bool {
    ((@facts[robot] >> Int(condition)) & 1) == 1
  }

  fn poll(edit self, job: bt.Job<Action>) -> bt.Status {
    at = job.robot * @lanes + job.lane
    run = @runs[at] else panic("a job that isn't running was polled")
    if @now < run.ends_at { return :running }
    @runs[at] = none
    @finished += 1
    run.result
  }
}

fn Floor.expect_news(edit self, robot: Size, at: u32) {
  if not @news_at.is_empty() { @news_at[robot] = min(@news_at[robot], at) }
}

fn Floor.has_news(edit self, robot: Size) -> Bool {
  if @now < @news_at[robot] { return false }
  var next = u32.max_value()
  for run in @runs[robot * @lanes..(robot + 1) * @lanes] {
    ends_at = run?.ends_at else 0
    if ends_at > @now { next = min(next, ends_at) }
  }

  @news_at[robot] = next
  true
}

fn bit(condition: Condition) -> u32 { u32(1) << Int(condition) }

fn random_facts(edit rng: random.Rng) -> u32 {
  var facts: u32 = 0
  for condition in Condition.all {
    if rng.chance(condition.chance) { facts |= bit(condition) }
  }

  facts
}

// An action takes 5 to 200 ticks, and one in ten fails.
fn Floor.carry_out(edit self, commands: [bt.Command<Action>]) {
  for command in commands {
    match command {
      :start(job) => {
        result: bt.Status = if @rng.chance(0.1) { :failed } else { :succeeded }
        run = Run { action: job.action, ends_at: @now + u32(@rng.between(5, 200)), result }
        displaced = replace(edit @runs[job.robot * @lanes + job.lane], run)
        if displaced is not none { panic("a job was started in a lane that was in use") }
        @expect_news(job.robot, run.ends_at)
        @started += 1
        @record(job, 0)
      }
      :cancel(job) => {
        run = @runs[job.robot * @lanes + job.lane].take()
        if run?.action != job.action { panic("a job that isn't running was canceled") }
        @canceled += 1
        @record(job, 1)
      }
    }
  }
}

fn Floor.record(edit self, job: bt.Job<Action>, kind: u32) {
  @digest = @digest *% 1_000_003
    +% u32.wrap((job.robot * @lanes + job.lane) * 32)
    +% u32(Int(job.action) * 2)
    +% kind
}

// One robot in fifty has a condition change, and every 1,000 ticks there's an emergency of 20.
fn Floor.move_on(edit self, conditions: [Condition]) {
  @now += 1
  for _ in 0..@facts.size.ceil_div(50) {
    robot = @rng.below(@facts.size)
    @expect_news(robot, @now)
    edit facts = @facts[robot]
    loop {
      condition = conditions[@rng.below(conditions.size)]
      if @rng.chance(condition.chance) != ((facts & bit(condition)) != 0) {
        facts ^= bit(condition)
        break
      }
    }
  }

  if @now >= 1000 and @now % 1000 is 0 | 20 {
    for edit facts in @facts { facts ^= bit(:emergency) }
    @news_at.fill(@now)
  }
}

// `conditions` are the ones that change at random.
fn run_shift(tree: Tree, conditions: [Condition], robots: Size, ticks: Size, tracks_news: Bool) {
  var fleet = bt.Fleet.new(bt.compile(tree), robots), rng = random.new(1)
  lanes = fleet.program.lanes_per_robot
  facts = List.filled_by(robots, _ => random_facts(edit rng))
  news_at = List.filled(if tracks_news { robots } else { 0 }, u32(0))
  var floor = Floor { lanes, facts, news_at, runs: List.filled(robots * lanes, none), rng }
  var in_ticks = 0s, slowest = 0s
  for _ in 0..ticks {
    floor.move_on(conditions)
    start = Clock.monotonic()
    commands = if tracks_news {
      fleet.tick_with_news(edit floor, Floor.has_news)
    } else {
      fleet.tick(edit floor)
    }

    took = Clock.monotonic() - start
    (in_ticks, slowest) = (in_ticks + took, max(slowest, took))
    floor.carry_out(commands)
  }

  for robot in 0..robots { floor.carry_out(fleet.reset(robot, edit floor)) }
  Log.line("the ticks took {in_ticks}: {in_ticks / ticks} each, and at worst {slowest}")
  Console.print(
    "{robots} robots, with {fleet.program.bytes_per_robot} bytes and {lanes} lanes each"
  )
  Console.print("{floor.started} started, {floor.finished} finished, {floor.canceled} canceled")
  Console.print("the commands' digest is {floor.digest}")
  if floor.started != floor.finished + floor.canceled { panic("a job was left running") }
}

fn main() -> u8 {
  args = Env.args()
  tracks_news = args.size == 4 and args[3] == "news"
  [tree, robots, ticks] = args[..args.size - Int(tracks_news)] else return usage()
  robot_count = robots.to_int() else return usage()
  tick_count = ticks.to_int() else return usage()
  if not (1 <= robot_count <= 1 << 30 and 1 <= tick_count <= 1 << 30) { return usage() }
  if tree == "small" {
    run_shift(trees.small(), Condition.all[1..6], robot_count, tick_count, tracks_news)
  } else if tree == "timed" {
    // About one action in ten takes longer than this.
    run_shift(trees.small(limit: 180), Condition.all[1..6], robot_count, tick_count, tracks_news)
  } else if tree == "large" {
    run_shift(trees.large(), Condition.all[1..], robot_count, tick_count, tracks_news)
  } else {
    return usage()
  }

  0
}

fn usage() -> u8 {
  Log.line("usage: bench small|timed|large ROBOTS TICKS [news]")
  2
}
