// Times a large fleet on a busy floor, and checks as it goes that every started action ends exactly
// once. The arguments are the numbers of robots and of ticks.
import behaviortree as bt
import random

type Condition = emergency | battery_low | has_order | needs_count | path_clear | has_item
type Action = halt | dock | charge | drive | detour | lift | grip | scan | drop | timer | idle
type Tree = bt.Node<Condition, Action>

fn travel() -> Tree {
  bt.retry(5, bt.fallback([bt.as_long_as(:path_clear, bt.action(:drive)), bt.action(:detour)]))
}

fn with_timeout(take work: Tree) -> Tree { bt.race([work, bt.invert(bt.action(:timer))]) }

fn warehouse_tree() -> Tree {
  pick: Tree = bt.sequence([
    bt.parallel([travel(), bt.action(:lift)]),
    bt.retry(3, bt.sequence([bt.action(:scan), with_timeout(bt.action(:grip))])),
  ])

  order: Tree = bt.sequence([bt.fallback([bt.check(:has_item), pick]), travel(), bt.action(:drop)])
  recharge: Tree = bt.sequence([travel(), bt.retry(3, bt.action(:dock)), bt.action(:charge)])
  bt.priority(
    [
      bt.when(:emergency, bt.as_long_as(:emergency, bt.action(:halt))),
      bt.when(:battery_low, recharge),
      bt.when(:has_order, bt.as_long_as(:has_order, order)),
      bt.when(:needs_count, bt.sequence([travel(), bt.action(:scan)])),
    ],
    otherwise: bt.action(:idle),
  )
}

// A running job, and when and how it will finish.
data Run { action: Action, ends_at: u32, result: bt.Status }

type Floor {
  lanes: Size,
  facts: List<u8>,   // For each robot, a bit for each condition.
  runs: List<Run?>,  // By robot, and then by lane.
  rng: random.Rng,
  now: u32 = 0,
  started: Int = 0,
  finished: Int = 0,
  canceled: Int = 0,
}

Floor is bt.World<Condition, Action> {
  fn holds(edit self, robot: Size, condition: Condition) -> Bool {
    ((@facts[robot] >> Int(condition)) & 1) == 1
  }

  fn poll(edit self, job: bt.Job<Action>) -> bt.Status {
    at = job.robot * @lanes + job.lane
    run = @runs[at] else panic("a job that isn't running was polled")
    if @now < run.ends_at { return :running }
    @runs[at] = none
    @finished += 1
    run.result
  }
}

// An action takes 5 to 34 ticks, and one in ten fails.
fn Floor.carry_out(edit self, commands: [bt.Command<Action>]) {
  for command in commands {
    match command {
      :start(job) => {
        result: bt.Status = if @rng.chance(0.1) { :failed } else { :succeeded }
        run = Run { action: job.action, ends_at: @now + 5 + u32(@rng.below(30)), result }
        displaced = replace(edit @runs[job.robot * @lanes + job.lane], run)
        if displaced is not none { panic("a job was started in a lane that was in use") }
        @started += 1
      }
      :cancel(job) => {
        run = @runs[job.robot * @lanes + job.lane].take()
        if run?.action != job.action { panic("a job that isn't running was canceled") }
        @canceled += 1
      }
    }
  }
}

// One robot in twenty has a condition drawn afresh, with these chances of its being true.
fn Floor.move_on(edit self) {
  chances = [0.02, 0.1, 0.7, 0.3, 0.9, 0.2]
  @now += 1
  for _ in 0..@facts.size.ceil_div(20) {
    bit = @rng.below(chances.size)
    is_true = @rng.chance(chances[bit])
    edit facts = @facts[@rng.below(@facts.size)]
    facts = (facts & ~(u8(1) << bit)) | (u8(Int(is_true)) << bit)
  }
}

fn main() -> u8 {
  counts = Env.args().filter_map(arg => arg.to_int())
  if Env.args().size != 2 or counts.size != 2 or counts.any(n => not 1 <= n <= 1 << 30) {
    Log.line("usage: bench ROBOTS TICKS")
    return 2
  }

  (robots, ticks) = (counts[0], counts[1])
  var fleet = bt.Fleet.new(bt.compile(warehouse_tree()), robots)
  lanes = fleet.program.lanes_per_robot
  var floor = Floor {
    lanes,
    facts: List.filled(robots, u8(0b1_0100)),
    runs: List.filled(robots * lanes, none),
    rng: random.new(1),
  }

  var times = List<Duration>()
  for _ in 0..ticks {
    floor.move_on()
    start = Clock.monotonic()
    commands = fleet.tick(edit floor)
    times.push(Clock.monotonic() - start)
    floor.carry_out(commands)
  }

  for robot in 0..robots { floor.carry_out(fleet.reset(robot, edit floor)) }
  times.sort()
  Console.print("{robots} robots, {fleet.program.bytes_per_robot} bytes each")
  Console.print("a tick takes {times[ticks / 2]} (median), and at worst {times[ticks - 1]}")
  Console.print("{floor.started} started, {floor.finished} finished, {floor.canceled} canceled")
  if floor.started != floor.finished + floor.canceled { panic("a job was left running") }
  0
}
