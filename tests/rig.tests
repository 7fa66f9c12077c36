// One robot in a world that a test scripts. Conditions and actions are single letters.
import behaviortree { Command, Fleet, Job, Node, Status, World, compile }

pub type Tree = Node<Char, Char>

// The first reading of each condition in `misread` is false, whatever the facts are.
type Script {
  facts: Text,
  succeeding: Text,
  failing: Text,
  misread: Text,
  asked: Text = "",
  polls: Int = 0,
}

Script is World<Char, Char> {
  fn holds(edit self, _robot: Size, condition: Char) -> Bool {
    is_misread = @misread.chars.has(condition) and not @asked.chars.has(condition)
    @asked.push_char(condition)
    @facts.chars.has(condition) and not is_misread
  }

  fn poll(edit self, job: Job<Char>) -> Status {
    @polls += 1
    if @succeeding.chars.has(job.action) { return :succeeded }
    if @failing.chars.has(job.action) { :failed } else { :running }
  }
}

pub type Rig {
  pub fleet: Fleet<Char, Char>,
  pub asked: Text = "",           // The conditions that the last tick asked about.
  pub polls: Int = 0,             // How many jobs the last tick, hold or reset polled.
  pub lanes: List<Size> = [],     // The lane of each of the last tick's commands.
  twin: Fleet<Char, Char>,        // It's advanced by `tick_with_news`, and has to do just the same.
  pub was_skipped: Bool = false,  // Whether the twin's last tick asked nothing at all.
  last_facts: Text = "",
}

pub fn Rig.new(tree: Tree) -> Rig {
  fleet = Fleet.new(compile(tree), 1)
  Rig { fleet, twin: fleet }
}

// Ticks once, with `facts` true and the given actions finishing. It describes the commands, and
// then how the tree ended, if it did.
pub fn Rig.tick(
  edit self,
  facts: Str = "",
  done: Str = "",
  failed: Str = "",
  misread: Str = "",
) -> Text {
  var script = Script { facts, succeeding: done, failing: failed, misread }
  var same_script = copy script
  commands = @fleet.tick(edit script)
  (@asked, @polls) = (script.asked, script.polls)
  @lanes = commands.map(command => match command {
    :start(job) | :cancel(job) => job.lane
  })

  has_news = facts != @last_facts or done != "" or failed != "" or misread != ""
  @last_facts = facts
  expect @twin.tick_with_news(edit same_script, (edit _, _) => has_news) == commands
  expect @twin.status(0) == @fleet.status(0)
  @was_skipped = same_script.asked == "" and same_script.polls == 0

  var words = commands.map(describe)
  if @fleet.status(0) != :running { words.push(@fleet.status(0).name) }
  words.join(", ")
}

// Expects some ticks in which there's no news, nothing happens, and the twin asks nothing.
pub fn Rig.idle(edit self, ticks: Int) {
  for _ in 0..ticks { expect @tick(facts: @last_facts) == "" and @was_skipped }
}

// Holds the robot, by which time the given actions have ended, and describes the commands.
pub fn Rig.hold(edit self, done: Str = "", failed: Str = "") -> Text {
  @stop(done, failed, (edit fleet, edit script) => fleet.hold(0, edit script))
}

// Holds the robot for some ticks, releases it, and describes the hold's commands.
pub fn Rig.hold_for(edit self, ticks: Int) -> Text {
  commands = @hold()
  @idle(ticks)
  @release()
  commands
}

pub fn Rig.reset(edit self) -> Text {
  @stop("", "", (edit fleet, edit script) => fleet.reset(0, edit script))
}

pub fn Rig.release(edit self) {
  @fleet.release(0)
  @twin.release(0)
}

fn Rig.stop(
  edit self,
  done: Str,
  failed: Str,
  call: fn(edit Fleet<Char, Char>, edit Script) -> List<Command<Char>>,
) -> Text {
  var script = Script { facts: @last_facts, succeeding: done, failing: failed, misread: "" }
  var same_script = copy script
  commands = call(edit @fleet, edit script)
  @polls = script.polls
  expect call(edit @twin, edit same_script) == commands
  expect script.asked == "" and @fleet.status(0) == :running
  commands.map(describe).join(", ")
}

fn describe(command: Command<Char>) -> Text {
  match command {
    :start(job) => "start {job.action}"
    :cancel(job) => "cancel {job.action}"
  }
}
