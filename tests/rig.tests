// One robot in a world that a test scripts. Conditions and actions are single letters.
import behaviortree { Command, Fleet, Job, Node, Status, World, compile }

pub type Tree = Node<Char, Char>

type Script { facts: Text, succeeding: Text, failing: Text, asked: Text = "" }

Script is World<Char, Char> {
  fn holds(edit self, _robot: Size, condition: Char) -> Bool {
    @asked.push_char(condition)
    @facts.chars.has(condition)
  }

  fn poll(edit self, job: Job<Char>) -> Status {
    if @succeeding.chars.has(job.action) { return :succeeded }
    if @failing.chars.has(job.action) { :failed } else { :running }
  }
}

// `asked` has the conditions that the last tick asked about.
pub type Rig { pub fleet: Fleet<Char, Char>, pub asked: Text = "" }

pub fn Rig.new(tree: Tree) -> Rig { Rig { fleet: Fleet.new(compile(tree), 1) } }

// Ticks once, with `facts` true and the given actions finishing. It describes the commands, and
// then how the tree ended, if it did.
pub fn Rig.tick(edit self, facts: Str = "", done: Str = "", failed: Str = "") -> Text {
  var script = Script { facts, succeeding: done, failing: failed }
  var words = @fleet.tick(edit script).map(describe)
  @asked = script.asked
  if @fleet.status(0) != :running { words.push(@fleet.status(0).name) }
  words.join(", ")
}

fn describe(command: Command<Char>) -> Text {
  match command {
    :start(job) => "start {job.action}"
    :cancel(job) => "cancel {job.action}"
  }
}
