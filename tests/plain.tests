// The plain tree, which the package has to agree with. It's walked from the root on every tick, and
// each node has state of its own. It's written from the rules, and uses none of the package's code.

pub type Result = running | succeeded | failed

// Conditions and actions are numbers, and no two actions in a tree have the same one.
pub type Kind =
  | action(Int)
  | check(Int)
  | invert
  | sequence
  | fallback
  | retry(Int)
  | as_long_as(Int)
  | priority(List<Int>)  // There's a condition for each child but the last.
  | parallel
  | race

pub data Walker {
  kind: Kind,
  children: List<Walker> = [],
  is_running: Bool = false,
  current: Size = 0,  // The child that's being run.
  failures: Int = 0,
  held: Set<Int> = Set(),       // The children whose conditions held when they were last looked at.
  succeeded: Set<Int> = Set(),  // The children of a parallel that are done.
}

// What one robot's world says in one tick, and what the walk did there.
pub data Turn {
  facts: List<Bool>,
  results: List<Result>,  // What each action would report, if it's running.
  asked: List<Int> = [],  // The conditions that it reached, leaving out those that it rechecked.
  started: List<Int> = [],
  canceled: List<Int> = [],
}

fn Turn.ask(edit self, condition: Int) -> Bool {
  @asked.push(condition)
  @facts[condition]
}

pub fn Walker.tick(edit self, edit turn: Turn) -> Result {
  if not @is_running { (@current, @failures, @succeeded) = (0, 0, Set()) }
  status = match @kind {
    :action(number) => @tick_action(number, edit turn)
    :check(condition) => if turn.ask(condition) { Result.succeeded } else { Result.failed }
    :invert => match @children[0].tick(edit turn) {
      :running => Result.running
      :succeeded => Result.failed
      :failed => Result.succeeded
    }
    :sequence => @tick_in_order(:succeeded, edit turn)
    :fallback => @tick_in_order(:failed, edit turn)
    :retry(attempts) => @tick_retry(attempts, edit turn)
    :as_long_as(condition) => {
      holds = if @is_running { turn.facts[condition] } else { turn.ask(condition) }
      if holds { @children[0].tick(edit turn) } else { Result.failed }
    }
    :priority(conditions) => @tick_priority(conditions, edit turn)
    :parallel => @tick_parallel(edit turn)
    :race => @tick_race(edit turn)
  }

  if status != :running { @halt(edit turn) }
  @is_running = status == :running
  status
}

// Stops this node and all that's below it.
fn Walker.halt(edit self, edit turn: Turn) {
  if @is_running and @kind is :action(number) {
    if turn.started.has(number) {
      turn.started.retain(other => other != number)  // The robot is never told of it.
    } else if turn.results[number] == :running {
      turn.canceled.push(number)
    }
  }

  @is_running = false
  for edit child in @children {
    if child.is_running { child.halt(edit turn) }
  }
}

// Whether it has somewhere to go in the next tick, even if nothing changes.
pub fn Walker.is_restless(self) -> Bool {
  not @is_running
    or (@kind is :retry(_) and not @children[0].is_running)
    or @children.any(child => child.is_running and child.is_restless())
}

pub type Question = has_news | poll(Int) | holds(Int)

// What a tick asks before it decides anything: how each running action is getting on, and whether
// each condition that's allowed to interrupt holds. A branch is asked about from the inside out,
// but the children of a parallel or a race come after whatever is around it.
pub fn Walker.questions(self) -> List<Question> {
  (own, of_children) = @split_questions()
  own + of_children
}

fn Walker.split_questions(self) -> (List<Question>, List<Question>) {
  if not @is_running { return ([], []) }
  if @kind is :action(number) { return ([:poll(number)], []) }
  if @kind is :parallel | :race { return ([], @children.flat_map(child => child.questions())) }
  var own = List<Question>(), of_children = List<Question>()
  if @children.first_where(child => child.is_running) is some(child) {
    (own, of_children) = child.split_questions()
  }

  if @kind is :as_long_as(condition) { own.push(:holds(condition)) }
  if @kind is :priority(all) {
    for condition in reverse all[..@current] { own.push(:holds(condition)) }
  }

  (own, of_children)
}

fn Walker.tick_action(self, number: Int, edit turn: Turn) -> Result {
  if @is_running { return turn.results[number] }
  turn.started.push(number)
  :running
}

// Goes on to the next child for as long as they end with `usual`.
fn Walker.tick_in_order(edit self, usual: Result, edit turn: Turn) -> Result {
  while @current < @children.size {
    status = @children[@current].tick(edit turn)
    if status != usual { return status }
    @current += 1
  }

  usual
}

fn Walker.tick_retry(edit self, attempts: Int, edit turn: Turn) -> Result {
  status = @children[0].tick(edit turn)
  if status != :failed { return status }
  @failures += 1
  if @failures == attempts { :failed } else { :running }
}

fn Walker.tick_priority(edit self, conditions: [Int], edit turn: Turn) -> Result {
  for index in 0..@current {
    holds = turn.facts[conditions[index]]
    has_become_true = holds and not @held.has(index)
    @remember(index, holds)
    if not has_become_true { continue }
    status = @children[index].tick(edit turn)
    if status != :failed {
      @children[@current].halt(edit turn)
      @current = index
      return status
    }
  }

  while @current < conditions.size {
    condition = conditions[@current]
    if @children[@current].is_running or turn.ask(condition) {
      status = @children[@current].tick(edit turn)
      if status != :failed { return status }
      @remember(@current, turn.ask(condition))
    } else {
      @remember(@current, false)
    }

    @current += 1
  }

  @children[@current].tick(edit turn)
}

fn Walker.remember(edit self, child: Int, holds: Bool) {
  if holds { @held.add(child) } else { _ = @held.swap_remove(child) }
}

fn Walker.tick_parallel(edit self, edit turn: Turn) -> Result {
  for index in 0..@children.size {
    if @succeeded.has(index) { continue }
    status = @children[index].tick(edit turn)
    if status == :failed { return :failed }
    if status == :succeeded { @succeeded.add(index) }
  }

  if @succeeded.size == @children.size { :succeeded } else { :running }
}

fn Walker.tick_race(edit self, edit turn: Turn) -> Result {
  for edit child in @children {
    status = child.tick(edit turn)
    if status != :running { return status }
  }

  :running
}
