// The plain tree, which the package has to agree with. It's walked from the root on every tick, and
// each node has state of its own. It's written from the rules, and uses none of the package's code.
import ./random_worlds { Result, Surroundings }

// Conditions and actions are numbers. A tree may use an action many times, so each use also has a
// place, which counts from the left.
pub data Use { place: Int, action: Int }

Use is Ordered

// What a priority knows of a branch, apart from its body. A strict one's rest is never used.
pub data Gate { condition: Int, is_strict: Bool = false, rest: Int? = none }

pub type Kind =
  | action(Use)
  | check(Int)
  | wait(Int)
  | invert
  | sequence
  | fallback
  | retry(Int, Int)  // Its attempts, and its pause.
  | timeout(Int)
  | as_long_as(Int)
  | priority(List<Gate>)  // There's a gate for each child but the last.
  | parallel
  | race

pub data Walker {
  kind: Kind,
  children: List<Walker> = [],
  is_running: Bool = false,
  // Whether it's an action that a hold has polled, and that hasn't had a tick since.
  is_stopped: Bool = false,
  current: Size = 0,  // The child that's being run.
  failures: Int = 0,
  ticks_left: Int = 0,  // Until its timer runs out, if that's running. Otherwise it's 0.
  spent: Set<Int> = Set(),  // The branches that ran and failed, if their conditions still hold.
  rests: Map<Int, Int> = Map(),  // The ticks that are left, for each of those that has a rest.
  succeeded: Set<Int> = Set(),  // The children of a parallel that are done.

  // What `recheck` was told in this tick, about its action or about each condition that it watches.
  // A stopped action's result is what the hold was told.
  result: Result = :running,
  answers: List<Bool> = [],
}

pub type Question = has_news | poll(Use) | holds(Int)

// One robot's world in one tick, and what the walk did there.
pub data Turn {
  world: Surroundings,
  asked: List<Question> = [],
  started: List<Use> = [],
  canceled: List<Use> = [],
  left: List<Use> = [],  // The actions that it has stopped being at, for whatever reason.
}

fn Turn.ask(edit self, condition: Int) -> Bool {
  @asked.push(:holds(condition))
  @world.holds(condition)
}

pub fn Walker.tick(edit self, edit turn: Turn) -> Result {
  @count_down()
  @recheck(edit turn)
  @walk(edit turn)
}

// Ends the actions that are running, keeps their results, and changes nothing else.
pub fn Walker.hold(edit self, edit turn: Turn) {
  if @is_running and not @is_stopped and @kind is :action(use) {
    turn.asked.push(:poll(use))
    @result = turn.world.poll(use.action)
    if @result == :running { turn.canceled.push(use) }
    @is_stopped = true
  }

  for edit child in @children { child.hold(edit turn) }
}

fn Walker.count_down(edit self) {
  if not @is_running { return }
  if @ticks_left > 0 { @ticks_left -= 1 }
  for _, edit left in @rests { left = max(left - 1, 0) }
  for edit child in @children { child.count_down() }
}

fn Walker.walk(edit self, edit turn: Turn) -> Result {
  if not @is_running { (@current, @failures, @succeeded) = (0, 0, Set()) }
  status = match @kind {
    :action(use) => @walk_action(use, edit turn)
    :check(condition) => if turn.ask(condition) { Result.succeeded } else { Result.failed }
    :wait(length) => {
      if not @is_running { @ticks_left = length }
      if @ticks_left == 0 { Result.succeeded } else { Result.running }
    }
    :invert => match @children[0].walk(edit turn) {
      :running => Result.running
      :succeeded => Result.failed
      :failed => Result.succeeded
    }
    :sequence => @walk_in_order(:succeeded, edit turn)
    :fallback => @walk_in_order(:failed, edit turn)
    :retry(attempts, pause) => @walk_retry(attempts, pause, edit turn)
    :timeout(length) => @walk_timeout(length, edit turn)
    :as_long_as(condition) => {
      holds = if @is_running { @answers[0] } else { turn.ask(condition) }
      if holds { @children[0].walk(edit turn) } else { Result.failed }
    }
    :priority(gates) => @walk_priority(gates, edit turn)
    :parallel => @walk_parallel(edit turn)
    :race => @walk_race(edit turn)
  }

  if status != :running { @halt(edit turn) }
  @is_running = status == :running
  status
}

// Stops this node and all that's below it.
fn Walker.halt(edit self, edit turn: Turn) {
  if @is_running and @kind is :action(use) {
    turn.left.push(use)
    if turn.started.has(use) {
      turn.started.retain(other => other != use)  // The robot is never told of it.
    } else if @result == :running and not @is_stopped {
      turn.canceled.push(use)
    }
  }

  (@is_running, @is_stopped, @ticks_left) = (false, false, 0)
  for edit child in @children {
    if child.is_running { child.halt(edit turn) }
  }
}

// Whether it has somewhere to go in the next tick, even if nothing changes.
pub fn Walker.is_restless(self) -> Bool {
  not @is_running
    or @ticks_left == 1
    or @rests.any((index, left) => index < @current and left == 1)
    or @children.any(child => child.is_running and child.is_restless())
}

// Asks what a tick does before it decides anything: how each running action is getting on, and
// whether each condition that's allowed to interrupt holds. A branch is asked about from the inside
// out, but the children of a parallel or a race come after whatever is around it.
fn Walker.recheck(edit self, edit turn: Turn) {
  @recheck_own(edit turn)
  @recheck_forked(edit turn)
}

fn Walker.recheck_own(edit self, edit turn: Turn) {
  if not @is_running or @kind is :parallel | :race { return }
  for edit child in @children { child.recheck_own(edit turn) }
  if @kind is :action(use) and not @is_stopped {
    turn.asked.push(:poll(use))
    @result = turn.world.poll(use.action)
  }

  if @kind is :as_long_as(condition) { @answers = [turn.ask(condition)] }
  if @kind is :priority(gates) {
    @answers = List.filled(@current, false)
    for index in reverse 0..@current { @answers[index] = turn.ask(gates[index].condition) }
  }
}

fn Walker.recheck_forked(edit self, edit turn: Turn) {
  if not @is_running { return }
  is_fork = @kind is :parallel | :race
  for edit child in @children {
    if is_fork { child.recheck(edit turn) } else { child.recheck_forked(edit turn) }
  }
}

fn Walker.walk_action(edit self, use: Use, edit turn: Turn) -> Result {
  if @is_running and (not @is_stopped or @result != :running) { return @result }
  @is_stopped = false

  // The package compares where a robot was with where it is, so it couldn't tell if this happened.
  expect not turn.left.has(use)
  turn.started.push(use)
  :running
}

// Goes on to the next child for as long as they end with `usual`.
fn Walker.walk_in_order(edit self, usual: Result, edit turn: Turn) -> Result {
  while @current < @children.size {
    status = @children[@current].walk(edit turn)
    if status != usual { return status }
    @current += 1
  }

  usual
}

fn Walker.walk_retry(edit self, attempts: Int, pause: Int, edit turn: Turn) -> Result {
  if @ticks_left > 0 { return :running }
  status = @children[0].walk(edit turn)
  if status != :failed { return status }
  @failures += 1
  if @failures == attempts { return :failed }
  @ticks_left = pause
  :running
}

fn Walker.walk_timeout(edit self, length: Int, edit turn: Turn) -> Result {
  if not @is_running { @ticks_left = length }
  status = @children[0].walk(edit turn)
  if status == :running and @ticks_left == 0 { :failed } else { status }
}

fn Walker.walk_priority(edit self, gates: [Gate], edit turn: Turn) -> Result {
  for index in 0..@current {
    if not @answers[index] or @rests.get(index) == 0 { @forgive(index) }
    if not @answers[index] or @spent.has(index) { continue }
    status = @children[index].walk(edit turn)
    if status != :failed or gates[index].is_strict {
      @children[@current].halt(edit turn)
      @current = index
      return status
    }
  }

  while @current < gates.size {
    gate = gates[@current]
    was_running = @children[@current].is_running
    @forgive(@current)
    if was_running or turn.ask(gate.condition) {
      status = @children[@current].walk(edit turn)
      if status != :failed or gate.is_strict { return status }
      if was_running and turn.ask(gate.condition) {
        @spent.add(@current)
        if gate.rest is some(length) { @rests[@current] = length }
      }
    }

    @current += 1
  }

  @children[@current].walk(edit turn)
}

fn Walker.forgive(edit self, branch: Int) {
  _ = @spent.swap_remove(branch)
  _ = @rests.swap_remove(branch)
}

fn Walker.walk_parallel(edit self, edit turn: Turn) -> Result {
  for index in 0..@children.size {
    if @succeeded.has(index) { continue }
    status = @children[index].walk(edit turn)
    if status == :failed { return :failed }
    if status == :succeeded { @succeeded.add(index) }
  }

  if @succeeded.size == @children.size { :succeeded } else { :running }
}

fn Walker.walk_race(edit self, edit turn: Turn) -> Result {
  for edit child in @children {
    status = child.walk(edit turn)
    if status != :running { return status }
  }

  :running
}
