// Grows random plain trees, and builds the same trees with the package's calls.
import behaviortree as bt
import random
import ./plain { Gate, Kind, Use, Walker }

pub type Grower {
  rng: random.Rng,
  pub readonly action_count: Size,     // If there are few, twins often run together or in a row.
  pub readonly condition_count: Size,  // If there are few, several nodes depend on each.
  strictness: F64,                     // How often a branch is strict.
  pub timing: F64,                     // How often a node has a timer.
  places: Size = 0,
}

pub fn Grower.new(seed: u64) -> Grower {
  var rng = random.new(seed)
  action_count = [1, 3, 64, 64][rng.below(4)]
  condition_count = [2, 5, 5, 40][rng.below(4)]
  strictness = [0.0, 0.0, 0.2, 0.5][rng.below(4)]
  timing = [0.0, 0.0, 0.1, 0.4][rng.below(4)]
  Grower { rng, action_count, condition_count, strictness, timing }
}

// Returns a tree of about `size` nodes.
pub fn Grower.grow(edit self, size: Int) -> Walker {
  if @rng.chance(@timing / 2.0) {
    return Walker { kind: :timeout(@length()), children: [@grow(size - 1)] }
  }

  if size <= 1 and @rng.chance(0.9) { return @leaf() }
  match @rng.below(12) {
    0 => Walker { kind: :invert, children: [@grow(size - 1)] }
    1 | 2 => Walker { kind: :sequence, children: @grow_several(size - 1) }
    3 => @retried(size - 1)
    4 => Walker { kind: :as_long_as(@condition()), children: [@grow(size - 1)] }
    5 | 6 => {
      children = @grow_several(max(size - 1, 1))
      Walker { kind: :priority(@gates(children.size - 1)), children }
    }
    7 | 8 => Walker { kind: :parallel, children: @grow_several(size - 1) }
    9 => Walker { kind: :race, children: @grow_several(size - 1) }
    else => Walker { kind: :fallback, children: @grow_several(size - 1) }
  }
}

// Returns a priority whose first branches fail at once, so that the rest watch all of them.
pub fn Grower.many_branches(edit self) -> Walker {
  failing = List.filled(@rng.below(18), Walker { kind: :fallback })
  children = failing + @grow_several(10)
  priority = Walker {
    kind: :priority(@gates(children.size - 1, first_strict: failing.size)),
    children,
  }

  if @rng.chance(0.7) {
    priority
  } else {
    Walker { kind: :parallel, children: [priority, @action()] }
  }
}

// Returns a priority that has up to nine bytes of flags, with counters and slots on either side of
// them. Most of its branches usually fail at once, so the last ones run and are interrupted.
pub fn Grower.wide_priority(edit self) -> Walker {
  var children = List.filled_by(@rng.between(16, 70), _ => {
    checks = List.filled_by(4, _ => Walker { kind: :check(@condition()) })
    gate = if @rng.chance(0.3) { checks } else { [Walker { kind: :fallback }] }
    Walker { kind: :sequence, children: gate + [@retried(3)] }
  })

  for _ in 0..3 { children.push(@retried(4)) }
  gates = @gates(children.size - 1, first_strict: children.size - 5)
  priority = Walker {
    kind: :retry(3, @pause()),
    children: [Walker { kind: :priority(gates), children }],
  }

  if @rng.chance(0.5) { return priority }
  Walker { kind: :parallel, children: [priority, @retried(2)] }
}

// Returns a priority whose branches soon fail, so that several rest at once.
pub fn Grower.resting_priority(edit self) -> Walker {
  @timing = 0.5
  bodies = List.filled_by(@rng.between(2, 10), _ => {
    Walker { kind: :timeout(1 + @rng.below(3)), children: [@grow(3)] }
  })

  gates =
    List.filled_by(bodies.size, _ => Gate { condition: @condition(), rest: 1 + @rng.below(20) })
  Walker { kind: :priority(gates), children: bodies + [@grow(4)] }
}

// Returns a retry whose every attempt fails, after using whatever bytes it has been given.
pub fn Grower.hopeless(edit self, attempts: Int) -> Walker {
  attempt = Walker { kind: :race, children: [@retried(4), Walker { kind: :fallback }] }
  doomed = Walker { kind: :sequence, children: [attempt, Walker { kind: :fallback }] }
  Walker { kind: :retry(attempts, 1), children: [doomed] }
}

fn Grower.retried(edit self, size: Int) -> Walker {
  Walker { kind: :retry(@attempts(), @pause()), children: [@grow(size)] }
}

// Returns a parallel that begins with 6 to 11 actions or more.
pub fn Grower.many_children(edit self) -> Walker {
  children = List.filled_by(@rng.between(6, 11), _ => {
    Walker { kind: :fallback, children: [@action(), @grow(2)] }
  })

  Walker { kind: :parallel, children }
}

// Returns a parallel whose last child comes after `length` other actions.
pub fn Grower.long_child(edit self, length: Size) -> Walker {
  long = Walker { kind: :sequence, children: List.filled_by(length, _ => @action()) }
  last = Walker { kind: :sequence, children: List.filled_by(4, _ => @action()) }
  Walker { kind: :parallel, children: [long, last] }
}

// Returns a race whose slots take two bytes, and whose first child's points are all past 255.
pub fn Grower.wide_slots(edit self) -> Walker {
  first = Walker { kind: :parallel, children: @grow_several(8) }
  long = Walker { kind: :sequence, children: List.filled_by(260, _ => @action()) }
  Walker { kind: :race, children: [first, Walker { kind: :retry(1000, 1), children: [long] }] }
}

// None before `first_strict` is strict, so a robot can get past those that fail.
fn Grower.gates(edit self, count: Size, first_strict: Size = 0) -> List<Gate> {
  List.filled_by(count, index => Gate {
    condition: @condition(),
    is_strict: index >= first_strict and @rng.chance(@strictness),
    rest: if @rng.chance(2.0 * @timing) { @length() } else { none },
  })
}

fn Grower.condition(edit self) -> Int { @rng.below(@condition_count) }

// Most are few enough to run out. The rest need counters of one, two, three and eight bytes.
fn Grower.attempts(edit self) -> Int {
  if @rng.chance(0.8) { return 1 + @rng.below(4) }
  [9, 256, 257, 65_537, Int.max_value()][@rng.below(5)]
}

// Most are short enough to run out. The rest need one, two, three and eight bytes.
fn Grower.length(edit self) -> Int {
  if @rng.chance(0.8) { return 1 + @rng.below(6) }
  [20, 255, 256, 257, 65_537, Int.max_value()][@rng.below(6)]
}

fn Grower.pause(edit self) -> Int {
  if @rng.chance(2.0 * @timing) { @length() } else { 1 }
}

fn Grower.leaf(edit self) -> Walker {
  if @rng.chance(@timing / 2.0) { return Walker { kind: :wait(@length()) } }
  if @rng.chance(0.25) { Walker { kind: :check(@condition()) } } else { @action() }
}

fn Grower.action(edit self) -> Walker {
  @places += 1
  Walker { kind: :action(Use { place: @places, action: @places % @action_count }) }
}

fn Grower.grow_several(edit self, size: Int) -> List<Walker> {
  var children = List<Walker>(), left = size
  while left > 0 {
    share = min(left, 1 + @rng.below(size / 2 + 1))
    children.push(@grow(share))
    left -= share
  }

  children
}

pub fn build(walker: Walker) -> bt.Node<Int, Int> {
  children = walker.children.map(build)
  match walker.kind {
    :action(use) => bt.action(use.action)
    :check(condition) => bt.check(condition)
    :wait(length) => bt.wait(length)
    :timeout(length) => bt.timeout(length, children[0])
    :invert => bt.invert(children[0])
    :sequence => bt.sequence(children)
    :fallback => bt.fallback(children)
    :parallel => bt.parallel(children)
    :race => bt.race(children)
    :retry(attempts, pause) => bt.retry(attempts, children[0], pause)
    :as_long_as(condition) => bt.as_long_as(condition, children[0])
    :priority(gates) => {
      branches = List.filled_by(gates.size, i => build_branch(gates[i], children[i]))
      bt.priority(branches, children[gates.size])
    }
  }
}

fn build_branch(gate: Gate, body: bt.Node<Int, Int>) -> bt.Branch<Int, Int> {
  if gate.is_strict {
    bt.strict(gate.condition, body)
  } else {
    bt.when(gate.condition, body, gate.rest)
  }
}
