// The trees that the benchmark runs.
import behaviortree as bt
import random

// `chance` is how often a condition is true when it's drawn afresh.
pub table Condition | chance: F64 {
  emergency         | 0.0
  battery_low       | 0.1
  has_order         | 0.7
  needs_count       | 0.3
  path_clear        | 0.9
  has_item          | 0.2
  rush_order        | 0.1
  cold_order        | 0.1
  bulk_order        | 0.1
  small_order       | 0.2
  return_order      | 0.2
  restock           | 0.2
  transfer          | 0.2
  needs_wash        | 0.2
  door_open         | 0.9
  lift_ready        | 0.9
  load_steady       | 0.9
  is_localized      | 0.9
  shelf_found       | 0.9
  label_read        | 0.9
}

pub type Action = halt | dock | charge | drive | detour | lift | grip | scan | drop | timer | idle
pub type Tree = bt.Node<Condition, Action>

fn step(action: Action, limit: bt.Ticks?) -> Tree {
  if limit is some(length) { bt.timeout(length, bt.action(action)) } else { bt.action(action) }
}

fn travel(limit: bt.Ticks?) -> Tree {
  bt.retry(5, bt.fallback([bt.as_long_as(:path_clear, step(:drive, limit)), step(:detour, limit)]))
}

fn with_watchdog(take work: Tree, limit: bt.Ticks?) -> Tree {
  bt.race([work, bt.invert(step(:timer, limit))])
}

fn halt(limit: bt.Ticks?) -> Tree { bt.as_long_as(:emergency, step(:halt, limit)) }

fn recharge(limit: bt.Ticks?) -> Tree {
  bt.sequence([travel(limit), bt.retry(3, step(:dock, limit)), step(:charge, limit)])
}

// A tree of 45 nodes. With a limit, each of its actions also has a timeout of that length.
pub fn small(limit: bt.Ticks? = none) -> Tree {
  pick: Tree = bt.sequence([
    bt.parallel([travel(limit), step(:lift, limit)]),
    bt.retry(3, bt.sequence([step(:scan, limit), with_watchdog(step(:grip, limit), limit)])),
  ])

  order: Tree =
    bt.sequence([bt.fallback([bt.check(:has_item), pick]), travel(limit), step(:drop, limit)])
  bt.priority(
    [
      bt.when(:emergency, halt(limit)),
      bt.when(:battery_low, recharge(limit)),
      bt.when(:has_order, bt.as_long_as(:has_order, order)),
      bt.when(:needs_count, bt.sequence([travel(limit), step(:scan, limit)])),
    ],
    otherwise: step(:idle, limit),
  )
}

const orders: List<Condition> = [
  :rush_order,
  :cold_order,
  :bulk_order,
  :small_order,
  :return_order,
  :restock,
  :transfer,
  :needs_wash,
  :needs_count,
  :has_order,
]

const guards: List<Condition> = [
  :path_clear,
  :door_open,
  :lift_ready,
  :load_steady,
  :is_localized,
  :shelf_found,
  :label_read,
]

// A tree of about 1,000 nodes, with a dozen branches.
pub fn large() -> Tree {
  var rng = random.new(1)
  urgent: List<bt.Branch<Condition, Action>> = [
    bt.when(:emergency, halt(none)),
    bt.when(:battery_low, recharge(none)),
  ]

  rest = orders.map(order => bt.when(order, bt.sequence(several(4, 110, 7, edit rng))))
  bt.priority(urgent + rest, otherwise: bt.action(:idle))
}

// Returns `count` branches, which have about `nodes` nodes between them.
fn several(count: Int, nodes: Int, depth: Int, edit rng: random.Rng) -> List<Tree> {
  // allow(may-not-terminate): Each level has a smaller `depth`, and the last is 1.
  List.filled_by(count, _ => branch(nodes / count, depth, edit rng))
}

// Returns a branch that has about `nodes` nodes, and at most `depth` levels.
fn branch(nodes: Int, depth: Int, edit rng: random.Rng) -> Tree {
  guard = guards[rng.below(guards.size)]
  if nodes < 3 or depth == 1 {
    return if rng.chance(0.2) { bt.check(guard) } else { bt.action(Action.all[rng.between(3, 9)]) }
  }

  count = rng.between(2, 3)
  match rng.below(10) {
    0..=2 => bt.sequence(several(count, nodes, depth - 1, edit rng))
    3 | 4 => bt.fallback(several(count, nodes, depth - 1, edit rng))
    5 => bt.retry(3, branch(nodes - 1, depth - 1, edit rng))
    6 | 7 => bt.as_long_as(guard, branch(nodes - 1, depth - 1, edit rng))
    8 => bt.parallel(several(count, nodes, depth - 1, edit rng))
    else => bt.race(several(count, nodes, depth - 1, edit rng))
  }
}
