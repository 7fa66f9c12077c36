// A behavior tree runtime that shares one flat program among thousands of robots.
//
// Build a tree with the functions below, `compile` it to a Program, and `tick` a Fleet that runs
// it. Throughout, C is your type of condition, and A is your type of action.

pub module

import ./clock { FleetTime, RobotClock, RobotTime }
import ./field { Field, Flag, Width, bits_overlap, bytes_in, capacity, same_value, width_for }
import ./timer as timers { Timer }

part program, compile, checklist, fleet, hold, routine, alarm, tick, transcript

// These define the terms that claims use, and the lemmas that their proofs do. None is compiled.
part terms/layout, terms/outline, terms/state, terms/scratch, terms/questions, terms/books
part proofs/compile, proofs/state, proofs/tick, proofs/books, proofs/transcript

// A behavior tree, or a branch of one.
pub type Node<C: Plain, A: Plain> { shape: Shape<C, A> }

type Shape<C: Plain, A: Plain> =
  | action(A)
  | check(C)
  | invert(Node<C, A>)
  | sequence(List<Node<C, A>>)
  | fallback(List<Node<C, A>>)
  | retry(Attempts, Ticks, Node<C, A>)
  | timeout(Ticks, Node<C, A>)
  | as_long_as(C, Node<C, A>)
  | priority(List<Branch<C, A>>, Node<C, A>)
  | parallel(List<Node<C, A>>)
  | race(List<Node<C, A>>)

// A branch of a `priority`. Make one with `when` or `strict`.
pub type Branch<C: Plain, A: Plain> {
  condition: C,
  body: Node<C, A>,
  is_strict: Bool,
  rest: Ticks? = none,
}

pub type Attempts = Int where it >= 1

// The length of a timer. One that begins in tick t runs out in tick t + its length, not counting
// the ticks in which its robot is held.
pub type Ticks = timers.Ticks

// Starts an action, and runs until the world says that it has succeeded or failed.
pub fn action<C: Plain, A: Plain>(what: A) -> Node<C, A> { Node { shape: :action(what) } }

// Succeeds if the condition holds, and otherwise fails. It's asked only when the robot reaches it,
// so it never interrupts anything.
pub fn check<C: Plain, A: Plain>(condition: C) -> Node<C, A> { Node { shape: :check(condition) } }

// Does nothing for `length` ticks, and then succeeds.
pub fn wait<C: Plain, A: Plain>(length: Ticks) -> Node<C, A> {
  // An empty race never ends, so the timeout always runs out and fails, which `invert` turns into
  // success. That takes just one point and one timer, so a wait needs no instructions of its own.
  forever: Node<C, A> = race([])
  invert(timeout(length, forever))
}

// Succeeds when its child fails, and fails when it succeeds.
pub fn invert<C: Plain, A: Plain>(take child: Node<C, A>) -> Node<C, A> {
  Node { shape: :invert(child) }
}

// Runs its children in order, and fails as soon as one fails. With no children, it succeeds.
pub fn sequence<C: Plain, A: Plain>(take children: List<Node<C, A>>) -> Node<C, A> {
  Node { shape: :sequence(children) }
}

// Tries its children in order, and succeeds as soon as one succeeds. With no children, it fails.
pub fn fallback<C: Plain, A: Plain>(take children: List<Node<C, A>>) -> Node<C, A> {
  Node { shape: :fallback(children) }
}

// Runs its child until it succeeds, and fails once it has failed `attempts` times. Each new attempt
// begins `pause` ticks after the failure, so that the world has had a chance to change. It's
// running while it pauses, so a check that should block a `when` branch has to come before it.
pub fn retry<C: Plain, A: Plain>(
  attempts: Attempts,
  take child: Node<C, A>,
  pause: Ticks = 1,
) -> Node<C, A> {
  Node { shape: :retry(attempts, pause, child) }
}

// Ends as its child does, if that takes at most `length` ticks. In the tick in which it runs out,
// the child has its turn first. If that doesn't end it, its actions are canceled and this node
// fails.
pub fn timeout<C: Plain, A: Plain>(length: Ticks, take child: Node<C, A>) -> Node<C, A> {
  Node { shape: :timeout(length, child) }
}

// Runs its child while the condition holds. The condition is rechecked on every tick, and once it
// doesn't hold, the child's actions are canceled and this node fails.
pub fn as_long_as<C: Plain, A: Plain>(condition: C, take child: Node<C, A>) -> Node<C, A> {
  Node { shape: :as_long_as(condition, child) }
}

// A fallback whose branches can interrupt. It tries each branch whose condition holds, in order,
// and then `otherwise`. While one runs, the conditions of those before it are rechecked on every
// tick, and a branch whose condition holds can take over, as `when` and `strict` describe.
//
// It succeeds when any branch does, so whatever follows it runs even if `otherwise` was interrupted
// and never finished. To avoid that, make it the outermost node.
pub fn priority<C: Plain, A: Plain>(
  take branches: List<Branch<C, A>>,
  take otherwise: Node<C, A>,
) -> Node<C, A> {
  Node { shape: :priority(branches, otherwise) }
}

// A branch that takes over in the first tick in which its condition holds and its body wouldn't
// fail at once. If the body has been running and then fails, the later branches are tried, and this
// one doesn't interrupt again until its condition has gone false and then true. With a `rest`, it
// may also do so from that many ticks after the failure.
//
// Once the body has begun, it runs on even if the condition stops holding. To stop it then, put an
// `as_long_as` in the body.
pub fn when<C: Plain, A: Plain>(
  condition: C,
  take body: Node<C, A>,
  rest: Ticks? = none,
) -> Branch<C, A> {
  Branch { condition, body, is_strict: false, rest }
}

// A branch that lets no later one run while its condition holds, such as an emergency stop. It
// takes over even if its body fails at once, and whenever its body fails, the whole priority does.
// As with `when`, the body runs on if the condition stops holding.
pub fn strict<C: Plain, A: Plain>(condition: C, take body: Node<C, A>) -> Branch<C, A> {
  Branch { condition, body, is_strict: true }
}

// Runs its children at the same time, and succeeds when all have succeeded. As soon as one fails,
// it cancels the rest and fails. With no children, it succeeds.
pub fn parallel<C: Plain, A: Plain>(take children: List<Node<C, A>>) -> Node<C, A> {
  Node { shape: :parallel(children) }
}

// Runs its children at the same time. The first to end decides the result, and the rest are
// canceled. A tie goes to the one that's listed first. With no children, it runs until interrupted.
pub fn race<C: Plain, A: Plain>(take children: List<Node<C, A>>) -> Node<C, A> {
  Node { shape: :race(children) }
}
