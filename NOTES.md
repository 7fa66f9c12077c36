# Notes

## Open questions about the spec
There are none.

## Rules that must always hold
These are for both kinds of branch, for trees with timers or without, and for `tick` and
`tick_with_news`.

1. Every started action ends exactly once, by finishing or by being canceled.
2. When a higher-priority branch becomes possible, the actions that it displaces are canceled before
   its own begin.
3. Sharing state bytes never changes a decision compared with walking the plain tree.
4. While a robot is mid-action, only the conditions that are allowed to interrupt are rechecked.
   Those that the try of a blocked branch reaches count among them.
5. One robot's progress never affects another's.
6. A tick always ends, whatever the tree is.
7. A tick never leaves a robot that isn't held in a later branch while an earlier one's condition
   holds and its body could begin, unless that branch ran and failed, its condition has held ever
   since, and its rest, if it has one, hasn't run out. A change that comes and goes during a hold
   doesn't count.
8. In a tick in which a strict branch's condition holds, no action of a later branch of its priority
   starts or runs on.
9. A timer of length n runs out in exactly the nth later tick in which its robot isn't held, by
   either kind of tick or any mix of them, however long the fleet has been running.
10. No action under a timeout starts in, or runs on after, the tick in which that timeout runs out.
11. A held robot runs nothing until it's released.
12. Holding or releasing one robot changes nothing for any other.
13. A fleet in which no robot is ever held gives the same commands as it did before there were
    holds, as fast.
14. Leave out the ticks in which a robot is held, and it decides just as if it had never been held,
    given the same conditions and results. Only the hold's cancels, and the starts that make up for
    them, differ. That's so however long or many the holds.

## Other rules
- A strict branch is entered whenever its condition holds, and its priority reaches it or is running
  a later branch. It displaces that branch even if its own body fails at once.
- If a strict branch's body fails, the whole priority fails in that tick, whatever its condition is
  by then. Otherwise it's like any branch.
- A try that fails gives no commands, and leaves the running branch's progress and timers as they
  were.
- A branch has *run* only if it was running at the end of a tick. One that fails on the way into its
  priority is blocked.
- `tick_with_news` doesn't try a blocked branch for a robot that it skips, since the try would fail
  as the last one did.
- When several interrupts fire in one tick, the outermost wins, and within a priority the earliest.
- A displaced branch loses its progress. If it's reached again, it starts from its beginning, with
  all of its retries.
- When a `when` branch fails, the later ones are tried afresh, by whether their conditions hold
  then. When a branch of either kind succeeds, the whole priority does.
- An action that finishes in the tick that it's interrupted gets no cancel. The interrupt still
  decides where the tree goes, and the action's result isn't used.
- A robot runs several actions at once only in a parallel or a race.
- `tick` always rechecks the conditions that may interrupt. `tick_with_news` takes the caller's word
  that nothing has changed, so a wrong `false` delays an interrupt until the next `true`.
- A node that's waiting or pausing is running, so it can displace a later branch, and can be
  interrupted.
- A timer is a wait, a timeout, a retry's pause or a branch's rest. It gives no command, takes no
  lane, and asks the world nothing.
- Every tick of the fleet, with news or without, counts as one for the timers of each robot that
  isn't held. That includes the tick after a `release`. A `reset`, a `hold` or a `release` isn't a
  tick. A `reset` drops that robot's timers.
- In the tick in which a timeout runs out, its child has its turn first. If that ends the child, its
  result stands. Otherwise the timeout fails.
- A pause begins when an attempt fails, and none follows the last attempt.
- A rest begins when its branch has run and fails, and a try that fails begins none. Each branch
  rests separately. A rest is over early if the condition goes false, or the priority reaches the
  branch afresh. From the tick in which it runs out, the branch takes over or is blocked, like any.
- An interrupt that displaces a node wins over its timer's running out in the same tick.
- A node that ends or is displaced loses its timers. If it's reached again, they have their whole
  length.
- `tick_with_news` asks nothing about a robot that's only waiting for actions and timers, until it
  has news or one of its timers runs out. It then asks all that `tick` would.
- An action that would be started and canceled in the same tick gets neither command.
- After a `reset`, `status` says `:running`, however the robot's tree ended in the last tick.
- A `hold` polls and cancels as a `reset` does, but keeps the robot's progress. An action that turns
  out to have ended gets no cancel, and isn't polled again. Its result is kept for the first tick
  after the `release`, through any more holds and releases before then. A `reset` drops it.
- A tick asks nothing about a held robot, except that `tick_with_news` asks whether it has news, and
  ignores the answer. So no branch takes over, even a strict one.
- In the first tick after a `release`, with news or without, the robot's interrupts are rechecked
  and nothing is polled. A kept result counts as if it had just been polled, so an interrupt wins
  over it. Each action that the robot is still at starts again, in the same lane, and one that's
  displaced gets neither command. A robot that hadn't begun its tree, or had ended it, begins it.
- An action that starts again has only what was left of its timeout, and doesn't start if that runs
  out in this tick.
- From a `hold` until that tick, the robot is running no job, and `status` says `:running`. So a
  `reset` or another `hold` in that time polls nothing and gives no commands.
- A `reset` leaves a held robot held. Releasing one that isn't held does nothing.
- `hold`, `release` and `is_held` panic on a robot number that's out of range, as `reset` does.
- Commands are in order of robot. A robot's cancels, and then its starts, are in the tree's order.
- The children of a parallel or a race take their turns in order, so a tie goes to the first listed.
- An empty sequence or parallel succeeds, an empty fallback fails, and an empty race never ends.
- The world is asked about one robot at a time, in order. A robot's action is polled, and then the
  conditions around it are rechecked from the inside out. The children of a parallel or a race come
  after the conditions around it. The conditions that the robot then reaches come last.
- A condition may be asked more than once in a tick, and should give the same answer each time. If
  it doesn't, each answer decides only for the node that asked.
- A cancel takes effect at once. The job is never polled again, so a result that arrives after it is
  the caller's to ignore, and a robot that needs time to stop has to hold its next start till then.
- The runs of an action aren't numbered, so a cancel and a later start can carry equal jobs.
- A fleet can be copied or dropped. A copy cancels the same jobs again, and dropping one cancels
  nothing.
