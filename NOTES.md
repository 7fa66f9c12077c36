# Notes

## Open questions about the spec
None.

## Rules that must always hold
These are for both kinds of branch, and for `tick` and `tick_with_news`.

1. Every started action ends exactly once, by finishing or by being canceled.
2. When a higher-priority branch becomes possible, the actions that it displaces are canceled before
   its own begin.
3. Sharing state bytes never changes a decision compared with walking the plain tree.
4. While a robot is mid-action, only the conditions that are allowed to interrupt are rechecked.
   Those that the try of a blocked branch reaches count among them.
5. One robot's progress never affects another's.
6. A tick always ends, whatever the tree is.
7. A robot never stays in a later branch while an earlier one's condition holds and its body could
   begin, unless that branch ran and failed and its condition has held ever since.
8. In a tick in which a strict branch's condition holds, no action of a later branch of its priority
   starts or runs on.

## Other rules
- A strict branch is entered whenever its condition holds, and its priority reaches it or is running
  a later branch. It displaces that branch even if its own body fails at once.
- If a strict branch's body fails, the whole priority fails in that tick, whatever its condition is
  by then. Otherwise it's like any branch.
- A try that fails gives no commands, and leaves the running branch's progress as it was.
- A branch has *run* only if it was running at the end of a tick. One that fails on the way into its
  priority is blocked.
- `tick_with_news` doesn't try a blocked branch for a robot that it skips, since the try would fail
  as the last one did.
- When several interrupts fire in one tick, the outermost wins, and within a priority the earliest.
- A displaced branch loses its progress. If it's reached again, it starts from its beginning, with
  all of its retries.
- When a `when` branch fails, the later ones are tried afresh, by whether their conditions hold
  then. When a branch of either kind succeeds, the whole priority does.
- An action that finishes in the tick that it's interrupted gets no cancel. The interrupt still
  decides where the tree goes, and the action's result isn't used.
- A robot runs several actions at once only in a parallel or a race.
- `tick` always rechecks the conditions that may interrupt. `tick_with_news` takes the caller's word
  that nothing has changed, so a wrong `false` delays an interrupt until the next `true`.
- A retry that's waiting for its next attempt is running, so it can displace a lower branch, and can
  be interrupted.
- An action that would be started and canceled in the same tick gets neither command.
- After a `reset`, `status` says `:running`, however the robot's tree ended in the last tick.
- Commands are in order of robot. A robot's cancels, and then its starts, are in the tree's order.
- The children of a parallel or a race take their turns in order, so a tie goes to the first listed.
- An empty sequence or parallel succeeds, an empty fallback fails, and an empty race never ends.
- The world is asked about one robot at a time, in order. A robot's action is polled, and then the
  conditions around it are rechecked from the inside out. The children of a parallel or a race come
  after the conditions around it. The conditions that the robot then reaches come last.
- A condition may be asked more than once in a tick, and should give the same answer each time. If
  it doesn't, each answer decides only for the node that asked.
- A cancel takes effect at once. The job is never polled again, so a result that arrives after it is
  the caller's to ignore, and a robot that needs time to stop has to hold its next start till then.
- The runs of an action aren't numbered, so a cancel and a later start can carry equal jobs.
- A fleet can be copied or dropped. A copy cancels the same jobs again, and dropping one cancels
  nothing.
