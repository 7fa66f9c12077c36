# Notes

## Rules that must always hold
These are for every tree, and for both `tick` and `tick_with_news`.

1. Every started action ends exactly once, by finishing or by being canceled.
2. When a higher-priority branch becomes possible, the actions that it displaces are canceled before
   its own begin.
3. Sharing state bytes never changes a decision compared with walking the plain tree.
4. While a robot is mid-action, only the conditions that are allowed to interrupt are rechecked.
   Those that the try of a blocked branch reaches count among them.
5. Nothing that happens to one robot, including a hold or a release, changes anything for another.
6. A tick always ends, whatever the tree is.
7. A tick never leaves a robot that isn't held in a later branch while an earlier one's condition
   holds and its body could begin, unless that branch ran and failed, its condition has held ever
   since, and its rest, if it has one, hasn't run out. A change that comes and goes during a hold
   doesn't count.
8. In a tick in which a strict branch's condition holds, no action of a later branch of its priority
   starts or runs on.
9. A timer of length n runs out in exactly the nth later tick in which its robot isn't held, by
   either kind of tick or any mix of them, however long the fleet has been running.
10. No action under a timeout starts in, or runs on after, the tick in which that timeout runs out.
11. A held robot runs nothing until it's released.
12. Leave out the ticks in which a robot is held, and it decides just as if it had never been held,
    given the same conditions and results. Only the hold's cancels, and the starts that make up for
    them, differ. That's so however long or many the holds.

## Other rules
These are the ones that neither SPEC.md nor README.md gives.

### Interrupts
- When several interrupts fire in one tick, the outermost wins, and within a priority the earliest.
  An interrupt that displaces a node also wins over that node's timer.
- A displaced branch loses its progress. If it's reached again, it starts from its beginning, with
  all of its retries.
- A node that's waiting or pausing is running, so it can displace a later branch, and can be
  interrupted.
- The try of a blocked branch gives no commands, and leaves the running branch's progress and timers
  as they were.
- A branch has *run* only if it was running at the end of a tick. One that fails on the way into its
  priority is blocked.
- When a `when` branch fails, the later ones are tried afresh, by whether their conditions hold
  then.

### Timers
- A timer gives no command, takes no lane, and asks the world nothing.
- No pause follows a retry's last attempt.
- A rest begins when its branch has run and fails, and a try that fails begins none. Each branch
  rests separately. A rest is over early if the condition goes false, or the priority reaches the
  branch afresh. From the tick in which it runs out, the branch takes over or is blocked, like any.

### Parallels and races
- A robot runs several actions at once only in a parallel or a race.
- Their children take their turns in order, so a tie goes to the first listed.
- An empty sequence or parallel succeeds, an empty fallback fails, and an empty race never ends.

### Commands
- A robot's cancels, and then its starts, are in the tree's order.
- An action that would be started and canceled in the same tick gets neither command. Nor does one
  that a hold canceled, if it's displaced in the tick after the release.
- A cancel takes effect at once. The job is never polled again, so a robot that needs time to stop
  has to hold its next start till then.
- A copy of a fleet cancels the same jobs again, and dropping a fleet cancels nothing.

### Questions to the world
- The world is asked about one robot at a time, in order. A robot's action is polled, and then the
  conditions around it are rechecked from the inside out. The children of a parallel or a race come
  after the conditions around it. The conditions that the robot then reaches come last.
- A condition may be asked more than once in a tick, and should give the same answer each time. If
  it doesn't, each answer decides only for the node that asked.
- `tick_with_news` asks nothing about a robot that's only waiting for actions and timers, and
  doesn't try its blocked branches, until it has news or one of its timers runs out. It then asks
  all that `tick` would. It ignores a held robot's news.

### Resets and holds
- A `reset` drops the robot's timers, and `status` then says `:running`, however its tree had ended.
- From a `hold` until the tick after the release, the robot is running no job, and `status` says
  `:running`. So a `reset` or another `hold` in that time polls nothing and gives no commands.
- A robot that hadn't begun its tree when it was held, or had ended it, begins it in that tick.
- Releasing a robot that isn't held does nothing.
- A call that's given a robot number that's out of range panics.
