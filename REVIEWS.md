# Reviews

## 2027-01-07: independent review

**No bug was found.** Each case below did what README.md or NOTES.md then said.

### For the owner to decide
Each was run, and could hurt a user. The spec doesn't settle them, so the code is unchanged. The
worst is first.

*The owner has since answered them all, and NOTES.md has the rules. For 1, a blocked branch takes
over once it's clear. For 2 and 3, there are strict branches. The rest stay as they are.*

1. **Should a branch that was blocked take over once it's clear?** Take
   `priority([when(battery_low, sequence([check(charger_free), charge]))], work)`. The battery goes
   low while the charger is busy, and then the charger comes free. The robot works on, and doesn't
   charge until `work` ends. The spec's "becomes possible" could well mean that it should. A branch
   that fails at once cancels nothing, so it could be tried on every tick, at the cost of asking its
   checks each time. Today the caller has to put both facts in one condition.
2. **Should a robot go back to work when its emergency branch fails?** In
   `priority([when(emergency, halt)], drive)`, if `halt` fails, the robot starts `drive`, and isn't
   interrupted for the rest of that emergency. The alternative is a kind of branch whose failure
   fails the whole priority. Today the caller has to put `drive` in an `as_long_as`.
3. **May a world read live sensors?** In
   `priority([when(emergency, as_long_as(emergency, halt))], drive)`, the benchmark's pattern, one
   false reading of `emergency` between true ones has the same effect. The tick that gets it asks
   again, hears true, and takes it that the branch failed during the emergency. NOTES.md asks for
   one answer in each tick, and nothing checks that. The fleet could remember each answer for the
   tick, if conditions had to be comparable.
4. **Should an action's success count in the tick that it's interrupted?** In
   `fallback([as_long_as(holding, drop), recover])`, a `drop` that succeeds also makes `holding`
   false, so the robot starts `recover`. In a `priority`, a finished action is done again when its
   branch is next reached. The alternative is to use the result first, and then interrupt.
5. **Should each run of an action have its own number?** With `drive` in two branches, an interrupt
   gives a cancel and a start of equal `Job`s. A late result of the first then looks like the
   second's, unless the caller numbers its runs. A number would cost bytes for each lane.
6. **Should the compiler stop a fleet from being copied or dropped?** Resetting a fleet and its copy
   cancels the same job twice, and dropping one cancels nothing. Making it a `unique type` that
   `must finish` would refuse both, and would also rule out snapshots.
7. **Is it enough to take `has_news` at its word?** A wrong `false` leaves a robot moving under a
   false `as_long_as` until the next `true`. An ordinary `tick` now and then would limit the delay.

### What the claims permit
- They let every job be polled twice, and the wrong robot be rechecked, since nothing tied the
  transcript to the world. proofs/transcript.stet now rules that out.
- They let a robot act on another's result, which README.md called proved. It now calls that tested.
- They still allow a fleet that never moves, and a question that goes round the transcript. For the
  second, `claim never uses` can't name a trait's member, and blames a concrete world's calls on
  whoever chose that world. A count of calls would need a claim on each loop of a tick.

### What was tried
- From another project: the README's example and its release, a world that uses ports, and
  conditions and actions that are optional, empty, NaN or 4 KB each.
- Each kind of node 50,000 deep, lists of 50,000 children, and fleets of no robots and of two
  million. Nothing took over half a second. A `parallel` 100,000 deep compiles, and one 200,000 deep
  runs out of stack.
- Four minutes of fresh inputs for the existing tests, and two million runs of tests/harms.tests.
- Eleven planted slips in what's only tested, such as a lost interrupt, an unset counter, a wrong
  `status` and a question that goes round the transcript. The tests caught each.

## 2027-01-07: second review, after strict branches, timers and holds

**No bug was found.** Each case below did what README.md or NOTES.md says.

### For the owner to decide
Each was run, and could hurt a user. The worst is first. The first three all come from NOTES.md's
open question, **should a hold stop a robot's timers?**

*The owner has since answered them all, and NOTES.md has the rules. For 1 to 3, a hold stops the
timers. For 7, it keeps the result. The rest stay as they are.*

1. **A hold can cut a warning short.** Take `sequence([race([wait(30), siren]), drive])`. Hold the
   robot after the siren's first tick, for 29 ticks or more. On release it starts `drive` at once,
   with no siren, though the hold may have been for someone in the aisle.
2. **A hold can fail an action that was going well.** The ticket for holds says that each action
   starts again, that finished steps aren't repeated, and that a retry keeps its attempts. But after
   a hold of 49 ticks or more, during the timed action:
   - `priority([when(battery_low, timeout(50, charge))], work)` starts `work`, and is still at it
     100,000 ticks later, with the battery low throughout.
   - `sequence([drive, timeout(50, grip), drop])` fails, and then does `drive` again.
   - `retry(2, timeout(50, grip))` has lost an attempt.
3. **A hold can turn a failure into a success.** `timeout(10, wait(20))` fails, but succeeds if it's
   held for 30 ticks, since the order in which its timers ran out is forgotten.
4. **Should a release repeat the check that let an action begin?** In
   `sequence([check(aisle_clear), drive])`, a robot that's held while driving starts `drive` again
   on release, though the aisle is no longer clear. So does one in `when(aisle_clear, drive)`. Today
   the caller has to use `as_long_as`.
5. **Should a release let a failed branch interrupt again?** In
   `priority([when(emergency, halt)], drive)`, `halt` fails and the robot is held. That emergency
   ends, and another begins. On release the robot drives through the new one, without trying `halt`.
   A strict branch avoids this.
6. **Should a hold leave an emergency stop running?** In
   `priority([strict(emergency, halt)], drive)`, a hold during the emergency cancels `halt`. That
   matters if `halt` is what applies the brakes.
7. **Should a hold keep the result of an action that has ended?** As the ticket asks, it's lost. So
   a `drop` that had succeeded is done twice, and an action that had failed gets an extra attempt.

### What the claims permit
Three slips were planted in a copy, and the changed functions' claims were still proved. README.md
now calls each of these only tested.
- A released robot ignores the ticks that its timers missed. `stet test` catches this.
- A `hold` or a `reset` cancels a job without polling it. `stet test` catches this too.
- Undoing a failed try also undoes a takeover in the branch beside it. **Only the thorough tests
  catch this.** A plain case would: in
  `parallel([priority([when(low, charge)], work), priority([when(low, check(free))], beep)])`, the
  tick in which `low` alone becomes true has to cancel `work` and start `charge`, as it does today.

### What was tried
All of it was from other projects that added the package.
- 282,000 random trees in a built program, beside a new model that keeps whole deadlines and numbers
  each run. They mixed both kinds of tick with holds, releases, resets and new robots, and had many
  ties, and timers and holds of around 256 and 65,536 ticks. All 36 million commands agreed, and so
  did every status. Each action kept its lane.
- Holds of about 2^24 ticks, and timers of the largest Int. Lengths below 1 and robot numbers that
  are out of range panic at the caller's line.
- README.md's examples and their release, with a `has_news` that edits its world and prints.
- Timeouts, pauses, rests and strict branches 50,000 deep, and 50,000 timeouts side by side. Adding,
  holding and releasing two million robots took under a second, with 20 ticks. A tick's time grows
  with the square of one robot's blocked branches, but is under 0.2 s even with 50,000 of them.

## 2027-01-07: third review, of what the second left out

**No bug was found.** Each case below did what README.md or NOTES.md says.

### For the owner to decide
Each was run, and could hurt a user. None involves a hold. The worst is first.

*The owner has since answered them all, and each stays as it is. README.md warns of 1, 2 and 5.*

1. **Should an interrupt's success count as the interrupted step's?** In
   `sequence([priority([when(battery_low, charge)], drive), grip])`, a robot that breaks off to
   charge then starts `grip`, though it never finished `drive`. With `strict(emergency, halt)` as
   the branch, a `halt` that succeeds starts `grip` during the emergency. README.md says to put a
   strict branch in the outermost node, but only NOTES.md says that a branch's success is its
   priority's.
2. **Should a `retry` stop a branch from being blocked?** Take
   `priority([when(battery_low, retry(3, sequence([check(charger_free), charge])))], work)`, with
   the charger busy when the battery goes low. The robot cancels `work`, uses up its attempts on the
   check, and starts `work` again two ticks later. The charger then comes free, and 100,000 ticks
   later the robot hasn't once started `charge`. That's the first review's case 1 again, since a
   pausing branch counts as having run. Today the caller has to put the check outside the `retry`,
   or give the branch a `rest`.
3. **Should a branch with nothing to do displace the later ones?** Take
   `priority([when(has_order, fallback([check(has_item), fetch])), when(battery_low, charge)], work)`.
   Once all three conditions hold, the robot cancels `charge`. For the 1,000 ticks that were run, it
   started nothing, and its status was `:succeeded`.
4. **Should a branch that keeps failing be able to defeat a timeout?** Take
   `priority([when(battery_low, charge, rest: 20)], fallback([timeout(50, grip), call_help]))`, with
   a broken charger and a jammed gripper. `grip` is canceled and started again every 21 ticks, so
   its timeout never runs out, and the robot never calls for help.
5. **Should README.md warn about mixing the two kinds of tick?** Take a `has_news` that compares the
   conditions with those at its last call, and `as_long_as(aisle_clear, drive)`. The aisle is
   blocked at a tick with news, clear at a plain `tick`, which starts `drive`, and then blocked
   again. `has_news` sees no difference, and the robot drove on through 1,000 ticks with news. The
   caller is at fault, since the condition did change. But the first review's case 7 suggests just
   such a plain `tick` as a safeguard.
6. **Should a rest or a pause outlast the end of the tree?** In
   `priority([when(battery_low, charge, rest: 600)], sequence([check(has_order), work]))`, a robot
   with no order starts a failing `charge` every second tick, and not every 600. And when
   `retry(3, grip, pause: 20)` is the whole tree, a fourth `grip` starts one tick after the third
   fails.

### What was tried
All of it was in built callers that aren't committed. Each of the first two searches caught a slip
that was planted in a copy.
- **Every history of a small tree,** where earlier reviews drew them at random. That was 41,160
  trees of up to four nodes, for seven ticks, with every value of two conditions, every result of a
  job, both kinds of tick, and any holds, releases and resets between them. All 310 million calls
  agreed with tests/plain.tests. This used a copy of the package with one more function, which shows
  a robot's state so that equal ones are searched once.
- **Trees that mean the same but are laid out differently,** with no model. Each of 600,000 random
  trees ran beside a twin that was padded with nodes that decide nothing: blocked branches, forks of
  one child, guards that always hold, timers beside it, and about 256 or 65,536 actions that are
  never reached. All 97 million commands agreed, apart from their lanes, and so did every status.
- **Other builds.** A thousand of those pairs gave the same commands with `--dev` and `--min`, and
  as JavaScript and Wasm libraries.
- **Other hosts.** From JavaScript, Wasm and Python, a `World` that panics in the middle of a tick
  closes the fleet's handle. So no half-ticked fleet can be used, but nor can it be reset to cancel
  its jobs. Their stacks don't reach README.md's 50,000 levels: nested parallels stop with an error
  at 1,000 in Wasm, 2,000 in JavaScript and 20,000 in Python, and work at half of that.
- **Other callers.** A program compiled into a `const`, four fleets in tasks whose worlds sleep as
  they answer, a deadline that passes during a tick, and all 256 values of a `u8` as actions.
- **Times, changing one argument.** README.md's six shifts met its times and, within 0.1 MB, its
  memory. A tick's time grows about in line with the robots, up to a million, and with the branches,
  rests and blocked branches, up to 100. Where README.md says only "slower", the step is large: a
  quiet `tick` takes 11 times as long with nine timed actions at once as with eight, and 8 times as
  long with 16 watched conditions as with 15. Both are still under 2 ms for 10,000 robots.
