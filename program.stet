part of behaviortree

// The flat form of a tree. A robot runs instructions until it parks at a *point*, which is a place
// where it can wait between ticks. The point's number is all that it has to remember of the
// sequences and fallbacks around it, since those have become jumps.
//
// The number is kept in a *slot*. The root has one, and so does each child of a running parallel or
// race, whose own slot then holds a point that leads to theirs.

// A compiled tree. It holds nothing about any one robot.
pub type Program<C: Plain, A: Plain> {
  code: List<Instruction<C>>,
  points: List<Point<A>>,
  watches: List<Watch<C>>,
  checklists: Checklists<C, A>,
  start: Address,  // Every tick that has work to do begins here.
  root: Slot,      // The slot that holds the robot's point.
  has_timers: Bool,
  pub readonly bytes_per_robot: Size,
  pub readonly lanes_per_robot: Size,  // Every Job's lane is less than this.
  outline: ProofOnly<Outline>,
}
  // Nothing that can be active together shares a slot or a lane, and every jump goes down.
  claim @outline.describes(@code, @points, @watches)
  claim @outline.begins_with(@root, @bytes_per_robot, @lanes_per_robot)
  claim @outline.is_at(@start, 0, :resuming)
  claim @checklists.agrees_with(@points, @watches)

type Address = u32  // An index into Program.code.
type PointId = u32  // An index into Program.points.
type WatchId = u32  // An index into Program.watches.

// Every program has these. Zeroed state is thus a robot that hasn't begun.
const halt: Address = 0
const not_begun: PointId = 0

type Instruction<C: Plain> =
  // Ends the robot's tick.
  | halt
  // Jumps by whether a condition holds.
  | test(C, Exits)
  // Jumps by whether a watch's condition holds, and expects that answer from now on.
  | latch(WatchId, Exits)
  // A `when` branch has failed. If it was on trial, that's undone. Otherwise this sets what
  // its watch expects, and jumps.
  | give_up(WatchId, Address)
  // Sets a counter or a slot to 0, and jumps.
  | clear(Field, Address)
  // Adds 1 to a counter and succeeds, or fails if the counter is at its limit.
  | count(Field, u64, Exits)
  // Stores a point's number in a slot, and jumps.
  | park(Field, u32, Address)
  // Goes on from the point that's in a slot, or jumps to the address if it hasn't begun.
  | resume(Slot, Address)
  // Jumps by whether a slot holds this number.
  | is_at(Field, u32, Exits)
  // Begins a timer, and jumps.
  | begin_timer(Timer, Address)
  // Jumps by whether a timer runs out in this tick.
  | has_run_out(Timer, Exits)

// Holds a point as its distance from `base`, or 0 if its branch hasn't begun.
data Slot { field: Field, base: PointId }

// Returns a slot, at a robot's first byte, for the `count` points that come after `base`.
fn Slot.new(count: Size, base: PointId) -> Slot {
  Slot { field: Field { at: 0, width: width_for(u64(count)) }, base }
}

// Returns `count` slots like this one, side by side from the byte `at`.
fn Slot.row_from(self, at: Size, count: Size) -> List<Slot> {
  claim result.size == count and is_row(result, at, @field.width)
  claim every slot in result { slot.base == @base }

  List.filled_by(count, index => Slot {
    ..self,
    field: Field { ..@field, at: u32(at + index * @field.width) },
  })
}

fn Slot.number_for(self, point: PointId) -> u32 { point - @base }

inline fn Slot.point(self, state: [u8]) -> PointId { @base + u32(@field.load(state)) }

// Where to jump after something succeeds or fails.
data Exits { on_success: Address, on_failure: Address }

type Point<A: Plain> {
  wait: Wait<A>,
  // Where a robot goes on from here, unless it's interrupted or its action finishes.
  next: Address,
  watch: WatchId? = none,   // The innermost of the conditions that may interrupt it here.
  next_slot: Slot? = none,  // Following these from the root visits every slot that's in use.
}

// What a robot is waiting for at a point. The `wait` node has no case of its own: it parks at the
// point of an empty race, under a timeout.
type Wait<A: Plain> =
  | action(Task<A>, Exits)
  | other_slots    // This is a parallel or a race, or a child that's done before its siblings.
  | next_tick      // This is a retry's pause of one tick, or a tree that hasn't begun.
  | long_pause     // This is a retry's pause of more than one tick.
  | ended(Status)  // The whole tree has ended, and begins again on the next tick.

data Task<A: Plain> { action: A, lane: u32 }

fn Task.job(self, robot: Size) -> Job<A> { Job { robot, lane: @lane, action: @action } }

// A condition that's allowed to interrupt. Each links to the next one out, so the points in a
// branch share one chain.
type Watch<C: Plain> {
  condition: C,
  expected: Flag,  // The answer on which there's nothing to do.
  trigger: Trigger,
  target: Address,
  outer: WatchId?,
  rest: Timer? = none,  // It's running just while the watch expects true.
}

// Returns the ticks until the watch's rest runs out, if it's resting.
inline fn Watch.rest_left(self, state: [u8], robot_time: RobotTime) -> u64? {
  timer = try @rest
  if @expected.load(state) { timer.ticks_left(state, robot_time) } else { none }
}

// The kind of node that a watch is for, which decides what it expects and when it fires.
type Trigger =
  // It always expects true, and fires on false.
  | as_long_as
  // It expects false, and fires on every tick that it gets true. The branch is then on *trial*: if
  // it fails without waiting, the robot's bytes are put back and it goes on where it was. Once the
  // branch has run and failed, it expects true instead, until it gets false or its rest runs out.
  | when
  // It expects false, and fires on true. There's no trial.
  | strict
