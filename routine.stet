part of behaviortree

// In most ticks a robot asks the same questions as in the last, and gets the same answers. That's
// its *routine*, which is planned whenever its state changes. Following one reads none of that
// state, and usually takes just one jump that the processor can't predict. Those jumps are most of
// the cost of a tick.
//
// A routine is only a shortcut. A robot whose questions don't fit one is left to `observe`, which
// asks the same ones in the same order.

data Routine {
  form: Form,
  point: PointId = not_begun,  // The point in the root slot.
  expected: Answers = 0,       // The answers that its watches expect there.

  // The points in its other slots that have questions, all of which expect their usual answers.
  // Each byte, from the lowest, is how far one is before `point`. A zero ends them.
  children: u64 = 0,
}

// A robot that's new or has been reset has to begin its tree.
const first_routine = Routine { form: moving_on }

// A robot has this within a tick in which one of its timers runs out, until its turn comes.
const woken_routine = Routine { form: moving_on }

// A robot has this from a hold until the tick after its release.
const stopped_routine = Routine { form: stopped }

// This belongs to no robot. It comes after the last one's, for `follow` to read ahead.
const spare_routine = Routine { form: irregular }

// Whether a robot with this routine would do nothing in a tick in which it has no news. A stopped
// one may have been released.
inline fn Routine.waits_for_news(self) -> Bool { @form <= irregular }

// Works out a robot's routine from its state, and puts each of its actions in its lane.
inline fn Program.plan(
  self,
  state: [u8],
  edit lanes: [PointId?],
  edit lanes_used: Size,
) -> Routine {
  spec parked = @parked_at(state)
  proved require @is_valid(state) and is_blank_from(lanes, 0)
  claim @is_routine_for(result, state)
  claim @is_table(lanes, lanes_used, parked) and lanes_used >= old lanes_used

  proof has_route(self, state)
  proof lists_agree(self)
  point = @root.point(state)
  @put_in_lane(point, edit lanes, edit lanes_used)
  var form = @checklists.by_point[point].form, children: u64 = 0, count = 0
  if form == moving_on { return Routine { form } }  // It isn't at a fork.
  var link = @points[point].next_slot
  spec var done = 1
  while link is some(slot) {
    invariant 1 <= done <= parked.size and link == @points[parked[done - 1]].next_slot
    invariant @is_table(lanes, lanes_used, parked[..done]) and lanes_used >= old lanes_used

    // `children` has a byte for each of `count` points, and none of them is zero.
    invariant 0 <= count <= 8
      and children < capacity(count)
      and unpack(children, point).size == count
    invariant @is_plan_for(form, unpack(children, point), parked[..done], state)
    decreases parked.size - done

    child = slot.point(state)
    prove child == parked[done]
    spec done += 1
    prove parked[..done] == parked[..done - 1] + [Int(child)]
    @put_in_lane(child, edit lanes, edit lanes_used)
    link = @points[child].next_slot
    list = @checklists.by_point[child]
    if list.form == no_poll { continue }  // There's nothing to ask.
    is_usual = @expected_answers(list.watched, state) == list.watched.usual
    if list.form < irregular and is_usual and count < 8 and point - child <= 255 {
      proof packs_one_more(children, count, point, child)
      children = with_byte(children, count, point - child)
      count += 1
    } else {
      form = if form == moving_on or list.form == moving_on { moving_on } else { irregular }
    }
  }

  prove parked[..done] == parked
  expected = @expected_answers(@checklists.by_point[point].watched, state)
  Routine { form, point, expected, children }
}

inline fn with_byte(bytes: u64, count: Int, byte: u32) -> u64 {
  proved require 0 <= count < 8 and bytes < capacity(count) and byte <= 255
  claim result == bytes + byte * capacity(count)

  bytes | (u64(byte) << (8 * count))
}

inline fn Program.expected_answers(self, span: Span, state: [u8]) -> Answers {
  claim result == @flag_bits(@checklists.watches_in(span), state)

  var answers: Answers = 0
  for id in reverse @checklists.watches[span.first..span.first + span.count] {
    answers = answers * 2 + u16(Int(@watches[id].expected.load(state)))
  }

  answers
}

// Follows the routines from robot `from` on. Returns the first robot that's surprised or has no
// routine, or none if it gets to the end. The last of `routines` is only there to be read ahead.
fn Program.follow<C: Plain, A: Plain, W: World<C, A>>(
  self,
  routines: [Routine],
  from: Size,
  edit world: W,
  edit transcript: Transcript<C, A>,
  edit surprises: [Surprise],
) -> Size? {
  proved require @checklists.are_surprises_at(surprises, [])
  proved require every routine in routines[..max(routines.size - 1, 0)] { @can_follow(routine) }
  proved require from < routines.size
  proved require every robot in from..routines.size - 1 { transcript.about(robot).is_empty() }

  claim match result {
    none => @checklists.are_surprises_at(surprises, [])
    some(robot) => from <= robot < routines.size - 1
      and @checklists.are_surprises_at(surprises, routines[robot].points())
  }

  claim if result is some(robot) {
    @has_heard(transcript, old transcript, robot, surprises)
  } else {
    transcript.has_same_finishes(old transcript)
  }

  claim every robot in from..(result else routines.size - 1) { routines[robot].form < irregular }
  claim @has_followed(
    transcript,
    old transcript,
    routines,
    from,
    if result is some(last) { last + 1 } else { routines.size - 1 },
  )

  // A form is read one robot early, so that a mispredicted jump doesn't wait for memory too.
  var next_form = routines[from].form
  for robot in from..routines.size - 1 {
    invariant @has_followed(transcript, old transcript, routines, from, robot)
    invariant transcript.has_same_finishes(old transcript)

    form = replace(edit next_form, routines[robot + 1].form)
    if not @visit(routines[robot], form, robot, edit world, edit transcript, edit surprises) {
      return robot
    }
  }

  none
}

// Asks the questions at each point of a routine. Returns whether the answers were all as expected,
// or false if the form has nothing to follow.
inline fn Program.visit<C: Plain, A: Plain, W: World<C, A>>(
  self,
  routine: Routine,
  form: Form,
  robot: Size,
  edit world: W,
  edit transcript: Transcript<C, A>,
  edit surprises: [Surprise],
) -> Bool {
  spec points = routine.points()
  proved require form == routine.form
    and @can_follow(routine)
    and @checklists.are_surprises_at(surprises, [])
  proved require transcript.about(robot).is_empty()

  claim @checklists.are_surprises_at(surprises, if result { [] } else { points })
  claim if result { form < irregular }
  claim transcript.has_only(old transcript, robot, @notes_for(robot, points))
  claim @has_heard(transcript, old transcript, robot, surprises)

  first = as_constant(
    form,
    constant => @ask(
      routine.point,
      constant,
      routine.expected,
      robot,
      edit world,
      edit transcript,
      edit surprises,
    ),
  )
  proof if form < irregular {
    hears_one_more(
      self,
      robot,
      points,
      0,
      old transcript,
      old transcript,
      transcript,
      old surprises,
      surprises,
    )
  }

  var is_calm = match first {
    :at_action(calm) => return calm
    :at_fork(calm) => calm
    :no_checklist => return false
  }

  var children = routine.children
  spec var done = 1
  while children != 0 {
    invariant 1 <= done <= points.size and unpack(children, routine.point) == points[done..]
    invariant @checklists.are_surprises_at(surprises, if is_calm { [] } else { points[..done] })
    invariant transcript.has_only(old transcript, robot, @notes_for(robot, points[..done]))
    invariant @has_heard(transcript, old transcript, robot, surprises)
    decreases children

    child = routine.point - u32(children & 255)
    prove done < points.size and child == points[done]
    spec (heard, known) = (transcript, surprises)
    is_calm &= @ask(
      child,
      @checklists.by_point[child].form,
      @checklists.by_point[child].watched.usual,
      robot,
      edit world,
      edit transcript,
      edit surprises,
    )
    proof hears_one_more(
      self,
      robot,
      points,
      done,
      old transcript,
      heard,
      transcript,
      known,
      surprises,
    )
    children >>= 8
    spec done += 1
  }

  is_calm
}

// Whether the answers at a robot's first point were as expected. Each kind of point has its own
// case so that `visit` needn't test the form again, which made a small tree's ticks 3% slower.
type Asked = at_action(Bool) | at_fork(Bool) | no_checklist

// Calls `ask(form)`, if the form has a checklist. Each arm gets a copy of `ask` in which the form
// is a constant. So its loop over conditions is unrolled, and has no exit to mispredict.
inline fn as_constant(form: Form, ask: fn(Form) -> Bool) -> Asked {
  match form {
    0 => :at_action(ask(0))
    1 => :at_action(ask(1))
    2 => :at_action(ask(2))
    3 => :at_action(ask(3))
    4 => :at_action(ask(4))
    5 => :at_action(ask(5))
    6 => :at_action(ask(6))
    7 => :at_action(ask(7))
    8 => :at_action(ask(8))
    9 => :at_action(ask(9))
    10 => :at_action(ask(10))
    11 => :at_action(ask(11))
    12 => :at_action(ask(12))
    13 => :at_action(ask(13))
    14 => :at_action(ask(14))
    15 => :at_action(ask(15))
    16 => :at_fork(ask(16))
    17 => :at_fork(ask(17))
    18 => :at_fork(ask(18))
    19 => :at_fork(ask(19))
    20 => :at_fork(ask(20))
    21 => :at_fork(ask(21))
    22 => :at_fork(ask(22))
    23 => :at_fork(ask(23))
    24 => :at_fork(ask(24))
    25 => :at_fork(ask(25))
    26 => :at_fork(ask(26))
    27 => :at_fork(ask(27))
    28 => :at_fork(ask(28))
    29 => :at_fork(ask(29))
    30 => :at_fork(ask(30))
    31 => :at_fork(ask(31))
    else => :no_checklist
  }
}
