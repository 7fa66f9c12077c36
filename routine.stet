part of behaviortree

// In most ticks a robot asks the same questions as in the last, and gets the same answers. That's
// its *routine*, which is planned whenever its state changes. Following one reads none of that
// state, and usually takes just one jump that the processor can't predict. Those jumps are most of
// the cost of a tick.
//
// A routine is only a shortcut. A robot whose questions don't fit one is left to `observe`, which
// asks the same ones in the same order.

data Routine {
  form: Form,
  point: PointId = not_begun,  // The point in the root slot.
  expected: Answers = 0,       // The answers that the robot last got there.

  // The points in its other slots that have questions, all of which last got their usual answers.
  // Each byte, from the lowest, is how far one is before `point`. A zero ends them.
  children: u64 = 0,
}

// Works out a robot's routine from its state, and calls `found` with each point that it's at.
inline fn Program.plan(self, state: [u8], found: fn(PointId)) -> Routine {
  point = @root.point(state)
  found(point)
  var form = @checklists.by_point[point].form, children: u64 = 0, count = 0
  if form == moving_on { return Routine { form } }  // It isn't at a fork.
  var link = @points[point].next_slot
  while link is some(slot) {
    child = slot.point(state)
    found(child)
    link = @points[child].next_slot
    list = @checklists.by_point[child]
    if list.form == no_poll { continue }  // There's nothing to ask.
    is_usual = @last_answers(list.watched, state) == list.watched.usual
    if list.form < irregular and is_usual and count < 8 and point - child <= 255 {
      children |= u64(point - child) << (8 * count)
      count += 1
    } else {
      form = if form == moving_on or list.form == moving_on { moving_on } else { irregular }
    }
  }

  expected = @last_answers(@checklists.by_point[point].watched, state)
  Routine { form, point, expected, children }
}

inline fn Program.last_answers(self, span: Span, state: [u8]) -> Answers {
  var answers: Answers = 0
  for id in reverse @checklists.watches[span.first..span.first + span.count] {
    answers = answers * 2 + u16(Int(@watches[id].last_answer.load(state)))
  }

  answers
}

// Follows the routines from robot `from` on. Returns the first robot that's surprised or has no
// routine, or none if it gets to the end. The last of `routines` is only there to be read ahead.
fn Checklists.follow<C: Plain, A: Plain, W: World<C, A>>(
  self,
  routines: [Routine],
  from: Size,
  edit world: W,
  edit surprises: [Surprise],
) -> Size? {
  // A form is read one robot early, so that a mispredicted jump doesn't wait for memory too.
  var next_form = routines[from].form
  for robot in from..routines.size - 1 {
    form = replace(edit next_form, routines[robot + 1].form)
    is_calm = @visit(routines[robot], form, (point, its_form, expected) => {
      @ask(point, its_form, expected, robot, edit world, edit surprises)
    })

    if not is_calm { return robot }
  }

  none
}

// Calls `ask` for each point of a routine. Returns whether every call returned true, or false if
// the form has nothing to follow.
inline fn Checklists.visit(
  self,
  routine: Routine,
  form: Form,
  ask: fn(PointId, Form, Answers) -> Bool,
) -> Bool {
  // Each arm gets a copy of `ask` in which the form is a constant. So its loop over conditions is
  // unrolled, and has no exit to mispredict.
  var is_calm = match form {
    0 => return ask(routine.point, 0, routine.expected)
    1 => return ask(routine.point, 1, routine.expected)
    2 => return ask(routine.point, 2, routine.expected)
    3 => return ask(routine.point, 3, routine.expected)
    4 => return ask(routine.point, 4, routine.expected)
    5 => return ask(routine.point, 5, routine.expected)
    6 => return ask(routine.point, 6, routine.expected)
    7 => return ask(routine.point, 7, routine.expected)
    8 => return ask(routine.point, 8, routine.expected)
    9 => return ask(routine.point, 9, routine.expected)
    10 => return ask(routine.point, 10, routine.expected)
    11 => return ask(routine.point, 11, routine.expected)
    12 => return ask(routine.point, 12, routine.expected)
    13 => return ask(routine.point, 13, routine.expected)
    14 => return ask(routine.point, 14, routine.expected)
    15 => return ask(routine.point, 15, routine.expected)
    16 => ask(routine.point, 16, routine.expected)
    17 => ask(routine.point, 17, routine.expected)
    18 => ask(routine.point, 18, routine.expected)
    19 => ask(routine.point, 19, routine.expected)
    20 => ask(routine.point, 20, routine.expected)
    21 => ask(routine.point, 21, routine.expected)
    22 => ask(routine.point, 22, routine.expected)
    23 => ask(routine.point, 23, routine.expected)
    24 => ask(routine.point, 24, routine.expected)
    25 => ask(routine.point, 25, routine.expected)
    26 => ask(routine.point, 26, routine.expected)
    27 => ask(routine.point, 27, routine.expected)
    28 => ask(routine.point, 28, routine.expected)
    29 => ask(routine.point, 29, routine.expected)
    30 => ask(routine.point, 30, routine.expected)
    31 => ask(routine.point, 31, routine.expected)
    else => return false
  }

  var children = routine.children
  while children != 0 {
    child = routine.point - u32(children & 255)
    is_calm &= ask(child, @by_point[child].form, @by_point[child].watched.usual)
    children >>= 8
  }

  is_calm
}
