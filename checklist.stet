part of behaviortree

// The questions that a tick asks at each point, laid out so that there are no links to follow.

type Checklists<C: Plain, A: Plain> {
  by_point: List<Checklist<A>> = [],
  conditions: List<C> = [],
  watches: List<WatchId> = [],  // The watch that each of `conditions` is for.
}

// An action to poll, if the point has one, and then the conditions that may interrupt there.
type Checklist<A: Plain> { action: A?, lane: u32, watched: Span, form: Form }

// A chain of watches, from the outermost in. `first` is an index into Checklists.conditions.
data Span {
  first: u32 = 0,
  count: u8 = 0,
  usual: Answers = 0,  // Each `as_long_as` holds, and no higher branch's condition does.
}

const max_span = 15  // `as_constant` has two arms for each count.

// A bit for each condition of a span. Bit 0 is the outermost, which is asked last.
type Answers = u16

// A form below `no_poll` means a poll and that many conditions. One from there on means
// `form - no_poll` conditions alone. The last three have no checklist to follow.
type Form = u8

const no_poll: Form = max_span + 1
const irregular: Form = 2 * no_poll    // The questions don't fit.
const moving_on: Form = irregular + 1  // There's work to do, whatever the answers are.
const stopped: Form = moving_on + 1    // A hold has stopped the robot. No point has this form.

fn Checklists.new(points: [Point<A>], watches: [Watch<C>]) -> Checklists<C, A> {
  proved require every id in 0..watches.size {
    if watches[id].outer is some(outer) { outer < id }
  }

  claim result.agrees_with(points, watches)

  var lists = Checklists<C, A> {}

  // A watch comes after the one that's around it. A chain that's too long has no span.
  var spans = List<Span?>()
  for id, watch in watches {
    invariant spans.size == id and lists.has_conditions_of(watches)
    invariant every i in 0..id {
      if spans[i] is some(span) { lists.spells(span, chain(watches, i)) }
    }

    outer = if watch.outer is some(outer_id) { spans[outer_id] } else { Span {} }
    spans.push(if outer is some(span) { lists.extend(span, u32(id), watch) } else { none })
  }

  lists.by_point = points.map(point => {
    Checklist.new(point.wait, if point.watch is some(id) { spans[id] } else { Span {} })
  })

  lists
}

fn Checklist.new(wait: Wait<A>, span: Span?) -> Checklist<A> {
  var list = Checklist<A> { action: none, lane: 0, watched: span else Span {}, form: irregular }
  match wait {
    :next_tick | :ended(_) => list.form = moving_on
    :action(_, _) | :other_slots | :long_pause if span is none => {}
    :other_slots | :long_pause => list.form = no_poll + list.watched.count
    :action(task, _) => {
      (list.action, list.lane, list.form) = (task.action, task.lane, list.watched.count)
    }
  }

  list
}

// Returns the span of a chain with one more watch inside it.
fn Checklists.extend(edit self, outer: Span, id: WatchId, watch: Watch<C>) -> Span? {
  spec ids = (old @watches)[outer.first..outer.first + outer.count]
  proved require outer.count <= max_span
    and outer.first + outer.count <= @watches.size == @conditions.size
  claim if result is some(span) { @spells(span, ids + [id]) }
  claim (old @watches).is_prefix_of(@watches)
  claim @conditions.size == @watches.size
  claim every i in 0..@watches.size {
    @watches[i] == id and identical(@conditions[i], watch.condition)
      or any j in 0..(old @watches).size {
        @watches[i] == (old @watches)[j] and identical(@conditions[i], (old @conditions)[j])
      }
  }

  if outer.count == max_span { return none }
  if outer.first + outer.count != @watches.size {
    for at in outer.first..outer.first + outer.count {
      @conditions.push(@conditions[at])
      @watches.push(@watches[at])
    }
  }

  @conditions.push(watch.condition)
  @watches.push(id)
  Span {
    first: u32(@watches.size - outer.count - 1),
    count: outer.count + 1,
    usual: outer.usual | (u16(Int(watch.trigger == :as_long_as)) << outer.count),
  }
}

// Asks the questions at a point, whose form is `form`. Returns whether the answers were as
// expected, and otherwise leaves them in `surprises`.
inline fn Program.ask<C: Plain, A: Plain, W: World<C, A>>(
  self,
  point: PointId,
  form: Form,
  expected: Answers,
  robot: Size,
  edit world: W,
  edit transcript: Transcript<C, A>,
  edit surprises: [Surprise],
) -> Bool {
  spec noted = (old transcript).about(robot)
  proved require form == @checklists.form_at(point) and @checklists.can_ask(point, expected)
  proved require point < surprises.size and surprises[point] == Surprise {}
  claim surprises == (old surprises).with_item_at(point, surprises[point])
  claim result == (surprises[point] == Surprise {})
  claim @checklists.is_surprise_at(point, surprises[point])
  claim transcript.has_only(old transcript, robot, @noting(noted, robot, point))
  claim @has_heard_at(transcript, old transcript, robot, point, surprises[point].events.status)

  proof lists_agree(self)
  list = @checklists.by_point[point]
  var is_calm = true
  if form < no_poll {
    action = list.action else panic("only an action's form has a poll")
    status = transcript.poll(Job { robot, lane: list.lane, action }, edit world)
    if status != :running { (surprises[point].events.status, is_calm) = (status, false) }
  }

  count = Int(form % no_poll)
  if count == 0 { return is_calm }
  conditions = @checklists.conditions[list.watched.first..count + list.watched.first]
  prove identical(conditions, @conditions_at(point))
  spec polled = transcript
  var answers: u32 = 0
  for i in reverse 0..count {
    invariant answers < 1 << (count - i)
    invariant transcript.has_only(
      old transcript,
      robot,
      polled.about(robot).with_rechecks(conditions[i..]),
    )

    answers = answers * 2 + u32(Int(transcript.recheck(robot, conditions[i], edit world)))
  }

  if answers != expected {
    prove 0 < (u16(answers) ^ expected) < 1 << count
    (surprises[point].changed, is_calm) = (u16(answers) ^ expected, false)
  }

  is_calm
}
