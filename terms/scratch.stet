part of behaviortree

// What the scratch space has to hold, between robots and at each stage of one's tick.

// Between robots, it has no surprises and no lanes.
spec fn Program.is_clean(self, scratch: Scratch) -> Bool { @is_surprised(scratch, []) }

// Once a robot has been asked about, it has surprises only at these points.
spec fn Program.is_surprised(self, scratch: Scratch, parked: [Int]) -> Bool {
  @is_usable(scratch)
    and @has_surprises_at(scratch.surprises, parked)
    and is_blank_from(scratch.before, 0)
    and is_blank_from(scratch.after, 0)
}

spec fn Program.has_surprises_at(self, surprises: [Surprise], points: [Int]) -> Bool {
  surprises.size == @points.size and every id, surprise in surprises {
    surprise == Surprise {} or points.has(id) and @is_surprise_at(id, surprise)
  }
}

spec fn Program.is_surprise_at(self, id: Int, surprise: Surprise) -> Bool {
  if surprise.changed == 0 {
    @is_beside(surprise.events.interrupt, id)
  } else {
    @checklists.is_surprise_at(id, surprise)
  }
}

spec fn is_blank_from(lanes: [PointId?], first: Int) -> Bool {
  every lane, point in lanes { lane < first or point is none }
}

// What's always true of it. Even an interrupt that's left over is one of its own strand's.
spec fn Program.is_usable(self, scratch: Scratch) -> Bool {
  scratch.events.size == @points.size
    and scratch.before_trial.size == @bytes_per_robot
    and scratch.before.size == @lanes_per_robot == scratch.after.size
    and @is_queue(scratch.next_interrupt)
    and every id, events in scratch.events { @is_beside(events.interrupt, id) }
}

spec fn Program.is_queue(self, next_interrupt: [WatchId?]) -> Bool {
  next_interrupt.size == @watches.size and every id, next in next_interrupt { @may_queue(id, next) }
}

// An interrupt is followed only by one that's further in.
spec fn Program.may_queue(self, id: Int, next: WatchId?) -> Bool {
  if next is some(inner) {
    0 <= id < inner < @outline.posts.size
      and @outline.posts[id].strand == @outline.posts[inner].strand
  }
}

// An upper limit on the interrupts that are still to be acted on.
spec fn Program.interrupts_left(self, events: [Events]) -> Int {
  claim result >= 0

  events.sum(each => if each.interrupt is some(id) { max(@watches.size - id, 0) } else { 0 })
}

// Whether a point's changed conditions have been noted without moving the robot.
spec fn Program.has_noted(
  self,
  id: Int,
  old_events: Events,
  events: Events,
  old_state: [u8],
  state: [u8],
  next_interrupt: [WatchId?],
) -> Bool {
  @is_valid(state)
    and @parked_at(state) == @parked_at(old_state)
    and @is_queue(next_interrupt)
    and events.status == old_events.status
    and @is_beside(events.interrupt, id)
}
