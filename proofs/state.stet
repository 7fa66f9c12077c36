part of behaviortree

// Lemmas about the terms in terms/state.stet.

// A strand and its later siblings depend only on its region.
proof fn region_decides(outline: Outline, id: Int, a: [u8], b: [u8]) {
  require outline.is_tree(), outline.has_strand(id)
  require outline.strands[id].region().is_same_in(a, b)
  decreases outline.strands.size - id
  claim outline.are_parked(id, a) == outline.are_parked(id, b)
  claim outline.are_cleared(id, a) == outline.are_cleared(id, b)
  claim outline.parked_at(id, a) == outline.parked_at(id, b)

  same_value(outline.strands[id].slot.field, a, b)
  if not outline.strands[id].is_last { region_decides(outline, id + 1, a, b) }

  if outline.place_of(id, a) is some(place) and place.child is some(child) {
    region_decides(outline, child, a, b)
  }
}

proof fn own_bytes_decide(outline: Outline, id: Int, a: [u8], b: [u8]) {
  require outline.is_tree(), outline.has_strand(id)
  require extent_of(outline.strands[id].slot.field).is_same_in(a, b)
  require outline.strands[id].bytes.is_same_in(a, b)
  claim outline.is_parked(id, a) == outline.is_parked(id, b)

  if outline.place_of(id, a) is some(place) and place.child is some(child) {
    region_decides(outline, child, a, b)
  }
}

// Nothing in a strand's region can disturb the way to it.
proof fn stays_reached(outline: Outline, id: Int, a: [u8], b: [u8]) {
  require outline.is_tree(), outline.has_strand(id), outline.is_reached(id, a)
  require outline.strands[id].region().has_all_changes(a, b)
  decreases id
  claim outline.is_reached(id, b)

  if id == 0 { return }
  parent = outline.strands[id].parent
  if outline.strands[id].is_first {
    stays_reached(outline, parent, a, b)
    same_value(outline.strands[parent].slot.field, a, b)
    if not outline.strands[parent].is_last { region_decides(outline, parent + 1, a, b) }
  } else {
    stays_reached(outline, id - 1, a, b)
    own_bytes_decide(outline, id - 1, a, b)
  }
}

// A strand can write to its slot and its bytes without disturbing any other that's active.
proof fn keeps_turn(outline: Outline, id: Int, a: [u8], b: [u8]) {
  require outline.is_tree(), outline.has_turn(id, a)
  require outline.strands[id].bytes.has_all_changes(a, b)
    or extent_of(outline.strands[id].slot.field).has_all_changes(a, b)
  claim outline.has_turn(id, b)

  stays_reached(outline, id, a, b)
  if not outline.strands[id].is_last { region_decides(outline, id + 1, a, b) }
}

proof fn returns_to_parent(outline: Outline, id: Int, state: [u8]) {
  require outline.is_tree(), 0 < id < outline.strands.size, outline.is_reached(id, state)
  decreases id
  claim outline.has_turn(outline.strands[id].parent, state)
  claim if outline.are_parked(id, state) { outline.is_parked(outline.strands[id].parent, state) }

  if not outline.strands[id].is_first { returns_to_parent(outline, id - 1, state) }
}

proof fn parked_with_siblings(outline: Outline, id: Int, state: [u8]) {
  require outline.is_tree(), outline.has_strand(id)
  claim outline.are_parked(id, state)
    == (outline.is_parked(id, state)
      and (outline.strands[id].is_last or outline.are_parked(id + 1, state)))
}

proof fn goes_safely(outline: Outline, id: Int, to: Int, state: [u8]) {
  require outline.is_tree(), outline.has_turn(id, state), outline.may_go(id, to)
  decreases id
  claim outline.may_run(to, state)

  if outline.is_at(to, id, :inside) { return }
  returns_to_parent(outline, id, state)
  goes_safely(outline, outline.strands[id].parent, to, state)
}

proof fn waits_safely(outline: Outline, id: Int, to: Int, state: [u8]) {
  require outline.is_tree(),
    outline.has_turn(id, state),
    outline.is_parked(id, state),
    outline.may_wait(id, to)
  decreases id
  claim outline.may_run(to, state)

  if outline.may_go(id, to) {
    goes_safely(outline, id, to, state)
  } else if outline.is_at(to, id, :waiting) {
    return
  } else if outline.strands[id].is_last {
    returns_to_parent(outline, id, state)
    waits_safely(outline, outline.strands[id].parent, to, state)
  }
}

proof fn follows_safely(outline: Outline, place: Place, to: Int, state: [u8]) {
  require outline.is_tree(), outline.has_turn(place.strand, state)
  require outline.place_of(place.strand, state) == place, outline.may_follow(place, to)
  require if place.child is some(child) { outline.are_ready(child, state) }
  claim outline.may_run(to, state)

  if place.child is none { waits_safely(outline, place.strand, to, state) }
}

// Each of these says that an instruction which writes leaves the bytes as the next one needs them.

proof fn writes_safely(outline: Outline, id: Int, to: Int, a: [u8], b: [u8]) {
  require outline.is_tree(), outline.has_turn(id, a), outline.may_go(id, to)
  require outline.strands[id].bytes.has_all_changes(a, b)
  claim outline.may_run(to, b)

  keeps_turn(outline, id, a, b)
  goes_safely(outline, id, to, b)
}

proof fn clears_safely(outline: Outline, at: Int, field: Field, to: Int, a: [u8], b: [u8]) {
  require outline.is_tree(),
    outline.may_run(at, a),
    outline.clears_slot(field, outline.stages[at], to)
  require extent_of(field).has_all_changes(a, b), field.value(b) == 0
  claim outline.may_run(to, b)

  if outline.stages[to].phase is :cleared(child) {
    keeps_turn(outline, outline.stages[at].strand, a, b)
    if not outline.strands[child].is_last { region_decides(outline, child + 1, a, b) }
  }
}

proof fn parks_safely(outline: Outline, at: Int, place: Place, to: Int, a: [u8], b: [u8]) {
  require outline.is_tree(), outline.may_run(at, a), outline.stages[at].strand == place.strand
  require outline.place_of(place.strand, b) == place,
    outline.may_park(place, outline.stages[at].phase, to)
  require extent_of(outline.strands[place.strand].slot.field).has_all_changes(a, b)
  claim outline.may_run(to, b)

  keeps_turn(outline, place.strand, a, b)
  if place.child is some(child) { region_decides(outline, child, a, b) }

  follows_safely(outline, place, to, b)
}

// No instruction disturbs an active strand, and each jumps to a lower address.
proof fn steps_safely<C: Plain, A: Plain>(
  program: Program<C, A>,
  at: Int,
  a: [u8],
  to: Int,
  b: [u8],
) {
  require program.outline.may_run(at, a), program.is_step(at, a, to, b)
  claim program.outline.may_run(to, b) and to < at

  outline = program.outline
  id = outline.stages[at].strand
  prove outline.allows_instruction(program.code[at], outline.stages[at])
    and program.code[at].jumps_below(at)

  // There's a case for each instruction, though the prover could find some by itself.
  if program.code[at] is :test(_, _) { goes_safely(outline, id, to, a) }
  if program.code[at] is :is_at(_, _, _) | :has_run_out(_, _) { waits_safely(outline, id, to, a) }
  if program.code[at] is :count(_, _, _) | :begin_timer(_, _) {
    writes_safely(outline, id, to, a, b)
  }

  if program.code[at] is :latch(watch, _) | :give_up(watch, _) {
    writes_safely(outline, id, to, a, b)  // A flag is in its strand's own bytes.
  }

  if program.code[at] is :clear(field, _) {
    if outline.clears_slot(field, outline.stages[at], to) {
      clears_safely(outline, at, field, to, a, b)
    } else {
      writes_safely(outline, id, to, a, b)  // It's a counter.
    }
  }

  if program.code[at] is :park(_, _, _) and outline.place_of(id, b) is some(place) {
    parks_safely(outline, at, place, to, a, b)
  }

  if program.code[at] is :resume(slot, _) {
    parked_with_siblings(outline, id, a)  // Its later siblings are as ready as it is.
    if slot.field.value(a) == 0 {
      goes_safely(outline, id, to, a)  // It hasn't begun.
    } else {
      resumes_safely(program, at, a, to)
    }
  }
}

proof fn resumes_safely<C: Plain, A: Plain>(program: Program<C, A>, at: Int, state: [u8], to: Int) {
  spec outline = program.outline
  spec id = outline.stages[at].strand

  require 0 <= at < outline.stages.size, outline.stages[at].phase is :resuming
  require outline.has_turn(id, state), outline.is_parked(id, state)
  require program.leads_to(outline.strands[id].slot.point_in(state), to)

  claim outline.may_run(to, state) and to < at

  point = outline.strands[id].slot.point_in(state)
  if outline.place_of(id, state) is some(place) {
    prove outline.allows_point(program.points[point], place)
      and program.points[point].jumps_below(at)

    // It goes on as usual, or else its action has ended or it has been interrupted.
    if to == program.points[point].next {
      follows_safely(outline, place, to, state)
    } else {
      goes_safely(outline, id, to, state)
    }
  }
}

// A strand's points, and those of its later siblings, are within its region and its parent's lanes.
spec fn Outline.is_point_of(self, point: Int, id: Int, state: [u8]) -> Bool {
  @has_strand(id)
    and @has_strand(@strands[id].parent)
    and @place(point) is some(place)
    and @is_in_strand(place)
    and @strands[place.strand].slot.point_in(state) == point
    and @strands[place.strand].region().is_within(@strands[id].region())
    and if place.lane is some(lane) {
      @strands[@strands[id].parent].lanes.from <= lane < @strands[id].lanes.to
    }
}

proof fn points_are_within(outline: Outline, id: Int, state: [u8]) {
  require outline.is_tree(), outline.are_parked(id, state)
  decreases outline.strands.size - id
  claim every point in outline.parked_at(id, state) { outline.is_point_of(point, id, state) }

  prove outline.is_apart(id)

  if not outline.strands[id].is_last {
    prove outline.is_apart(id + 1)
    points_are_within(outline, id + 1, state)
  }

  if outline.place_of(id, state) is some(place) and place.child is some(child) {
    prove outline.is_apart(child)
    points_are_within(outline, child, state)
  }
}

// Whether one point can come before another among those that a robot is parked at.
spec fn Outline.comes_before(self, first: Int, second: Int) -> Bool {
  first != second
    and if @place(first)?.lane is some(high) and @place(second)?.lane is some(low) { low < high }
}

spec fn Outline.are_in_order(self, parked: [Int]) -> Bool {
  every j in 0..parked.size {
    every i in 0..j { @comes_before(parked[i], parked[j]) }
  }
}

proof fn orders_join(outline: Outline, a: [Int], b: [Int]) {
  require outline.are_in_order(a), outline.are_in_order(b)
  require every first in a {
    every second in b { outline.comes_before(first, second) }
  }

  claim outline.are_in_order(a + b)
}

proof fn points_are_in_order(outline: Outline, id: Int, state: [u8]) {
  require outline.is_tree(), outline.are_parked(id, state)
  decreases outline.strands.size - id
  claim outline.are_in_order(outline.parked_at(id, state))

  prove outline.is_apart(id)

  own = [outline.strands[id].slot.point_in(state)]
  below = outline.parked_below(id, state)
  if outline.place_of(id, state) is some(place) and place.child is some(child) {
    prove outline.is_apart(child)
    points_are_within(outline, child, state)
    points_are_in_order(outline, child, state)
    orders_join(outline, own, below)
  }

  if not outline.strands[id].is_last {
    prove outline.is_apart(id + 1)
    points_are_within(outline, id + 1, state)
    points_are_in_order(outline, id + 1, state)
    orders_join(outline, own + below, outline.parked_at(id + 1, state))
  }
}

spec fn Outline.parked_below(self, id: Int, state: [u8]) -> [Int] {
  if @place_of(id, state)?.child is some(child) { @parked_at(child, state) } else { [] }
}

spec fn Outline.slot_of(self, point: Int) -> Slot? {
  if @place(point) is some(place) and @has_strand(place.strand) {
    @strands[place.strand].slot
  } else {
    none
  }
}

spec fn Outline.link_from(self, point: Int) -> Slot? {
  if @place(point) is some(place) and @is_in_strand(place) { @slot_after(place) } else { none }
}

// Whether `next_slot` leads from the slot `from` through these points, and then to the slot `to`.
spec fn Outline.are_linked(self, from: Slot?, parked: [Int], to: Slot?) -> Bool {
  if parked.is_empty() { return from == to }
  from == @slot_of(parked[0])
    and (every i in 1..parked.size { @link_from(parked[i - 1]) == @slot_of(parked[i]) })
    and @link_from(parked[parked.size - 1]) == to
}

proof fn links_join(outline: Outline, from: Slot?, a: [Int], via: Slot?, b: [Int], to: Slot?) {
  require outline.are_linked(from, a, via), outline.are_linked(via, b, to)
  claim outline.are_linked(from, a + b, to)
}

proof fn points_are_linked(outline: Outline, id: Int, state: [u8]) {
  spec strand = outline.strands[id]

  require outline.is_tree(), outline.are_parked(id, state), outline.has_strand(strand.parent)
  decreases outline.strands.size - id

  claim outline.are_linked(
    strand.slot,
    outline.parked_at(id, state),
    outline.strands[strand.parent].next_slot,
  )

  own = [strand.slot.point_in(state)]
  below = outline.parked_below(id, state)
  if outline.place_of(id, state) is some(place) and place.child is some(child) {
    points_are_linked(outline, child, state)
    links_join(outline, strand.slot, own, outline.strands[child].slot, below, strand.next_slot)
  }

  if not strand.is_last { points_are_linked(outline, id + 1, state) }
}

proof fn has_route<C: Plain, A: Plain>(program: Program<C, A>, state: [u8]) {
  require program.is_valid(state)
  claim program.is_route(program.parked_at(state), state)

  outline = program.outline
  parked = program.parked_at(state)
  points_are_within(outline, 0, state)
  points_are_in_order(outline, 0, state)
  points_are_linked(outline, 0, state)
  prove every id in parked {
    outline.place(id) is some(place)
      and outline.allows_point(program.points[id], place)
      and place.lane == program.lane_at(id)
      and program.points[id].next_slot == outline.link_from(id)
      and outline.slot_of(id) is some(slot)
      and slot.point_in(state) == id
  }

  prove program.are_apart(parked)
}

// The flags at one of a robot's points are apart from all of its slots.
proof fn flags_are_apart(outline: Outline, id: Int, point: Int, place: Place, a: [u8], b: [u8]) {
  require outline.is_tree(), outline.are_parked(id, a), outline.parked_at(id, a).has(point)
  require outline.place(point) == place,
    outline.is_in_strand(place),
    outline.flag_room(place).has_all_changes(a, b)
  decreases outline.strands.size - id
  claim outline.are_parked(id, b) and outline.parked_at(id, b) == outline.parked_at(id, a)

  strand = outline.strands[id]
  room = outline.flag_room(place)
  is_own = strand.slot.point_in(a) == point
  is_below = outline.parked_below(id, a).has(point)
  prove outline.is_apart(id) and outline.is_apart(place.strand)
  prove if place.child is some(child) { outline.is_apart(child) }
  prove room.is_within(outline.strands[place.strand].bytes)
  if not strand.is_last {
    prove outline.is_apart(id + 1)
    points_are_within(outline, id + 1, a)
  }

  if outline.place_of(id, a)?.child is some(child) {
    prove outline.is_apart(child)
    points_are_within(outline, child, a)
  }

  prove room.is_within(
    if is_own or is_below { strand.bytes } else { outline.strands[id + 1].region() }
  )
  same_value(strand.slot.field, a, b)
  if outline.place_of(id, a)?.child is some(child) {
    if is_below {
      flags_are_apart(outline, child, point, place, a, b)
    } else {
      region_decides(outline, child, a, b)
    }
  }

  if not strand.is_last {
    if is_own or is_below {
      region_decides(outline, id + 1, a, b)
    } else {
      flags_are_apart(outline, id + 1, point, place, a, b)
    }
  }
}

proof fn chain_is_posted<C: Plain, A: Plain>(
  program: Program<C, A>,
  id: WatchId,
  strand: Int,
  free: Int,
) {
  require program.outline.is_posted(id, strand, free)
  decreases id
  claim every watch in chain(program.watches, id) { program.outline.is_posted(watch, strand, free) }

  if program.watches[id].outer is some(outer) { chain_is_posted(program, outer, strand, free) }
}

// Remembering a watch's answer moves a robot nowhere.
proof fn flips_safely<C: Plain, A: Plain>(
  program: Program<C, A>,
  point: Int,
  watch: WatchId,
  a: [u8],
  b: [u8],
) {
  require program.is_valid(a), program.parked_at(a).has(point), program.watches_at(point).has(watch)
  require program.only_flips(watch, a, b)
  claim program.is_valid(b) and program.parked_at(b) == program.parked_at(a)

  outline = program.outline
  points_are_within(outline, 0, a)
  if outline.place(point) is some(place) and program.points[point].watch is some(innermost) {
    chain_is_posted(program, innermost, place.strand, outline.flag_room(place).to)
    flags_are_apart(outline, 0, point, place, a, b)
  }
}

proof fn watches_are_beside<C: Plain, A: Plain>(program: Program<C, A>, point: Int, state: [u8]) {
  require program.is_valid(state), program.parked_at(state).has(point)
  claim every watch in program.watches_at(point) { program.is_beside(watch, point) }

  outline = program.outline
  points_are_within(outline, 0, state)
  if outline.place(point) is some(place) and program.points[point].watch is some(innermost) {
    chain_is_posted(program, innermost, place.strand, outline.flag_room(place).to)
  }
}
