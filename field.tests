expect [0, 255, 256, 65_535, 65_536].map(n => width_for(u64(n))) == [1, 1, 2, 2, 3]
expect width_for(u64.max_value()) == 8

test "a number reads back, and its neighbors are left alone" (value: u64, filler: u8) {
  field = Field { at: 1, width: width_for(value) }
  var state = List.filled(field.end() + 1, filler)
  field.store(edit state, value)
  expect field.load(state) == value
  expect state[0] == filler and state[field.end()] == filler
}

test "storing a flag changes no other" (state: [u8; 3], value: Bool) {
  index = each(0..24)
  var changed = state
  Flag(0, index).store(edit changed, value)
  Flag.always_set().store(edit changed, value)
  expect Flag.always_set().load(changed)
  for other in 0..24 {
    expect Flag(0, other).load(changed)
      == if other == index { value } else { Flag(0, other).load(state) }
  }
}
