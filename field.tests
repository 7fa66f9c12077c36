expect [0, 255, 256, 65_535, 65_536].map(n => width_for(u64(n))) == [1, 1, 2, 2, 3]
expect width_for(u64.max_value()) == 8

test "a number reads back, and its neighbors are left alone" (value: u64, filler: u8) {
  field = Field { at: 1, width: width_for(value) }
  var state = List.filled(field.end() + 1, filler)
  field.store(edit state, value)
  expect field.load(state) == value
  expect state[0] == filler and state[field.end()] == filler
}
