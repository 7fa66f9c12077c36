test "a timer counts down from its length, wherever the clock wraps" (filler: u8) {
  length = each(1, 255, 256, 65_535, 65_536, 1 << 32, Int.max_value())
  began = each(u64(0), 255, 65_535, (1 << 32) - 1, u64.max_value())
  timer = Timer(1, length)
  var state = List.filled(timer.field.end() + 1, filler)
  timer.begin(edit state, began)
  for passed in [0, 1, length / 2, length - 1, length] {
    expect timer.ticks_left(state, began +% u64(passed)) == length - passed
  }

  expect state[0] == filler and state[timer.field.end()] == filler
}
