// Numbers that are kept in a robot's state bytes, each in as few bytes as it needs.

pub type Width = Int where 1 <= it <= 8

// Where a number is, counted from the robot's first byte. It's stored little-endian.
pub data Field { at: Size, width: Width }

// Returns the width of a field that can hold every number from 0 to `largest`.
pub fn width_for(largest: u64) -> Width { max(1, (Int(largest.bit_width()) + 7) / 8) }

pub fn Field.end(self) -> Int { @at + @width }

pub inline fn Field.load(self, state: [u8]) -> u64 {
  var value = u64(state[@at])
  for i in 1..@width { value |= u64(state[@at + i]) << (8 * i) }
  value
}

pub inline fn Field.store(self, edit state: [u8], value: u64) {
  require width_for(value) <= @width

  for i in 0..@width { state[@at + i] = u8.wrap(value >> (8 * i)) }
}
