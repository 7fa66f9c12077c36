// Numbers that are kept in a robot's state bytes, each in as few bytes as it needs.

pub type Width = u8 where 1 <= it <= 8

// Where a number is, counted from the robot's first byte. It's stored little-endian.
pub data Field { at: u32, width: Width }

// Returns the width of a field that can hold every number from 0 to `largest`.
pub fn width_for(largest: u64) -> Width {
  claim largest < capacity(result)
  claim result == bytes_in(largest)

  u8(max(1, (Int(largest.bit_width()) + 7) / 8))
}

// How many bytes it takes to write a number.
pub spec fn bytes_in(number: Int) -> Int {
  claim result >= 1

  if number < 256 { 1 } else { 1 + bytes_in(number / 256) }
}

// How many different numbers fit in this many bytes.
pub spec fn capacity(width: Int) -> Int { 1 << (8 * max(width, 0)) }

pub fn Field.end(self) -> Int { Int(@at) + @width }

pub spec fn Field.overlaps(self, other: Field) -> Bool { @at < other.end() and other.at < @end() }

// The number that's in it.
pub spec fn Field.value(self, state: [u8]) -> Int {
  opaque

  claim result >= 0

  @byte(0, state)
    + (@byte(1, state) << 8)
    + (@byte(2, state) << 16)
    + (@byte(3, state) << 24)
    + (@byte(4, state) << 32)
    + (@byte(5, state) << 40)
    + (@byte(6, state) << 48)
    + (@byte(7, state) << 56)
}

spec fn Field.byte(self, index: Int, state: [u8]) -> Int {
  if 0 <= index < @width and @at + index < state.size { state[@at + index] } else { 0 }
}

pub proof fn same_value(field: Field, a: [u8], b: [u8]) {
  require a.size == b.size
  require every i in 0..a.size {
    if field.at <= i < field.end() { a[i] == b[i] }
  }

  claim field.value(a) == field.value(b)
}

pub inline fn Field.load(self, state: [u8]) -> u64 {
  claim result == @value(state)

  var value = u64(state[@at])
  if @width == 1 { return value }
  value |= u64(state[Int(@at) + 1]) << 8
  for i in 2..Int(@width) { value |= u64(state[@at + i]) << (8 * i) }
  value
}

pub inline fn Field.store(self, edit state: [u8], value: u64) {
  require Int(value.bit_width()) <= 8 * Int(@width)

  claim @value(state) == value
  claim every i in 0..state.size { @at <= i < @end() or state[i] == (old state)[i] }

  state[@at] = u8.wrap(value)
  if @width == 1 { return }
  state[Int(@at) + 1] = u8.wrap(value >> 8)
  for i in 2..Int(@width) { state[@at + i] = u8.wrap(value >> (8 * i)) }
}

// One bit of a robot's state.
pub type Flag { at: u32, mask: u8 }

// The flag that's `index` bits from the start of the byte `at`.
pub fn Flag.new(at: Size, index: Size) -> Flag {
  claim result.is_bit(8 * at + index)

  Flag { at: u32(at + index / 8), mask: u8(1) << (index % 8) }
}

// A flag that takes no room. It reads as true, whatever is stored in it.
pub fn Flag.always_set() -> Flag { Flag { at: 0, mask: 0 } }

// Whether it's this many bits from the start of the robot's first byte.
pub spec fn Flag.is_bit(self, position: Int) -> Bool {
  claim if result { @mask != 0 }

  position >= 0 and @at == position / 8 and @mask == 1 << (position % 8)
}

// Whether it takes any room in the bytes from `from` up to `to`.
pub spec fn Flag.is_in(self, from: Int, to: Int) -> Bool { @mask != 0 and from <= @at < to }

// Whether it takes no room outside those bytes.
pub spec fn Flag.is_within(self, from: Int, to: Int) -> Bool { @mask == 0 or from <= @at < to }

pub spec fn Flag.has_all_changes(self, a: [u8], b: [u8]) -> Bool {
  a.size == b.size and every i in 0..a.size { a[i] == b[i] or @mask != 0 and i == @at }
}

pub spec fn Flag.is_set(self, state: [u8]) -> Bool {
  @at < state.size and (state[@at] & @mask) == @mask
}

pub spec fn Flag.overlaps(self, other: Flag) -> Bool {
  @at == other.at and (@mask & other.mask) != 0
}

pub proof fn bits_overlap(a: Flag, i: Int, b: Flag, j: Int) {
  require a.is_bit(i), b.is_bit(j)
  claim a.overlaps(b) == (i == j)
}

pub inline fn Flag.load(self, state: [u8]) -> Bool {
  claim result == @is_set(state)

  (state[@at] & @mask) == @mask
}

pub inline fn Flag.store(self, edit state: [u8], value: Bool) {
  claim @is_set(state) == (value or @mask == 0)
  claim (state[@at] & ~@mask) == ((old state)[@at] & ~@mask)
  claim @has_all_changes(old state, state)

  state[@at] = if value { state[@at] | @mask } else { state[@at] & ~@mask }
}
