// A timer is kept in a robot's bytes as the tick in which it runs out, so it needs no work until
// then. Only the low bytes of that tick are kept: they can't come round sooner than its length.
import ./field { Field, width_for }

pub type Ticks = Int where it >= 1

// How many ticks a fleet has had. It's only ever used for differences, so it may wrap.
pub type Time = u64

pub type Timer { pub readonly field: Field, pub readonly length: Ticks }

Timer is Equal

// Returns a timer that's kept from the byte `at` on.
pub fn Timer.new(at: Size, length: Ticks) -> Timer {
  Timer { field: Field { at: u32(at), width: width_for(u64(length)) }, length }
}

pub inline fn Timer.begin(self, edit state: [u8], now: Time) {
  @field.store(edit state, @low_bytes(now +% u64(@length)))
}

// Its bytes mean nothing once it has run out, so it has to be acted on in the tick that this is 0.
pub inline fn Timer.ticks_left(self, state: [u8], now: Time) -> u64 {
  @low_bytes(@field.load(state) -% now)
}

inline fn Timer.low_bytes(self, number: u64) -> u64 {
  number & (u64.max_value() >> (64 - 8 * Int(@field.width)))
}
