// A timer is kept in a robot's bytes as the tick in which it runs out, so it needs no work until
// then. Only the low bytes of that tick are kept: they can't come round sooner than its length.
import ./clock { RobotTime }
import ./field { Field, bytes_in, capacity, width_for }

pub type Ticks = Int where it >= 1

pub type Timer { pub readonly field: Field, pub readonly length: Ticks }
  claim @length < capacity(@field.width)

Timer is Equal

// Returns a timer that's kept from the byte `at` on.
pub fn Timer.new(at: Size, length: Ticks) -> Timer {
  claim result.field.at == at and result.field.width == bytes_in(length) and result.length == length

  Timer { field: Field { at: u32(at), width: width_for(u64(length)) }, length }
}

pub inline fn Timer.begin(self, edit state: [u8], robot_time: RobotTime) {
  claim @began_at(state, robot_time)
  claim every i in 0..state.size { @field.at <= i < @field.end() or state[i] == (old state)[i] }

  @field.store(edit state, @low_bytes(robot_time +% u64(@length)))
}

// Its bytes mean nothing once it has run out, so it has to be acted on in the tick that this is 0.
pub inline fn Timer.ticks_left(self, state: [u8], robot_time: RobotTime) -> u64 {
  // It counts down from its length to 0, one each tick, wherever the clock wraps.
  claim every began: RobotTime {
    passed = robot_time -% began
    if @began_at(state, began) and passed <= @length { result == @length - passed }
  }

  @low_bytes(@field.load(state) -% robot_time)
}

inline fn Timer.low_bytes(self, number: u64) -> u64 {
  claim result == number % capacity(@field.width)

  number & (u64.max_value() >> (64 - 8 * Int(@field.width)))
}

spec fn Timer.began_at(self, state: [u8], time: RobotTime) -> Bool {
  @field.value(state) == (time +% u64(@length)) % capacity(@field.width)
}
