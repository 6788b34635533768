// The physics is written in calories, degrees and seconds. This turns it into the ledger's whole
// numbers.
import ./ledger { gram }

pub const steps_in_a_second = 60
pub const step_seconds = 1.0 / steps_in_a_second

// The room is as warm as the tap.
pub const tap_temperature = 20
pub const boiling_point: F32 = 100

// Water that's this hot has got over any cold pour, and lets its bubbles reach the top.
pub const nearly_boiling: F32 = 99

const most_at_once = 2000 * gram

pub fn of(calories: F32) -> Int {
  (calories * F32(gram)).to_int_clamped(-most_at_once, most_at_once)
}

pub fn in_one_step(calories_a_second: F32) -> Int {
  claim if calories_a_second == 0 { result == 0 }

  of(calories_a_second * step_seconds)
}
