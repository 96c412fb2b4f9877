// A logger's reading, and the order of two readings.
must not panic

import ./drawdown { Level }

const half_range = 32_768

// Seconds since 1970, by the logger's clock.
pub type Time = Int where it >= 0

// Two readings from one logger are copies if they agree in all three fields. The sequence number
// alone can't tell, since it comes round again.
pub data Reading { sequence: u16, time: Time, level: Level }

pub fn Reading.is_numbered_after(self, other: Reading) -> Bool {
  1 <= @sequence -% other.sequence <= half_range
}

// One that's ahead but is timed earlier may be from an earlier lap of the counter, or from a clock
// that was set back. The readings can't always tell which, and it's safer to wait.
pub fn Reading.is_newer_than(self, latest: Reading) -> Bool {
  // Each of these holds for counters that have wrapped any number of times.
  spec behind = (Int(latest.sequence) - @sequence).floor_mod(65_536)

  claim if behind < 32_768 { not result }
  claim if behind >= 32_768 { result == (@time >= latest.time) }

  @is_numbered_after(latest) and @time >= latest.time
}

// The same rule, for a logger that could count without wrapping: if two readings were taken fewer
// than 32,768 apart, and its clock didn't go back, then the later is newer and the earlier isn't.
pub proof fn wrapping_keeps_order(earlier: Reading, later: Reading, count: Size, apart: Size) {
  require 0 < apart < 32_768 and earlier.time <= later.time
  require earlier.sequence == count % 65_536 and later.sequence == (count + apart) % 65_536

  claim later.is_newer_than(earlier) and not earlier.is_newer_than(later)
}

// Why a reading that's filed as older may not just be late, so that its well may be standing still.
pub type StallSign =
  | timed_after     // as when the logger has restarted its counter
  | numbered_after  // as when its clock was set back, or the reading is from an earlier lap

// For a reading that's filed as older than `latest`. Returns none if it just looks late.
pub fn Reading.stall_sign(self, latest: Reading) -> StallSign? {
  if @time > latest.time { return :timed_after }
  if @is_numbered_after(latest) { :numbered_after } else { none }
}
