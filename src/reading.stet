// A logger's reading, and the order of two readings.
must not panic

import ./drawdown { Level }

const half_range = 32_768

// The furthest ahead that a reading can be and still count as newer, if it's timed before the
// newest. NOTES.md says why.
const max_backdated_step = 1_024

// Seconds since 1970, by the logger's clock.
pub type Time = Int where it >= 0

// Two readings from one logger are copies if they agree in all three fields. The sequence number
// alone can't tell, since it comes round again.
pub data Reading { sequence: u16, time: Time, level: Level }

pub fn Reading.is_numbered_after(self, other: Reading) -> Bool {
  1 <= @sequence -% other.sequence <= half_range
}

pub fn Reading.is_newer_than(self, newest: Reading) -> Bool {
  // Each of these holds for counters that have wrapped any number of times.
  spec behind = (Int(newest.sequence) - @sequence).floor_mod(65_536)

  claim if behind < 32_768 { not result }
  claim if behind >= 32_768 and @time >= newest.time { result }
  claim if behind >= 32_768 and @time < newest.time { result == (65_536 - behind <= 1_024) }

  @is_numbered_after(newest)
    and (@time >= newest.time or @sequence -% newest.sequence <= max_backdated_step)
}

// The same rule, for a logger that could count without wrapping: if two readings were taken fewer
// than 32,768 apart, and its clock didn't go back, then the later is newer and the earlier isn't.
pub proof fn wrapping_keeps_order(earlier: Reading, later: Reading, count: Size, apart: Size) {
  require 0 < apart < 32_768 and earlier.time <= later.time
  require earlier.sequence == count % 65_536 and later.sequence == (count + apart) % 65_536

  claim later.is_newer_than(earlier) and not earlier.is_newer_than(later)
}

// Whether this reading comes before `heard` by both number and time, and is nearer to it in time
// than `newest` is. One from a clock that was reset is much further off.
pub fn Reading.belongs_before(self, heard: Reading, newest: Reading) -> Bool {
  heard.sequence -% @sequence < half_range and 0 <= heard.time - @time <= newest.time - heard.time
}
