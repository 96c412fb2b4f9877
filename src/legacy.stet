// The rule on order that earlier builds had, which let a reading be timed before the one that it
// replaced. A restart judges their readings by it, so don't change it: that could take back an
// announcement, and then make a second.
must not panic

import ./reading { Reading }

// The furthest ahead that a reading could be, if it was timed before the latest.
const max_backdated_step = 1_024

// A clock that was set back by no more than this many seconds needed no search of the file.
const shortest_lap = 3_600

pub fn is_newer(reading: Reading, latest: Reading, filed: Set<Reading>) -> Bool {
  spec behind = (Int(latest.sequence) - reading.sequence).floor_mod(65_536)
  spec is_ahead = behind >= 32_768 and (reading.time >= latest.time or 65_536 - behind <= 1_024)
  spec is_ahead_of_all = every heard in filed {
    0 < (Int(reading.sequence) - heard.sequence).floor_mod(65_536) < 32_768
  }

  spec fits_before_one = any heard in filed {
    (Int(heard.sequence) - reading.sequence).floor_mod(65_536) < 32_768
      and reading.time <= heard.time
      and 2 * heard.time <= reading.time + latest.time
  }

  // The file only holds back a reading that's timed over an hour before the latest, and not even
  // that until the counter has gone half way round.
  claim if result { is_ahead }
  claim if is_ahead and (latest.time - reading.time <= 3_600 or is_ahead_of_all) { result }

  // This is the whole rule, so that no edit can move a limit or a tie unnoticed.
  claim result == (is_ahead and not (latest.time - reading.time > 3_600 and fits_before_one))

  reading.is_numbered_after(latest)
    and (reading.time >= latest.time or reading.sequence -% latest.sequence <= max_backdated_step)
    and not is_from_earlier_lap(reading, latest, filed)
}

fn is_from_earlier_lap(reading: Reading, latest: Reading, filed: Set<Reading>) -> Bool {
  if latest.time - reading.time <= shortest_lap { return false }

  // From the end, since the last lap is the likeliest and the file may hold dozens.
  for at in reverse 0..filed.size {
    if belongs_before(reading, filed.key_at(at), latest) { return true }
  }

  false
}

// Whether `reading` comes before `heard` by both number and time, and is nearer to it in time than
// `latest` is. One from a clock that was reset is much further off.
fn belongs_before(reading: Reading, heard: Reading, latest: Reading) -> Bool {
  heard.sequence -% reading.sequence < 32_768
    and 0 <= heard.time - reading.time <= latest.time - heard.time
}
