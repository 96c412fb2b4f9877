import ./reading { Time }

fn at(count: Int, time: Time) -> Reading { Reading { sequence: u16.wrap(count), time, level: 0 } }

test "a logger's clock could be set back, but a long jump into the past was a late reading" {
  latest = at(0, 100)
  filed = Set.of([latest])
  expect is_newer(at(each(1, 1_024), 0), latest, filed)
  expect not is_newer(at(1_025, 99), latest, filed)
  expect is_newer(at(1_025, 100), latest, filed)
}

const start = 1_800_000_000

fn three_laps() -> Set<Reading> {
  Set.of(List.filled_by(2_001, heard => at(100 * heard, start + 100 * heard)))
}

test "a logger carried on if its clock was set back by hours, or reset, after several laps" {
  time = each(start + 200_000 - each(1, 3_600, 9 * 3_600), 0, 946_684_800)
  expect is_newer(at(200_001, time), at(200_000, start + 200_000), three_laps())
}

test "one reading that was timed far in the future didn't hold up the next" {
  expect is_newer(at(200_002, start + 200_002), at(200_001, Int.max_value()), three_laps())
}

test "a lost reading that fitted in front of one on file was from an earlier lap" {
  lost = 200_000 - each(1..=3) * 65_536 + each(1, 500, 1_024)
  expect not is_newer(at(lost, start + lost), at(200_000, start + 200_000), three_laps())
}

test "a reading fitted in front of one with its own number, or less than half the range ahead" {
  latest = at(65_000, 9_000)
  (count, fits) = each((0, true), (32_767, true), (32_768, false), (65_535, false))
  expect is_newer(at(0, 1_000), latest, Set.of([at(count, 2_000), latest])) == not fits
}

test "a reading fitted in front of one timed from its own time to midway to the latest's" {
  latest = at(65_000, 9_000)
  (time, fits): (Time, Bool) = each((999, false), (1_000, true), (5_000, true), (5_001, false))
  expect is_newer(at(0, 1_000), latest, Set.of([at(100, time), latest])) == not fits
}
