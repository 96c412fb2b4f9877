fn at(sequence: u16, time: Time = 100) -> Reading { Reading { sequence, time, level: 0 } }

test "the order of sequence numbers carries on across a wrap" {
  expect at(0).is_newer_than(at(65_535))
  expect not at(65_535).is_newer_than(at(0))
  expect not at(7).is_newer_than(at(7))
}

test "less than half the range behind is older, whatever its time, and exactly half isn't" {
  latest = at(each(0, 1, 32_767, 32_768, 65_535))
  expect not at(latest.sequence -% 32_767, time: each(0, 100, 200)).is_newer_than(latest)
  expect at(latest.sequence -% 32_768).is_newer_than(latest)
}

test "a reading that's ahead is newer only if it isn't timed earlier" {
  sequence: u16 = each(1, 1_024, 1_025, 32_768)
  expect at(sequence, time: each(100, 101)).is_newer_than(at(0))
  expect not at(sequence, time: each(0, 99)).is_newer_than(at(0))
}

test "an older reading is a sign of a stall if it's ahead by time, or else by number" {
  latest = at(10)
  expect at(each(9, 10), time: 101).stall_sign(latest) == :timed_after
  expect at(each(11, 32_778), time: 99).stall_sign(latest) == :numbered_after
  expect at(each(9, 10, 32_779), time: each(99, 100)).stall_sign(latest) is none
}
