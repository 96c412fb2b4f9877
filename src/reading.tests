fn at(sequence: u16, time: Time = 100) -> Reading { Reading { sequence, time, level: 0 } }

test "the order of sequence numbers carries on across a wrap" {
  expect at(0).is_newer_than(at(65_535))
  expect not at(65_535).is_newer_than(at(0))
  expect not at(7).is_newer_than(at(7))
}

test "less than half the range behind is older, whatever its time, and exactly half isn't" {
  newest = at(each(0, 1, 32_767, 32_768, 65_535))
  expect not at(newest.sequence -% 32_767, time: each(0, 100, 200)).is_newer_than(newest)
  expect at(newest.sequence -% 32_768).is_newer_than(newest)
}

test "a logger's clock may be set back, but a long jump into the past is a late reading" {
  expect at(1, time: 0).is_newer_than(at(0))
  expect at(1_024, time: 0).is_newer_than(at(0))
  expect not at(1_025, time: 99).is_newer_than(at(0))
  expect at(1_025, time: 100).is_newer_than(at(0))
}
