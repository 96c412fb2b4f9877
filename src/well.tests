import ./drawdown { Level }

// The reading that a logger takes `count` seconds into a test, if it takes one each second.
fn taken(count: Size, level: Level = 10_000) -> Reading {
  Reading { sequence: u16.wrap(count), time: count, level }
}

test "a late reading is filed, and doesn't become the latest" {
  var well = Well.new()
  expect well.file(taken(65_537)) == :newest(none)
  expect well.file(taken(65_535)) == :older(taken(65_537))
  expect well.file(taken(65_538)) == :newest(taken(65_537))
  expect well.status() == Status { drawdown: none, latest: taken(65_538), reading_count: 3 }
}

test "a second reading with the latest one's number is filed as older" {
  var well = Well.new()
  _ = well.file(taken(5))
  expect well.file(taken(5, level: 11_000)) == :older(taken(5))
  expect well.filed.size == 2
}

test "through three wraps, each reading is the newest once and a duplicate ever after" {
  var well = Well.new()
  for count in 0..200_000 {
    expect well.file(taken(count)) is :newest(_)
    for lag in [0, 1, 32_767, 32_768, 65_535, 65_536, 131_071] {
      if count % 97 == 0 and lag <= count { expect well.file(taken(count - lag)) is :duplicate }
    }
  }

  expect well.latest == taken(199_999) and well.filed.size == 200_000
}
