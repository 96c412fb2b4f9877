// How many readings a logger takes from one that's heard to the next, and in a minute.
type Silence = Int where 1 <= it <= 32_000
type Pace = Int where 1 <= it <= 1_000

// A logger may change its pace, be off for a while, or have its clock set forward.
data Stretch { readings: Silence, seconds: u32 }

test "a late reading is filed, and doesn't become the latest" {
  var well = Well.new()
  expect well.file(taken(65_537)) == :latest(none, :nothing_new)
  expect well.file(taken(65_535)) == :older(none) and well.latest == taken(65_537)
  expect well.file(taken(65_538)) == :latest(taken(65_537), :nothing_new)
  expect well.status()
    == Status { drawdown: none, latest: taken(65_538), recovered_by: none, reading_count: 3 }
}

test "a second reading with the latest one's number is filed as older" {
  var well = Well.new()
  _ = well.file(taken(5))
  expect well.file(taken(5, level: 11_000)) == :older(none)
  expect well.latest == taken(5) and well.filed.size == 2
}

test "through three wraps, each reading is the latest once and a duplicate ever after" {
  var well = Well.new()
  for count in 0..200_000 {
    expect well.file(taken(count)) is :latest(_, _)
    for lag in [0, 1, 32_767, 32_768, 65_535, 65_536, 131_071] {
      if count % 97 == 0 and lag <= count { expect well.file(taken(count - lag)) is :duplicate }
    }
  }

  expect well.latest == taken(199_999) and well.filed.size == 200_000
}

test "a copy from before the water fell declares nothing, though its number looks ahead" {
  var well = Well.new()
  _ = well.file(taken(0, level: 12_000))
  for count in [30_000, 60_000, 65_535] { _ = well.file(taken(count)) }

  well.register(Drawdown { static_level: 12_000, shutoff_level: 10_000 })
  expect well.file(taken(0, level: 12_000)) is :duplicate
  expect well.recovered_by is none and well.latest == taken(65_535)
}

test "a lost reading from before the water fell declares nothing" {
  var well = registered()
  _ = well.file(taken(40_000))
  expect well.file(taken(each(0, 7_232, 7_233, 39_999), level: 12_000)) is :older(_)
  expect well.recovered_by is none
}

// The lost readings' numbers are on both sides of every edge, in each lap that has gone by.
test "whatever its pace and losses, a logger's latest reading is the last that it took" (
  pace: Pace,
  silences: List<Silence>,
) {
  var well = Well.new(), count = 0
  for silence in [32_000, 32_000] + silences {
    count += silence
    latest = Reading { ..taken(count), time: count * 60 / pace }
    expect well.file(latest) is :latest(_, _)
    for laps in 1..=count / 65_536 + 1 {
      for ahead in [0, 1, 2, 500, 1_024, 1_025, 32_767, 32_768, 32_769, 65_535] {
        lost = Size.of(count - laps * 65_536 + ahead) else continue
        var after = copy well
        expect after.file(Reading { ..taken(lost), time: lost * 60 / pace }) is not :latest(_, _)
      }
    }
  }
}

test "however unevenly its clock runs on, a logger's lost reading is only filed" (
  stretches: List<Stretch>,
  lost_sequence: u16,
) {
  var well = registered(), count = 0, time = 1
  _ = well.file(Reading { ..taken(count), time })
  for stretch in stretches {
    lost_time = time - 1
    count += stretch.readings
    time += stretch.seconds
    latest = Reading { ..taken(count), time }
    expect well.file(latest) is :latest(_, _)
    for sequence in [lost_sequence, latest.sequence +% 1, latest.sequence +% 32_768] {
      _ = well.file(Reading { sequence, time: lost_time, level: 12_000 })
      expect well.latest == latest and well.recovered_by is none
    }
  }
}

test "a well whose clock is set back stands still, until the clock catches up or it's resynced" {
  var well = registered()
  start = 1_800_000_000
  for count in 0..=200_000 by 100 {
    _ = well.file(Reading { ..taken(count), time: start + count })
  }

  time = each(start + 200_000 - each(1, 3_600, 9 * 3_600), 0, 946_684_800)
  expect well.file(Reading { ..taken(200_001, level: 11_900), time }) is :older(_)
  is_resynced = each(false, true)
  if is_resynced { well.resync() }
  next_time = if is_resynced { time + 1 } else { start + 200_000 }
  expect well.file(Reading { ..taken(200_002, level: 11_900), time: next_time })
    is :latest(_, :recovered)
}

test "a well with a reading that's timed far in the future stands still, until it's resynced" {
  var well = Well.new()
  for count in 0..=200_000 by 100 { _ = well.file(taken(count)) }

  expect well.file(Reading { ..taken(200_001), time: Int.max_value() }) is :latest(_, _)
  expect well.file(taken(200_002)) is :older(_)
  well.resync()
  expect well.file(taken(200_003)) is :latest(_, _)
}

test "a well that falls back and recovers again is declared once" {
  var well = registered()
  expect well.file(taken(1, level: 11_899)) is :latest(_, :nothing_new)
  expect well.file(taken(2, level: 11_900)) is :latest(_, :recovered)
  expect well.file(taken(3, level: 11_000)) is :latest(_, :nothing_new)
  expect well.file(taken(4, level: 12_000)) is :latest(_, :nothing_new)
  expect well.recovered_by == taken(2, level: 11_900)
}

test "a dropped well files its readings and declares nothing, until it's registered again" {
  var well = with_hold(Hold(each(0, 600)), shutoff_time: 5_000)
  drawdown = well.drawdown else panic("it's registered")
  well.drop()
  for count in [4_000, 5_000, 6_000, 7_000] {
    expect well.file(taken(Size(count), level: 12_000)) is :latest(_, :nothing_new)
  }

  expect well.is_dropped and well.filed.size == 4
  well.register(drawdown)
  expect not well.is_dropped and well.recovered_by is none
  expect well.file(taken(7_000, level: 12_000)) is :duplicate
  expect well.file(taken(7_001, level: 12_000)) is :latest(_, :recovered)
}

// Work that grew with the file at each reading would take this far past a test's limit.
test "a long backlog is quickly filed, whatever its numbers, its order and the hold" {
  var well = with_hold(Hold(each(0, 604_800)))
  size = 200_000
  for count in 0..size { _ = well.file(taken(Size(size + 2 * count))) }

  latest = well.latest else panic("it has readings")
  sequence = latest.sequence +% each(0, 1, 1_024, 32_768, 65_535)
  stride = each(1, size - 1, 7_919)  // forward, backward and scattered
  for count in 0..size {
    time = Time(2 * (count * stride % size) + 1)
    expect well.file(Reading { sequence, time, level: 10_000 }) is :older(_)
  }
}
