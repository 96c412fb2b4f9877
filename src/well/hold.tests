// These are all small, so that times tie and go back, and levels are near five percent.
type Small = Int where 0 <= it <= 9

type Change =
  | file(sequence: Small, time: Small, rise: Small)
  | register(rise_needed: Small, shutoff_time: Small?)
  | hold(Small)
  | resync

// How long a well has held, by README.md's definition and with no timeline.
fn plainly_held(well: Well) -> Int {
  (some(drawdown), some(latest)) = (well.drawdown, well.latest) else return 0
  var longest = 0
  for start in well.filed {
    is_all_good = well.filed
      .filter(reading => start.time <= reading.time <= latest.time)
      .all(
        reading => reading.level >= drawdown.static_level - 5
          and reading.time > (drawdown.shutoff_time else -1)
      )
    if is_all_good { longest = max(longest, latest.time - start.time) }
  }

  longest
}

test "with a hold, a spike declares nothing, and staying up for just that long does" {
  var well = with_hold(600)
  for (count, level) in [(100, 12_040), (101, 11_899), (102, 11_900), (701, 11_900)] {
    expect well.file(taken(Size(count), Level(level))) is :latest(_, :nothing_new)
  }

  expect well.status().held == 599
  expect well.file(taken(702, level: 11_900)) is :latest(_, :recovered)
}

test "a reading is only too early if it would have held without the shut-off time" {
  var well = with_hold(600, shutoff_time: 5_000)
  expect well.file(taken(4_000, level: 12_000)) is :latest(_, :nothing_new)
  expect well.file(taken(5_000, level: 12_000)) is :latest(_, :too_early)
  expect well.file(taken(5_001, level: 12_000)) is :latest(_, :nothing_new)
  expect well.file(taken(5_600, level: 12_000)) is :latest(_, :nothing_new)
  expect well.file(taken(5_601, level: 12_000)) is :latest(_, :recovered)
}

test "after a clock is set back, old readings count where their times fall" {
  var well = with_hold(600)
  for (sequence, time, level, held) in [
    (1, 1_000, 11_900, 0),
    (2, 1_500, 11_000, 0),
    (3, 1_600, 11_900, 0),
    (4, 1_400, 11_900, 400),  // The clock goes back to before the low reading,
    (5, 1_700, 11_900, 100),  // and then passes it again.
  ] {
    reading = Reading { sequence: u16(sequence), time, level: Level(level) }
    filing = well.file(reading)
    if sequence == 4 { well.resync() } else { expect filing is :latest(_, :nothing_new) }
    expect well.status().held == held and well.recovered_by is none
  }
}

test "whatever is done to a well, it has held as the readings' times say" (
  first_hold: Small,
  changes: List<Change>,
) {
  var well = Well.new()
  well.register(Drawdown { static_level: 7, shutoff_level: -93 })
  well.set_hold(first_hold)
  for change in changes {
    var declares = false
    match change {
      :file(sequence, time, rise) => {
        filing = well.file(Reading { sequence: u16(sequence), time, level: Level(rise) })
        if well.hold == 0 and well.recovered_by is not none { return }
        declares = filing is :latest(_, _) and plainly_held(well) >= well.hold > 0
      }
      :register(rise_needed, shutoff_time) => {
        static_level = Level(rise_needed + 5)
        well.register(Drawdown { static_level, shutoff_level: static_level - 100, shutoff_time })
      }
      :hold(hold) => well.set_hold(hold)
      :resync => if well.filed.size > 0 { well.resync() }
    }

    if well.hold > 0 { expect well.status().held == plainly_held(well) }
    expect well.recovered_by == if declares { well.latest } else { none }
    if declares { return }
  }
}
