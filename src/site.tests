const two_metres = Drawdown { static_level: 12_000, shutoff_level: 10_000 }

test "stray loggers can't take the room that the operator needs" {
  var site = Site.new()
  for number in 0..1_000 {
    site.check_room_for_logger("stray{number}")
    _ = site.file("stray{number}", Reading { sequence: 0, time: 0, level: 0 })
  }

  expect site.check_room_for_logger("OW0") fails :too_many_wells
  for number in 0..1_000 {
    site.check_register("OW{number}", two_metres)
    site.check_room_to_register("OW{number}")
    site.register("OW{number}", two_metres)
  }

  site.check_room_for_logger("OW0")
  site.check_register("stray0", two_metres)
  site.check_room_to_register("stray0")
  expect site.check_room_to_register("OW1000") fails :too_many_wells
}

test "dropped wells count toward both limits, and can still be heard and registered" {
  var site = Site.new()
  for number in 0..2_000 {
    if number == 1_000 {
      expect site.check_room_for_logger("stray") fails :too_many_wells
    }

    site.register("OW{number}", two_metres)
    site.drop("OW{number}")
  }

  expect site.check_room_to_register("OW2000") fails :too_many_wells
  site.check_room_for_logger("OW0")
  site.check_register("OW0", two_metres)
  site.check_room_to_register("OW0")
}

test "the pages of a well's file hold each reading once" {
  var site = Site.new()
  sent = List.filled_by(2_001, count => Reading { sequence: u16(count), time: 0, level: 0 })
  for reading in sent { _ = site.file("OW1", reading) }

  pages = [0, 1_000, 2_000, 2_001].map(skip => site.readings("OW1", Size(skip)))
  expect pages.map(page => page.size) == [1_000, 1_000, 1, 0]
  expect pages.flat_map(page => page) == sent
}
