fn drawn_down_by(millimetres: Level) -> Drawdown {
  Drawdown { static_level: 0, shutoff_level: -millimetres }
}

test "five percent is recovered, and a millimetre more isn't" {
  (drawdown, allowed): (Level, Level) = each((2_000, 100), (1_999, 99), (20, 1), (19, 0), (1, 0))
  expect drawn_down_by(drawdown).is_recovered_at(-allowed)
  expect not drawn_down_by(drawdown).is_recovered_at(-allowed - 1)
}

test "the percentage is rounded down, and isn't held between 0 and 100" {
  (level, shown): (Level, Str) =
    each((-10_000, "0.0"), (-501, "94.9"), (-500, "95.0"), (100, "101.0"), (-10_001, "-0.1"))
  expect "{drawn_down_by(10_000).percent_recovered(level)}" == shown
}

test "the extreme levels don't overflow" {
  (low, high) = (Level.min_value(), Level.max_value())
  expect Drawdown { static_level: high, shutoff_level: low }.percent_recovered(high) == 100
  expect Drawdown { static_level: low + 1, shutoff_level: low }.percent_recovered(high)
    == 429_496_729_500
}
