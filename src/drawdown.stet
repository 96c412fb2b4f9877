// How far the pump lowered a well, and how much of that it has recovered.
must not panic

// The water's height in millimetres above any fixed datum, so pumping lowers it.
pub type Level = i32

pub data Drawdown { static_level: Level, shutoff_level: Level } where shutoff_level < static_level

// Returns none unless the pump lowered the water.
pub fn Drawdown.between(static_level: Level, shutoff_level: Level) -> Drawdown? {
  if shutoff_level < static_level { Drawdown { static_level, shutoff_level } } else { none }
}

fn Drawdown.at_shutoff(self) -> Int { Int(@static_level) - @shutoff_level }

// This is negative if the water stands above its static level.
pub fn Drawdown.residual(self, level: Level) -> Int { Int(@static_level) - level }

// The spec's rule, for claims.
pub spec fn Drawdown.is_within_five_percent(self, level: Level) -> Bool {
  100 * (Int(@static_level) - level) <= 5 * (Int(@static_level) - @shutoff_level)
}

pub fn Drawdown.is_recovered_at(self, level: Level) -> Bool {
  claim result == @is_within_five_percent(level)

  // Water that hasn't risen since shut-off is never recovered, and water that's back always is.
  claim if level <= @shutoff_level { not result }
  claim if level >= @static_level { result }

  @residual(level) <= @at_shutoff() / 20
}

pub type Percent = Decimal(1)

// It's rounded down, so that 94.96 doesn't show as 95.0. It may be below 0 or above 100.
pub fn Drawdown.percent_recovered(self, level: Level) -> Percent {
  claim (result >= 95) == @is_within_five_percent(level)

  risen = Int(level) - @shutoff_level
  Percent.units((1_000 * risen).floor_div(@at_shutoff()))
}
