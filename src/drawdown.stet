// How far the pump lowered a well and when it stopped, and how much the well has recovered.
must not panic

import ./reading { Time }

// The water's height in millimetres above any fixed datum, so pumping lowers it.
pub type Level = i32

pub data Drawdown {
  static_level: Level,
  shutoff_level: Level,
  shutoff_time: Time? = none,  // when the pump stopped, if the operator has said
} where shutoff_level < static_level

// Returns none unless the pump lowered the water.
pub fn Drawdown.between(
  static_level: Level,
  shutoff_level: Level,
  shutoff_time: Time?,
) -> Drawdown? {
  claim (result is none) == (shutoff_level >= static_level)
  claim if result is some(drawdown) {
    drawdown.static_level == static_level
      and drawdown.shutoff_level == shutoff_level
      and drawdown.shutoff_time == shutoff_time
  }

  if shutoff_level >= static_level { return none }
  Drawdown { static_level, shutoff_level, shutoff_time }
}

// With no shut-off time, the pump is taken to have stopped before any reading that's still to come.
pub fn Drawdown.is_after_shutoff(self, time: Time) -> Bool {
  if @shutoff_time is some(shutoff_time) { time > shutoff_time } else { true }
}

fn Drawdown.at_shutoff(self) -> Int { Int(@static_level) - @shutoff_level }

// This is negative if the water stands above its static level.
pub fn Drawdown.residual(self, level: Level) -> Int {
  // It's how far the water has yet to rise.
  claim level + result == @static_level

  Int(@static_level) - level
}

// The spec's rule, for claims.
pub spec fn Drawdown.is_within_five_percent(self, level: Level) -> Bool {
  100 * (Int(@static_level) - level) <= 5 * (Int(@static_level) - @shutoff_level)
}

pub fn Drawdown.is_recovered_at(self, level: Level) -> Bool {
  claim result == @is_within_five_percent(level)

  // Water that hasn't risen since shut-off is never recovered, and water that's back always is.
  claim if level <= @shutoff_level { not result }
  claim if level >= @static_level { result }

  @residual(level) <= @at_shutoff() / 20
}

// How many millimetres the water has yet to rise to be within five percent.
pub fn Drawdown.shortfall(self, level: Level) -> Int {
  claim every other: Level { @is_within_five_percent(other) == (other >= level + result) }

  @residual(level) - @at_shutoff() / 20
}

pub type Percent = Decimal(1)

// It's rounded down, so that 94.96 doesn't show as 95.0. It may be below 0 or above 100.
pub fn Drawdown.percent_recovered(self, level: Level) -> Percent {
  spec whole = Int(@static_level) - @shutoff_level
  spec regained = whole - (Int(@static_level) - level)

  // It never overstates the recovery, and understates it by less than a tenth of one percent.
  claim result.units * whole <= 1_000 * regained < (result.units + 1) * whole

  // It shows 95.0, 100.0 and 0.0 no sooner and no later than the water gets there.
  claim (result >= 95) == @is_within_five_percent(level)
  claim (result >= 100) == (level >= @static_level)
  claim (result >= 0) == (level >= @shutoff_level)

  risen = Int(level) - @shutoff_level
  Percent.units((1_000 * risen).floor_div(@at_shutoff()))
}

// The crew never sees the percentage fall, or the residual grow, while the water rises.
pub proof fn rising_water_shows_progress(drawdown: Drawdown, lower: Level, higher: Level) {
  require lower < higher

  claim drawdown.percent_recovered(lower) <= drawdown.percent_recovered(higher)
  claim drawdown.residual(lower) > drawdown.residual(higher)
}
