// The reason that WAITING gives for a well.
part of well

// What keeps a well from being declared recovered.
pub type Obstacle =
  | unregistered
  | no_readings
  | check_logger
  | before_shutoff
  | rising(short: Int)
  | holding(left: Int)
  | next_reading

// README.md's table, in which the first row that fits is the one that counts.
pub spec fn Obstacle.explains(self, well: Well) -> Bool {
  drawdown = well.drawdown else return self is :unregistered
  if well.filed.size == 0 { return self is :no_readings }
  latest = well.latest else return false
  if well.may_be_stalled { return self is :check_logger }
  if drawdown.shutoff_time is some(time) and latest.time <= time { return self is :before_shutoff }
  if not drawdown.is_within_five_percent(latest.level) {
    return self is :rising(short) and every level: Level {
      drawdown.is_within_five_percent(level) == (level >= latest.level + short)
    }
  }

  if has_held(well.filed, drawdown, latest.time, well.hold) { return self is :next_reading }
  self is :holding(left) and well.has_held_exactly(well.hold - left)
}

// This is only meaningful for a well that hasn't recovered.
pub fn Well.obstacle(self) -> Obstacle {
  claim result.explains(self)

  drawdown = @drawdown else return :unregistered
  latest = @latest else return :no_readings
  if @may_be_stalled { return :check_logger }
  if not drawdown.is_after_shutoff(latest.time) { return :before_shutoff }
  if not drawdown.is_recovered_at(latest.level) { return :rising(drawdown.shortfall(latest.level)) }
  left = @hold - @held()
  if left > 0 { :holding(left) } else { :next_reading }
}

// A logger that's still counting on, or whose clock is still running on, can't leave its well
// standing still without the crew being told to check it.
pub proof fn stall_is_shown(well: Well, reading: Reading, latest: Reading) {
  require well.drawdown is not none and well.latest == latest and not well.filed.has(reading)
  require reading.time > latest.time
    or 1 <= (Int(reading.sequence) - latest.sequence).floor_mod(65_536) <= 32_768

  spec after = after_filing(well, reading).0

  claim (after.obstacle() is :check_logger) == (after.latest != reading)
}

// No late reading or copy hides that, and only a new latest reading ends it.
pub proof fn stall_stays_shown(well: Well, reading: Reading) {
  require well.obstacle() is :check_logger

  spec after = after_filing(well, reading).0

  claim (after.obstacle() is :check_logger) == (after.latest == well.latest)
}
