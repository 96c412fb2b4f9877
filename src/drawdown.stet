// How far the pump lowered a well.
must not panic

// The water's height in millimetres above any fixed datum, so pumping lowers it.
pub type Level = i32

pub data Drawdown { static_level: Level, shutoff_level: Level } where shutoff_level < static_level

// Returns none unless the pump lowered the water.
pub fn Drawdown.between(static_level: Level, shutoff_level: Level) -> Drawdown? {
  if shutoff_level < static_level { Drawdown { static_level, shutoff_level } } else { none }
}
