// Helpers for the tests in src/well/.
import ./drawdown { Level }

// The reading that a logger takes `count` seconds into a test, if it takes one each second.
fn taken(count: Size, level: Level = 10_000) -> Reading {
  Reading { sequence: u16.wrap(count), time: count, level }
}

fn registered() -> Well {
  var well = Well.new()
  well.register(Drawdown { static_level: 12_000, shutoff_level: 10_000 })
  well
}

fn with_hold(hold: Hold, shutoff_time: Int? = none) -> Well {
  var well = Well.new()
  well.register(Drawdown { static_level: 12_000, shutoff_level: 10_000, shutoff_time })
  well.set_hold(hold)
  well
}
