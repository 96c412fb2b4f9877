// One well's record, and what REGISTER, RESYNC and DROP do to it. The parts in src/well/ have its
// other rules. No other module can write its fields.
must not panic

part well/filing, well/hold, well/status, well/waiting

import ./drawdown { Drawdown, Level }
import ./legacy
import ./reading { Reading, StallSign, Time }
import ./timeline { Timeline }

pub type Well {
  pub readonly drawdown: Drawdown? = none,
  pub readonly filed: Set<Reading> = Set(),  // in order of arrival
  pub readonly latest: Reading? = none,
  pub readonly recovered_by: Reading? = none,  // the reading that was announced
  pub readonly hold: Hold = 0,
  pub readonly is_dropped: Bool = false,      // off the test, until it's registered
  pub readonly may_be_stalled: Bool = false,  // until there's a new latest reading, or a resync
  timeline: Timeline = Timeline.new(),        // of all that's filed, but only while there's a hold
}
  claim if @latest is some(latest) { @filed.has(latest) } else { @filed.size == 0 }

  // A recovered well has a reading on file that bears that out.
  claim if @recovered_by is some(reading) {
    @filed.has(reading) and @is_within_five_percent(reading)
  }

  // No reading from while the pump ran, or before, sends the crew home.
  claim if @recovered_by is some(reading) and @drawdown?.shutoff_time is some(shutoff_time) {
    reading.time > shutoff_time
  }

  // The timeline is never out of date.
  claim if @hold > 0 { is_timeline_of(@timeline, @filed, @drawdown) }

  // A recovery is never taken back, so it can't be declared again.
  claim every method {
    if old @recovered_by is not none { @recovered_by == old @recovered_by }
  }

  // Nothing declares a dropped well recovered, and only a registration brings it back.
  claim every method {
    if old @is_dropped { @recovered_by == old @recovered_by }
  }

  claim every method except [register] {
    if old @is_dropped { @is_dropped }
  }

  // Only a reading or a resync changes whether the crew is told to check the logger.
  claim every method except [file, resync] { @may_be_stalled == old @may_be_stalled }

spec fn Well.is_within_five_percent(self, reading: Reading) -> Bool {
  @drawdown is some(drawdown) and drawdown.is_within_five_percent(reading.level)
}

pub fn Well.new() -> Well {
  claim result.drawdown is none and result.filed.size == 0
  claim result.latest is none and result.recovered_by is none and result.hold == 0
  claim not result.is_dropped and not result.may_be_stalled

  Well {}
}

// The operator can correct a well's registration until its recovery has been declared by it.
pub fn Well.can_register(self, drawdown: Drawdown) -> Bool {
  @recovered_by is none or @drawdown == drawdown
}

pub spec fn Well.is_after_register(self, was: Well, drawdown: Drawdown) -> Bool {
  identical(self, Well { ..was, drawdown, is_dropped: false, timeline: @timeline })
}

// This never declares recovery, since a reading that's already on file and near the static level
// may be from before the water fell.
pub fn Well.register(edit self, drawdown: Drawdown) {
  require @can_register(drawdown)

  claim @is_after_register(old self, drawdown)

  @is_dropped = false
  if @drawdown == drawdown { return }
  @drawdown = drawdown
  rebuild(edit @timeline, @hold, @filed, @drawdown)
}

// The last reading in the file becomes the latest, which ends any stall, and nothing else changes.
pub spec fn Well.is_after_resync(self, was: Well) -> Bool {
  identical(self, Well { ..was, latest: was.filed.keys().last(), may_be_stalled: false })
}

// A logger that has restarted looks just like late readings, so only the operator can ask for this.
pub fn Well.resync(edit self) {
  proved require @filed.size > 0

  claim @is_after_resync(old self)

  @latest = @filed.key_at(@filed.size - 1)
  @may_be_stalled = false
}

pub spec fn Well.is_after_drop(self, was: Well) -> Bool {
  identical(self, Well { ..was, is_dropped: true })
}

// The record is kept, and its readings are still filed, since the operator may want the well back.
pub fn Well.drop(edit self) {
  claim @is_after_drop(old self)

  @is_dropped = true
}
