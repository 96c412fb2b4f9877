// How long a well has to stay recovered, and how long it has.
part of well

const timeline_bytes_per_reading = 16

// How many seconds a well has to stay recovered before it's announced, up to a week. 0 is no hold.
pub type Hold = Int where 0 <= it <= 604_800

// ## What it means to have held

spec fn is_good(reading: Reading, drawdown: Drawdown) -> Bool {
  drawdown.is_within_five_percent(reading.level)
    and (if drawdown.shutoff_time is some(shutoff_time) { reading.time > shutoff_time })
}

spec fn is_good_span(filed: Set<Reading>, drawdown: Drawdown, from: Int, until: Int) -> Bool {
  every reading in filed {
    if from <= reading.time <= until { is_good(reading, drawdown) }
  }
}

// Whether there's a good span of at least `seconds`, from some reading's time up to `until`.
spec fn has_held(filed: Set<Reading>, drawdown: Drawdown, until: Int, seconds: Int) -> Bool {
  seconds <= 0 or any start in filed {
    until - start.time >= seconds and is_good_span(filed, drawdown, start.time, until)
  }
}

// A well with no registration or no readings has held for 0 seconds.
spec fn Well.has_held_exactly(self, seconds: Int) -> Bool {
  if @drawdown is some(drawdown) and @latest is some(latest) {
    has_held(@filed, drawdown, latest.time, seconds)
      and not has_held(@filed, drawdown, latest.time, seconds + 1)
  } else {
    seconds == 0
  }
}

// With a hold, no one reading sends the crew home. There's another from at least that long before,
// and none on file since then was low, or taken before the pump stopped.
pub proof fn stray_reading_announces_nothing(well: Well, reading: Reading) {
  require well.hold > 0 and well.recovered_by is none

  claim if after_filing(well, reading).0.recovered_by is not none {
    (any earlier in well.filed {
      earlier.time <= reading.time - well.hold and well.is_within_five_percent(earlier)
    })
      and (every other in well.filed {
        if reading.time - well.hold <= other.time <= reading.time {
          well.is_within_five_percent(other)
        }
      })
      and (if well.drawdown?.shutoff_time is some(time) { reading.time - time > well.hold })
  }
}

// ## Setting a hold

// The operator can change a well's hold until its recovery has been declared.
pub fn Well.can_hold(self, hold: Hold) -> Bool { @recovered_by is none or @hold == hold }

// About how much more memory `set_hold` would take.
pub fn Well.bytes_for_hold(self, hold: Hold) -> Int {
  claim (result > 0) == (@hold == 0 and hold > 0 and @filed.size > 0)

  if @hold == 0 and hold > 0 { @filed.size * timeline_bytes_per_reading } else { 0 }
}

pub spec fn Well.is_after_set_hold(self, was: Well, hold: Hold) -> Bool {
  identical(self, Well { ..was, hold, timeline: @timeline })
}

// This never declares recovery, even if the well has already held for that long.
pub fn Well.set_hold(edit self, hold: Hold) {
  require @can_hold(hold)

  claim @is_after_set_hold(old self, hold)

  if @hold == 0 or hold == 0 { rebuild(edit @timeline, hold, @filed, @drawdown) }
  @hold = hold
}

// ## The timeline, which says how long a well has held

spec fn is_timeline_of(timeline: Timeline, filed: Set<Reading>, drawdown: Drawdown?) -> Bool {
  timeline.size() <= filed.size and every time: Time {
    timeline.is_high_at(time)
        == (any reading in filed { reading.time == time and is_high(reading, drawdown) })
      and timeline.is_low_at(time)
        == (any reading in filed { reading.time == time and not is_high(reading, drawdown) })
  }
}

fn is_high(reading: Reading, drawdown: Drawdown?) -> Bool {
  drawdown is some(registered) and registered.is_recovered_at(reading.level)
}

// The old timeline is dropped first, since there may not be memory for two.
fn rebuild(edit timeline: Timeline, hold: Hold, filed: Set<Reading>, drawdown: Drawdown?) {
  claim if hold > 0 { is_timeline_of(timeline, filed, drawdown) }

  timeline = Timeline.new()
  if hold == 0 { return }
  for reading in filed { timeline.add(reading.time, is_high(reading, drawdown)) }
}

// For how many seconds a well with a hold has held.
fn Well.held(self) -> Int {
  claim result >= 0
  claim if @hold > 0 { @has_held_exactly(result) }

  latest = @latest else return 0
  seconds = @timeline.high_for(@drawdown?.shutoff_time, latest.time)
  if @hold > 0 and @drawdown is some(drawdown) {
    // It has held for this long, and not for a second more.
    proof timeline_shows_held(self, drawdown, latest.time, seconds)
    proof timeline_shows_held(self, drawdown, latest.time, seconds + 1)
  }

  seconds
}

// A span in the timeline is a span of good readings in the file, whatever the shut-off time.
proof fn timeline_shows_held(well: Well, drawdown: Drawdown, until: Time, seconds: Int) {
  require well.hold > 0
    and well.drawdown is some(registered)
    and drawdown == Drawdown { ..registered, shutoff_time: drawdown.shutoff_time }

  claim has_held(well.filed, drawdown, until, seconds)
    == (well.timeline.high_for(drawdown.shutoff_time, until) >= seconds)

  prove every reading in well.filed {
    if drawdown.is_within_five_percent(reading.level) {
      well.timeline.is_high_at(reading.time)
    } else {
      well.timeline.is_low_at(reading.time)
    }
  }
}
