// The times of a well's readings, in order. The file is in order of arrival, so without this each
// late reading, and each step back of a logger's clock, would need a search of all of it.
must not panic

import sorted { SortedMap }
import ./reading { Time }

// A time is in both maps if two readings that share it disagree.
pub type Timeline {
  high: SortedMap<Time, ()> = SortedMap.new(),  // when the level was within five percent
  low: SortedMap<Time, ()> = SortedMap.new(),   // when it wasn't
}

pub fn Timeline.new() -> Timeline { Timeline {} }

pub fn Timeline.add(edit self, time: Time, is_high: Bool) {
  _ = if is_high { @high.put(time, ()) } else { @low.put(time, ()) }
}

// The length of the longest span that starts at a high time later than `after`, ends at `until`,
// and includes no low time. It's 0 if there's no such span.
pub fn Timeline.high_for(self, after: Time?, until: Time) -> Int {
  var starts = @high.iter().at_most(until)
  if after is some(time) { starts = starts.greater_than(time) }
  var lows = @low.iter().at_most(until).descending()
  if lows.next() is some(last_low) { starts = starts.greater_than(last_low.key) }
  if starts.next() is some(start) { until - start.key } else { 0 }
}

// Whether `high_for` is at least `seconds`. This is asked at almost every reading, and at a restart
// that would double the time, but the last low time usually settles it with no search.
pub fn Timeline.is_high_for(self, seconds: Size, after: Time?, until: Time) -> Bool {
  if seconds == 0 { return true }
  if @low.last() is some(last_low) and until - seconds <= last_low.key <= until { return false }
  @high_for(after, until) >= seconds
}
