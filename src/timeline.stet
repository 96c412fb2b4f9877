// The times of a well's readings, in order. The file is in order of arrival, so without this each
// late reading, and each step back of a logger's clock, would need a search of all of it.
must not panic

import sorted { SortedMap }
import ./reading { Time }

// A time is in both maps if two readings that share it disagree.
pub type Timeline {
  high: SortedMap<Time, ()> = SortedMap.new(),  // when the level was within five percent
  low: SortedMap<Time, ()> = SortedMap.new(),   // when it wasn't
}
  claim @high.is_valid() and @low.is_valid()

pub spec fn Timeline.is_high_at(self, time: Time) -> Bool { @high.has(time) }

pub spec fn Timeline.is_low_at(self, time: Time) -> Bool { @low.has(time) }

pub spec fn Timeline.size(self) -> Int { @high.size + @low.size }

pub fn Timeline.new() -> Timeline {
  claim result.size() == 0
  claim every time: Time { not result.is_high_at(time) and not result.is_low_at(time) }

  Timeline {}
}

pub fn Timeline.add(edit self, time: Time, is_high: Bool) {
  // A sorted map panics at this size, which is more than memory could hold. `must not panic` needs
  // both this and `never panics` to rule that out, and a `proved require` won't do.
  require @high.size < Size.max_items() and @low.size < Size.max_items()

  claim never panics
  claim @size() <= (old self).size() + 1
  claim every other: Time {
    @is_high_at(other) == ((old self).is_high_at(other) or (other == time and is_high))
      and @is_low_at(other) == ((old self).is_low_at(other) or (other == time and not is_high))
  }

  _ = if is_high { @high.put(time, ()) } else { @low.put(time, ()) }
}

// A span starts at a high time later than `after`, ends at `until`, and includes no low time.
pub spec fn Timeline.has_span(self, start: Time, after: Time?, until: Time) -> Bool {
  @is_high_at(start)
    and start <= until
    and (if after is some(time) { start > time })
    and every time: Time {
      if start <= time <= until { not @is_low_at(time) }
    }
}

// The length of the longest span, or 0 if there's none.
pub fn Timeline.high_for(self, after: Time?, until: Time) -> Int {
  claim 0 <= result <= until
  claim result == 0 or @has_span(until - result, after, until)
  claim every start: Time {
    if @has_span(start, after, until) { until - start <= result }
  }

  var starts = @high.iter().at_most(until)
  if after is some(time) { starts = starts.greater_than(time) }
  var lows = @low.iter().at_most(until).descending()
  if lows.next() is some(last_low) { starts = starts.greater_than(last_low.key) }
  if starts.next() is some(start) { until - start.key } else { 0 }
}

// This is asked at almost every reading, and the searches in `high_for` would nearly double the
// time of a restart. The last low time usually settles it without them.
pub fn Timeline.is_high_for(self, seconds: Size, after: Time?, until: Time) -> Bool {
  claim result == (@high_for(after, until) >= seconds)

  if seconds == 0 { return true }
  if @low.last() is some(last_low) and until - seconds <= last_low.key <= until { return false }
  @high_for(after, until) >= seconds
}
