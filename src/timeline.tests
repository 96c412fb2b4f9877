// There are few of these, so that they often tie.
type Second = Int where 0 <= it <= 12

test "a timeline finds the span that trying every start finds" (
  marks: List<(Second, Bool)>,
  after: Second?,
  until: Second,
) {
  var timeline = Timeline.new()
  for (time, is_high) in marks { timeline.add(time, is_high) }

  var longest = 0
  for (start, _) in marks {
    if after is some(time) and start <= time { continue }
    if marks.all(((time, is_high)) => is_high or not (start <= time <= until)) {
      longest = max(longest, until - start)
    }
  }

  expect timeline.high_for(after, until) == longest
  for seconds in 0..=13 {
    expect timeline.is_high_for(seconds, after, until) == (longest >= seconds)
  }
}

test "a span may run from the first time that there is to the last" {
  var timeline = Timeline.new()
  timeline.add(0, is_high: true)
  expect timeline.high_for(none, Int.max_value()) == Int.max_value()
  timeline.add(Int.max_value(), is_high: false)
  expect timeline.high_for(none, Int.max_value()) == 0
}
