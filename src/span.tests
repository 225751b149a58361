fn hours(start: Int, end: Int) -> Span {
  Span { start: Moment.epoch() + 1h * start, end: Moment.epoch() + 1h * end }
}

test "the gap and the longest time are those between the nearest and the furthest moments" {
  (a, b) = (each(0..4), each(0..4))
  (a_end, b_end) = (a + each(0..4), b + each(0..4))
  var times = List<Duration>()
  for one in a..=a_end {
    for other in b..=b_end { times.push(1h * (one - other).abs()) }
  }

  expect times.min() == gap(hours(a, a_end), hours(b, b_end))
  expect times.max() == longest_between(hours(a, a_end), hours(b, b_end))
}
