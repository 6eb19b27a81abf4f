fn span(start: Int, end: Int) -> Span { Span { start, end } }

test "duties that overlap or meet become one stretch" {
  timeline = Timeline.of([span(50, 60), span(10, 30), span(0, 20), span(12, 14), span(30, 35)])
  expect timeline.stretches == [span(0, 35), span(50, 60)]
}

test "rest is cut off at the window's edges" {
  timeline = Timeline.of([span(10, 20), span(30, 40)])
  expect timeline.rest_in(span(5, 45)) == [span(5, 10), span(20, 30), span(40, 45)]
  expect timeline.rest_in(span(15, 35)) == [span(20, 30)]
  expect timeline.rest_in(span(10, 20)).is_empty()
}

test "a callout that takes no time still breaks the rest" {
  expect Timeline.of([span(4, 4)]).rest_in(span(0, 10)) == [span(0, 4), span(4, 10)]
}

type Small = Int where 0 <= it <= 20

test "rest matches a walk through each minute" (
  duties: List<(Small, Small)>,
  from: Small,
  length: Small,
) {
  spans = duties.map(((start, minutes)) => span(start, start + minutes / 4))
  var expected = List<Span>()
  for minute in from..from + length {
    if spans.any(duty => duty.start <= minute < duty.end) { continue }
    if minute == from or spans.any(duty => duty.end == minute) {
      expected.push(span(minute, minute + 1))
    } else {
      expected[expected.size - 1].end += 1
    }
  }

  expect Timeline.of(spans).rest_in(span(from, from + length)) == expected
}

test "looking up stretches by time" {
  timeline = Timeline.of([span(10, 20), span(25, 25), span(30, 40)])
  expect timeline.stretches_touching(span(20, 30)) == timeline.stretches
  expect timeline.stretches_touching(span(21, 29)) == [span(25, 25)]
  expect [9, 10, 20, 25, 39].map(from => timeline.first_free(from)) == [9, 20, 20, 25, 40]
}
