import ./model { DrawnDuty, DrawnLimit }
import ./samples { day, hours, in_two_periods, six_unbroken, ten_hours }

// Repeats one day's duties for some days.
fn daily(duties: [Span], days: Int) -> List<Span> {
  var all = List<Span>()
  for n in 0..days {
    for duty in duties {
      all.push(Span { start: duty.start + n * day, end: duty.end + n * day })
    }
  }

  all
}

test "a shortfall across midnight is found, though each calendar day has enough rest" {
  expect find(Timeline.of([hours(16, 31)]), ten_hours)
    == [Span { start: 30 * 60 + 1, end: 41 * 60 }]
}

test "exactly the limit is enough, and a minute less isn't" {
  expect find(Timeline.of([hours(0, 14)]), ten_hours).is_empty()
  expect find(Timeline.of([Span { start: 0, end: 841 }]), ten_hours)
    == [Span { start: 841, end: day + 1 }]
}

test "the usual routines meet the usual limits" {
  routine: List<Span> = each(
    [hours(8, 22)],
    [hours(0, 6), hours(12, 18)],
    [hours(0, 4), hours(12, 16)],
    [hours(6, 14), hours(16, 22)],
  )

  limit = each(ten_hours, in_two_periods, six_unbroken)
  expect find(Timeline.of(daily(routine, 5)), limit).is_empty()
}

test "a callout of no length breaks the night's sleep" {
  timeline = Timeline.of(daily([hours(8, 22)], 4) + [hours(51, 51)])
  expect find(timeline, ten_hours).is_empty()
  expect find(timeline, six_unbroken) == [hours(51, 76)]
}

test "a week can be short when no day is" {
  timeline = Timeline.of(daily([hours(8, 22)], 7))
  expect find(timeline, Limit { window: :week, rest: 77 * 60 })
    == [Span { start: 6 * day + 15 * 60 + 1, end: 7 * day + 15 * 60 }]
}

test "nobody is short without a duty" {
  expect find(Timeline.of([]), Limit { window: :day, rest: day, periods: 1 }).is_empty()
}

test "the search agrees with trying every window" (duties: List<DrawnDuty>, drawn: DrawnLimit) {
  spans = duties.map(duty => duty.span())
  expect find(Timeline.of(spans), drawn.limit()) == model.shortfalls(spans, drawn.limit())
}

test "a short window is only let off if both of its edges cut a rest period" (
  duties: List<DrawnDuty>,
  drawn: DrawnLimit,
) {
  (spans, limit) = (duties.map(duty => duty.span()), drawn.limit())
  found = find(Timeline.of(spans), limit)
  periods = model.rest_periods(spans)
  for end in 0..11 * day {
    if model.counted_rest(periods, limit, end) >= limit.rest { continue }
    if found.any(shortfall => shortfall.start <= end < shortfall.end) { continue }
    for edge in [end - limit.window.minutes, end] {
      expect periods.any(rest => rest.start < edge < rest.end)
    }
  }
}
