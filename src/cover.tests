import ./model { DrawnDuty, DrawnLimit }

const ten_hours = Limit { window: :day, rest: 10 * 60 }
const in_two_periods = Limit { window: :day, rest: 10 * 60, periods: 2 }
const six_unbroken = Limit { window: :day, rest: 6 * 60, periods: 1 }

fn hours(start: Int, end: Int) -> Span { Span { start: start * 60, end: end * 60 } }

// Numbers the duties' lines from 0.
fn logged(spans: [Span]) -> List<Duty> {
  List.filled_by(spans.size, line => Duty {
    kind: :callout,
    span: spans[line],
    note: "",
    log: "deck",
    line,
  })
}

fn clashing_line(spans: [Span], extra: Span) -> Int? {
  some(:clash(duty)) = reason(logged(spans), [ten_hours], extra) else return none
  duty.line
}

fn short_from(spans: [Span], required: [Limit], extra: Span) -> (Limit, Int)? {
  some(:shortfall(breach)) = reason(logged(spans), required, extra) else return none
  (breach.limit, breach.ends.start)
}

type DrawnExtra = DrawnDuty where it.span().minutes() > 0

test "touching is fine, but a callout of no length inside the duty clashes" {
  touching = [hours(8, 12), hours(12, 12), hours(14, 14), hours(14, 18)]
  expect clashing_line(touching, hours(12, 14)) is none
  expect clashing_line(touching + [hours(13, 13)], hours(12, 14)) == 4
}

test "the clash that began first is named, then the first logged, before any shortfall" {
  (first, second) = each((15, 16), (16, 15))
  expect clashing_line([hours(13, 14), hours(0, first), hours(0, second)], hours(12, 20)) == 1
}

test "a shortfall that's over, or too far ahead, doesn't count" {
  // Alone, this is short in the windows that end from 14:01 on the first day to 00:59 on the next.
  long_day = [hours(24, 39)]
  expect short_from(long_day, [ten_hours], hours(49, 50)) is none
  expect short_from(long_day, [ten_hours], Span { start: 49 * 60 - 1, end: 50 * 60 })
    == (ten_hours, 38 * 60 + 1)

  expect short_from(long_day, [ten_hours], hours(13, 14)) is none
  expect short_from(long_day, [ten_hours], Span { start: 13 * 60, end: 14 * 60 + 1 }) is not none
}

test "a tie goes to the limit that's listed first" {
  both = each([ten_hours, in_two_periods], [in_two_periods, ten_hours])
  expect short_from([], both, hours(0, 15)) == (both[0], 14 * 60 + 1)
}

test "a window that's excused doesn't turn anyone down" {
  // The day from 03:00 to 03:00 has only 5h + 5h.
  days = [hours(8, 22), hours(32, 44), hours(56, 70)]
  expect short_from(days, [six_unbroken], hours(44, 46)) is none
}

test "the reason agrees with the model" (
  duties: List<DrawnDuty>,
  drawn: DrawnExtra,
  a: DrawnLimit,
  b: DrawnLimit,
) {
  (extra, both) = (drawn.span(), [a.limit(), b.limit()])
  spans = duties.map(duty => duty.span()).filter(span => not model.clashes(span, extra))
  expect short_from(spans, both, extra) == model.shortfall_with(spans, both, extra)
}

test "the latest end is set by a limit, by a later watch, or by the next duty" {
  expect latest_end(Timeline.of([]), [ten_hours], 0) == 14 * 60
  expect latest_end(Timeline.of([hours(12, 24)]), [ten_hours], 0) == 2 * 60
  expect latest_end(Timeline.of([hours(1, 1)]), [ten_hours], 0) == 60
  expect latest_end(Timeline.of([hours(-14, 0)]), [ten_hours], 0) == 0
}

test "the laxest limit allows a minute under a week, and the harshest nothing" {
  expect latest_end(Timeline.of([]), [Limit { window: :week, rest: 1 }], 0) == 168 * 60 - 1
  expect latest_end(Timeline.of([]), [Limit { window: :day, rest: 24 * 60 }], 0) == 0
}

test "the model can take the latest end, and not a minute more" (
  duties: List<DrawnDuty>,
  drawn: DrawnExtra,
  a: DrawnLimit,
  b: DrawnLimit,
) {
  (spans, extra, both) = (duties.map(duty => duty.span()), drawn.span(), [a.limit(), b.limit()])
  end = latest_end(Timeline.of(spans), both, extra.start)
  expect end == extra.start or model.can_take(spans, both, Span { ..extra, end })
  expect not model.can_take(spans, both, Span { ..extra, end: end + 1 })
  expect (end >= extra.end) == (reason(logged(spans), both, extra) is none)
}
