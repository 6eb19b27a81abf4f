import random
import server/scenarios { CommandResult }
import ./model { DrawnDuty, DrawnExtra, DrawnLimit }
import ./records { Record }
import ./ships { Ship }
import ./voyages { DrawnVoyage }

const ten_hours = Limit { window: :day, rest: 10 * 60 }
const in_two_periods = Limit { window: :day, rest: 10 * 60, periods: 2 }
const six_unbroken = Limit { window: :day, rest: 6 * 60, periods: 1 }

fn hours(start: Int, end: Int) -> Span { Span { start: start * 60, end: end * 60 } }

// Numbers the duties' lines from 0.
fn logged(spans: [Span]) -> List<Duty> {
  List.filled_by(spans.size, line => Duty {
    kind: :callout,
    span: spans[line],
    note: "",
    log: "deck",
    line,
  })
}

fn clashing_line(spans: [Span], extra: Span) -> Int? {
  some(:clash(duty)) = reason(logged(spans), [ten_hours], extra) else return none
  duty.line
}

fn short_from(spans: [Span], required: [Limit], extra: Span) -> (Limit, Int)? {
  some(:shortfall(breach)) = reason(logged(spans), required, extra) else return none
  (breach.limit, breach.ends.start)
}

test "touching is fine, but a callout of no length inside the duty clashes" {
  touching = [hours(8, 12), hours(12, 12), hours(14, 14), hours(14, 18)]
  expect clashing_line(touching, hours(12, 14)) is none
  expect clashing_line(touching + [hours(13, 13)], hours(12, 14)) == 4
}

test "the clash that began first is named, then the first logged, before any shortfall" {
  (first, second) = each((15, 16), (16, 15))
  expect clashing_line([hours(13, 14), hours(0, first), hours(0, second)], hours(12, 20)) == 1
}

test "a shortfall that's over, or too far ahead, doesn't count" {
  // Alone, this is short in the windows that end from 14:01 on the first day to 00:59 on the next.
  long_day = [hours(24, 39)]
  expect short_from(long_day, [ten_hours], hours(49, 50)) is none
  expect short_from(long_day, [ten_hours], Span { start: 49 * 60 - 1, end: 50 * 60 })
    == (ten_hours, 38 * 60 + 1)

  expect short_from(long_day, [ten_hours], hours(13, 14)) is none
  expect short_from(long_day, [ten_hours], Span { start: 13 * 60, end: 14 * 60 + 1 }) is not none
}

test "a tie goes to the limit that's listed first" {
  both = each([ten_hours, in_two_periods], [in_two_periods, ten_hours])
  expect short_from([], both, hours(0, 15)) == (both[0], 14 * 60 + 1)
}

test "a window that's excused doesn't turn anyone down" {
  // The day from 03:00 to 03:00 has only 5h + 5h.
  days = [hours(8, 22), hours(32, 44), hours(56, 70)]
  expect short_from(days, [six_unbroken], hours(44, 46)) is none
}

test "the reason agrees with the model" (
  duties: List<DrawnDuty>,
  drawn: DrawnExtra,
  a: DrawnLimit,
  b: DrawnLimit,
) {
  (extra, both) = (drawn.span(), [a.limit(), b.limit()])
  spans = duties.map(duty => duty.span()).filter(span => not model.clashes(span, extra))
  expect short_from(spans, both, extra) == model.shortfall_with(spans, both, extra)
}

test "the latest end is set by a limit, by a later watch, or by the next duty" {
  expect latest_end(Timeline.of([]), [ten_hours], 0) == 14 * 60
  expect latest_end(Timeline.of([hours(12, 24)]), [ten_hours], 0) == 2 * 60
  expect latest_end(Timeline.of([hours(1, 1)]), [ten_hours], 0) == 60
  expect latest_end(Timeline.of([hours(-14, 0)]), [ten_hours], 0) == 0
}

test "the laxest limit allows a minute under a week, and the harshest nothing" {
  expect latest_end(Timeline.of([]), [Limit { window: :week, rest: 1 }], 0) == 168 * 60 - 1
  expect latest_end(Timeline.of([]), [Limit { window: :day, rest: 24 * 60 }], 0) == 0
}

test "the model can take the latest end, and not a minute more" (
  duties: List<DrawnDuty>,
  drawn: DrawnExtra,
  a: DrawnLimit,
  b: DrawnLimit,
) {
  (spans, extra, both) = (duties.map(duty => duty.span()), drawn.span(), [a.limit(), b.limit()])
  end = latest_end(Timeline.of(spans), both, extra.start)
  expect end == extra.start or model.can_take(spans, both, Span { ..extra, end })
  expect not model.can_take(spans, both, Span { ..extra, end: end + 1 })
  expect (end >= extra.end) == (reason(logged(spans), both, extra) is none)
}

test "a later start may be 168 hours on, and no more" {
  until = each(168 * 60, 168 * 60 + 1)
  callouts = List.filled_by(169, n => Span { start: until - n * 60, end: until - n * 60 })
  expect next_start(Timeline.of(callouts), [ten_hours], hours(0, 2))
    == if until == 168 * 60 { some(until) } else { none }
}

test "a start is found when it's the only minute of a rest that would do" {
  // An hour at 06:00 leaves 6 hours unbroken on either side.
  spans = [hours(-18, 0), hours(13, 31)]
  expect next_start(Timeline.of(spans), [six_unbroken], hours(0, 1)) == 6 * 60
  expect next_start(Timeline.of(spans), [six_unbroken], hours(6, 7)) == 37 * 60
}

data Roster { spans: List<Span>, required: List<Limit>, extra: Span }

// Up to twelve days of duty, and limits that it's close to, so that a few starts would do.
fn tight_roster(seed: u64) -> Roster {
  var rng = random.new(seed), spans = List<Span>(), start = 0

  // Whole hours make for ties.
  unit = if rng.below(2) == 0 { 60 } else { 1 }
  days = 2 + rng.below(11)
  while start < days * 24 * 60 {
    end = start + if rng.below(5) == 0 { 0 } else { rng.below(12 * 60).round_up(unit) }
    spans.push(Span { start, end })
    start = end + rng.below(16 * 60).round_up(unit)
  }

  var required: List<Limit> = [
    Limit { window: :day, rest: (6 + rng.below(6)) * 60 },
    Limit { window: :day, rest: (4 + rng.below(5)) * 60, periods: 1 },
    Limit { window: :day, rest: (6 + rng.below(6)) * 60, periods: 2 },
    Limit { window: :week, rest: (95 + rng.below(20)) * 60 },
    Limit { window: :week, rest: (45 + rng.below(20)) * 60, periods: 5 },
  ]

  rng.shuffle(edit required)
  required.truncate(1 + rng.below(3))
  extra = Span { start: 0, end: (1 + rng.below(8 * 60)).round_up(unit) }
  Roster { spans, required, extra: extra.delayed(rng.below(4 * 24 * 60).round_up(unit)) }
}

test "the next start agrees with trying every minute" (seed: u64) {
  Roster { spans, required, extra } = tight_roster(seed)
  duties = logged(spans)
  var expected: Int? = none
  for start in extra.start + 1..=extra.start + 168 * 60 {
    if reason(duties, required, Span { start, end: start + extra.minutes() }) is none {
      expected = start
      break
    }
  }

  expect next_start(Timeline.of(spans), required, extra) == expected
}

test "tight rosters have next starts in mid-rest, as a duty ends, and not at all" {
  var mid_rest = 0, after_duty = 0, no_start = 0
  for seed in 0..100 {
    Roster { spans, required, extra } = tight_roster(u64(seed))
    match next_start(Timeline.of(spans), required, extra) {
      none => no_start += 1
      some(start) if spans.any(span => span.end == start) => after_duty += 1
      some(start) => mid_rest += Int(start > extra.start + 1)
    }
  }

  expect mid_rest >= 20 and after_duty >= 10 and no_start >= 5
}

fn offered_hours(given: Answer, extra: Span) -> List<Span> {
  match given {
    :can_take(end) => [extra, Span { ..extra, end }]
    :turned_down(turned_down) => [
      turned_down.work_until.map(end => Span { ..extra, end }),
      turned_down.next_start.map(start => Span { start, end: start + extra.minutes() }),
    ].filter_map(offer => offer)
  }
}

// Each shortfall's limit, its extent and the rest in its worst window.
fn reported(spans: [Span], required: [Limit]) -> List<(Limit, Span, Int)> {
  record = Record.of("Ana", logged(spans), required)
  record.shortfalls.map(
    short => (short.limit, short.ends, short.limit.counted_rest(record.timeline, short.worst.end))
  )
}

test "logging the hours that are offered leaves the shortfalls as they were" (seed: u64) {
  Roster { spans, required, extra } = tight_roster(seed)
  for offer in offered_hours(answer(logged(spans), required, extra), extra) {
    expect reported(spans + [offer], required) == reported(spans, required)
  }
}

test "everyone's answer on cover is printed as it is, and in its place" (
  voyage: DrawnVoyage,
  extra: DrawnExtra,
) with scenarios {
  (exit_code, stdout) = voyage.expected_cover(extra.span())
  expect Ship.on(voyage).run(voyage.cover_arguments(extra.span()))
    == CommandResult { exit_code, stdout }
}
