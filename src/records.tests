import ./model { DrawnDuty, DrawnLimit }

const ten_hours = Limit { window: :day, rest: 10 * 60 }

// Numbers the duties' lines from 0.
fn record_of(spans: [Span], limits: [Limit]) -> Record {
  var duties = List<Duty>()
  for line, span in spans {
    duties.push(Duty { kind: :shift, span, note: "", log: "deck", line })
  }

  Record.of("Ana", duties, limits)
}

fn hours(start: Int, end: Int) -> Span { Span { start: start * 60, end: end * 60 } }

test "the duty that's named is the one that went past the limit" {
  // The first reaches the limit exactly, and the last only overlaps the second.
  record = record_of([hours(0, 14), hours(14, 16), hours(14, 15)], [ten_hours])
  expect record.shortfalls.map(shortfall => shortfall.tipped_by.line) == [1]
}

test "of the duties that began together, the first logged is named, whichever is longer" {
  (first, second) = each((15, 16), (16, 15), (15, 15))
  record = record_of([hours(0, 2), hours(1, 2), hours(0, first), hours(0, second)], [ten_hours])
  expect record.shortfalls.map(shortfall => shortfall.tipped_by.line) == [2]
}

test "a later duty puts off the time as logged, and not the time if stood down" {
  [shortfall] = record_of([hours(8, 23), hours(32, 36)], [ten_hours]).shortfalls
    else panic("there's one shortfall")
  expect shortfall.worst == hours(-1, 23)
  expect shortfall.rested_if_stood_down == 33 * 60
  expect shortfall.rested_as_logged == 37 * 60
}

test "the worst window ends with a run of duty, and is the first of those that tie" {
  // Every window that ends from hour 24 to hour 30 has no rest.
  expect record_of([hours(0, 30)], [ten_hours]).shortfalls.map(shortfall => shortfall.worst)
    == [hours(6, 30)]

  // Both days have 9 hours of rest.
  record = record_of([hours(8, 23), hours(32, 47)], [ten_hours])
  expect record.shortfalls.map(shortfall => shortfall.worst) == [hours(-1, 23)]
}

test "nobody is rested until every limit is met" {
  record = record_of([hours(0, 15)], [ten_hours, Limit { window: :week, rest: 160 * 60 }])
  expect record.shortfalls.map(shortfall => shortfall.rested_as_logged / 60) == [175, 175]
  expect record.shortfalls.map(shortfall => shortfall.rested_if_stood_down / 60) == [175, 175]
}

fn first_outside(spans: [Span], from: Int) -> Int {
  var time = from
  while spans.any(span => span.start <= time < span.end) { time += 1 }
  time
}

fn expect_rested_times(shortfall: Shortfall, spans: [Span], required: [Limit]) {
  tipped = shortfall.ends.start
  expect shortfall.rested_as_logged == model.first_rested(spans, required, tipped)

  stood_down = first_outside(spans, tipped)
  expect shortfall.off_duty == stood_down
  worked = spans.filter(span => span.start <= stood_down)
  expect shortfall.rested_if_stood_down == model.first_rested(worked, required, tipped)
  expect stood_down < shortfall.rested_if_stood_down <= shortfall.rested_as_logged
}

test "a record agrees with the model" (duties: List<DrawnDuty>, a: DrawnLimit, b: DrawnLimit) {
  spans = duties.map(duty => duty.span())
  both = [a.limit(), b.limit()]
  record = record_of(spans, both)
  expected = both.flat_map(limit => model.shortfalls(spans, limit).map(ends => (limit, ends)))
  expect record.shortfalls.map(shortfall => (shortfall.limit, shortfall.ends))
    == expected.sorted_by(((_, ends)) => ends.start)

  rest = model.rest_periods(spans)
  for shortfall in record.shortfalls {
    tipped = shortfall.ends.start
    under_way = spans.filter(span => span.start <= tipped <= span.end)
    expect under_way.min_by(span => span.start) == shortfall.tipped_by.span

    least = model.counted_rest(rest, shortfall.limit, shortfall.worst.end)
    expect tipped <= shortfall.worst.end < shortfall.ends.end
    for end in tipped..shortfall.ends.end {
      if shortfall.limit.periods is none or spans.any(span => span.start <= end <= span.end) {
        expect model.counted_rest(rest, shortfall.limit, end) >= least
      }
    }

    run_ends = spans.map(span => first_outside(spans, span.end)).sorted()
    worst_end = run_ends
      .filter(end => shortfall.holds(end))
      .first_where(end => model.counted_rest(rest, shortfall.limit, end) == least)
    expect worst_end == shortfall.worst.end

    expect_rested_times(shortfall, spans, both)
  }
}

type ShiftStart = Int where 0 <= it <= 11
type ShiftHours = Int where 12 <= it <= 14

// Scattered duties seldom come close to the usual limits. Eight days of long shifts do.
test "a roster's rested times agree with the model" (shifts: [(ShiftStart, ShiftHours); 8]) {
  var spans = List<Span>()
  for day, (start, length) in shifts {
    spans.push(hours(24 * day + start, 24 * day + start + length))
  }

  required = [
    Limit { window: :day, rest: 10 * 60, periods: 2 },
    Limit { window: :day, rest: 6 * 60, periods: 1 },
    Limit { window: :week, rest: 77 * 60 },
  ]

  for shortfall in record_of(spans, required).shortfalls {
    expect_rested_times(shortfall, spans, required)
  }
}
