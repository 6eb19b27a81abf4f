import random
import server/scenarios { CommandResult }
import ./model { DrawnDuty, DrawnLimit }
import ./samples { day, hours, in_two_periods, logged_as, six_unbroken, ten_hours }
import ./ships { Ship }

fn record_of(spans: [Span], limits: [Limit]) -> Record {
  Record.of("Ana", logged_as(:shift, spans), limits)
}

test "the duty that's named is the one that went past the limit" {
  // The first reaches the limit exactly, and the last only overlaps the second.
  record = record_of([hours(0, 14), hours(14, 16), hours(14, 15)], [ten_hours])
  expect record.shortfalls.map(shortfall => shortfall.tipped_by.line) == [1]
}

test "of the duties that began together, the first logged is named, whichever is longer" {
  (first, second) = each((15, 16), (16, 15), (15, 15))
  record = record_of([hours(0, 2), hours(1, 2), hours(0, first), hours(0, second)], [ten_hours])
  expect record.shortfalls.map(shortfall => shortfall.tipped_by.line) == [2]
}

test "a later duty puts off the time as logged, and not the time if stood down" {
  [shortfall] = record_of([hours(8, 23), hours(32, 36)], [ten_hours]).shortfalls
    else panic("there's one shortfall")
  expect shortfall.worst == hours(-1, 23)
  expect shortfall.rested_if_stood_down == 33 * 60
  expect shortfall.rested_as_logged == 37 * 60
}

test "the worst window ends with a run of duty, and is the first of those that tie" {
  // Every window that ends from hour 24 to hour 30 has no rest.
  expect record_of([hours(0, 30)], [ten_hours]).shortfalls.map(shortfall => shortfall.worst)
    == [hours(6, 30)]

  // Both days have 9 hours of rest.
  record = record_of([hours(8, 23), hours(32, 47)], [ten_hours])
  expect record.shortfalls.map(shortfall => shortfall.worst) == [hours(-1, 23)]
}

test "nobody is rested until every limit is met" {
  record = record_of([hours(0, 15)], [ten_hours, Limit { window: :week, rest: 160 * 60 }])
  expect record.shortfalls.map(shortfall => shortfall.rested_as_logged / 60) == [175, 175]
  expect record.shortfalls.map(shortfall => shortfall.rested_if_stood_down / 60) == [175, 175]
}

fn first_outside(spans: [Span], from: Int) -> Int {
  var time = from
  while spans.any(span => span.start <= time < span.end) { time += 1 }
  time
}

fn expect_rested_times(shortfall: Shortfall, spans: [Span], required: [Limit]) {
  tipped = shortfall.ends.start
  expect shortfall.rested_as_logged == model.first_rested(spans, required, tipped)

  stood_down = first_outside(spans, tipped)
  expect shortfall.off_duty == stood_down
  worked = spans.filter(span => span.start <= stood_down)
  expect shortfall.rested_if_stood_down == model.first_rested(worked, required, tipped)
  expect stood_down < shortfall.rested_if_stood_down <= shortfall.rested_as_logged
}

test "a record agrees with the model" (duties: List<DrawnDuty>, a: DrawnLimit, b: DrawnLimit) {
  spans = duties.map(duty => duty.span())
  both = [a.limit(), b.limit()]
  record = record_of(spans, both)
  expected = both.flat_map(limit => model.shortfalls(spans, limit).map(ends => (limit, ends)))
  expect record.shortfalls.map(shortfall => (shortfall.limit, shortfall.ends))
    == expected.sorted_by(((_, ends)) => ends.start)

  rest = model.rest_periods(spans)
  for shortfall in record.shortfalls {
    tipped = shortfall.ends.start
    under_way = spans.filter(span => span.start <= tipped <= span.end)
    expect under_way.min_by(span => span.start) == shortfall.tipped_by.span

    least = model.counted_rest(rest, shortfall.limit, shortfall.worst.end)
    expect tipped <= shortfall.worst.end < shortfall.ends.end
    for end in tipped..shortfall.ends.end {
      if shortfall.limit.periods is none or spans.any(span => span.start <= end <= span.end) {
        expect model.counted_rest(rest, shortfall.limit, end) >= least
      }
    }

    run_ends = spans.map(span => first_outside(spans, span.end)).sorted()
    worst_end = run_ends
      .filter(end => shortfall.holds(end))
      .first_where(end => model.counted_rest(rest, shortfall.limit, end) == least)
    expect worst_end == shortfall.worst.end

    expect_rested_times(shortfall, spans, both)
  }
}

const usual_limits: List<Limit> = [
  in_two_periods,
  six_unbroken,
  Limit { window: :week, rest: 77 * 60 },
]

type ShiftStart = Int where 0 <= it <= 11
type ShiftHours = Int where 12 <= it <= 14

// Scattered duties seldom come close to the usual limits. Eight days of long shifts do.
test "a roster's rested times agree with the model" (shifts: [(ShiftStart, ShiftHours); 8]) {
  var spans = List<Span>()
  for n, (start, length) in shifts { spans.push(hours(24 * n + start, 24 * n + start + length)) }

  for shortfall in record_of(spans, usual_limits).shortfalls {
    expect_rested_times(shortfall, spans, usual_limits)
  }
}

// Days of about 13 hours, which is just what 77 hours of rest a week allows. Some are split, and
// some nights have a callout.
fn long_roster(seed: u64, days: Int) -> List<Span> {
  var rng = random.new(seed), spans = List<Span>()
  for midnight in 0..days * day by day {
    start = midnight + 6 * 60 + rng.below(3 * 60)
    end = start + 12 * 60 + rng.below(2 * 60)
    if rng.below(3) == 0 {
      spans.push(Span { start, end: start + 6 * 60 })
      spans.push(Span { start: start + 7 * 60, end: end + 60 })
    } else {
      spans.push(Span { start, end })
    }

    if rng.below(3) == 0 {
      called = midnight + rng.below(4 * 60)
      spans.push(Span { start: called, end: called + 20 * rng.below(2) })
    }
  }

  rng.shuffle(edit spans)
  spans
}

const week_in_periods = Limit { window: :week, rest: 66 * 60, periods: 7 }

test "no shortfall is missed as the week slides over a long roster" (seed: u64) {
  spans = long_roster(seed, 21)
  required = usual_limits + [week_in_periods]
  record = record_of(spans, required)
  for limit in required {
    expect record.shortfalls
        .filter(shortfall => shortfall.limit == limit)
        .map(shortfall => shortfall.ends)
      == model.shortfalls(spans, limit)
  }
}

test "long rosters fall short of every limit, and recover, well after their first week" {
  required = usual_limits + [week_in_periods]
  found = List
    .filled_by(20, seed => record_of(long_roster(u64(seed), 21), required))
    .flat_map(record => record.shortfalls)
  in_third_week =
    found.filter(shortfall => shortfall.ends.start >= 14 * day and shortfall.ends.end <= 21 * day)
  for limit in required {
    expect in_third_week.count(shortfall => shortfall.limit == limit) >= 10
  }
}

// Ana's week of long shifts, without its first and last days.
const ana_midweek = """
  Ana,shift,2027-03-02 08:00,2027-03-02 21:00
  Ana,shift,2027-03-03 08:00,2027-03-03 21:00
  Ana,shift,2027-03-04 08:00,2027-03-04 21:00
  Ana,shift,2027-03-05 08:00,2027-03-05 21:00
  Ana,shift,2027-03-06 08:00,2027-03-06 21:00
  """

const ana_first_day = "Ana,shift,2027-03-01 02:00,2027-03-01 15:00"
const ana_last_day = "Ana,shift,2027-03-07 08:00,2027-03-07 22:00"

// Her shortfall in that week, up to its rested times.
const ana_short_week = """
    Short of 77h of rest in any week
      Fell short    2027-03-07 21:01 +01:00
      Tipped by     shift (duties.csv:8)
                    2027-03-07 08:00 +01:00 to 2027-03-07 22:00 +01:00
      Worst window  2027-02-28 22:00 +01:00 to 2027-03-07 22:00 +01:00
                    1h short: 76h of rest
  """

fn one_fell_short(record: Str) -> CommandResult {
  stdout = "{record}\n\n1 of 1 crew fell short. Time that isn't logged counts as rest.\n"
  CommandResult { exit_code: 1, stdout }
}

test "a week that's made up isn't rested until its last day has the unbroken rest" with scenarios {
  (first_day, clock_changes, rested): (Str, Str, Str) = each(
    (ana_first_day, "", "04:00 +01:00"),
    (ana_first_day, "2027-03-08 02:00,+02:00\n", "05:00 +02:00"),

    // Every limit is met at 02:00, and it doesn't matter that one isn't at 03:00.
    ("Ana,shift,2027-03-01 01:00,2027-03-01 14:00", "", "02:00 +01:00"),
  )

  ship = Ship(clock_changes).with_log("duties.csv", [first_day, ana_midweek, ana_last_day])
  expect ship.run("duties.csv") == one_fell_short("""
    Ana: 7 duties, 1 shortfall
    {ana_short_week}
        Rested at     2027-03-08 {rested}, if off duty from 2027-03-07 22:00 +01:00
    """)
}

test "a callout just before the rested time puts it off" with scenarios {
  callout = "Ana,callout,2027-03-08 03:30,2027-03-08 03:45"
  ship = Ship().with_log("duties.csv", [ana_first_day, ana_midweek, ana_last_day, callout])
  expect ship.run("duties.csv") == one_fell_short("""
    Ana: 8 duties, 3 shortfalls
    {ana_short_week}
        Rested at     2027-03-08 04:00 +01:00, if off duty from 2027-03-07 22:00 +01:00
                      2027-03-08 09:45 +01:00, with the later duties that are logged
      Short of 6h of unbroken rest in any day
        Fell short    2027-03-08 03:30 +01:00
        Tipped by     callout (duties.csv:9)
                      2027-03-08 03:30 +01:00 to 2027-03-08 03:45 +01:00
        Worst window  2027-03-07 03:45 +01:00 to 2027-03-08 03:45 +01:00
                      30m short: of 4h 15m + 5h 30m of rest, 5h 30m counts
        Rested at     2027-03-08 09:45 +01:00, if off duty from 2027-03-08 03:45 +01:00
      Short of 10h of rest in any day, in at most 2 periods
        Fell short    2027-03-08 03:31 +01:00
        Tipped by     callout (duties.csv:9)
                      2027-03-08 03:30 +01:00 to 2027-03-08 03:45 +01:00
        Worst window  2027-03-07 03:45 +01:00 to 2027-03-08 03:45 +01:00
                      15m short: 9h 45m of rest
        Rested at     2027-03-08 09:45 +01:00, if off duty from 2027-03-08 03:45 +01:00
    """)
}

test "a split shift isn't rested until the day's rest fits in two periods" with scenarios {
  ship = Ship().with_log("duties.csv", [
    ana_first_day,
    ana_midweek,
    "Ana,shift,2027-03-07 08:00,2027-03-07 14:00",
    "Ana,shift,2027-03-07 15:00,2027-03-07 23:00",
  ])

  expect ship.run("duties.csv") == one_fell_short("""
    Ana: 8 duties, 1 shortfall
      Short of 77h of rest in any week
        Fell short    2027-03-07 22:01 +01:00
        Tipped by     shift (duties.csv:9)
                      2027-03-07 15:00 +01:00 to 2027-03-07 23:00 +01:00
        Worst window  2027-02-28 23:00 +01:00 to 2027-03-07 23:00 +01:00
                      1h short: 76h of rest
        Rested at     2027-03-08 08:00 +01:00, if off duty from 2027-03-07 23:00 +01:00
    """)
}

test "the rested time with the later duties waits for the unbroken rest" with scenarios {
  rows = """
    Ben,shift,2027-03-01 08:00,2027-03-01 20:00
    Ben,shift,2027-03-02 02:00,2027-03-02 16:00
    Ben,shift,2027-03-03 08:00,2027-03-03 21:00
    Ben,shift,2027-03-04 08:00,2027-03-04 21:00
    Ben,shift,2027-03-05 08:00,2027-03-05 21:00
    Ben,shift,2027-03-06 08:00,2027-03-06 21:00
    Ben,shift,2027-03-07 08:00,2027-03-07 22:00
    Ben,shift,2027-03-08 08:00,2027-03-08 20:00
    Ben,shift,2027-03-08 22:00,2027-03-08 23:00
    """

  ship = Ship()
    .with_file("limits.csv", "window,rest,periods\nday,6h,1\nweek,77h,\n")
    .with_log("duties.csv", [rows])
  expect ship.run("duties.csv") == one_fell_short("""
    Ben: 9 duties, 1 shortfall
      Short of 77h of rest in any week
        Fell short    2027-03-07 21:01 +01:00
        Tipped by     shift (duties.csv:8)
                      2027-03-07 08:00 +01:00 to 2027-03-07 22:00 +01:00
        Worst window  2027-03-01 23:00 +01:00 to 2027-03-08 23:00 +01:00
                      2h short: 75h of rest
        Rested at     2027-03-08 09:00 +01:00, if off duty from 2027-03-07 22:00 +01:00
                      2027-03-09 05:00 +01:00, with the later duties that are logged
    """)
}
