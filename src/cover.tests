import random
import server/scenarios { CommandResult }
import ./model { DrawnDuty, DrawnCover, DrawnLimit }
import ./records { Record }
import ./refusals { refusal }
import ./samples { hours, in_two_periods, logged_as, six_unbroken, ten_hours }
import ./ships { Ship, example_logs }
import ./voyages { DrawnVoyage }

fn clashing_line(spans: [Span], to_cover: Span) -> Int? {
  some(:clash(duty)) = reason(logged_as(:callout, spans), [ten_hours], to_cover) else return none
  duty.line
}

fn short_from(spans: [Span], required: [Limit], to_cover: Span) -> (Limit, Int)? {
  some(:shortfall(breach)) = reason(logged_as(:callout, spans), required, to_cover) else return none
  (breach.limit, breach.ends.start)
}

test "touching is fine, but a callout of no length inside the duty clashes" {
  touching = [hours(8, 12), hours(12, 12), hours(14, 14), hours(14, 18)]
  expect clashing_line(touching, hours(12, 14)) is none
  expect clashing_line(touching + [hours(13, 13)], hours(12, 14)) == 4
}

test "the clash that began first is named, then the first logged, before any shortfall" {
  (first, second) = each((15, 16), (16, 15))
  expect clashing_line([hours(13, 14), hours(0, first), hours(0, second)], hours(12, 20)) == 1
}

test "a shortfall that's over, or too far ahead, doesn't count" {
  // Alone, this is short in the windows that end from 14:01 on the first day to 00:59 on the next.
  long_day = [hours(24, 39)]
  expect short_from(long_day, [ten_hours], hours(49, 50)) is none
  expect short_from(long_day, [ten_hours], Span { start: 49 * 60 - 1, end: 50 * 60 })
    == (ten_hours, 38 * 60 + 1)

  expect short_from(long_day, [ten_hours], hours(13, 14)) is none
  expect short_from(long_day, [ten_hours], Span { start: 13 * 60, end: 14 * 60 + 1 }) is not none
}

test "a tie goes to the limit that's listed first" {
  both = each([ten_hours, in_two_periods], [in_two_periods, ten_hours])
  expect short_from([], both, hours(0, 15)) == (both[0], 14 * 60 + 1)
}

test "a window that's excused doesn't turn anyone down" {
  // The day from 03:00 to 03:00 has only 5h + 5h.
  days = [hours(8, 22), hours(32, 44), hours(56, 70)]
  expect short_from(days, [six_unbroken], hours(44, 46)) is none
}

test "the reason agrees with the model" (
  duties: List<DrawnDuty>,
  drawn: DrawnCover,
  a: DrawnLimit,
  b: DrawnLimit,
) {
  (to_cover, both) = (drawn.span(), [a.limit(), b.limit()])
  spans = duties.map(duty => duty.span()).filter(span => not model.clashes(span, to_cover))
  expect short_from(spans, both, to_cover) == model.shortfall_with(spans, both, to_cover)
}

test "the latest end is set by a limit, by a later watch, or by the next duty" {
  expect latest_end(Timeline.of([]), [ten_hours], 0) == 14 * 60
  expect latest_end(Timeline.of([hours(12, 24)]), [ten_hours], 0) == 2 * 60
  expect latest_end(Timeline.of([hours(1, 1)]), [ten_hours], 0) == 60
  expect latest_end(Timeline.of([hours(-14, 0)]), [ten_hours], 0) == 0
}

test "the laxest limit allows a minute under a week, and the harshest nothing" {
  expect latest_end(Timeline.of([]), [Limit { window: :week, rest: 1 }], 0) == 168 * 60 - 1
  expect latest_end(Timeline.of([]), [Limit { window: :day, rest: 24 * 60 }], 0) == 0
}

test "the model can take the latest end, and not a minute more" (
  duties: List<DrawnDuty>,
  drawn: DrawnCover,
  a: DrawnLimit,
  b: DrawnLimit,
) {
  (spans, to_cover, both) = (duties.map(duty => duty.span()), drawn.span(), [a.limit(), b.limit()])
  end = latest_end(Timeline.of(spans), both, to_cover.start)
  expect end == to_cover.start or model.can_take(spans, both, Span { ..to_cover, end })
  expect not model.can_take(spans, both, Span { ..to_cover, end: end + 1 })
  expect (end >= to_cover.end) == (reason(logged_as(:callout, spans), both, to_cover) is none)
}

test "a later start may be 168 hours on, and no more" {
  until = each(168 * 60, 168 * 60 + 1)
  callouts = List.filled_by(169, n => Span { start: until - n * 60, end: until - n * 60 })
  expect next_start(Timeline.of(callouts), [ten_hours], hours(0, 2))
    == if until == 168 * 60 { some(until) } else { none }
}

test "a start is found when it's the only minute of a rest that would do" {
  // An hour at 06:00 leaves 6 hours unbroken on either side.
  spans = [hours(-18, 0), hours(13, 31)]
  expect next_start(Timeline.of(spans), [six_unbroken], hours(0, 1)) == 6 * 60
  expect next_start(Timeline.of(spans), [six_unbroken], hours(6, 7)) == 37 * 60
}

data Roster { spans: List<Span>, required: List<Limit>, to_cover: Span }

// Up to twelve days of duty, and limits that it's close to, so that a few starts would do.
fn tight_roster(seed: u64) -> Roster {
  var rng = random.new(seed), spans = List<Span>(), start = 0

  // Whole hours make for ties.
  unit = if rng.below(2) == 0 { 60 } else { 1 }
  days = 2 + rng.below(11)
  while start < days * 24 * 60 {
    end = start + if rng.below(5) == 0 { 0 } else { rng.below(12 * 60).round_up(unit) }
    spans.push(Span { start, end })
    start = end + rng.below(16 * 60).round_up(unit)
  }

  var required: List<Limit> = [
    Limit { window: :day, rest: (6 + rng.below(6)) * 60 },
    Limit { window: :day, rest: (4 + rng.below(5)) * 60, periods: 1 },
    Limit { window: :day, rest: (6 + rng.below(6)) * 60, periods: 2 },
    Limit { window: :week, rest: (95 + rng.below(20)) * 60 },
    Limit { window: :week, rest: (45 + rng.below(20)) * 60, periods: 5 },
  ]

  rng.shuffle(edit required)
  required.truncate(1 + rng.below(3))
  to_cover = Span { start: 0, end: (1 + rng.below(8 * 60)).round_up(unit) }
  Roster { spans, required, to_cover: to_cover.delayed(rng.below(4 * 24 * 60).round_up(unit)) }
}

test "the next start agrees with trying every minute" (seed: u64) {
  Roster { spans, required, to_cover } = tight_roster(seed)
  duties = logged_as(:callout, spans)
  var expected: Int? = none
  for start in to_cover.start + 1..=to_cover.start + 168 * 60 {
    if reason(duties, required, Span { start, end: start + to_cover.minutes() }) is none {
      expected = start
      break
    }
  }

  expect next_start(Timeline.of(spans), required, to_cover) == expected
}

test "tight rosters have next starts in mid-rest, as a duty ends, and not at all" {
  var mid_rest = 0, after_duty = 0, no_start = 0
  for seed in 0..100 {
    Roster { spans, required, to_cover } = tight_roster(u64(seed))
    match next_start(Timeline.of(spans), required, to_cover) {
      none => no_start += 1
      some(start) if spans.any(span => span.end == start) => after_duty += 1
      some(start) => mid_rest += Int(start > to_cover.start + 1)
    }
  }

  expect mid_rest >= 20 and after_duty >= 10 and no_start >= 5
}

fn offered_hours(given: Answer, to_cover: Span) -> List<Span> {
  match given {
    :can_take(end) => [to_cover, Span { ..to_cover, end }]
    :turned_down(turned_down) => [
      turned_down.work_until.map(end => Span { ..to_cover, end }),
      turned_down.next_start.map(start => Span { start, end: start + to_cover.minutes() }),
    ].filter_map(offer => offer)
  }
}

// Each shortfall's limit, its extent and the rest in its worst window.
fn reported(spans: [Span], required: [Limit]) -> List<(Limit, Span, Int)> {
  record = Record.of("Ana", logged_as(:callout, spans), required)
  record.shortfalls.map(
    short => (short.limit, short.ends, short.limit.counted_rest(record.timeline, short.worst.end))
  )
}

test "logging the hours that are offered leaves the shortfalls as they were" (seed: u64) {
  Roster { spans, required, to_cover } = tight_roster(seed)
  for offer in offered_hours(answer(logged_as(:callout, spans), required, to_cover), to_cover) {
    expect reported(spans + [offer], required) == reported(spans, required)
  }
}

test "everyone's answer on cover is printed as it is, and in its place" (
  voyage: DrawnVoyage,
  to_cover: DrawnCover,
) with scenarios {
  (exit_code, stdout) = voyage.expected_cover(to_cover.span())
  expect Ship.on(voyage).run(voyage.cover_arguments(to_cover.span()))
    == CommandResult { exit_code, stdout }
}

test "those who can take the duty come first, by who can stay latest" with scenarios {
  rows = """
    Ana Reyes,shift,2027-03-02 06:00,2027-03-02 18:00,Galley
    Ben Larsen,shift,2027-03-02 08:00,2027-03-02 17:00,Engine room
    Chidi Okafor,shift,2027-03-02 20:00,2027-03-03 06:00,Night desk
    Dina Park,shift,2027-03-02 09:00,2027-03-02 13:00,
    """

  stdout = """
    Cover for 2027-03-02 18:00 +01:00 to 2027-03-02 22:00 +01:00 (4h)

    Dina Park: can take it, and stay until 2027-03-03 03:00 +01:00
    Ben Larsen: can take it, and stay until 2027-03-02 23:00 +01:00
    Ana Reyes: can't take it
      Short of 10h of rest in any day, in at most 2 periods, from 2027-03-02 20:01 +01:00
      Could work until 2027-03-02 20:00 +01:00
      Could do it all from 2027-03-03 04:00 +01:00
    Chidi Okafor: can't take it
      Clashes with shift "Night desk" (duties.csv:4)
      Could work until 2027-03-02 20:00 +01:00
      Could do it all from 2027-03-03 06:00 +01:00

    2 of 4 crew can take it. Time that isn't logged counts as rest.

    """

  ship = Ship().with_log("duties.csv", [rows], has_notes: true)
  expect ship.run("--cover-from '2027-03-02 18:00' --cover-to '2027-03-02 22:00' duties.csv")
    == CommandResult { stdout }
}

test "someone who's rested now may fall short on tomorrow's watch" with scenarios {
  rows = """
    Ana,shift,2027-03-02 08:00,2027-03-02 18:00,
    Ana,shift,2027-03-03 06:00,2027-03-03 18:00,
    Ben,shift,2027-03-02 08:00,2027-03-02 18:00,
    Ben,shift,2027-03-03 10:00,2027-03-03 18:00,
    """

  stdout = """
    Cover for 2027-03-02 20:00 +01:00 to 2027-03-02 23:00 +01:00 (3h)

    Ben: can take it, and stay until 2027-03-03 00:00 +01:00
    Ana: can't take it
      Short of 10h of rest in any day, in at most 2 periods, from 2027-03-03 06:00 +01:00
      Could work until 2027-03-02 22:00 +01:00
      Could do it all from 2027-03-04 04:00 +01:00

    1 of 2 crew can take it. Time that isn't logged counts as rest.

    """

  ship = Ship().with_log("duties.csv", [rows], has_notes: true)
  expect ship.run("--cover-from '2027-03-02 20:00' --cover-to '2027-03-02 23:00' duties.csv")
    == CommandResult { stdout }
}

test "a duty to cover has its real length, when the clock goes forward in it" with scenarios {
  rows = """
    Ana,shift,2027-03-02 07:00,2027-03-02 14:00,
    Ben,shift,2027-03-02 06:00,2027-03-02 17:00,
    """

  stdout = """
    Cover for 2027-03-02 22:00 +01:00 to 2027-03-03 06:00 +02:00 (7h)

    Ana: can take it, and stay until 2027-03-03 06:00 +02:00
    Ben: can't take it
      Short of 6h of unbroken rest in any day, from 2027-03-03 00:01 +01:00
      Could work until 2027-03-03 00:00 +01:00
      Could do it all from 2027-03-03 04:00 +02:00

    1 of 2 crew can take it. Time that isn't logged counts as rest.

    """

  ship = Ship("2027-03-03 02:00,+02:00\n").with_log("duties.csv", [rows], has_notes: true)
  expect ship.run("--cover-from '2027-03-02 22:00' --cover-to '2027-03-03 06:00' duties.csv")
    == CommandResult { stdout }
}

test "a shortfall that's still running is a reason not to cover, and one that's over isn't"
    with scenarios {
  rows = """
    Ana,shift,2027-03-01 01:00,2027-03-01 14:00,
    Ana,shift,2027-03-02 08:00,2027-03-02 21:00,
    Ana,shift,2027-03-03 08:00,2027-03-03 21:00,
    Ana,shift,2027-03-04 08:00,2027-03-04 21:00,
    Ana,shift,2027-03-05 08:00,2027-03-05 21:00,
    Ana,shift,2027-03-06 08:00,2027-03-06 21:00,
    Ana,shift,2027-03-07 08:00,2027-03-07 22:00,
    Ben,shift,2027-03-05 06:00,2027-03-05 23:00,
    Cy,shift,2027-03-07 06:00,2027-03-07 23:00,
    """

  stdout = """
    Cover for 2027-03-08 03:00 +01:00 to 2027-03-08 05:00 +01:00 (2h)

    Ben: can take it, and stay until 2027-03-08 17:00 +01:00
    Ana: can't take it
      Short of 6h of unbroken rest in any day, from 2027-03-08 03:00 +01:00
      Could do it all from 2027-03-08 08:00 +01:00
    Cy: can't take it
      Short of 10h of rest in any day, in at most 2 periods, from 2027-03-07 20:01 +01:00
      Could do it all from 2027-03-08 09:00 +01:00

    1 of 3 crew can take it. Time that isn't logged counts as rest.

    """

  ship = Ship().with_log("duties.csv", [rows], has_notes: true)
  expect ship.run("--cover-from '2027-03-08 03:00' --cover-to '2027-03-08 05:00' duties.csv")
    == CommandResult { stdout }
}

test "a duty to cover may touch a logged one, but not clash with it" with scenarios {
  rows = """
    Ana,shift,2027-03-02 08:00,2027-03-02 12:00,
    Ana,shift,2027-03-02 14:00,2027-03-02 18:00,
    Ben,callout,2027-03-02 13:00,2027-03-02 13:00,Alarm
    Cy,callout,2027-03-02 12:00,2027-03-02 12:00,
    Di,drill,2027-03-02 13:30,2027-03-02 14:30,Lifeboats
    Di,shift,2027-03-02 11:00,2027-03-02 12:30,Deck
    """

  stdout = """
    Cover for 2027-03-02 12:00 +01:00 to 2027-03-02 14:00 +01:00 (2h)

    Cy: can take it, and stay until 2027-03-03 02:00 +01:00
    Ana: can take it, and stay until 2027-03-02 14:00 +01:00
    Ben: can't take it
      Clashes with callout "Alarm" (duties.csv:4)
      Could work until 2027-03-02 13:00 +01:00
      Could do it all from 2027-03-02 13:00 +01:00
    Di: can't take it
      Clashes with shift "Deck" (duties.csv:7)
      Could do it all from 2027-03-02 14:30 +01:00

    2 of 4 crew can take it. Time that isn't logged counts as rest.

    """

  ship = Ship().with_log("duties.csv", [rows], has_notes: true)
  expect ship.run("--cover-from '2027-03-02 12:00' --cover-to '2027-03-02 14:00' duties.csv")
    == CommandResult { stdout }
}

test "cover heeds --crew and the crew list, and says who and what has no duties" with scenarios {
  rows = """
    Ana,shift,2027-03-01 08:00,2027-03-01 12:00,
    Ben,shift,2027-03-02 08:00,2027-03-02 16:00,
    Eli,shift,2027-03-02 08:00,2027-03-02 16:00,
    """

  stdout = """
    Cover for 2027-03-03 00:00 +01:00 to 2027-03-03 01:30 +00:00 (2h 30m)

    Dina (no duties logged): can take it, and stay until 2027-03-03 13:00 +00:00
    Ben: can take it, and stay until 2027-03-03 05:00 +00:00
    Eli: can take it, and stay until 2027-03-03 05:00 +00:00

    safety.csv has no duties.
    3 of 3 crew can take it. Time that isn't logged counts as rest.

    """

  ship = Ship("2027-03-03 02:00,+00:00\n")
    .with_file("crew.csv", "crew\nEli\nDina\nBen\nAna\n")
    .with_log("duties.csv", [rows], has_notes: true)
    .with_file("safety.csv", "crew,kind,start,end\n")
  when = "--cover-from '2027-03-03 00:00' --cover-to '2027-03-03 01:30 +00:00'"
  who = "--crew-list crew.csv --crew Eli --crew Dina --crew Ben"
  expect ship.run("{when} duties.csv {who} safety.csv") == CommandResult { stdout }
}

test "the exit code is 1 if nobody can take the duty to cover" with scenarios {
  rows = "Ana,shift,2027-03-01 08:00,2027-03-01 12:00,"

  stdout = """
    Cover for 2027-03-03 06:00 +01:00 to 2027-03-03 21:00 +01:00 (15h)

    Ana: can't take it
      Short of 10h of rest in any day, in at most 2 periods, from 2027-03-03 20:01 +01:00
      Could work until 2027-03-03 20:00 +01:00
      No start in the next week would do

    0 of 1 crew can take it. Time that isn't logged counts as rest.

    """

  ship = Ship().with_log("duties.csv", [rows], has_notes: true)
  expect ship.run("--cover-from '2027-03-03 06:00' --cover-to '2027-03-03 21:00' duties.csv")
    == CommandResult { exit_code: 1, stdout }
}

test "a time to cover that the clock showed twice needs its offset" with scenarios {
  rows = "Ana,shift,2027-03-01 08:00,2027-03-01 12:00,"
  why = "happened more than once, as the clock was put back: add +01:00 or +00:00"
  ship = Ship("2027-03-03 02:00,+00:00\n").with_log("duties.csv", [rows], has_notes: true)
  expect ship.run("--cover-from '2027-03-03 01:30' --cover-to '2027-03-03 05:00' duties.csv")
    == refusal("restcheck: --cover-from \"2027-03-03 01:30\" {why}\n")
}

const cover_from = "--cover-from '2027-03-03 18:00'"
const cover_to = "--cover-to '2027-03-03 22:00'"

test "the cover options come together, once each, and without --timeline" with scenarios {
  (given, why): (Text, Str) = each(
    (cover_from, "--cover-from and --cover-to have to be given together"),
    (cover_to, "--cover-from and --cover-to have to be given together"),
    ("{cover_from} {cover_from} {cover_to}", "--cover-from was given twice"),
    ("{cover_from} {cover_to} {cover_to}", "--cover-to was given twice"),
    (
      "{cover_from} {cover_to} --timeline",
      "--timeline can't be given with --cover-from and --cover-to",
    ),
  )

  ship = Ship.example()
  expect ship.run("{example_logs} {given}") == refusal("restcheck: {why} (see --help)\n")
}

test "input that's refused gives no answer on cover" with scenarios {
  given = each("hotel.csv bad.csv", "empty.csv", "hotel.csv --crew Bo")
  ship = Ship.example().with_log("bad.csv", ["Ana,nap,,"]).with_log("empty.csv", [])
  expect ship.run("{given} {cover_from} {cover_to}") == refusal(ship.run("{given}").stderr)
}

test "a name or a note can't forge a line about cover" with scenarios {
  rows = "A\u{1b}b,shift,2027-03-05 00:00,2027-03-05 08:00,\"x\u{b}y\""
  ship = Ship().with_log("duties.csv", [rows], has_notes: true)
  report =
    ship.run("--cover-from '2027-03-05 07:00' --cover-to '2027-03-05 09:00' duties.csv").stdout
  expect report.contains("\nA\u{fffd}b: can't take it\n  Clashes with shift \"x\u{fffd}y\"")
}

test "a duty to cover may run from the first date to the last" with scenarios {
  ship = Ship.example()
    .with_file("clock.csv", "at,utc_offset\n0001-01-01 00:00,+00:00\n")
    .with_log("last.csv", ["A,shift,9998-12-31 10:00,9998-12-31 24:00"])
  until_last = "last.csv --cover-to '9998-12-31 24:00' --cover-from"
  expect ship.run("{until_last} '0001-01-01 00:00'").stdout
    .contains("Could work until 0001-01-01 14:00 +00:00\n  No start")
  expect ship.run("{until_last} '9998-12-31 23:00'").stdout
    .contains("Could do it all from 9999-01-01 10:00 +00:00")
}
