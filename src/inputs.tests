import ./clocks { DrawnChange, DrawnClock }
import ./model { DrawnDuty }
import ./refusals { problems_of }

pub fn sheet(lines: [Str]) -> Sheet { Sheet { name: "f", text: lines.join("\n") } }

test "a change is logged by the clock that it replaces" {
  clock = read_clock(sheet(["at,utc_offset", "1970-01-01 01:00,+01:00", "1970-01-02 02:00,-00:30"]))
  expect clock.settings.map(setting => (setting.from, setting.offset)) == [(0, 60), (25 * 60, -30)]
}

test "a bad clock log is refused" {
  lines = [
    "at,utc_offset",
    "2027-03-02 00:00,+01:00",
    "2027-03-01 02:00,+02:00",
    "2027-03-03 02:00,2",
    "2027-03-04 02:00 +01:00,+02:00",
  ]

  expect problems_of(() => read_clock(sheet(lines))) == [
    `f:3: at "2027-03-01 02:00" isn't after the row before it, once that change is made`,
    `f:4: utc_offset "2" isn't an offset such as +01:00 or -03:30`,
    `f:5: at "2027-03-04 02:00 +01:00" should be the clock's time, with no offset`,
  ]
  expect problems_of(() => read_clock(sheet(lines[..1])))
    == ["f: there's no row to say how the clock was first set"]
}

test "limits are read, each once" {
  expect read_limits(sheet(["window,rest,periods", "Day,10h,2", "week,77h,", "day,600m,2"]))
    == [Limit { window: :day, rest: 600, periods: 2 }, Limit { window: :week, rest: 77 * 60 }]
}

test "bad limits are refused" {
  lines = ["window,rest,periods", "month,10h,", "day,10,", "day,24h 1m,", "week,0m,", "day,6h,0"]
  expect problems_of(() => read_limits(sheet(lines))) == [
    `f:2: window "month" isn't day or week`,
    `f:3: rest "10" isn't a length such as 10h or 6h 30m`,
    `f:4: rest "24h 1m" isn't from 1m to 24h`,
    `f:5: rest "0m" isn't from 1m to 168h`,
    `f:6: periods "0" isn't empty or a number from 1 up`,
  ]
  expect problems_of(() => read_limits(sheet(lines[..1]))) == ["f: there are no limits"]
}

// The clock goes forward on the 2nd, and back on the 3rd.
pub fn crew_from(logs: [Sheet]) -> Crew {
  clock = read_clock(sheet([
    "at,utc_offset",
    "2027-03-01 00:00,+01:00",
    "2027-03-02 02:00,+02:00",
    "2027-03-03 02:00,+01:00",
  ]))

  var crew = Crew { source: :logs }
  for log in logs { _ = read_duties(log, clock, edit crew) }
  crew
}

test "a duty lasts its real minutes, whatever the clock does" {
  crew = crew_from([
    sheet([
      "crew,kind,start,end",
      "Ana,shift,2027-03-01 22:00,2027-03-02 06:00",
      "Ana,Shift,2027-03-02 22:00,2027-03-03 06:00",
      "Ana,drill,2027-03-03 01:50 +02:00,2027-03-03 01:10 +01:00",
      "Ana,callout,2027-03-04 03:00,2027-03-04 03:00",
    ]),
  ])

  expect crew.members.values()[0].duties.map(duty => duty.span.minutes()) == [7 * 60, 9 * 60, 20, 0]
}

test "a duty that can't be placed is refused, and never guessed at" {
  log = sheet([
    "crew,kind,start,end",
    " ,shift,2027-03-01 08:00,2027-03-01 09:00",
    "Ana,nap,2027-03-01 08:00,2027-03-01 09:00",
    "Ana,shift,08:00,2027-03-01 09:00",
    "Ana,shift,2027-02-28 23:59,2027-03-01 09:00",
    "Ana,shift,2027-03-02 02:30,2027-03-02 09:00",
    "Ana,shift,2027-03-03 00:00,2027-03-03 01:30",
    "Ana,shift,2027-03-01 08:00 +02:00,2027-03-01 09:00",
    "Ana,shift,2027-03-01 22:00,2027-03-01 06:00",
    "Ana,shift,2027-03-01 08:00,2027-03-01 08:00",
  ])

  expect problems_of(() => crew_from([log])) == [
    "f:2: crew is empty",
    `f:3: kind "nap" isn't shift, drill or callout`,
    `f:4: start "08:00" isn't a time such as 2027-03-01 08:00, in the years 1 to 9998`,
    `f:5: start "2027-02-28 23:59" is before the clock log begins`,
    `f:6: start "2027-03-02 02:30" never happened, as the clock was put forward over it`,
    `f:7: end "2027-03-03 01:30" happened more than once, as the clock was put back: add +02:00 or +01:00`,
    `f:8: start "2027-03-01 08:00 +02:00" has the wrong offset: the ship's was +01:00`,
    `f:9: end "2027-03-01 06:00" is before the start`,
    `f:10: end "2027-03-01 08:00" is the same time as the start, which only a callout's may be`,
  ]
}

test "however the clock is changed, duties keep their real times" (
  changes: List<DrawnChange>,
  duties: List<DrawnDuty>,
) {
  clock = DrawnClock(changes)
  var duty_log = "crew,kind,start,end\n"
  for duty in duties {
    duty_log += "Ana,callout,{clock.as_logged(duty.span().start)},{clock.as_logged(duty.span().end)}\n"
  }

  var crew = Crew { source: :logs }
  expect read_duties(sheet([duty_log]), read_clock(sheet([clock.log])), edit crew) == duties.size
  expect crew.members.values().flat_map(member => member.duties.map(duty => duty.span))
    == duties.map(duty => duty.span())
}

// It goes forward at 02:00 on the 2nd, and back at 02:00 on the 4th.
fn duty_to_cover(from: Str, to: Str) -> Span {
  text = "at,utc_offset\n2027-03-01 00:00,+01:00\n2027-03-02 02:00,+02:00\n2027-03-04 02:00,+01:00"
  read_duty_to_cover(from, to, read_clock(Sheet { name: "clock.csv", text }))
}

test "the times of a duty to cover are read as a log's are" {
  expect duty_to_cover(" 2027-03-01 24:00\u{a0}", "2027-03-02T04:00").minutes() == 3 * 60
  expect duty_to_cover("2027-03-04 01:40 +02:00", "2027-03-04 01:10 +01:00").minutes() == 30
}

test "the times of a duty to cover are refused as a log's are, by the option's name" {
  (bad, why): (Str, Str) = each(
    ("", "isn't a time such as 2027-03-01 08:00, in the years 1 to 9998"),
    ("9999-01-01 00:00", "isn't a time such as 2027-03-01 08:00, in the years 1 to 9998"),
    ("2027-02-28 23:59", "is before the clock log begins"),
    ("2027-03-02 02:30", "never happened, as the clock was put forward over it"),
    (
      "2027-03-04 01:30",
      "happened more than once, as the clock was put back: add +02:00 or +01:00",
    ),
    ("2027-03-03 08:00 +01:00", "has the wrong offset: the ship's was +02:00"),
  )

  expect duty_to_cover(bad, "2027-03-05 00:00") fails Refused {
    problems: ["--cover-from \"{bad}\" {why}"],
  }

  expect duty_to_cover("2027-03-01 00:00", bad) fails Refused {
    problems: ["--cover-to \"{bad}\" {why}"],
  }
}

test "a duty to cover has to end after it starts, in real time" {
  (from, to): (Str, Str) = each(
    ("2027-03-03 08:00", "2027-03-03 08:00"),
    ("2027-03-03 08:00", "2027-03-03 07:59"),
    ("2027-03-02 02:00", "2027-03-02 03:00"),
    ("2027-03-04 01:10 +01:00", "2027-03-04 01:40 +02:00"),
  )

  expect duty_to_cover(from, to) fails Refused {
    problems: ["--cover-to \"{to}\" isn't after --cover-from"],
  }
}
