import ./sheets { Refused }

fn sheet(lines: [Str]) -> Sheet { Sheet { name: "f", text: lines.join("\n") } }

fn problems_of(read: fn() fails Refused) -> List<Text> {
  read() catch refused { return refused.problems }
  []
}

test "a change is logged by the clock that it replaces" {
  clock = read_clock(sheet(["at,utc_offset", "1970-01-01 01:00,+01:00", "1970-01-02 02:00,-00:30"]))
  expect clock.settings.map(setting => (setting.from, setting.offset)) == [(0, 60), (25 * 60, -30)]
}

test "a bad clock log is refused" {
  lines = [
    "at,utc_offset",
    "2027-03-02 00:00,+01:00",
    "2027-03-01 02:00,+02:00",
    "2027-03-03 02:00,2",
    "2027-03-04 02:00 +01:00,+02:00",
  ]

  expect problems_of(() => { _ = read_clock(sheet(lines)) }) == [
    `f:3: at "2027-03-01 02:00" isn't after the row before it, once that change is made`,
    `f:4: utc_offset "2" isn't an offset such as +01:00 or -03:30`,
    `f:5: at "2027-03-04 02:00 +01:00" should be the clock's time, with no offset`,
  ]
  expect problems_of(() => { _ = read_clock(sheet(lines[..1])) })
    == ["f: there's no row to say how the clock was first set"]
}

test "limits are read, each once" {
  expect read_limits(sheet(["window,rest,periods", "Day,10h,2", "week,77h,", "day,600m,2"]))
    == [Limit { window: :day, rest: 600, periods: 2 }, Limit { window: :week, rest: 77 * 60 }]
}

test "bad limits are refused" {
  lines = ["window,rest,periods", "month,10h,", "day,10,", "day,24h 1m,", "week,0m,", "day,6h,0"]
  expect problems_of(() => { _ = read_limits(sheet(lines)) }) == [
    `f:2: window "month" isn't day or week`,
    `f:3: rest "10" isn't a length such as 10h or 6h 30m`,
    `f:4: rest "24h 1m" isn't from 1m to 24h`,
    `f:5: rest "0m" isn't from 1m to 168h`,
    `f:6: periods "0" isn't empty or a number from 1 up`,
  ]
  expect problems_of(() => { _ = read_limits(sheet(lines[..1])) }) == ["f: there are no limits"]
}
