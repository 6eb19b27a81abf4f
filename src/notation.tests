test "times are read with or without an offset" {
  reading = Reading { minutes: 24 * 60 + 90 }
  expect parse_time(each("1970-01-02 01:30", "1970-01-02T01:30"))
    == LoggedTime { reading, offset: none }
  expect parse_time(each("1970-01-02 01:30 -03:30", "1970-01-02T01:30-03:30"))
    == LoggedTime { reading, offset: -210 }
  expect parse_time("2027-02-28 24:00") == parse_time("2027-03-01 00:00")
}

test "what isn't a time is refused" {
  text = each(
    "",
    "2027-03-01",
    "2027-02-29 08:00",
    "2027-03-01 8:00",
    "2027-03-01 24:01",
    "2027-03-01 08:60",
    "2027-03-01 08:00:30",
    "2027-03-01 08:00 01:00",
    "2027-03-01 08:00 +24:00",
    "2027-03-01 08:0é",
    "0000-01-01 00:00",
    "9999-12-31 23:59",
  )

  expect parse_time(text) is none
}

type AnyYear = Int where -1_000_000_000 <= it <= 4_000_000_000

test "a written time reads back as the same instant" (instant: AnyYear, offset: Offset) {
  clock = ShipClock(Reading { minutes: -2_000_000_000 }, offset)
  logged = parse_time(time_text(clock, instant)) else panic("that's a time")
  expect clock.place(logged.reading, logged.offset) == instant
}

test "lengths are read and written in hours and minutes" {
  expect ["10h", "90m", "6h30m", "6h 30m"].map(text => parse_length(text)) == [600, 90, 390, 390]
  expect parse_length(each("", "10", "h", "-1h", "1.5h", "6h30", "999999999999999999h")) is none
  expect [0, 59, 60, 390].map(minutes => length_text(minutes)) == ["0m", "59m", "1h", "6h 30m"]
}

test "a written length reads back" (minutes: Size) {
  expect parse_length(length_text(minutes)) == minutes
}

test "no text makes a parser panic" (text: Text) {
  _ = (parse_time(text), parse_time("2027-03-01 {text}"), parse_offset(text), parse_length(text))
}
