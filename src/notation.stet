// How times, offsets and lengths of time are written, in the inputs and in the report.
import time { Offset }
import ./ship_clock { Reading, ShipClock }
import ./timeline { Instant }

const minutes_per_day = 24 * 60

// A time as a log gives it, which only the ship's clock can place.
pub data LoggedTime { reading: Reading, offset: Offset? }

// Reads HH:MM as minutes since midnight.
fn parse_clock_face(text: Str) -> Int? {
  if text.size != 5 { return none }
  face = try time.TimeOfDay.parse(text)
  face.hour * 60 + face.minute
}

fn clock_face_text(minutes: Int) -> Text {
  "{(minutes / 60).zero_pad(2)}:{(minutes % 60).zero_pad(2)}"
}

// Reads +HH:MM or -HH:MM.
pub fn parse_offset(text: Str) -> Offset? {
  if text.strip_prefix("-") is some(behind) { return Offset.of(-(try parse_clock_face(behind))) }
  Offset.of(try parse_clock_face(try text.strip_prefix("+")))
}

pub fn offset_text(offset: Offset) -> Text {
  "{if offset < 0 { "-" } else { "+" }}{clock_face_text(offset.abs())}"
}

// Reads YYYY-MM-DD HH:MM, and then any offset. A T may stand for the space, and 24:00 ends a day.
pub fn parse_time(text: Str) -> LoggedTime? {
  date = try time.Date.parse(try text.slice(0, 10))

  // A window reaches a week to either side of a duty, and has to have a date too.
  if date.year is 0 | 9999 { return none }
  if (try text.get(10)) is not (' ' | 'T') { return none }
  face = try text.slice(11, 16)
  minutes = if face == "24:00" { minutes_per_day } else { try parse_clock_face(face) }
  reading = Reading { minutes: date.day_number() * minutes_per_day + minutes }

  suffix = text[16..].trim_start()
  if suffix.is_empty() { return LoggedTime { reading, offset: none } }
  LoggedTime { reading, offset: try parse_offset(suffix) }
}

// Writes what the ship's clock showed at an instant, with its offset then.
pub fn time_text(clock: ShipClock, instant: Instant) -> Text {
  offset = clock.offset_at(instant)
  reading = instant + offset
  date = time.Date.from_day_number(reading.floor_div(minutes_per_day))
  "{date} {clock_face_text(reading.floor_mod(minutes_per_day))} {offset_text(offset)}"
}

// Reads 10h, 90m or 6h 30m as minutes.
pub fn parse_length(text: Str) -> Int? {
  (before, after) = text.cut('h')
  rest = after else return parse_minutes(text)
  hours = try Int.of(try before.parse_digits(10))
  minutes = if rest.is_empty() { 0 } else { try parse_minutes(rest.trim_start()) }
  (try hours.checked_mul(60)).checked_add(minutes)
}

fn parse_minutes(text: Str) -> Int? { Int.of(try (try text.strip_suffix("m")).parse_digits(10)) }

pub fn length_text(minutes: Int) -> Text {
  if minutes < 60 { return "{minutes}m" }
  if minutes % 60 == 0 { "{minutes / 60}h" } else { "{minutes / 60}h {minutes % 60}m" }
}
