// A generated ship's clock, which writes times without any of the real code.
import time

type Gap = Int where 1 <= it <= 30
type ZoneQuarters = Int where -12 * 4 <= it <= 14 * 4

// A change comes some hours after the one before it.
pub data DrawnChange { gap: Gap, zone: ZoneQuarters }

// From one change to the next, in real minutes.
data Era { from: Int, to: Int, offset: Int }

pub type DrawnClock { eras: List<Era>, pub readonly log: Text }

pub fn DrawnClock.new(changes: [DrawnChange]) -> DrawnClock {
  var eras: List<Era> = [Era { from: 0, to: Int.max_value(), offset: 0 }]
  var log = "at,utc_offset\n{face(0)},+00:00\n"
  for change in changes {
    edit before = eras[eras.size - 1]
    at = before.from + change.gap * 60
    before.to = at
    log += "{face(at + before.offset)},{zone(change.zone * 15)}\n"
    eras.push(Era { from: at, to: Int.max_value(), offset: change.zone * 15 })
  }

  DrawnClock { eras, log }
}

// Gives the offset only if the clock showed the same time at another instant.
pub fn DrawnClock.as_logged(self, instant: Int) -> Text {
  era = @eras.first_where(era => era.from <= instant <= era.to)
    else panic("the eras cover the voyage")
  shown = instant + era.offset
  is_repeated = @eras.any(
    other => other.offset != era.offset and other.from <= shown - other.offset <= other.to
  )
  if is_repeated { "{face(shown)} {zone(era.offset)}" } else { face(shown) }
}

// The instant of a change is shown by the new clock.
pub fn DrawnClock.as_reported(self, instant: Int) -> Text {
  era = @eras.first_where(era => instant < era.to) else panic("the last era doesn't end")
  "{face(instant + era.offset)} {zone(era.offset)}"
}

// Shows minutes since 1970 as a clock would. The tests' voyages stay within a few months.
fn face(minutes: Int) -> Text {
  moment = Moment.from_seconds(minutes * 60)
  "{time.date(moment)} {"{time.time_of_day(moment)}"[..5]}"
}

fn zone(offset: Int) -> Text {
  sign = if offset < 0 { "-" } else { "+" }
  "{sign}{(offset.abs() / 60).zero_pad(2)}:{(offset.abs() % 60).zero_pad(2)}"
}
