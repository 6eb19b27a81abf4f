// The ship's clock through a voyage, and the only way from what it showed to the steady timeline.
import time { Offset }
import ./timeline { Instant }

const minutes_per_day = 24 * 60

// What a clock's face shows, as minutes since it showed 1970-01-01 00:00. The difference between
// two readings isn't a length of time, so this is kept apart from Instant.
pub data Reading { minutes: Int }

// From this instant until the next setting, the clock is `offset` minutes ahead of UTC.
pub data Setting { from: Instant, offset: Offset }

pub type ShipClock { pub readonly settings: List<Setting> }
  claim @settings.size > 0
  claim every j in 0..@settings.size {
    every i in 0..j { @settings[i].from < @settings[j].from }
  }

pub data OutOfOrder {}

// Why a reading names no single instant.
pub type Unplaced =
  | too_early                   // It's before the clock's first setting.
  | skipped                     // The clock jumped over it.
  | repeated(List<Offset>)      // The clock showed it at each of these offsets.
  | wrong_offset(List<Offset>)  // The clock showed it only at these other offsets.

// At the very instant of a change, both the old offset and the new one are in force. So when 02:00
// becomes 03:00, a duty may be logged as ending at either.
pub spec fn is_in_force(settings: [Setting], offset: Int, instant: Int) -> Bool {
  any i in 0..settings.size {
    settings[i].offset == offset
      and settings[i].from <= instant
      and (i == settings.size - 1 or instant <= settings[i + 1].from)
  }
}

pub fn ShipClock.new(start: Reading, offset: Offset) -> ShipClock {
  claim result.settings.size == 1
  claim result.settings[0].offset == offset, result.settings[0].from + offset == start.minutes

  ShipClock { settings: [Setting { from: start.minutes - offset, offset }] }
}

// Adds the next change. `at` is what the clock showed just before it was changed.
pub fn ShipClock.change(edit self, at: Reading, offset: Offset) {
  // The new offset begins at an instant when the old clock showed `at`.
  claim if succeeds {
    @settings.size == (old @settings).size + 1
      and (old @settings).is_prefix_of(@settings)
      and @settings[@settings.size - 1].offset == offset
      and @settings[@settings.size - 1].from + @settings[@settings.size - 2].offset == at.minutes
  }

  previous = @settings[@settings.size - 1]
  from = at.minutes - previous.offset
  if from <= previous.from { fail OutOfOrder {} }
  @settings.push(Setting { from, offset })
}

// Before the first setting, which a window may reach, this is the first offset.
pub fn ShipClock.offset_at(self, instant: Instant) -> Offset {
  claim if instant >= @settings[0].from { is_in_force(@settings, result, instant) }

  begun = @settings.partition_point(setting => setting.from <= instant)
  @settings[if begun == 0 { 0 } else { begun - 1 }].offset
}

// Returns the instant at which the clock showed a reading. It never guesses: a reading that was
// shown twice needs its offset.
pub fn ShipClock.place(self, reading: Reading, offset: Offset?) -> Instant {
  // The answer is an instant at which the clock really showed that reading.
  claim if succeeds { is_in_force(@settings, reading.minutes - result, result) }

  claim if succeeds and offset is some(given) { result == reading.minutes - given }

  // With its offset, every real reading is accepted, and gives the instant when it was taken.
  claim if offset is some(real) and is_in_force(@settings, real, reading.minutes - real) {
    succeeds and result == reading.minutes - real
  }

  // Without, it's either refused or gives that same instant.
  claim every real: Offset {
    if offset is none and succeeds and is_in_force(@settings, real, reading.minutes - real) {
      result == reading.minutes - real
    }
  }

  shown_at = @offsets_showing(reading)
  if shown_at.is_empty() {
    first = @settings[0]
    if reading.minutes < first.from + first.offset { fail Unplaced.too_early }
    fail Unplaced.skipped
  }

  if offset is some(given) {
    if not shown_at.has(given) { fail Unplaced.wrong_offset(shown_at) }
    return reading.minutes - given
  }

  if shown_at.size > 1 { fail Unplaced.repeated(shown_at) }
  reading.minutes - shown_at[0]
}

fn ShipClock.offsets_showing(self, reading: Reading) -> List<Offset> {
  claim every offset: Offset {
    result.has(offset) == is_in_force(@settings, offset, reading.minutes - offset)
  }

  // An offset is less than a day, so only the settings within a day of the reading can matter.
  begun = @settings.partition_point(setting => setting.from <= reading.minutes - minutes_per_day)
  var offsets = List<Offset>()
  for at in max(begun - 1, 0)..@settings.size {
    setting = @settings[at]
    if setting.from >= reading.minutes + minutes_per_day { break }
    instant = reading.minutes - setting.offset
    if setting.from <= instant and (at == @settings.size - 1 or instant <= @settings[at + 1].from) {
      offsets.push_unique(setting.offset)
    }
  }

  offsets
}
