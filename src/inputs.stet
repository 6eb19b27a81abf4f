// Reads the three kinds of input: the clock log, the limits and the departments' duty logs.
import ./limits { Limit, Periods, Window }
import ./notation { LoggedTime }
import ./sheets { BadRow, Row, Sheet }
import ./ship_clock { ShipClock }

fn logged_time(row: Row, column: Str) -> LoggedTime {
  notation.parse_time(row.cell(column))
    else fail row.bad_cell(column, "isn't a time such as 2027-03-01 08:00, in the years 1 to 9998")
}

// The first row sets the clock, and each later one changes it.
pub fn read_clock(sheet: Sheet) -> ShipClock {
  var clock: ShipClock? = none
  sheet.each_row(["at", "utc_offset"], row => {
    at = logged_time(row, "at")
    if at.offset is not none {
      fail row.bad_cell("at", "should be the clock's time, with no offset")
    }

    offset = notation.parse_offset(row.cell("utc_offset"))
      else fail row.bad_cell("utc_offset", "isn't an offset such as +01:00 or -03:30")

    if edit clock is some(running) {
      running.change(at.reading, offset) catch _ {
        fail row.bad_cell("at", "isn't after the row before it, once that change is made")
      }
    } else {
      clock = ShipClock(at.reading, offset)
    }
  })

  clock else fail sheet.refusal("there's no row to say how the clock was first set")
}

pub fn read_limits(sheet: Sheet) -> List<Limit> {
  var all = List<Limit>()

  // The periods column is required, or misspelling it would quietly loosen the limits.
  sheet.each_row(["window", "rest", "periods"], row => all.push_unique(read_limit(row)))
  if all.is_empty() { fail sheet.refusal("there are no limits") }
  all
}

fn read_limit(row: Row) -> Limit {
  window = Window.from_name(row.cell("window").lower_ascii())
    else fail row.bad_cell("window", "isn't day or week")
  rest = notation.parse_length(row.cell("rest"))
    else fail row.bad_cell("rest", "isn't a length such as 10h or 6h 30m")
  if not (1 <= rest <= window.minutes) {
    fail row.bad_cell("rest", "isn't from 1m to {notation.length_text(window.minutes)}")
  }

  if row.cell("periods").is_empty() { return Limit { window, rest } }
  periods = parse_periods(row.cell("periods"))
    else fail row.bad_cell("periods", "isn't empty or a number from 1 up")
  Limit { window, rest, periods }
}

fn parse_periods(text: Str) -> Periods? { Periods.of(try text.to_int()) }
