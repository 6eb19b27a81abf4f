// Reads the inputs: the clock log, the limits, the crew list, the duty logs and any duty to cover.
import time { Offset }
import unicode
import ./crews { Crew, Member, are_same_people, duties_of, duty_count }
import ./limits { Limit, Periods, Window }
import ./names { can_name_someone, crew_key, single_spaced }
import ./notation { LoggedTime }
import ./records { Duty, Kind }
import ./refusals { BadValue, Refused, bad_value }
import ./sheets { Row, Sheet }
import ./ship_clock { ShipClock, is_in_force }
import ./timeline { Instant, Span }

// `name` is the column or the option that the text came from.
fn logged_time(name: Str, text: Str) -> LoggedTime {
  notation.parse_time(text)
    else fail bad_value(name, text, "isn't a time such as 2027-03-01 08:00, in the years 1 to 9998")
}

// The first row sets the clock, and each later one changes it.
pub fn read_clock(sheet: Sheet) -> ShipClock {
  var clock: ShipClock? = none
  _ = sheet.each_row(["at", "utc_offset"], row => {
    at = logged_time("at", row.cell("at"))
    if at.offset is not none {
      fail row.bad_cell("at", "should be the clock's time, with no offset")
    }

    offset = notation.parse_offset(row.cell("utc_offset"))
      else fail row.bad_cell("utc_offset", "isn't an offset such as +01:00 or -03:30")

    if edit clock is some(running) {
      running.change(at.reading, offset) catch _ {
        fail row.bad_cell("at", "isn't after the row before it, once that change is made")
      }
    } else {
      clock = ShipClock(at.reading, offset)
    }
  })

  clock else fail sheet.refusal("there's no row to say how the clock was first set")
}

pub fn read_limits(sheet: Sheet) -> List<Limit> {
  var all = List<Limit>()

  // The periods column is required, or misspelling it would quietly loosen the limits.
  _ = sheet.each_row(["window", "rest", "periods"], row => all.push_unique(read_limit(row)))
  if all.is_empty() { fail sheet.refusal("there are no limits") }
  all
}

fn read_limit(row: Row) -> Limit {
  window = Window.from_name(row.cell("window").lower_ascii())
    else fail row.bad_cell("window", "isn't day or week")
  rest = notation.parse_length(row.cell("rest"))
    else fail row.bad_cell("rest", "isn't a length such as 10h or 6h 30m")
  if not (1 <= rest <= window.minutes) {
    fail row.bad_cell("rest", "isn't from 1m to {notation.length_text(window.minutes)}")
  }

  if row.cell("periods").is_empty() { return Limit { window, rest } }
  periods = parse_periods(row.cell("periods"))
    else fail row.bad_cell("periods", "isn't empty or a number from 1 up")
  Limit { window, rest, periods }
}

fn parse_periods(text: Str) -> Periods? { Periods.of(try text.to_int()) }

// Returns the key of the person whom a row names.
fn named_person(row: Row) -> Text {
  person = crew_key(row.cell("crew"))
  if person.is_empty() { fail BadValue { message: "crew is empty" } }
  if not can_name_someone(person) { fail row.bad_cell("crew", "has no letter or digit") }
  person
}

// Returns everyone on the list, with no duties yet.
pub fn read_crew_list(sheet: Sheet) -> Crew {
  // Each row that isn't blank adds a person of its own, and a bad one refuses the list.
  claim if succeeds { sheets.hand_over.calls.size == sheets.row_count(sheet) }
  claim add_member.calls.size == sheets.hand_over.calls.size
  claim add_member never failed or sheets.hand_over failed _
  claim if sheets.hand_over failed _ { fails }
  claim if succeeds and add_member never failed { result.members.size == add_member.calls.size }
  claim if succeeds { result.members.size > 0 and result.source is :crew_list }

  // The column's heading is never taken for a person, however it's spelled.
  claim if succeeds { not result.members.has(crew_key("crew")) }

  // The list gives nobody a duty.
  claim if succeeds {
    every _, member in result.members { member.duties.is_empty() }
  }

  var crew = Crew { source: :crew_list }, lines = Map<Text, Int>()
  _ = sheet.each_row(["crew"], row => {
    invariant every _, member in crew.members { member.duties.is_empty() }

    add_member(edit crew, edit lines, row)
  })

  if crew.members.is_empty() { fail sheet.refusal("there's nobody on the crew list") }
  crew
}

// `lines` says where each of the crew was listed.
fn add_member(edit crew: Crew, edit lines: Map<Text, Int>, row: Row) {
  spec key = crew_key(row.cell("crew"))

  // The person is new, and nobody else is replaced.
  claim if succeeds {
    not (old crew).members.has(key)
      and crew.members.has(key)
      and crew.members[key].duties.is_empty()
  }

  claim every other: Text {
    (succeeds and other == key) or crew.members.get(other) == (old crew).members.get(other)
  }

  claim crew.members.size == (old crew).members.size + Int(succeeds)

  person = named_person(row)

  // It's left in when two lists are joined, and with no duties, it could take any that was offered.
  if person == crew_key("crew") { fail row.bad_cell("crew", "is a heading, not a name") }
  if crew.members.has(person) {
    fail row.bad_cell("crew", "is the same name as line {lines[person]}")
  }

  lines[person] = row.line
  crew.members[person] = Member { name: single_spaced(row.cell("crew")) }
}

// Adds one department's log to the crew's duties, and returns how many it had. If the crew came
// from a list, a name that isn't among them is refused, and otherwise it joins them.
pub fn read_duties(sheet: Sheet, clock: ShipClock, edit crew: Crew) -> Int {
  // Each row that isn't blank is added, and a bad one refuses the log. Together these say that an
  // accepted log grows `duty_count` by `row_count`, which takes a minute to prove as one claim.
  claim if succeeds { sheets.hand_over.calls.size == sheets.row_count(sheet) }
  claim add_row.calls.size == sheets.hand_over.calls.size
  claim add_row never failed or sheets.hand_over failed _
  claim if sheets.hand_over failed _ { fails }
  claim if add_row never failed {
    duty_count(crew) == duty_count(old crew) + add_row.calls.size
  }

  claim if succeeds { result == sheets.row_count(sheet) }
  claim if fails Refused(refused) { refused.problems.size > 0 }

  // No duty from an earlier log is lost.
  claim every key: Text { duties_of(old crew, key).is_prefix_of(duties_of(crew, key)) }

  // So with a list, those duties all went to people who were on it.
  claim crew.source == (old crew).source
  claim if (old crew).source is :crew_list { are_same_people(crew, old crew) }

  sheet.each_row(["crew", "kind", "start", "end"], row => {
    invariant every key: Text { duties_of(old crew, key).is_prefix_of(duties_of(crew, key)) }
    invariant crew.source == (old crew).source
    invariant if crew.source is :crew_list { are_same_people(crew, old crew) }

    add_row(edit crew, row, clock, sheet.name)
  })
}

fn add_row(edit crew: Crew, row: Row, clock: ShipClock, log: Str) {
  spec key = crew_key(row.cell("crew"))

  // The row's duty goes to the person whom it names, and nobody else's duties change.
  claim if succeeds {
    duties_of(crew, key) == duties_of(old crew, key) + [read_duty(row, clock, log)]
  }

  claim every other: Text {
    other == key or crew.members.get(other) == (old crew).members.get(other)
  }

  claim duty_count(crew) == duty_count(old crew) + Int(succeeds)

  // A list decides whether a row is accepted, and has no say in what's added.
  claim if (old crew).source is :crew_list { are_same_people(crew, old crew) }
  claim if (old crew).source is :crew_list and succeeds { (old crew).members.has(key) }

  name = row.cell("crew")
  person = named_person(row)
  if crew.source is :crew_list and not crew.members.has(person) {
    fail row.bad_cell("crew", "isn't on the crew list")
  }

  duty = read_duty(row, clock, log)
  crew.members
    .get_or_insert_by(person, () => Member { name: single_spaced(name) }).duties
    .push(duty)
}

// The clock showed the time in this cell at this instant, and either the cell's offset says so or
// it showed that time at no other.
spec fn was_shown(cell: Str, clock: ShipClock, instant: Instant) -> Bool {
  notation.parse_time(cell) is some(logged)
    and is_in_force(clock.settings, logged.reading.minutes - instant, instant)
    and if logged.offset is some(given) {
      instant == logged.reading.minutes - given
    } else {
      every offset: Offset {
        if is_in_force(clock.settings, offset, logged.reading.minutes - offset) {
          instant == logged.reading.minutes - offset
        }
      }
    }
}

fn read_duty(row: Row, clock: ShipClock, log: Str) -> Duty {
  claim if succeeds {
    was_shown(row.cell("start"), clock, result.span.start)
      and was_shown(row.cell("end"), clock, result.span.end)
      and result.log == log
      and result.line == row.line
  }

  kind = Kind.from_name(row.cell("kind").lower_ascii())
    else fail row.bad_cell("kind", "isn't shift, drill or callout")
  start = placed_time("start", row.cell("start"), clock)
  end = placed_time("end", row.cell("end"), clock)
  if end < start { fail row.bad_cell("end", "is before the start") }

  // A shift from 08:00 to 08:00 is likelier to be a day's work with the wrong date than no work.
  if end == start and kind is not :callout {
    fail row.bad_cell("end", "is the same time as the start, which only a callout's may be")
  }

  Duty { kind, span: Span { start, end }, note: row.cell("note"), log, line: row.line }
}

// Reads the values of --cover-from and --cover-to.
pub fn read_duty_to_cover(from: Str, to: Str, clock: ShipClock) -> Span {
  claim if succeeds {
    was_shown(unicode.trim(from), clock, result.start)
      and was_shown(unicode.trim(to), clock, result.end)
      and result.start < result.end
  }

  start = option_time("--cover-from", from, clock)
  end = option_time("--cover-to", to, clock)
  if end <= start {
    fail bad_value("--cover-to", to, "isn't after --cover-from").refusal()
  }

  Span { start, end }
}

fn option_time(option: Str, text: Str, clock: ShipClock) -> Instant {
  placed_time(option, unicode.trim(text), clock) catch bad { fail bad.refusal() }
}

fn placed_time(name: Str, text: Str, clock: ShipClock) -> Instant {
  logged = logged_time(name, text)
  clock.place(logged.reading, logged.offset) catch unplaced {
    fail bad_value(name, text, match unplaced {
      :too_early => "is before the clock log begins"
      :skipped => "never happened, as the clock was put forward over it"
      :repeated(offsets) =>
        "happened more than once, as the clock was put back: add {any_of(offsets)}"
      :wrong_offset(offsets) => "has the wrong offset: the ship's was {any_of(offsets)}"
    })
  }
}

fn any_of(offsets: [Offset]) -> Text {
  offsets.map(offset => notation.offset_text(offset)).join(" or ")
}
