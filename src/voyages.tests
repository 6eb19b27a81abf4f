// A generated voyage: the files that describe it, and the report that they should give.
//
// The records come from `Record.of`, and the answers on cover from `cover.answer`. Everything on
// the way to them and from them is worked out here without the real code.
import ./clocks { DrawnChange, DrawnClock }
import ./cover { TurnedDown }
import ./limits { Limit }
import ./model { DrawnDuty, DrawnLimit }
import ./records { Duty, Kind, Record, Shortfall }
import ./timeline { Span }

// In the report's order, which isn't the order of their spellings.
pub table Person | usual: Str   | other: Str   | listed: Str {
  ana            | "ana cruz"   | "Ana Cruz"   | "ANA cruz"
  ana_2          | "Ana Cruz 2" | "ANA CRUZ 2" | "ana Cruz 2"
  bo             | "Bo Yılmaz"  | "BO YILMAZ"  | "Bo Yilmaz"
}

table Department | log: Str        | columns: Str {
  technical      | "technical.csv" | "crew,kind,start,end,note"
  hotel          | "hotel.csv"     | "End,Deck,Note,Start,Kind,Crew"
  safety         | "safety.csv"    | "kind,crew,start,end"
}

data Row { person: Person, is_respelled: Bool, department: Department, kind: Kind, duty: DrawnDuty }

// Only a callout may take no time.
fn Row.logged_kind(self) -> Kind {
  if @duty.span().minutes() == 0 { :callout } else { @kind }
}

fn Row.name(self) -> Str {
  if @is_respelled { @person.other } else { @person.usual }
}

type Rows = List<Row> where it.size > 0

pub type FewMinutes = Int where 1 <= it <= 15

pub data DrawnVoyage {
  changes: List<DrawnChange>,
  rows: Rows,
  first_limit: DrawnLimit,
  more_limits: [DrawnLimit?; 2],
  has_timeline: Bool,
  has_crew_list: Bool,
  chosen: Person?,  // is asked for by --crew, with whoever is in the first row
  ignore_under: FewMinutes?,
}

// Few drawn duties are short enough to leave out. So this adds one of 1m to 16m for each row.
pub fn DrawnVoyage.with_swipes(self, under: FewMinutes) -> DrawnVoyage {
  swipes = @rows.map(row => Row { ..row, duty: row.duty.swipe() })
  DrawnVoyage { ..self, rows: swipes + @rows, ignore_under: under }
}

fn DrawnVoyage.leaves_out(self, row: Row) -> Bool {
  under = @ignore_under else return false
  span = row.duty.span()
  row.logged_kind() is :shift | :drill and span.end < span.start + under
}

fn DrawnVoyage.limits(self) -> List<Limit> {
  ([@first_limit] + @more_limits.filter_map(drawn => drawn)).map(drawn => drawn.limit())
}

fn DrawnVoyage.rows_of(self, department: Department) -> List<Row> {
  @rows.filter(row => row.department == department)
}

pub fn DrawnVoyage.files(self) -> List<(Text, Text)> {
  clock = DrawnClock(@changes)
  var limit_rows = "window,rest,periods\n"
  for limit in @limits() {
    periods = limit.periods.map(most => "{most}") else ""
    limit_rows += "{limit.window.name},{limit.rest}m,{periods}\n"
  }

  var files: List<(Text, Text)> = [("clock.csv", clock.log), ("limits.csv", limit_rows)]
  for department in Department.all {
    var log = "{department.columns}\n"
    for at, row in @rows_of(department) {
      (name, kind) = (row.name(), row.logged_kind().name)
      (start, end) = (clock.as_logged(row.duty.span().start), clock.as_logged(row.duty.span().end))
      log += match department {
        :technical => "{name},{kind},{start},{end},job {at}\n"
        :hotel => "{end},7,job {at},{start},{kind},{name.replace(" ", "  ")}\r\n"
        :safety => "{kind}, {name} ,{start},{end}\n"
      }
    }

    files.push((department.log, log))
  }

  files.push(("crew.csv", crew_list(Person.all)))
  files
}

// It's in neither the report's order nor any log's spelling.
pub fn crew_list(people: [Person]) -> Text {
  "rank,crew\n" + people.reversed().map(person => "Cook,{person.listed}\n").join("")
}

pub fn DrawnVoyage.someone_on_duty(self) -> Person { @rows[0].person }

// What's said of each of this person's rows, if the crew list leaves them off.
pub fn DrawnVoyage.unlisted_rows(self, person: Person) -> Text {
  var problems = ""
  for department in Department.all {
    for at, row in @rows_of(department) {
      if row.person != person { continue }
      name = if department is :hotel { row.name().replace(" ", "  ") } else { row.name() }
      problems += "restcheck: {department.log}:{at + 2}: crew \"{name}\" isn't on the crew list\n"
    }
  }

  problems
}

pub fn DrawnVoyage.arguments(self) -> Text {
  var arguments = "technical.csv hotel.csv safety.csv"
  if @has_timeline { arguments += " --timeline" }
  if @has_crew_list { arguments += " --crew-list crew.csv" }
  if @ignore_under is some(minutes) { arguments += " --ignore-under {minutes}m" }
  if @chosen is not none {
    for person in @reported() { arguments += " --crew '{person.other}'" }
  }

  arguments
}

fn DrawnVoyage.reported(self) -> List<Person> {
  Person.all
    .filter(person => @has_crew_list or @rows.any(row => row.person == person))
    .filter(person => @chosen is none or @chosen == person or @rows[0].person == person)
}

fn DrawnVoyage.record(self, person: Person) -> Record {
  var duties = List<Duty>(), names = List<Text>(), required = List<Limit>()
  for department in Department.all {
    for at, row in @rows_of(department) {
      if row.person != person { continue }
      names.push(row.name())
      if @leaves_out(row) { continue }
      note = if department is :safety { "" } else { "job {at}" }
      duties.push(Duty {
        kind: row.logged_kind(),
        span: row.duty.span(),
        note,
        log: department.log,
        line: at + 2,
      })
    }
  }

  for limit in @limits() { required.push_unique(limit) }
  Record.of(if @has_crew_list { person.listed } else { names[0] }, duties, required)
}

// Returns the exit code and the report.
pub fn DrawnVoyage.expected(self) -> (u8, Text) {
  clock = DrawnClock(@changes)
  crew = @reported().map(person => @record(person))
  var lines = List<Text>()
  for record in crew {
    rest = model.rest_periods(record.duties.map(duty => duty.span))
    lines.push(heading(record))
    for shortfall in record.shortfalls { lines += shortfall_lines(shortfall, rest, clock) }
    if @has_timeline { lines += timeline_lines(record.duties, rest, clock) }
    lines.push("")
  }

  lines += @left_out_lines() + @empty_log_lines()
  short = crew.count(record => record.shortfalls.size > 0)
  lines.push("{short} of {crew.size} crew fell short. Time that isn't logged counts as rest.\n")
  (if short > 0 { 1 } else { 0 }, lines.join("\n"))
}

fn DrawnVoyage.left_out_lines(self) -> List<Text> {
  under = @ignore_under else return []
  count = @rows.count(row => @reported().has(row.person) and @leaves_out(row))
  ["Left out {count} {if count == 1 { "duty" } else { "duties" }} under {under}m."]
}

fn DrawnVoyage.empty_log_lines(self) -> List<Text> {
  Department.all
    .filter(department => @rows_of(department).is_empty())
    .map(department => "{department.log} has no duties.")
}

pub fn DrawnVoyage.cover_arguments(self, to_cover: Span) -> Text {
  clock = DrawnClock(@changes)
  DrawnVoyage { ..self, has_timeline: false }.arguments()
    + " --cover-from '{clock.as_logged(to_cover.start)}' --cover-to '{clock.as_logged(to_cover.end)}'"
}

// Returns the exit code and the report.
pub fn DrawnVoyage.expected_cover(self, to_cover: Span) -> (u8, Text) {
  clock = DrawnClock(@changes)
  crew = @reported().map(person => @record(person))
  var can_take = List<(Int, Text)>(), others = List<Text>()
  for record in crew {
    who = if record.duties.is_empty() { "{record.name} (no duties logged)" } else { record.name }
    match cover.answer(record.duties, @limits(), to_cover) {
      :can_take(until) => can_take.insert(
        can_take.count(((other, _)) => other >= until),
        (until, "{who}: can take it, and stay until {clock.as_reported(until)}"),
      )
      :turned_down(turned_down) => others += turned_down_lines(who, turned_down, clock)
    }
  }

  var lines: List<Text> = [
    "Cover for {times(to_cover, clock)} ({length(to_cover.end - to_cover.start)})",
    "",
  ]
  lines += can_take.map(((_, line)) => line) + others
  lines.push("")
  lines += @left_out_lines() + @empty_log_lines()
  lines.push(
    "{can_take.size} of {crew.size} crew can take it. Time that isn't logged counts as rest.\n"
  )
  (if can_take.is_empty() { 1 } else { 0 }, lines.join("\n"))
}

fn turned_down_lines(who: Str, turned_down: TurnedDown, clock: DrawnClock) -> List<Text> {
  var lines: List<Text> = ["{who}: can't take it"]
  lines.push(match turned_down.reason {
    :clash(duty) => "  Clashes with {label(duty)}"
    :shortfall(breach) =>
      "  Short of {asked(breach.limit)}, from {clock.as_reported(breach.ends.start)}"
  })

  if turned_down.work_until is some(end) {
    lines.push("  Could work until {clock.as_reported(end)}")
  }

  lines.push(match turned_down.next_start {
    some(start) => "  Could do it all from {clock.as_reported(start)}"
    none => "  No start in the next week would do"
  })

  lines
}

fn heading(record: Record) -> Text {
  duties = if record.duties.size == 1 { "1 duty" } else { "{record.duties.size} duties" }
  match record.shortfalls.size {
    0 => "{record.name}: {duties}, no shortfalls"
    1 => "{record.name}: {duties}, 1 shortfall"
    count => "{record.name}: {duties}, {count} shortfalls"
  }
}

fn shortfall_lines(shortfall: Shortfall, rest: [Span], clock: DrawnClock) -> List<Text> {
  (limit, worst) = (shortfall.limit, shortfall.worst)
  counted = model.counted_rest(rest, limit, worst.end)
  parts = rest
    .map(span => min(span.end, worst.end) - max(span.start, worst.start))
    .filter(minutes => minutes > 0)
  had = if counted == parts.sum() {
    "{length(counted)} of rest"
  } else {
    "of {parts.map(minutes => length(minutes)).join(" + ")} of rest, {length(counted)} counts"
  }

  (stood_down, as_logged) = (
    clock.as_reported(shortfall.rested_if_stood_down),
    clock.as_reported(shortfall.rested_as_logged),
  )
  var lines: List<Text> = [
    "  Short of {asked(limit)}",
    "    Fell short    {clock.as_reported(shortfall.ends.start)}",
    "    Tipped by     {label(shortfall.tipped_by)}",
    "                  {times(shortfall.tipped_by.span, clock)}",
    "    Worst window  {times(worst, clock)}",
    "                  {length(limit.rest - counted)} short: {had}",
    "    Rested at     {stood_down}, if off duty from {clock.as_reported(shortfall.off_duty)}",
  ]

  if as_logged != stood_down {
    lines.push("                  {as_logged}, with the later duties that are logged")
  }

  lines
}

fn timeline_lines(duties: [Duty], rest: [Span], clock: DrawnClock) -> List<Text> {
  if duties.is_empty() { return ["  Timeline"] }

  // The model's first and last rests are those before and after all the duties.
  between = rest[1..rest.size - 1]
  entries = duties.map(duty => (duty.span, label(duty))) + between.map(span => (span, copy "rest"))
  var lines: List<Text> = ["  Timeline"]
  for (span, what) in entries.sorted_by(((span, _)) => span.start) {
    lines.push("    {times(span, clock)}  {length(span.end - span.start).pad_end(7)}  {what}")
  }

  lines
}

fn asked(limit: Limit) -> Text {
  "{length(limit.rest)} of " + match limit.periods {
    none => "rest in any {limit.window.name}"
    some(1) => "unbroken rest in any {limit.window.name}"
    some(most) => "rest in any {limit.window.name}, in at most {most} periods"
  }
}

fn label(duty: Duty) -> Text {
  note = if duty.note == "" { "" } else { "\"{duty.note}\" " }
  "{duty.kind.name} {note}({duty.log}:{duty.line})"
}

fn times(span: Span, clock: DrawnClock) -> Text {
  "{clock.as_reported(span.start)} to {clock.as_reported(span.end)}"
}

fn length(minutes: Int) -> Text {
  match (minutes / 60, minutes % 60) {
    (0, rest) => "{rest}m"
    (hours, 0) => "{hours}h"
    (hours, rest) => "{hours}h {rest}m"
  }
}
