// The command: reads the files, and prints each person's record, or who can cover a duty.
import cli
import io
import system
import ./cover { Candidate, can_take }
import ./crews { Crew, are_same_people, duties_of, name_of }
import ./inputs
import ./limits { Limit }
import ./names { crew_key }
import ./records { Duty, Record, falls_short }
import ./refusals { Refused }
import ./report { Caveats }
import ./sheets { Sheet, row_count }
import ./ship_clock { ShipClock }
import ./swipes { LeftOut }
import ./timeline { Span }

// Checks each crew member's rest in every rolling day and week, while the ship's clock changes.
// Exits with 0 if nobody fell short, 1 if someone did, and 2 if the input is refused.
// With a duty to cover, it exits with 0 if somebody can take it, and 1 if nobody can.
data Options {
  logs: Logs,            // the departments' duties, as CSV: crew,kind,start,end and maybe note
  clock: cli.File,       // the ship's clock changes, as CSV: at,utc_offset
  limits: cli.File,      // the rest that's required, as CSV: window,rest,periods
  crew_list: cli.File?,  // everyone on board, as CSV: crew; any other name is refused
  crew: List<Text>,      // check only this person, and may be repeated
  timeline: Bool,        // also list each person's duties and the rest between them
  cover_from: Text?,     // in place of the records, say who can take a duty that starts then
  cover_to: Text?,       // when that duty ends; both are written as a log's times are
  ignore_under: Text?,   // leave out shifts and drills that are shorter than this, from 1m to 15m
}
  where (cover_from is none) == (cover_to is none),
    "--cover-from and --cover-to have to be given together",
    cover_from is none or not timeline, "--timeline can't be given with --cover-from and --cover-to"

type Logs = List<cli.File> where it.size > 0

Options is cli.Cli {
  logs as "LOG",
  crew_list as "--crew-list PATH",
  crew as "--crew NAME",
  cover_from as "--cover-from TIME",
  cover_to as "--cover-to TIME",
  ignore_under as "--ignore-under LENGTH"
}

table Outcome | exit_code: u8 {
  all_rested  | 0
  fell_short  | 1
  covered     | 0
  uncovered   | 1
  refused     | 2
  output_lost | 3
}

data Voyage { clock: ShipClock, limits: List<Limit>, crew: Crew, caveats: Caveats, to_cover: Span? }

fn read_sheet(file: cli.File) -> Sheet {
  claim if succeeds { result.name == file.text() }
  claim if fails Refused(refused) { refused.problems.size > 0 }

  text = io.read_text(file.path()) catch e { fail Refused { problems: [e.unquoted()] } }
  Sheet { name: file.text(), text }
}

// The crew is just those on the list whom `names` asks for, which is all of them if it's empty.
spec fn is_chosen_from(crew: Crew, listed: Crew, names: [Text]) -> Bool {
  every key: Text {
    is_wanted = names.is_empty() or any name in names { crew_key(name) == key }
    name_of(crew, key) == if is_wanted { name_of(listed, key) } else { none }
  }
}

fn read_voyage(options: Options) -> Voyage {
  // The logs are read together, and the empty ones are those that `read_logs` found.
  claim if succeeds { were_all_read(options.logs) }
  claim before read_logs(logs, _, _) { identical(logs, options.logs[..]) }
  claim if succeeds {
    read_logs.calls.size == 1 and read_logs returned result.caveats.empty_logs
  }

  // The crew is narrowed just when --crew is given, and to its names.
  claim before Crew.keep_only(_, names) { names == options.crew and names.size > 0 }
  claim if succeeds { options.crew.is_empty() or Crew.keep_only returned _ }

  // With a list, every log is checked against it, and nobody else is in the crew.
  claim before inputs.read_duties(_, _, checked) {
    (checked.source is :crew_list) == (options.crew_list is not none)
  }

  claim if succeeds and options.crew_list is not none {
    any inputs.read_crew_list(_) returned list { is_chosen_from(result.crew, list, options.crew) }
  }

  // Swipes are left out just when that's asked for, by the length that was given, and only once.
  claim if succeeds {
    (result.caveats.left_out is none) == (options.ignore_under is none)
  }

  claim if succeeds {
    swipes.leave_out.calls.size == Int(options.ignore_under is not none)
  }

  claim before swipes.leave_out(_, under) {
    any swipes.read_cutoff(text) returned given { options.ignore_under == text and under == given }
  }

  // The crew that they were left out of is the one that's checked, so the count is of theirs alone.
  claim if succeeds {
    every swipes.leave_out(kept, _) returned counted {
      identical(result.crew, kept) and result.caveats.left_out == counted
    }
  }

  // The records are replaced just when cover is asked for.
  claim if succeeds { (result.to_cover is none) == (options.cover_from is none) }

  cutoff = options.ignore_under.map(text => swipes.read_cutoff(text))
  clock = inputs.read_clock(read_sheet(options.clock))
  required = inputs.read_limits(read_sheet(options.limits))
  var crew = starting_crew(options.crew_list)
  empty_logs = read_logs(options.logs, clock, edit crew)
  if not options.crew.is_empty() { crew.keep_only(options.crew) }

  // This comes after --crew, so that it counts just the people who are checked.
  left_out = cutoff.map(under => swipes.leave_out(edit crew, under))
  to_cover = match (options.cover_from, options.cover_to) {
    (some(from), some(to)) => some(inputs.read_duty_to_cover(from, to, clock))
    else => none
  }

  Voyage { clock, limits: required, crew, caveats: Caveats { left_out, empty_logs }, to_cover }
}

// Returns everyone on the crew list, or with no list, nobody yet.
fn starting_crew(crew_list: cli.File?) -> Crew {
  file = crew_list else return Crew { source: :logs }
  inputs.read_crew_list(read_sheet(file))
}

// Adds the logs' duties to the crew, and returns the names of the logs that had none. A missing
// duty would pass for rest, so one bad row refuses them all.
fn read_logs(logs: [cli.File], clock: ShipClock, edit crew: Crew) -> List<Text> {
  claim if succeeds { were_all_read(logs) }

  // The logs that are called empty are just those with no rows, and they aren't all of them.
  claim if succeeds {
    every inputs.read_duties(sheet) returned _ { row_count(sheet) > 0 or result.has(sheet.name) }
  }

  claim if succeeds {
    every name in result {
      any inputs.read_duties(sheet) returned _ { sheet.name == name and row_count(sheet) == 0 }
    }
  }

  claim if succeeds { result.size < logs.size and some_log_had_rows() }

  // Nobody joins a crew that came from a list.
  claim if (old crew).source is :crew_list { are_same_people(crew, old crew) }

  var empty_logs = List<Text>(), problems = List<Text>()
  for at, log in logs {
    invariant if problems.is_empty() { were_all_read(logs[..at]) }
    invariant if problems.is_empty() { empty_logs.size == at or some_log_had_rows() }

    added = inputs.read_duties(read_sheet(log), clock, edit crew) catch refused {
      problems.append(refused.problems)
      continue
    }

    if added == 0 { empty_logs.push(log.text()) }
  }

  if not problems.is_empty() { fail Refused { problems } }
  if empty_logs.size == logs.size { fail Refused { problems: ["the logs have no duties"] } }
  empty_logs
}

// Every one of these logs has been read, and no file has been refused.
spec fn were_all_read(logs: [cli.File]) -> Bool {
  inputs.read_duties.calls.size == logs.size
    and read_sheet never failed
    and inputs.read_duties never failed
}

spec fn some_log_had_rows() -> Bool {
  any inputs.read_duties(sheet) returned _ { row_count(sheet) > 0 }
}

spec fn short_count(voyage: Voyage) -> Int {
  voyage.crew.members.values().count(member => falls_short(member.duties, voyage.limits))
}

// Returns how many of the crew fell short.
fn write_report(voyage: Voyage, with_timeline: Bool, print: fn([u8]) fails io.Error) -> Int {
  // It counts just the people whose duties leave them short, and so does the summary.
  claim if succeeds { result == short_count(voyage) }
  claim before report.summary_text(caveats, crew, short) {
    caveats == voyage.caveats and crew == voyage.crew.members.size and short == short_count(voyage)
  }

  claim if succeeds { report.summary_text called }

  var short = 0
  keys = voyage.crew.keys_by_name()
  for at, key in keys {
    invariant short
      == keys[..at].count(done => falls_short(duties_of(voyage.crew, done), voyage.limits))

    member = voyage.crew.members[key]
    record = Record.of(member.name, member.duties, voyage.limits)
    if not record.shortfalls.is_empty() { short += 1 }
    print(report.record_text(record, voyage.clock))
    if with_timeline { print(report.timeline_text(record, voyage.clock)) }
    print("\n")
  }

  print(report.summary_text(voyage.caveats, voyage.crew.members.size, short))
  short
}

fn print_records(voyage: Voyage, with_timeline: Bool) -> Outcome {
  claim if succeeds { result.exit_code == Int(short_count(voyage) > 0) }

  var short = 0
  io.with_stdout(print => { short = write_report(voyage, with_timeline, print) })
  if short == 0 { :all_rested } else { :fell_short }
}

spec fn can_take_count(voyage: Voyage, to_cover: Span) -> Int {
  voyage.crew.members.values()
    .count(member => can_take(voyage.limits, member.duties.map(duty => duty.span), to_cover))
}

fn candidates_for(voyage: Voyage, to_cover: Span) -> List<Candidate> {
  claim result.size == voyage.crew.members.size
  claim result.count(candidate => candidate.answer is :can_take(_))
    == can_take_count(voyage, to_cover)

  var candidates = List<Candidate>()
  keys = voyage.crew.keys_by_name()
  for at, key in keys {
    invariant candidates.count(candidate => candidate.answer is :can_take(_)) == keys[..at].count(
      done => can_take(voyage.limits, duties_of(voyage.crew, done).map(duty => duty.span), to_cover)
    )

    member = voyage.crew.members[key]
    answer = cover.answer(member.duties, voyage.limits, to_cover)
    candidates.push(Candidate {
      name: member.name,
      has_duties: not member.duties.is_empty(),
      answer,
    })
  }

  candidates
}

fn print_cover(voyage: Voyage, to_cover: Span) -> Outcome {
  // The last line counts just the people who can take it, and the exit code says if there are any.
  claim before report.cover_text(_, listed, counted, caveats, _) {
    listed.size == voyage.crew.members.size
      and counted == can_take_count(voyage, to_cover)
      and caveats == voyage.caveats
  }

  claim if succeeds {
    result.exit_code == Int(can_take_count(voyage, to_cover) == 0)
  }

  candidates = candidates_for(voyage, to_cover)
  how_many_can_take = candidates.count(candidate => candidate.answer is :can_take(_))
  ranked = cover.ranked(candidates)
  text = report.cover_text(to_cover, ranked, how_many_can_take, voyage.caveats, voyage.clock)
  io.with_stdout(print => print(text))
  if how_many_can_take > 0 { :covered } else { :uncovered }
}

// Nobody can take the duty to cover, or if there's none, somebody fell short.
spec fn is_bad_news(voyage: Voyage) -> Bool {
  if voyage.to_cover is some(to_cover) {
    can_take_count(voyage, to_cover) == 0
  } else {
    short_count(voyage) > 0
  }
}

fn print_report(voyage: Voyage, with_timeline: Bool) -> Outcome {
  claim if succeeds { result.exit_code == Int(is_bad_news(voyage)) }

  match voyage.to_cover {
    some(to_cover) => print_cover(voyage, to_cover)
    none => print_records(voyage, with_timeline)
  }
}

fn complain(message: Str) { Log.line("restcheck: {system.unquoted_line(message)}") }

// Inlined into main, it needn't free every duty just before the program exits.
inline fn run(options: Options) -> Outcome {
  // No record is printed from input that was refused.
  claim before print_records(voyage, _) {
    any read_voyage(_) returned read { identical(read, voyage) }
  }

  // Nor is anyone told that they can take a duty.
  claim before print_cover(voyage, _) {
    any read_voyage(_) returned read { identical(read, voyage) }
  }

  claim (result.exit_code == 2) == (read_voyage failed _)
  claim if result.exit_code <= 1 {
    any read_voyage(_) returned voyage { result.exit_code == Int(is_bad_news(voyage)) }
  }

  voyage = read_voyage(options) catch refused {
    for problem in refused.problems { complain(problem) }
    return :refused
  }

  print_report(voyage, options.timeline) catch e {
    complain("the report is incomplete: {e.unquoted()}")
    :output_lost
  }
}

pub fn main() -> u8 {
  claim every run(_) returned outcome { result == outcome.exit_code }

  options = cli.read<Options>("restcheck", reject_repeats: true) catch e { return cli.report(e) }
  run(options).exit_code
}
