// The command: reads the files, and prints each person's record.
import cli
import io
import system
import ./inputs { Crew }
import ./limits { Limit }
import ./records { Record }
import ./report
import ./sheets { Refused, Sheet }
import ./ship_clock { ShipClock }

// Checks each crew member's rest in every rolling day and week, while the ship's clock changes.
// Exits with 0 if nobody fell short, 1 if someone did, and 2 if the input is refused.
data Options {
  logs: Logs,        // the departments' duties, as CSV: crew,kind,start,end and maybe note
  clock: cli.File,   // the ship's clock changes, as CSV: at,utc_offset
  limits: cli.File,  // the rest that's required, as CSV: window,rest,periods
  crew: List<Text>,  // check only this person, and may be repeated
  timeline: Bool,    // also list each person's duties and the rest between them
}

type Logs = List<cli.File> where it.size > 0

Options is cli.Cli { logs as "LOG", crew as "--crew NAME" }

table Outcome | exit_code: u8 {
  all_rested  | 0
  fell_short  | 1
  refused     | 2
  output_lost | 3
}

data Voyage { clock: ShipClock, limits: List<Limit>, crew: Crew }

fn read_sheet(file: cli.File) -> Sheet {
  text = io.read_text(file.path()) catch e { fail Refused { problems: [e.unquoted()] } }
  Sheet { name: file.text(), text }
}

// A missing duty would pass for rest, so one bad row refuses the whole run.
fn read_voyage(options: Options) -> Voyage {
  clock = inputs.read_clock(read_sheet(options.clock))
  required = inputs.read_limits(read_sheet(options.limits))
  var crew = Crew(), problems = List<Text>()
  for log in options.logs {
    inputs.read_duties(read_sheet(log), clock, edit crew) catch refused {
      problems.append(refused.problems)
    }
  }

  if not problems.is_empty() { fail Refused { problems } }
  if crew.is_empty() { fail Refused { problems: ["the logs have no duties"] } }
  if not options.crew.is_empty() { keep_only(edit crew, options.crew) }
  Voyage { clock, limits: required, crew }
}

fn keep_only(edit crew: Crew, names: [Text]) {
  unknown = names.filter(name => not crew.has(inputs.crew_key(name)))
  if not unknown.is_empty() {
    fail Refused { problems: unknown.map(name => "no log has a duty for \"{name}\"") }
  }

  wanted = Set.of(names.map(name => inputs.crew_key(name)))
  crew.retain((key, _) => wanted.has(key))
}

fn print_records(voyage: Voyage, with_timeline: Bool) -> Outcome {
  var short = 0
  io.with_stdout(print => {
    for key in voyage.crew.keys().sorted() {
      member = voyage.crew[key]
      record = Record.of(member.name, member.duties, voyage.limits)
      if not record.shortfalls.is_empty() { short += 1 }
      print(report.record_text(record, voyage.clock))
      if with_timeline { print(report.timeline_text(record, voyage.clock)) }
      print("\n")
    }

    print(report.summary_text(voyage.crew.size, short))
  })

  if short == 0 { :all_rested } else { :fell_short }
}

fn complain(message: Str) { Log.line("restcheck: {system.unquoted_line(message)}") }

fn run(options: Options) -> Outcome {
  voyage = read_voyage(options) catch refused {
    for problem in refused.problems { complain(problem) }
    return :refused
  }

  print_records(voyage, options.timeline) catch e {
    complain("the report is incomplete: {e.unquoted()}")
    :output_lost
  }
}

fn main() -> u8 {
  options = cli.read<Options>("restcheck", reject_repeats: true) catch e { return cli.report(e) }
  run(options).exit_code
}
