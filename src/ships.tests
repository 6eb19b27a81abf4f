// The one way to set up a run: put files on a Ship, and run the real main on a simulated machine
// that has just those files.
import server/scenarios { CommandResult, run_command, write_file }
import ./main as command
import ./voyages { DrawnVoyage }

const example_files = embed "../example/"
const usual_limits: [u8] = embed "../example/limits.csv"

pub const example_logs = "hotel.csv technical.csv safety.csv"
pub const example_report: [u8] = embed "../example/report.txt"

pub type Ship { files: List<(Text, Text)> }

// It has the example's limits, and no logs yet. Its clock is at +01:00 from 2027-03-01, until any
// rows in `clock_changes`.
pub fn Ship.new(clock_changes: Str = "") -> Ship {
  Ship { files: [] }
    .with_file("clock.csv", "at,utc_offset\n2027-03-01 00:00,+01:00\n{clock_changes}")
    .with_file("limits.csv", usual_limits.utf8_lossy())
}

// It has the files in example/.
pub fn Ship.example() -> Ship {
  Ship { files: example_files.map(((name, contents)) => (copy name, contents.utf8_lossy())) }
}

pub fn Ship.on(voyage: DrawnVoyage) -> Ship { Ship { files: voyage.files() } }

// This replaces any file of the same name.
pub fn Ship.with_file(self, name: Str, text: Str) -> Ship {
  Ship { files: @files + [(name, text)] }
}

pub fn Ship.with_log(self, name: Str, rows: [Str], has_notes: Bool = false) -> Ship {
  heading = if has_notes { "crew,kind,start,end,note" } else { "crew,kind,start,end" }
  @with_file(name, "{heading}\n{rows.join("\n")}\n")
}

// Runs the command with the ship's clock log and limits, and these further arguments.
pub fn Ship.run(self, arguments: Str) -> CommandResult {
  var outcome: CommandResult? = none
  @aboard(() => {
    outcome = run_command("--clock clock.csv --limits limits.csv {arguments}")
  })

  outcome else panic("the command was run")
}

// This is for a test that has to start the command itself.
pub fn Ship.aboard(self, scene: fn()) {
  scenarios.run(command.main, autostart: false, () => {
    for (name, text) in @files { write_file("./{name}", text) }
    scene()
  })
}
