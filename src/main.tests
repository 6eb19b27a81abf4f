// These tests run the real main on a simulated machine, which starts with the files in example/.
import server/scenarios { CommandResult, run_command, start_command, write_file }
import ./refusals { refusal }
import ./ships { Ship }

const example = embed "../example/"
const expected_report: [u8] = embed "../example/report.txt"

const options = "--clock clock.csv --limits limits.csv"
const all_logs = "hotel.csv technical.csv safety.csv"

fn with_example(scene: fn()) {
  scenarios.run(main, autostart: false, () => {
    for (name, contents) in example { write_file("./{name}", contents) }
    scene()
  })
}

test "the example voyage" with scenarios {
  with_example(() => {
    expect run_command("{options} {all_logs}")
      == CommandResult { exit_code: 1, stdout: expected_report.utf8_lossy() }
  })
}

test "a crew with no shortfalls exits with 0" with scenarios {
  with_example(() => {
    expect run_command("{options} safety.csv") == CommandResult {
      stdout: """
        ANA REYES: 1 duty, no shortfalls

        CHIDI OKAFOR: 1 duty, no shortfalls

        0 of 2 crew fell short. Time that isn't logged counts as rest.

        """,
    }
  })
}

test "the problems in every log are listed, and no record is printed" with scenarios {
  with_example(() => {
    write_file("bad.csv", "crew,kind,start,end\nAna,nap,,\n")
    expect run_command("{options} bad.csv hotel.csv lost.csv") == refusal("""
      restcheck: bad.csv:2: kind "nap" isn't shift, drill or callout
      restcheck: lost.csv: no such file or folder

      """)
  })
}

test "a log and the limits have to be given" with scenarios {
  ship = Ship.example()
  expect ship.run("").exit_code == 2
  ship.aboard(() => {
    expect run_command("--clock clock.csv hotel.csv").exit_code == 2
  })
}

test "a reader that goes away ends the tool with 141" with scenarios {
  with_example(() => {
    process = start_command("{options} {all_logs}")
    process.close_output()
    expect process.wait_for_exit(1m) == 141
  })
}
