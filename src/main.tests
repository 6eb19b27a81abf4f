// These tests run the real main on a simulated machine, which starts with the files in example/.
import server/scenarios { CommandResult, run_command, start_command, write_file }

const example = embed "../example/"
const expected_report: [u8] = embed "../example/report.txt"

const options = "--clock clock.csv --limits limits.csv"
const all_logs = "hotel.csv technical.csv safety.csv"

fn with_example(scene: fn()) {
  scenarios.run(main, autostart: false, () => {
    for (name, contents) in example { write_file("./{name}", contents) }
    scene()
  })
}

fn refusal(stderr: Str) -> CommandResult { CommandResult { exit_code: 2, stderr } }

test "the example voyage" with scenarios {
  with_example(() => {
    expect run_command("{options} {all_logs}")
      == CommandResult { exit_code: 1, stdout: expected_report.utf8_lossy() }
  })
}

test "a crew with no shortfalls exits with 0" with scenarios {
  with_example(() => {
    expect run_command("{options} safety.csv") == CommandResult {
      stdout: """
        ANA REYES: 1 duty, no shortfalls

        CHIDI OKAFOR: 1 duty, no shortfalls

        0 of 2 crew fell short. Time that isn't logged counts as rest.

        """,
    }
  })
}

test "a log that's given twice takes no more rest away" with scenarios {
  with_example(() => {
    once = run_command("{options} technical.csv").stdout
    expect run_command("{options} technical.csv technical.csv").stdout
      == once.replace("3 duties", "6 duties")
  })
}

test "the problems in every log are listed, and no record is printed" with scenarios {
  with_example(() => {
    write_file("bad.csv", "crew,kind,start,end\nAna,nap,,\n")
    expect run_command("{options} bad.csv hotel.csv lost.csv") == refusal("""
      restcheck: bad.csv:2: kind "nap" isn't shift, drill or callout
      restcheck: lost.csv: no such file or folder

      """)
  })
}

test "there has to be something to check" with scenarios {
  with_example(() => {
    write_file("empty.csv", "crew,kind,start,end\n")
    expect run_command("{options} empty.csv") == refusal("restcheck: the logs have no duties\n")
    expect run_command(options).exit_code == 2
    expect run_command("--clock clock.csv hotel.csv").exit_code == 2
  })
}

test "a name or a note can't forge a line of the report" with scenarios {
  with_example(() => {
    write_file(
      "odd.csv",
      "crew,kind,start,end,note\nA\u{1b}b,shift,2027-03-05 00:00,2027-03-05 15:00,\"x\ny\"\n",
    )
    report = run_command("{options} odd.csv").stdout
    expect report.starts_with("A\u{fffd}b: 1 duty") and report.contains("\"x\u{fffd}y\"")
  })
}

test "the first and last dates can be reported" with scenarios {
  with_example(() => {
    write_file("clock.csv", "at,utc_offset\n0001-01-01 00:00,-23:59\n9998-12-31 00:00,+23:59\n")
    write_file("limits.csv", "window,rest,periods\nweek,168h,\n")
    write_file("long.csv", "crew,kind,start,end\nA,shift,0001-01-01 00:00,9998-12-31 00:00\n")
    report = run_command("{options} long.csv").stdout
    expect report.contains("Rested at     9999-01-08 23:58 +23:59")
  })
}

test "a reader that goes away ends the tool with 141" with scenarios {
  with_example(() => {
    process = start_command("{options} {all_logs}")
    process.close_output()
    expect process.wait_for_exit(1m) == 141
  })
}

test "one person's rebuilt timeline" with scenarios {
  with_example(() => {
    write_file(
      "bo.csv",
      """
        crew,kind,start,end
        Bo,shift,2027-03-02 08:00,2027-03-02 12:00
        Bo,callout,2027-03-02 06:00,2027-03-02 06:00
        Bo,drill,2027-03-01 19:30,2027-03-01 20:30
        Bo,shift,2027-03-01 16:00,2027-03-01 20:00
        """,
    )

    expect run_command("{options} {all_logs} bo.csv --crew BO --timeline") == CommandResult {
      stdout: """
        Bo: 4 duties, no shortfalls
          Timeline
            2027-03-01 16:00 +01:00 to 2027-03-01 20:00 +01:00  4h       shift (bo.csv:5)
            2027-03-01 19:30 +01:00 to 2027-03-01 20:30 +01:00  1h       drill (bo.csv:4)
            2027-03-01 20:30 +01:00 to 2027-03-02 06:00 +02:00  8h 30m   rest
            2027-03-02 06:00 +02:00 to 2027-03-02 06:00 +02:00  0m       callout (bo.csv:3)
            2027-03-02 06:00 +02:00 to 2027-03-02 08:00 +02:00  2h       rest
            2027-03-02 08:00 +02:00 to 2027-03-02 12:00 +02:00  4h       shift (bo.csv:2)

        0 of 1 crew fell short. Time that isn't logged counts as rest.

        """,
    }
  })
}

test "a name that's in no log is refused, and not called rested" with scenarios {
  with_example(() => {
    expect run_command("{options} {all_logs} --crew Ana --crew Bo") == refusal("""
      restcheck: no log has a duty for "Ana"
      restcheck: no log has a duty for "Bo"

      """)
  })
}
