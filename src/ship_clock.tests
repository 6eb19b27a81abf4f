import server/scenarios { CommandResult }
import ./refusals { refusal }
import ./ships { Ship }

fn hour(hours: Int) -> Reading { Reading { minutes: hours * 60 } }

// Starts at 00:00, and is changed at 02:00.
fn changed_at_two(from: Offset, to: Offset) -> ShipClock {
  var clock = ShipClock(hour(0), from)
  clock.change(hour(2), to)
  clock
}

test "a clock that goes forward skips an hour, whose two ends are one instant" {
  clock = changed_at_two(0, 60)
  expect clock.place(hour(6), none) - clock.place(hour(0), none) == 5 * 60
  expect clock.place(hour(2), none) == clock.place(hour(3), none)
  expect clock.place(Reading { minutes: each(121, 179) }, none) fails :skipped
  expect clock.offset_at(119) == 0
  expect clock.offset_at(120) == 60
}

test "a clock that goes back repeats an hour, which needs an offset" {
  clock = changed_at_two(60, 0)
  expect clock.place(hour(6), none) - clock.place(hour(0), none) == 7 * 60
  expect clock.place(Reading { minutes: each(60, 90, 120) }, none) fails :repeated([60, 0])
  expect clock.place(hour(1), 60) == 0
  expect clock.place(hour(1), 0) == 60
  expect clock.place(hour(1), 120) fails :wrong_offset([60, 0])
  expect clock.place(Reading { minutes: 59 }, none) == -1
  expect clock.place(Reading { minutes: 121 }, none) == 121
}

test "the date line skips or repeats a whole day" {
  westward = changed_at_two(-720, 720)
  expect westward.place(hour(27), none) - westward.place(hour(1), none) == 2 * 60
  expect westward.place(hour(12), none) fails :skipped

  eastward = changed_at_two(720, -720)
  expect eastward.place(hour(1), -720) - eastward.place(hour(1), 720) == 24 * 60
}

test "a change to the same offset repeats nothing" {
  expect changed_at_two(60, 60).place(hour(2), none) == 60
}

test "a reading before the first setting isn't placed" {
  expect changed_at_two(0, 60).place(Reading { minutes: -1 }, none) fails :too_early
}

test "a change has to come after the one before it" {
  var clock = changed_at_two(0, 60)
  expect clock.change(hour(each(1, 3)), 120) fails OutOfOrder {}
  clock.change(Reading { minutes: 181 }, 120)
  expect clock.settings.last() == Setting { from: 121, offset: 120 }
}

test "a day that the date line skips is no rest" with scenarios {
  ship = Ship()
    .with_file("clock.csv", "at,utc_offset\n2027-03-01 00:00,-11:00\n2027-03-03 02:00,+13:00\n")
    .with_log("duties.csv", [
      "Ana,shift,2027-03-02 08:00,2027-03-02 22:00",
      "Ana,shift,2027-03-04 07:00,2027-03-04 12:00",
    ])

  stdout = """
    Ana: 2 duties, 1 shortfall
      Short of 10h of rest in any day, in at most 2 periods
        Fell short    2027-03-04 07:01 +13:00
        Tipped by     shift (duties.csv:3)
                      2027-03-04 07:00 +13:00 to 2027-03-04 12:00 +13:00
        Worst window  2027-03-02 12:00 -11:00 to 2027-03-04 12:00 +13:00
                      1h short: 9h of rest
        Rested at     2027-03-04 13:00 +13:00, if off duty from 2027-03-04 12:00 +13:00

    1 of 1 crew fell short. Time that isn't logged counts as rest.

    """

  expect ship.run("duties.csv") == CommandResult { exit_code: 1, stdout }
}

test "a day that the date line repeats is two days" with scenarios {
  ship = Ship()
    .with_file("clock.csv", "at,utc_offset\n2027-03-01 00:00,+13:00\n2027-03-03 02:00,-11:00\n")
    .with_log("duties.csv", [
      "Ana,shift,2027-03-02 08:00 +13:00,2027-03-02 22:00 +13:00",
      "Ana,shift,2027-03-02 07:30 -11:00,2027-03-02 12:00 -11:00",
    ])

  stdout = """
    Ana: 2 duties, 1 shortfall
      Short of 10h of rest in any day, in at most 2 periods
        Fell short    2027-03-02 07:31 -11:00
        Tipped by     shift (duties.csv:3)
                      2027-03-02 07:30 -11:00 to 2027-03-02 12:00 -11:00
        Worst window  2027-03-02 12:00 +13:00 to 2027-03-02 12:00 -11:00
                      30m short: 9h 30m of rest
        Rested at     2027-03-02 12:30 -11:00, if off duty from 2027-03-02 12:00 -11:00

    1 of 1 crew fell short. Time that isn't logged counts as rest.

    """

  expect ship.run("duties.csv") == CommandResult { exit_code: 1, stdout }
}

test "a time that the clock skipped refuses the run" with scenarios {
  ship = Ship("2027-03-02 02:00,+02:00\n")
    .with_log("duties.csv", ["Ana,callout,2027-03-02 02:30,2027-03-02 04:00"])
  why = `start "2027-03-02 02:30" never happened, as the clock was put forward over it`
  expect ship.run("duties.csv") == refusal("restcheck: duties.csv:2: {why}\n")
}
