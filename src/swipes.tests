import server/scenarios { CommandResult }
import ./inputs { Member }
import ./model { DrawnExtra }
import ./records { Kind }
import ./ships { Ship }
import ./timeline { Span }
import ./voyages { DrawnVoyage, FewMinutes }

fn duty(kind: Kind, start: Int, end: Int) -> Duty {
  Duty { kind, span: Span { start, end }, note: "", log: "doors.csv", line: 2 }
}

fn crew_of(ana: [Duty], ben: [Duty] = []) -> Crew {
  Map.of_pairs([
    ("ana", Member { name: "Ana", duties: ana }),
    ("ben", Member { name: "Ben", duties: ben }),
  ])
}

test "a duty of just the length stays, and one that's a minute shorter doesn't" {
  (kind, under): (Kind, Cutoff) = (each(:shift, :drill), each(2, 5, 15))
  exact = duty(kind, 100, 100 + under)
  var crew = crew_of([duty(kind, 0, under - 1), exact])
  expect leave_out(edit crew, under) == LeftOut { under, count: 1 }
  expect crew == crew_of([exact])
}

test "each swipe goes by its own length, whatever it touches, overlaps or repeats" {
  (watch, swipe) = (duty(:shift, 7, 300), duty(:shift, 0, 4))
  var crew = crew_of([swipe, duty(:drill, 4, 7), watch, duty(:shift, 20, 21), swipe], [swipe])
  expect leave_out(edit crew, 5).count == 5
  expect crew == crew_of([watch])
}

test "a callout stays, however short it is" {
  callouts = [duty(:callout, 60, 60 + each(0, 1, 14))]
  var crew = crew_of(callouts)
  expect leave_out(edit crew, 15).count == 0
  expect crew == crew_of(callouts)
}

test "both reports leave out just the swipes, and count those of the people who are checked" (
  drawn: DrawnVoyage,
  under: FewMinutes,
  extra: DrawnExtra?,
) with scenarios {
  voyage = drawn.with_swipes(under)
  (arguments, (exit_code, stdout)) = match extra {
    some(duty) => (voyage.cover_arguments(duty.span()), voyage.expected_cover(duty.span()))
    none => (voyage.arguments(), voyage.expected())
  }

  expect Ship.on(voyage).run(arguments) == CommandResult { exit_code, stdout }
}
