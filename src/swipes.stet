// Leaves out stray badge swipes: the shifts and drills that are too short to have been work.
import unicode
import ./crews { Crew, are_same_people, duties_of, duty_count }
import ./notation
import ./records { Duty }
import ./refusals { bad_value }

// In real minutes. A duty of just this length stays.
pub type Cutoff = Int where 1 <= it <= 15

pub data LeftOut { under: Cutoff, count: Int }

// Reads the value of --ignore-under.
pub fn read_cutoff(text: Str) -> Cutoff {
  claim if succeeds { notation.parse_length(unicode.trim(text)) == result }

  parse_cutoff(unicode.trim(text))
    else fail bad_value("--ignore-under", text, "isn't a length from 1m to 15m").refusal()
}

fn parse_cutoff(text: Str) -> Cutoff? { Cutoff.of(try notation.parse_length(text)) }

// A callout always breaks rest, however short it is, so it's never taken for a swipe.
fn is_stray(duty: Duty, under: Cutoff) -> Bool {
  duty.kind is not :callout and duty.span.minutes() < under
}

// The callouts, and the duties that lasted long enough, in the same order.
spec fn without_swipes(duties: [Duty], under: Int) -> [Duty] {
  duties.filter(duty => duty.kind is :callout or duty.span.start + under <= duty.span.end)
}

pub fn leave_out(edit crew: Crew, under: Cutoff) -> LeftOut {
  claim every key: Text {
    duties_of(crew, key) == without_swipes(duties_of(old crew, key), under)
  }

  // Everyone stays in the crew, even with no duties left.
  claim are_same_people(crew, old crew)

  // A duty that lasted as long as the cutoff is never lost, and nor is any callout.
  claim every key: Text {
    every duty in duties_of(old crew, key) {
      duties_of(crew, key).has(duty)
        or (duty.span.end - duty.span.start < under and duty.kind is :shift | :drill)
    }
  }

  // The count is just how many duties the crew has lost.
  claim result.count == duty_count(old crew) - duty_count(crew) and result.under == under

  var count = 0
  for _, edit member in crew.members {
    before = member.duties.size
    member.duties.retain(duty => not is_stray(duty, under))
    count += before - member.duties.size
  }

  LeftOut { under, count }
}
