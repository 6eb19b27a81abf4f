// Leaves out stray badge swipes: the shifts and drills that are too short to have been work.
import unicode
import ./inputs { Crew }
import ./notation
import ./records { Duty }
import ./sheets { Refused }

// In real minutes. A duty of just this length stays.
pub type Cutoff = Int where 1 <= it <= 15

pub data LeftOut { under: Cutoff, count: Int }

// Reads the value of --ignore-under.
pub fn read_cutoff(text: Str) -> Cutoff {
  parse_cutoff(unicode.trim(text))
    else fail Refused { problems: ["--ignore-under \"{text}\" isn't a length from 1m to 15m"] }
}

fn parse_cutoff(text: Str) -> Cutoff? { Cutoff.of(try notation.parse_length(text)) }

// A callout always breaks rest, however short it is, so it's never taken for a swipe.
fn is_stray(duty: Duty, under: Cutoff) -> Bool {
  duty.kind is not :callout and duty.span.minutes() < under
}

// Everyone stays in the crew, even with no duties left.
pub fn leave_out(edit crew: Crew, under: Cutoff) -> LeftOut {
  var count = 0
  for _, edit member in crew {
    logged = member.duties.size
    member.duties.retain(duty => not is_stray(duty, under))
    count += logged - member.duties.size
  }

  LeftOut { under, count }
}
