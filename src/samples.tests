// Limits and duties for the tests that work on the timeline, with no files or ship's clock.
import ./limits { Limit }
import ./records { Duty, Kind }
import ./timeline { Span }

pub const day = 24 * 60

pub const ten_hours = Limit { window: :day, rest: 10 * 60 }
pub const in_two_periods = Limit { window: :day, rest: 10 * 60, periods: 2 }
pub const six_unbroken = Limit { window: :day, rest: 6 * 60, periods: 1 }

pub fn hours(start: Int, end: Int) -> Span { Span { start: start * 60, end: end * 60 } }

// Numbers the duties' lines from 0.
pub fn logged_as(kind: Kind, spans: [Span]) -> List<Duty> {
  List.filled_by(spans.size, line => Duty { kind, span: spans[line], note: "", log: "deck", line })
}
