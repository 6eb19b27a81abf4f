// A slow, plain reading of the rules, which looks at every minute and calls none of the real code.
import ./limits { Limit }
import ./timeline { Span }

const day = 24 * 60

type Hour = Int where 0 <= it <= 71
type Minutes = Int where 0 <= it <= 59
type Length = instant | brief | watch | long

// A generated duty. They begin within three days, so that they often overlap.
pub data DrawnDuty { hour: Hour, minute: Minutes, length: Length }

pub fn DrawnDuty.span(self) -> Span {
  start = @hour * 60 + @minute
  minutes = match @length {
    :instant => 0
    :brief => 60 - @minute
    :watch => 6 * 60
    :long => 13 * 60
  }

  Span { start, end: start + minutes }
}

// A duty of 1m to 16m that begins in the same hour.
pub fn DrawnDuty.swipe(self) -> DrawnDuty {
  DrawnDuty { hour: @hour, minute: 59 - @minute % 16, length: :brief }
}

// A duty to cover is refused unless it ends after it starts.
pub type DrawnCover = DrawnDuty where it.span().minutes() > 0

table Strictness | percent: Int {
  lax            | 25
  usual          | 42
  harsh          | 85
  total          | 100
}

type FewPeriods = Int where 1 <= it <= 3

pub data DrawnLimit { window: limits.Window, strictness: Strictness, periods: FewPeriods? }

pub fn DrawnLimit.limit(self) -> Limit {
  rest = @window.minutes * @strictness.percent / 100
  Limit { window: @window, rest, periods: if @periods is some(n) { n } else { none } }
}

// No duty begins before minute 0, so every window that holds one is well inside this span.
fn horizon(duties: [Span]) -> Span {
  last = duties.map(duty => duty.end).max() else 0
  Span { start: -8 * day, end: max(12 * day, last + 8 * day) }
}

pub fn rest_periods(duties: [Span]) -> List<Span> {
  var periods = List<Span>()
  for minute in horizon(duties).start..horizon(duties).end {
    if duties.any(duty => duty.start <= minute < duty.end) { continue }
    if periods.is_empty() or duties.any(duty => duty.end == minute) {
      periods.push(Span { start: minute, end: minute + 1 })
    } else {
      periods[periods.size - 1].end += 1
    }
  }

  periods
}

pub fn counted_rest(periods: [Span], limit: Limit, end: Int) -> Int {
  start = end - match limit.window {
    :day => day
    :week => 7 * day
  }

  lengths = periods.map(rest => max(min(rest.end, end) - max(rest.start, start), 0))
  lengths.sorted().last_items(min(limit.periods else lengths.size, lengths.size)).sum()
}

pub fn shortfalls(duties: [Span], limit: Limit) -> List<Span> {
  periods = rest_periods(duties)
  var found = List<Span>(), was_short = false
  for end in 0..horizon(duties).end {
    is_on_duty = duties.any(duty => duty.start <= end <= duty.end)
    is_excused = limit.periods is not none and not is_on_duty and not was_short
    is_short = not is_excused and counted_rest(periods, limit, end) < limit.rest
    if is_short and not was_short { found.push(Span { start: end, end }) }
    if is_short { found[found.size - 1].end += 1 }
    was_short = is_short
  }

  found
}

// The first minute, at `from` or later, at which every limit is met.
pub fn first_rested(duties: [Span], required: [Limit], from: Int) -> Int {
  periods = rest_periods(duties)
  var time = from
  while required.any(limit => counted_rest(periods, limit, time) < limit.rest) { time += 1 }
  time
}

pub fn clashes(duty: Span, to_cover: Span) -> Bool {
  duty.start < to_cover.end and duty.end > to_cover.start
}

// With a duty to cover, the limit and the start of the first shortfall that has a window with a
// minute of that duty in it.
pub fn shortfall_with(duties: [Span], required: [Limit], to_cover: Span) -> (Limit, Int)? {
  var first: (Limit, Int)? = none
  for limit in required {
    for ends in shortfalls(duties + [to_cover], limit) {
      for end in ends.start..ends.end {
        held = min(end, to_cover.end) - max(end - limit.window.minutes, to_cover.start)
        if held <= 0 or (first is some((_, from)) and from <= ends.start) { continue }
        first = (limit, ends.start)
      }
    }
  }

  first
}

pub fn can_take(duties: [Span], required: [Limit], to_cover: Span) -> Bool {
  not duties.any(duty => clashes(duty, to_cover))
    and shortfall_with(duties, required, to_cover) is none
}
