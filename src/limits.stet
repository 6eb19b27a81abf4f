// An operator's limit, and how much of a window's rest counts toward it.
part proofs/limits

import ./timeline {
  Instant, Span, Timeline, best_of, best_rest, covers, free_minutes, touches, unbroken_minutes,
  ends_sooner, is_within, more_duty_holds_less,
}

// These are real minutes, so a day is 24 hours long whatever is done to the ship's clock.
pub table Window | minutes: Int {
  day            | 24 * 60
  week           | 7 * 24 * 60
}

pub type Periods = Int where it >= 1

// Every window has to hold `rest` minutes of rest. With `periods`, only that many of its rest
// periods count, the longest first. So one period asks for unbroken rest.
pub data Limit { window: Window, rest: Int, periods: Periods? = none }
  where 1 <= rest <= window.minutes

// The minutes that count toward a limit in the window that ends at `end`.
pub spec fn window_rest(limit: Limit, spans: [Span], end: Int) -> Int {
  start = end - limit.window.minutes
  match limit.periods {
    none => free_minutes(spans, start, end)
    some(most) => best_rest(spans, start, end, most)
  }
}

// Some of the rest that a person might point to. It's worded apart from `window_rest`, to check it.
pub spec data Rest { start: Int, end: Int }
pub spec data Rests { in_order: List<Rest> }

// They lie in `from..to` without overlapping, and no duty falls inside one, however short it is.
pub spec fn are_undisturbed(rests: [Rest], spans: [Span], from: Int, to: Int) -> Bool {
  every j, rest in rests {
    from <= rest.start < rest.end <= to
      and (every i in 0..j { rests[i].end <= rest.start })
      and every span in spans { span.end <= rest.start or rest.end <= span.start }
  }
}

pub spec fn are_enough(rests: [Rest], limit: Limit, spans: [Span], end: Int) -> Bool {
  are_undisturbed(rests, spans, end - limit.window.minutes, end)
    and rests.size <= (limit.periods else rests.size)
    and rests.sum(rest => rest.end - rest.start) >= limit.rest
}

pub spec fn had_the_rest(limit: Limit, spans: [Span], end: Int) -> Bool {
  opaque
  any rests: Rests { are_enough(rests.in_order, limit, spans, end) }
}

pub fn Limit.window_ending(self, end: Instant) -> Span {
  Span { start: end - @window.minutes, end }
}

// The ends of the windows that hold a minute of a duty.
pub fn Limit.windows_holding(self, duty: Span) -> Span {
  Span { start: duty.start + 1, end: duty.end + @window.minutes }
}

pub fn Limit.counted_rest(self, timeline: Timeline, end: Instant) -> Int {
  claim result == window_rest(self, timeline.stretches, end)

  var periods = timeline.rest_in(@window_ending(end))
  if @periods is some(most) {
    spec in_order = periods
    periods.sort_by(rest => rest.start - rest.end)
    proof order_is_ignored(periods, in_order, most)
    proof longest_are_best(periods, most)
    periods.truncate(min(most, periods.size))
  }

  periods.sum(rest => rest.end - rest.start)
}

pub fn Limit.is_met(self, timeline: Timeline, end: Instant) -> Bool {
  claim result == (window_rest(self, timeline.stretches, end) >= @rest)

  @counted_rest(timeline, end) >= @rest
}

test "only the longest periods count" {
  // This leaves rests of 100, 500 and 300 minutes.
  timeline = Timeline.of([
    Span { start: 100, end: 200 },
    Span { start: 700, end: 700 },
    Span { start: 1000, end: 1440 },
  ])

  (periods, expected): (Periods?, Int) = each((1, 500), (2, 800), (3, 900), (4, 900), (none, 900))
  limit = Limit { window: :day, rest: 800, periods }
  expect limit.counted_rest(timeline, 1440) == expected
  expect limit.is_met(timeline, 1440) == (periods != 1)
}
