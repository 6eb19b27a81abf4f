// Finds every window that falls short of a limit, without trying each minute in turn.
//
// A window is named by the instant at which it ends. The search relies on how its counted rest
// changes as it slides one minute later: that can't rise on duty, and rises by at most 1 off duty.
part proofs/shortfalls

import ./limits { Limit, Window, window_rest }
import ./timeline {
  Instant, Span, Timeline, are_apart, best_rest, covers, duty_breaks_rest, ends_sooner,
  free_minutes, more_periods_hold_more, starts_later, touches, unbroken_is_cut, unbroken_minutes,
}

pub spec fn is_short(limit: Limit, stretches: [Span], end: Int) -> Bool {
  window_rest(limit, stretches, end) < limit.rest
}

pub spec fn is_short_throughout(limit: Limit, spans: [Span], ends: Span) -> Bool {
  ends.start < ends.end and every end in ends.start..ends.end { is_short(limit, spans, end) }
}

// Under a limit with periods, a window whose edges both cut a rest needn't begin a shortfall.
pub spec fn is_excused(limit: Limit, spans: [Span], end: Int) -> Bool {
  limit.periods is not none
    and not touches(spans, end)
    and not touches(spans, end - limit.window.minutes)
}

pub spec fn is_short_since(limit: Limit, spans: [Span], began: Int, end: Int) -> Bool {
  began <= end and every time in began..=end { is_short(limit, spans, time) }
}

// The window is in an unbroken run of short ones that began on duty.
pub spec fn is_in_shortfall(limit: Limit, spans: [Span], end: Int) -> Bool {
  opaque
  any began: Int {
    touches(spans, began) and is_short_since(limit, spans, began, end)
  }
}

pub spec fn is_rested(limits: [Limit], spans: [Span], time: Int) -> Bool {
  every limit in limits { not is_short(limit, spans, time) }
}

// Every limit is met at `time`, and at no earlier minute since `from`.
pub spec fn is_first_rested(limits: [Limit], spans: [Span], from: Int, time: Int) -> Bool {
  from <= time
    and is_rested(limits, spans, time)
    and every earlier in from..time { not is_rested(limits, spans, earlier) }
}

// Returns the shortfalls in order. Each starts with a short window that ends on duty, and lasts
// until the next window that meets the limit.
//
// Total rest can't fall while someone is resting. The longest periods can, but only because the
// window's own edges cut them, so that doesn't start a shortfall (see `is_excused`).
pub fn find(timeline: Timeline, limit: Limit) -> List<Span> {
  // They hold every short window that isn't excused, and a limit on total rest excuses none.
  claim every end: Int {
    if is_short(limit, timeline.stretches, end) and not is_excused(limit, timeline.stretches, end) {
      covers(result, end)
    }
  }

  // Each lasts until the limit is met, so none is split in two or listed twice.
  claim every shortfall in result { not is_short(limit, timeline.stretches, shortfall.end) }
  claim are_apart(result)

  // Every window that they hold is short.
  claim every shortfall in result { is_short_throughout(limit, timeline.stretches, shortfall) }

  // There's a duty to name for each.
  claim every shortfall in result { touches(timeline.stretches, shortfall.start) }

  var found = List<Span>()
  first = timeline.stretches.first() else return found

  var checked_to = first.start
  proof all_rest_is_enough(limit, timeline.stretches, checked_to)
  for at, stretch in timeline.stretches {
    // What's found so far is right for every window up to `checked_to`, which isn't short.
    invariant is_complete_to(limit, timeline.stretches, found, checked_to)

    if stretch.end <= checked_to { continue }

    // Of the windows that end in a stretch, the last has the least rest.
    if limit.is_met(timeline, stretch.end) {
      proof passes_stretch(limit, timeline.stretches, found, checked_to, at)
      checked_to = stretch.end
      continue
    }

    unchecked = Span { start: max(stretch.start, checked_to), end: stretch.end }
    shortfall = Span {
      start: first_short(timeline, limit, unchecked),
      end: first_met(timeline, [limit], stretch.end),
    }

    proof short_on_duty(limit, timeline.stretches, shortfall.start, stretch.end)
    proof adds_shortfall(limit, timeline.stretches, found, checked_to, at, shortfall)
    found.push(shortfall)
    checked_to = shortfall.end
  }

  proof duty_is_enough(limit, timeline.stretches, found)
  found
}

// Searches a span that's all on duty, and whose last window is short, for its first short window.
fn first_short(timeline: Timeline, limit: Limit, on_duty: Span) -> Instant {
  claim on_duty.start <= result <= on_duty.end
  claim if is_short(limit, timeline.stretches, on_duty.end) {
    is_short(limit, timeline.stretches, result)
      and (result == on_duty.start or not is_short(limit, timeline.stretches, result - 1))
  }

  var low = on_duty.start, high = on_duty.end
  while low < high {
    middle = low + (high - low) / 2
    if limit.is_met(timeline, middle) { low = middle + 1 } else { high = middle }
  }

  low
}

// Returns the first minute, at `from` or later, at which every limit is met. No window is excused.
//
// The limits have to be searched together, since one with periods can be met and then lapse again
// during a rest.
pub fn first_met(timeline: Timeline, limits: [Limit], from: Instant) -> Instant {
  claim is_first_rested(limits, timeline.stretches, from, result)
  claim terminates

  var at = from
  loop {
    // No jump has passed a minute that would have done.
    invariant every earlier in from..at { not is_rested(limits, timeline.stretches, earlier) }
    decreases max(all_rest_from(timeline.stretches) - at, 0)

    missing = most_missing(timeline, limits, at)
    proof if at >= all_rest_from(timeline.stretches) {
      rested_in_the_end(limits, timeline.stretches, at)
    }

    if missing == 0 { return at }

    // Missing minutes are only made up off duty, and no faster than they pass.
    free = timeline.first_free(at)
    proof stays_unrested(limits, timeline.stretches, at, free, missing)
    at = free + missing
  }
}

// The most minutes that any limit is short by, or 0 if they're all met.
fn most_missing(timeline: Timeline, limits: [Limit], end: Instant) -> Int {
  claim result >= 0, (result == 0) == is_rested(limits, timeline.stretches, end)
  claim result == 0 or any limit in limits {
    result == limit.rest - window_rest(limit, timeline.stretches, end)
  }

  var most = 0
  for limit in limits {
    most = max(most, limit.rest - limit.counted_rest(timeline, end))
  }

  most
}
