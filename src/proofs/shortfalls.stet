part of shortfalls

// What `find` knows as it goes: `found` is right for every window that ends by `checked_to`.
spec fn is_exact_to(limit: Limit, stretches: [Span], found: [Span], checked_to: Int) -> Bool {
  not is_short(limit, stretches, checked_to)
    and (every shortfall in found { shortfall.end <= checked_to })
    and every end: Int {
      if end <= checked_to { covers(found, end) == is_short(limit, stretches, end) }
    }
}

proof fn more_periods_hold_more(spans: [Span], from: Int, to: Int, most: Int) {
  claim best_rest(spans, from, to, most - 1) <= best_rest(spans, from, to, most)
  decreases to - from

  if from < to {
    before = to - max(unbroken_minutes(spans, from, to), 1)
    more_periods_hold_more(spans, from, before, most)
    more_periods_hold_more(spans, from, before, most - 1)
  }
}

proof fn unbroken_is_cut(spans: [Span], from: Int, later: Int, to: Int) {
  require from <= later <= to
  claim unbroken_minutes(spans, later, to) == min(unbroken_minutes(spans, from, to), to - later)
}

proof fn starts_later(spans: [Span], from: Int, later: Int, to: Int, most: Int) {
  require from <= later
  claim best_rest(spans, later, to, most) <= best_rest(spans, from, to, most)
  decreases to - later

  if later < to {
    unbroken_is_cut(spans, from, later, to)
    before = to - max(unbroken_minutes(spans, later, to), 1)
    starts_later(spans, from, later, before, most)
    starts_later(spans, from, later, before, most - 1)
  }
}

proof fn ends_later(spans: [Span], from: Int, to: Int, later: Int, most: Int) {
  require from <= to <= later
  claim best_rest(spans, from, later, most)
    <= best_rest(spans, from, to, most) + free_minutes(spans, to, later)
  decreases later - to

  if to < later {
    ends_later(spans, from, to, later - 1, most)
    more_periods_hold_more(spans, from, later - 1, most)
  }
}

// A sliding window gains no more than the free minutes that its end passes. Its total loses just
// those that its start does.
proof fn slides(limit: Limit, stretches: [Span], from: Int, to: Int) {
  require from <= to
  claim window_rest(limit, stretches, to)
    <= window_rest(limit, stretches, from) + free_minutes(stretches, from, to)
  claim if limit.periods is none
      and every stretch in stretches { stretch.end <= from or to <= stretch.start } {
    window_rest(limit, stretches, to) >= window_rest(limit, stretches, from)
  }

  length = limit.window.minutes
  if limit.periods is some(most) {
    starts_later(stretches, from - length, to - length, to, most)
    ends_later(stretches, from - length, from, to, most)
  }
}

// A window gains nothing while they're on duty, which is until `free`.
proof fn gains_off_duty(limit: Limit, stretches: [Span], from: Int, free: Int, end: Int) {
  require from <= free, from <= end, every minute in from..free { covers(stretches, minute) }
  claim window_rest(limit, stretches, end)
    <= window_rest(limit, stretches, from) + max(end - free, 0)

  slides(limit, stretches, from, end)
  prove free_minutes(stretches, min(end, free), end) <= end - min(end, free)
}

pub proof fn short_on_duty(limit: Limit, stretches: [Span], from: Int, free: Int) {
  require from <= free, every minute in from..free { covers(stretches, minute) }
  require is_short(limit, stretches, from)
  claim every end in from..=free { is_short(limit, stretches, end) } by {
    gains_off_duty(limit, stretches, from, free, end)
  }
}

proof fn stays_unrested(limits: [Limit], stretches: [Span], from: Int, free: Int, missing: Int) {
  require from <= free, every minute in from..free { covers(stretches, minute) }
  require missing > 0
  require any limit in limits { missing == limit.rest - window_rest(limit, stretches, from) }
  claim every end in from..free + missing { not is_rested(limits, stretches, end) }

  if limits.first_where(limit => missing == limit.rest - window_rest(limit, stretches, from))
      is some(limit) {
    prove every end in from..free + missing { is_short(limit, stretches, end) } by {
      gains_off_duty(limit, stretches, from, free, end)
    }
  }
}

// A window that meets the limit during a stretch vouches for all those since the last one checked.
proof fn met_until(limit: Limit, stretches: [Span], checked_to: Int, at: Int, met: Int, end: Int) {
  require limit.periods is none, are_apart(stretches), 0 <= at < stretches.size
  require every done in 0..at { stretches[done].end <= checked_to }
  require checked_to <= end <= met <= stretches[at].end
  require not is_short(limit, stretches, checked_to)
  require met <= stretches[at].start or not is_short(limit, stretches, met)
  claim not is_short(limit, stretches, end)

  slides(limit, stretches, checked_to, end)
  slides(limit, stretches, end, met)
}

proof fn passes_stretch(limit: Limit, stretches: [Span], found: [Span], checked_to: Int, at: Int) {
  require limit.periods is none, are_apart(stretches), 0 <= at < stretches.size
  require every done in 0..at { stretches[done].end <= checked_to }
  require is_exact_to(limit, stretches, found, checked_to)
  require checked_to < stretches[at].end, not is_short(limit, stretches, stretches[at].end)
  claim is_exact_to(limit, stretches, found, stretches[at].end)

  prove every end in checked_to..=stretches[at].end { not is_short(limit, stretches, end) } by {
    met_until(limit, stretches, checked_to, at, stretches[at].end, end)
  }
}

proof fn adds_shortfall(
  limit: Limit,
  stretches: [Span],
  found: [Span],
  checked_to: Int,
  at: Int,
  shortfall: Span,
) {
  require limit.periods is none, are_apart(stretches), 0 <= at < stretches.size
  require every done in 0..at { stretches[done].end <= checked_to }
  require is_exact_to(limit, stretches, found, checked_to)
  require max(stretches[at].start, checked_to) <= shortfall.start <= stretches[at].end
  require is_short(limit, stretches, shortfall.start)
  require shortfall.start == max(stretches[at].start, checked_to)
    or not is_short(limit, stretches, shortfall.start - 1)
  require stretches[at].end <= shortfall.end, not is_short(limit, stretches, shortfall.end)
  require every end in stretches[at].end..shortfall.end { is_short(limit, stretches, end) }
  claim is_exact_to(limit, stretches, found + [shortfall], shortfall.end)

  prove every end in checked_to..shortfall.start { not is_short(limit, stretches, end) } by {
    met_until(limit, stretches, checked_to, at, shortfall.start - 1, end)
  }

  short_on_duty(limit, stretches, shortfall.start, stretches[at].end)
}

proof fn nobody_ends_short(limit: Limit, stretches: [Span], found: [Span], checked_to: Int) {
  require limit.periods is none, every stretch in stretches { stretch.end <= checked_to }
  require is_exact_to(limit, stretches, found, checked_to)
  claim every end: Int { covers(found, end) == is_short(limit, stretches, end) }

  prove every end: Int {
    if end > checked_to { not is_short(limit, stretches, end) }
  } by {
    slides(limit, stretches, checked_to, end)
  }
}
