part of shortfalls

// What `find` knows as it goes: `found` is right for every window that ends by `checked_to`.
spec fn is_exact_to(limit: Limit, stretches: [Span], found: [Span], checked_to: Int) -> Bool {
  not is_short(limit, stretches, checked_to)
    and (every shortfall in found { shortfall.end <= checked_to })
    and every end: Int {
      if end <= checked_to { covers(found, end) == is_short(limit, stretches, end) }
    }
}

proof fn free_minutes_join(spans: [Span], from: Int, middle: Int, to: Int) {
  require from <= middle <= to
  claim free_minutes(spans, from, to)
    == free_minutes(spans, from, middle) + free_minutes(spans, middle, to)
}

// A sliding window gains the free minutes that its end passes, and loses those that its start does.
proof fn slides(limit: Limit, stretches: [Span], from: Int, to: Int) {
  require from <= to
  claim window_rest(limit, stretches, to) <= window_rest(limit, stretches, from) + to - from
  claim if every stretch in stretches { stretch.end <= from or to <= stretch.start } {
    window_rest(limit, stretches, to) >= window_rest(limit, stretches, from)
  }

  claim if any stretch in stretches { stretch.start <= from and to <= stretch.end } {
    window_rest(limit, stretches, to) <= window_rest(limit, stretches, from)
  }

  length = limit.window.minutes
  free_minutes_join(stretches, from - length, from, to)
  free_minutes_join(stretches, from - length, to - length, to)
}

// A window that meets the limit during a stretch vouches for all those since the last one checked.
proof fn met_until(limit: Limit, stretches: [Span], checked_to: Int, at: Int, met: Int, end: Int) {
  require are_apart(stretches), 0 <= at < stretches.size
  require every done in 0..at { stretches[done].end <= checked_to }
  require checked_to <= end <= met <= stretches[at].end
  require not is_short(limit, stretches, checked_to)
  require met <= stretches[at].start or not is_short(limit, stretches, met)
  claim not is_short(limit, stretches, end)

  slides(limit, stretches, checked_to, end)
  slides(limit, stretches, end, met)
}

proof fn passes_stretch(limit: Limit, stretches: [Span], found: [Span], checked_to: Int, at: Int) {
  require are_apart(stretches), 0 <= at < stretches.size
  require every done in 0..at { stretches[done].end <= checked_to }
  require is_exact_to(limit, stretches, found, checked_to)
  require checked_to < stretches[at].end, not is_short(limit, stretches, stretches[at].end)
  claim is_exact_to(limit, stretches, found, stretches[at].end)

  prove every end in checked_to..=stretches[at].end { not is_short(limit, stretches, end) } by {
    met_until(limit, stretches, checked_to, at, stretches[at].end, end)
  }
}

proof fn adds_shortfall(
  limit: Limit,
  stretches: [Span],
  found: [Span],
  checked_to: Int,
  at: Int,
  shortfall: Span,
) {
  require are_apart(stretches), 0 <= at < stretches.size
  require every done in 0..at { stretches[done].end <= checked_to }
  require is_exact_to(limit, stretches, found, checked_to)
  require max(stretches[at].start, checked_to) <= shortfall.start <= stretches[at].end
  require is_short(limit, stretches, shortfall.start)
  require shortfall.start == max(stretches[at].start, checked_to)
    or not is_short(limit, stretches, shortfall.start - 1)
  require stretches[at].end <= shortfall.end, not is_short(limit, stretches, shortfall.end)
  require every end in stretches[at].end..shortfall.end { is_short(limit, stretches, end) }
  claim is_exact_to(limit, stretches, found + [shortfall], shortfall.end)

  prove every end in checked_to..shortfall.start { not is_short(limit, stretches, end) } by {
    met_until(limit, stretches, checked_to, at, shortfall.start - 1, end)
  }

  prove every end in shortfall.start..=stretches[at].end { is_short(limit, stretches, end) }
}

proof fn nobody_ends_short(limit: Limit, stretches: [Span], found: [Span], checked_to: Int) {
  require every stretch in stretches { stretch.end <= checked_to }
  require is_exact_to(limit, stretches, found, checked_to)
  claim every end: Int { covers(found, end) == is_short(limit, stretches, end) }

  prove every end: Int {
    if end > checked_to { not is_short(limit, stretches, end) }
  } by {
    slides(limit, stretches, checked_to, end)
  }
}
