part of shortfalls

// What `find` knows as it goes: `found` holds every short window that ends on duty by `checked_to`.
spec fn is_complete_to(limit: Limit, stretches: [Span], found: [Span], checked_to: Int) -> Bool {
  not is_short(limit, stretches, checked_to)
    and (every shortfall in found { shortfall.end <= checked_to })
    and every end: Int {
      if end <= checked_to and touches(stretches, end) and is_short(limit, stretches, end) {
        covers(found, end)
      }
    }
}

proof fn ends_later(spans: [Span], from: Int, to: Int, later: Int, most: Int) {
  require from <= to <= later
  claim best_rest(spans, from, later, most)
    <= best_rest(spans, from, to, most) + free_minutes(spans, to, later)
  decreases later - to

  if to < later {
    ends_later(spans, from, to, later - 1, most)
    more_periods_hold_more(spans, from, later - 1, most)
  }
}

// A sliding window gains no more than the free minutes that its end passes.
proof fn slides(limit: Limit, stretches: [Span], from: Int, to: Int) {
  require from <= to
  claim window_rest(limit, stretches, to)
    <= window_rest(limit, stretches, from) + free_minutes(stretches, from, to)

  length = limit.window.minutes
  if limit.periods is some(most) {
    starts_later(stretches, from - length, to - length, to, most)
    ends_later(stretches, from - length, from, to, most)
  }
}

// A window gains nothing while they're on duty, which is until `free`.
proof fn gains_off_duty(limit: Limit, stretches: [Span], from: Int, free: Int, end: Int) {
  require from <= free, from <= end, every minute in from..free { covers(stretches, minute) }
  claim window_rest(limit, stretches, end)
    <= window_rest(limit, stretches, from) + max(end - free, 0)

  slides(limit, stretches, from, end)
  prove free_minutes(stretches, min(end, free), end) <= end - min(end, free)
}

pub proof fn falls_on_duty(limit: Limit, stretches: [Span], from: Int, free: Int) {
  require from <= free, every minute in from..free { covers(stretches, minute) }
  claim window_rest(limit, stretches, free) <= window_rest(limit, stretches, from)

  gains_off_duty(limit, stretches, from, free, free)
}

pub proof fn short_on_duty(limit: Limit, stretches: [Span], from: Int, free: Int) {
  require from <= free, every minute in from..free { covers(stretches, minute) }
  require is_short(limit, stretches, from)
  claim every end in from..=free { is_short(limit, stretches, end) } by {
    gains_off_duty(limit, stretches, from, free, end)
  }
}

proof fn stays_unrested(limits: [Limit], stretches: [Span], from: Int, free: Int, missing: Int) {
  require from <= free, every minute in from..free { covers(stretches, minute) }
  require missing > 0
  require any limit in limits { missing == limit.rest - window_rest(limit, stretches, from) }
  claim every end in from..free + missing { not is_rested(limits, stretches, end) }

  if limits.first_where(limit => missing == limit.rest - window_rest(limit, stretches, from))
      is some(limit) {
    prove every end in from..free + missing { is_short(limit, stretches, end) } by {
      gains_off_duty(limit, stretches, from, free, end)
    }
  }
}

// A window that meets the limit during a stretch vouches for the earlier ones in that stretch.
proof fn met_until(limit: Limit, stretches: [Span], at: Int, met: Int) {
  require 0 <= at < stretches.size, met <= stretches[at].end, not is_short(limit, stretches, met)
  claim every end in stretches[at].start..=met { not is_short(limit, stretches, end) } by {
    gains_off_duty(limit, stretches, end, met, met)
  }
}

proof fn passes_stretch(limit: Limit, stretches: [Span], found: [Span], checked_to: Int, at: Int) {
  require are_apart(stretches), 0 <= at < stretches.size
  require every done in 0..at { stretches[done].end <= checked_to }
  require is_complete_to(limit, stretches, found, checked_to)
  require checked_to < stretches[at].end, not is_short(limit, stretches, stretches[at].end)
  claim is_complete_to(limit, stretches, found, stretches[at].end)

  met_until(limit, stretches, at, stretches[at].end)
}

proof fn adds_shortfall(
  limit: Limit,
  stretches: [Span],
  found: [Span],
  checked_to: Int,
  at: Int,
  shortfall: Span,
) {
  require are_apart(stretches), 0 <= at < stretches.size
  require every done in 0..at { stretches[done].end <= checked_to }
  require is_complete_to(limit, stretches, found, checked_to)
  require max(stretches[at].start, checked_to) <= shortfall.start <= stretches[at].end
  require shortfall.start == max(stretches[at].start, checked_to)
    or not is_short(limit, stretches, shortfall.start - 1)
  require stretches[at].end <= shortfall.end, not is_short(limit, stretches, shortfall.end)
  claim is_complete_to(limit, stretches, found + [shortfall], shortfall.end)

  if shortfall.start > max(stretches[at].start, checked_to) {
    met_until(limit, stretches, at, shortfall.start - 1)
  }
}

proof fn unbroken_until(spans: [Span], from: Int, to: Int) {
  spec began = to - unbroken_minutes(spans, from, to)

  require from <= to

  claim began == from or touches(spans, began)
  claim every minute in began..to { not covers(spans, minute) }

  decreases to - from

  if from < to { unbroken_until(spans, from, to - 1) }
}

proof fn is_all_rest(spans: [Span], from: Int, to: Int) {
  require from <= to, every time in from + 1..to { not touches(spans, time) }
  require from == to or not covers(spans, from)
  claim unbroken_minutes(spans, from, to) == to - from, free_minutes(spans, from, to) == to - from
  decreases to - from

  if from < to { is_all_rest(spans, from, to - 1) }
}

proof fn all_rest_is_enough(limit: Limit, spans: [Span], end: Int) {
  require every span in spans { span.end <= end - limit.window.minutes or end <= span.start }
  claim not is_short(limit, spans, end)

  is_all_rest(spans, end - limit.window.minutes, end)
}

// From this time on, no window holds any duty.
spec fn all_rest_from(stretches: [Span]) -> Int {
  last = stretches.last() else return Int.min_value()
  last.end + Window.week.minutes
}

proof fn rested_in_the_end(limits: [Limit], stretches: [Span], time: Int) {
  require are_apart(stretches), time >= all_rest_from(stretches)
  claim every limit in limits { not is_short(limit, stretches, time) } by {
    all_rest_is_enough(limit, stretches, time)
  }
}

// What's added before a duty is a separate rest, so it uses up one of the periods.
proof fn starts_before_duty(spans: [Span], earlier: Int, from: Int, to: Int, most: Int) {
  require earlier <= from <= to, touches(spans, from), most >= 1
  claim best_rest(spans, earlier, to, most)
    <= max(best_rest(spans, from, to, most), best_rest(spans, from, to, most - 1) + from - earlier)
  decreases to - from

  if from < to {
    duty_breaks_rest(spans, earlier, from, to)
    unbroken_is_cut(spans, earlier, from, to)
    before = to - max(unbroken_minutes(spans, from, to), 1)
    starts_before_duty(spans, earlier, from, before, most)
    if most > 1 { starts_before_duty(spans, earlier, from, before, most - 1) }
  } else {
    ends_later(spans, earlier, earlier, to, most)
  }
}

proof fn total_holds_up(spans: [Span], length: Int, from: Int, to: Int) {
  require length > 0, from <= to, every minute in from..to { not covers(spans, minute) }
  claim free_minutes(spans, from - length, from) <= free_minutes(spans, to - length, to)
  decreases to - from

  if from < to { total_holds_up(spans, length, from, to - 1) }
}

// A window that isn't excused has at least the rest of those that end earlier in its last rest.
proof fn slides_back(limit: Limit, spans: [Span], sooner: Int, end: Int) {
  spec start = end - limit.window.minutes

  require not touches(spans, end), not is_excused(limit, spans, end)
  require end - unbroken_minutes(spans, start, end) <= sooner <= end

  claim window_rest(limit, spans, sooner) <= window_rest(limit, spans, end)

  if limit.periods is some(most) {
    starts_before_duty(spans, sooner - limit.window.minutes, start, sooner, most)
    ends_sooner(spans, start, sooner, end, most)
  } else {
    unbroken_until(spans, start, end)
    total_holds_up(spans, limit.window.minutes, sooner, end)
  }
}

// So a short window that ends off duty, unless it's excused, has been short since the last duty.
proof fn short_since_duty(limit: Limit, spans: [Span], end: Int) {
  spec began = end - unbroken_minutes(spans, end - limit.window.minutes, end)

  require is_short(limit, spans, end), not touches(spans, end), not is_excused(limit, spans, end)

  claim touches(spans, began)
  claim every sooner in began..=end { is_short(limit, spans, sooner) } by {
    slides_back(limit, spans, sooner, end)
  }

  unbroken_until(spans, end - limit.window.minutes, end)
}

pub proof fn no_less_than_at_last_duty(limit: Limit, spans: [Span], on_duty: Int, end: Int) {
  spec start = end - limit.window.minutes
  spec began = end - unbroken_minutes(spans, start, end)

  require on_duty < end, touches(spans, on_duty)
  require is_short(limit, spans, end), not touches(spans, end), not is_excused(limit, spans, end)

  claim on_duty <= began <= end, touches(spans, began)
  claim window_rest(limit, spans, began) <= window_rest(limit, spans, end)

  short_since_duty(limit, spans, end)
  duty_breaks_rest(spans, start, on_duty, end)
  slides_back(limit, spans, began, end)
}

// That's why the search need only look at the windows that end on duty.
proof fn duty_is_enough(limit: Limit, spans: [Span], found: [Span]) {
  require every shortfall in found { not is_short(limit, spans, shortfall.end) }
  require every end: Int {
    if touches(spans, end) and is_short(limit, spans, end) { covers(found, end) }
  }

  claim every end: Int {
    if is_short(limit, spans, end) and not is_excused(limit, spans, end) { covers(found, end) }
  } by {
    if not touches(spans, end) { short_since_duty(limit, spans, end) }
  }
}

// What `find` claims leaves just one answer for each window.
pub proof fn found_are_shortfalls(limit: Limit, spans: [Span], found: [Span], end: Int) {
  require every shortfall in found {
    touches(spans, shortfall.start)
      and is_short_throughout(limit, spans, shortfall)
      and not is_short(limit, spans, shortfall.end)
  }

  require every time: Int {
    if is_short(limit, spans, time) and not is_excused(limit, spans, time) { covers(found, time) }
  }

  claim covers(found, end) == is_in_shortfall(limit, spans, end)
}

pub proof fn begins_shortfall(limit: Limit, spans: [Span], began: Int, end: Int) {
  require touches(spans, began), is_short_since(limit, spans, began, end)
  claim is_in_shortfall(limit, spans, end)
}
