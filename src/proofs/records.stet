part of records

spec fn is_real(breach: Breach, spans: [Span]) -> Bool {
  touches(spans, breach.ends.start)
    and is_short_throughout(breach.limit, spans, breach.ends)
    and not is_short(breach.limit, spans, breach.ends.end)
}

spec fn are_real(breaches: [Breach], limits: [Limit], spans: [Span]) -> Bool {
  every breach in breaches { limits.has(breach.limit) and is_real(breach, spans) }
}

spec fn misses_none(breaches: [Breach], limit: Limit, spans: [Span]) -> Bool {
  every end: Int {
    if is_short(limit, spans, end) and not is_excused(limit, spans, end) {
      is_breached(breaches, limit, end)
    }
  }
}

spec fn are_in_order(breaches: [Breach]) -> Bool {
  every j in 0..breaches.size {
    every i in 0..j { breaches[i].ends.start <= breaches[j].ends.start }
  }
}

spec fn is_separate(a: Breach, b: Breach) -> Bool {
  a.limit != b.limit or a.ends.end < b.ends.start or b.ends.end < a.ends.start
}

spec fn are_separate(breaches: [Breach]) -> Bool {
  every j in 0..breaches.size {
    every i in 0..j { is_separate(breaches[i], breaches[j]) }
  }
}

spec fn has_rested_times(shortfall: Shortfall, limits: [Limit], spans: [Span]) -> Bool {
  shortfall.rested_as_logged >= shortfall.ends.end
    and is_first_rested(limits, spans, shortfall.ends.start, shortfall.rested_as_logged)
    and is_first_free(spans, shortfall.ends.start, shortfall.off_duty)
    and is_first_rested(
      limits,
      begun_by(spans, shortfall.off_duty),
      shortfall.ends.start,
      shortfall.rested_if_stood_down,
    )
}

// Two lists of spans have the same duty in `from..to`, and break rest at the same times.
spec fn agree(a: [Span], b: [Span], from: Int, to: Int) -> Bool {
  every time in from..to {
    covers(a, time) == covers(b, time) and touches(a, time) == touches(b, time)
  }
}

proof fn same_best_rest(a: [Span], b: [Span], from: Int, to: Int, most: Int) {
  require agree(a, b, from, to)
  claim best_rest(a, from, to, most) == best_rest(b, from, to, most)
  decreases to - from

  if from < to {
    before = to - max(unbroken_minutes(a, from, to), 1)
    same_best_rest(a, b, from, before, most)
    same_best_rest(a, b, from, before, most - 1)
  }
}

// A window depends only on the duty inside it.
proof fn same_window(a: [Span], b: [Span], end: Int) {
  require agree(a, b, end - Window.week.minutes, end)
  claim every limit: Limit { window_rest(limit, a, end) == window_rest(limit, b, end) } by {
    same_best_rest(a, b, end - limit.window.minutes, end, limit.periods else 0)
  }
}

pub proof fn same_duty_same_shortfalls(a: [Span], b: [Span]) {
  require is_same_duty(a, b)
  claim every end: Int {
    every limit: Limit { is_short(limit, a, end) == is_short(limit, b, end) }
  } by {
    same_window(a, b, end)
  }
}

// Leaving out the spans that begin after a free minute leaves just the duty up to then.
proof fn stops_at(spans: [Span], free: Int) {
  require not covers(spans, free)
  claim every time: Int {
    covers(begun_by(spans, free), time) == (time < free and covers(spans, time))
  }

  claim every time: Int {
    touches(begun_by(spans, free), time) == (time <= free and touches(spans, time))
  }
}

proof fn same_duty_same_rested_times(shortfall: Shortfall, limits: [Limit], a: [Span], b: [Span]) {
  require is_same_duty(a, b), has_rested_times(shortfall, limits, a)
  claim has_rested_times(shortfall, limits, b)

  same_duty_same_shortfalls(a, b)
  stops_at(b, shortfall.off_duty)
  same_duty_same_shortfalls(begun_by(a, shortfall.off_duty), begun_by(b, shortfall.off_duty))
}

proof fn unrested_until_free(limits: [Limit], spans: [Span], from: Int, free: Int) {
  require not is_rested(limits, spans, from), is_first_free(spans, from, free)
  claim every end in from..free { not is_rested(limits, begun_by(spans, free), end) }

  if limits.first_where(limit => is_short(limit, spans, from)) is some(limit) {
    short_on_duty(limit, spans, from, free)
    prove every end in from..free { is_short(limit, begun_by(spans, free), end) } by {
      same_window(spans, begun_by(spans, free), end)
    }
  }
}

proof fn last_week_is_enough(
  limits: [Limit],
  spans: [Span],
  recent: [Span],
  joined: [Span],
  free: Int,
) {
  require is_same_duty(joined, recent)
  require every span in recent { spans.has(span) and span.start <= free }
  require every span in spans {
    if free - Window.week.minutes <= span.end and span.start <= free { recent.has(span) }
  }

  claim every end: Int {
    if end >= free {
      is_rested(limits, joined, end) == is_rested(limits, begun_by(spans, free), end)
    }
  } by {
    if end >= free { same_window(joined, begun_by(spans, free), end) }
  }
}

proof fn short_means_no_real_rest(spans: [Span]) {
  claim every limit: Limit {
    every end: Int {
      is_short(limit, spans, end) == not had_the_rest(limit, spans, end)
    }
  } by {
    met_by_real_rest(limit, spans, end)
  }
}

spec fn are_by_start(duties: [Duty]) -> Bool {
  every j in 0..duties.size {
    every i in 0..j { duties[i].span.start <= duties[j].span.start }
  }
}

spec fn is_made_of(timeline: Timeline, in_order: [Duty]) -> Bool {
  are_by_start(in_order)
    and (every duty in in_order {
      every minute in duty.span.start..duty.span.end { covers(timeline.stretches, minute) }
    })
    and every time: Int {
      if touches(timeline.stretches, time) {
        any duty in in_order { is_under_way(duty, time) }
      }
    }
}

spec fn comes_first(named: Duty, in_order: [Duty], time: Int) -> Bool {
  any at in 0..in_order.size {
    in_order[at] == named
      and is_under_way(named, time)
      and every earlier in 0..at { not is_under_way(in_order[earlier], time) }
  }
}

proof fn begin_in_stretch(timeline: Timeline, in_order: [Duty], stretch: Span, time: Int) {
  require is_made_of(timeline, in_order), timeline.stretches.has(stretch), stretch.start <= time
  claim every duty in in_order {
    if is_under_way(duty, time) { stretch.start <= duty.span.start }
  }

  prove not covers(timeline.stretches, stretch.start - 1)
}

proof fn first_sorted_is_first_logged(named: Duty, in_order: [Duty], duties: [Duty], time: Int) {
  require are_by_start(in_order), comes_first(named, in_order, time)
  require keeps_ties(in_order, duties, (a, b) => a.span.start < b.span.start)
  claim is_first_under_way(named, duties, time)
}

// Nobody makes up a shortfall on duty, so it outlasts any stretch that it reaches.
proof fn ends_in_breach(breach: Breach, stretches: [Span], stretch: Span) {
  require is_real(breach, stretches), are_apart(stretches), stretches.has(stretch)
  require breach.ends.start <= stretch.end, stretch.start < breach.ends.end
  claim stretch.end < breach.ends.end, ends_a_run(stretches, stretch.end)

  short_on_duty(breach.limit, stretches, max(stretch.start, breach.ends.start), stretch.end)
}

// The windows that end with a stretch are the only ones that need comparing.
proof fn none_is_worse(breach: Breach, stretches: [Span], least: Int) {
  require is_real(breach, stretches)
  require every stretch in stretches {
    if breach.ends.start <= stretch.end and stretch.start < breach.ends.end {
      window_rest(breach.limit, stretches, stretch.end) >= least
    }
  }

  claim every end in breach.ends.start..breach.ends.end {
    if not is_excused(breach.limit, stretches, end) {
      window_rest(breach.limit, stretches, end) >= least
    }
  }

  prove every end in breach.ends.start..breach.ends.end {
    if touches(stretches, end) { window_rest(breach.limit, stretches, end) >= least }
  } by {
    if stretches.first_where(stretch => stretch.start <= end <= stretch.end) is some(stretch) {
      falls_on_duty(breach.limit, stretches, end, stretch.end)
    }
  }

  prove every end in breach.ends.start..breach.ends.end {
    if not touches(stretches, end) and not is_excused(breach.limit, stretches, end) {
      window_rest(breach.limit, stretches, end) >= least
    }
  } by {
    no_less_than_at_last_duty(breach.limit, stretches, breach.ends.start, end)
  }
}

proof fn same_duty_same_worst(shortfall: Shortfall, a: [Span], b: [Span]) {
  require is_same_duty(a, b), is_worst(shortfall.worst, shortfall.limit, shortfall.ends, a)
  claim is_worst(shortfall.worst, shortfall.limit, shortfall.ends, b)

  prove every end: Int {
    window_rest(shortfall.limit, a, end) == window_rest(shortfall.limit, b, end)
  } by {
    same_window(a, b, end)
  }
}

proof fn any_breach_falls_short(
  breaches: [Breach],
  duties: [Duty],
  limits: [Limit],
  spans: [Span],
) {
  spec logged = duties.map(duty => duty.span)

  require is_same_duty(spans, logged), are_real(breaches, limits, spans)

  claim if breaches.size > 0 { falls_short(duties, limits) }

  same_duty_same_shortfalls(spans, logged)
}
