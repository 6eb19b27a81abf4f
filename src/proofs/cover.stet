part of cover

proof fn more_duty_keeps_shortfall(limit: Limit, less: [Span], more: [Span], end: Int) {
  require every minute: Int {
    if covers(less, minute) { covers(more, minute) }
  }

  require every time: Int {
    if touches(less, time) { touches(more, time) }
  }

  claim if is_in_shortfall(limit, less, end) { is_in_shortfall(limit, more, end) }

  prove every began: Int {
    every time in began..=end {
      if is_short(limit, less, time) { is_short(limit, more, time) }
    }
  } by {
    more_duty_less_rest(limit, less, more, time)
  }
}

// A duty makes no difference to a window that holds none of it, even one that it meets.
proof fn misses_window(limit: Limit, logged: [Span], extra: Span, end: Int) {
  require end <= extra.start or extra.end + limit.window.minutes <= end
  claim window_rest(limit, logged + [extra], end) == window_rest(limit, logged, end)

  more_duty_less_rest(limit, logged, logged + [extra], end)
  more_duty_less_rest(limit, logged + [extra], logged, end)
}

proof fn is_old_run(limit: Limit, logged: [Span], extra: Span, began: Int, end: Int) {
  require extra.start < extra.end, keeps_to(limit, logged, extra)
  require touches(logged + [extra], began), is_short_since(limit, logged + [extra], began, end)
  claim is_in_shortfall(limit, logged, end)

  prove every time in began..=end { is_short(limit, logged, time) } by {
    misses_window(limit, logged, extra, time)
  }

  // Had it begun as the extra duty did, it would have lasted into it.
  if extra.start <= began <= extra.end {
    short_on_duty(limit, logged + [extra], began, extra.end)
    begins_shortfall(limit, logged + [extra], began, extra.end)
  }

  begins_shortfall(limit, logged, began, end)
}

proof fn is_old_shortfall(limit: Limit, logged: [Span], extra: Span, end: Int) {
  require extra.start < extra.end, keeps_to(limit, logged, extra)
  require is_in_shortfall(limit, logged + [extra], end)
  claim is_in_shortfall(limit, logged, end)
  claim window_rest(limit, logged + [extra], end) == window_rest(limit, logged, end)

  misses_window(limit, logged, extra, end)
  prove every began: Int {
    if touches(logged + [extra], began) and is_short_since(limit, logged + [extra], began, end) {
      is_in_shortfall(limit, logged, end)
    }
  } by {
    is_old_run(limit, logged, extra, began, end)
  }
}

// A clash can be told from the timeline alone, however the duties were logged.
proof fn is_clear_by_minute(spans: [Span], from: Int, to: Int) {
  require from < to
  claim is_clear(spans, from, to)
    == (not covers(spans, from) and every time in from + 1..to { not touches(spans, time) })

  prove every span in spans { touches(spans, span.start) }
}

proof fn takes_first_part(limits: [Limit], a: [Span], b: [Span], whole: Span, first: Span) {
  require is_same_duty(a, b), whole.start == first.start, first.start < first.end <= whole.end
  require can_take(limits, a, whole)
  claim can_take(limits, b, first)

  is_clear_by_minute(a, first.start, first.end)
  prove every limit in limits {
    every end in first.start + 1..first.end + limit.window.minutes {
      not is_in_shortfall(limit, b + [first], end)
    }
  } by {
    more_duty_keeps_shortfall(limit, b + [first], a + [whole], end)
  }
}

proof fn same_duty_same_answers(limits: [Limit], a: [Span], b: [Span]) {
  require is_same_duty(a, b)
  claim every extra: Span {
    if extra.start < extra.end { can_take(limits, a, extra) == can_take(limits, b, extra) }
  } by {
    if can_take(limits, a, extra) { takes_first_part(limits, a, b, extra, extra) }
  }
}

proof fn is_the_edge(limits: [Limit], logged: [Span], taken: Span, too_long: Span) {
  require too_long.start == taken.start, too_long.end == taken.end + 1
  require taken.end == taken.start or can_take(limits, logged, taken)
  require not can_take(limits, logged, too_long)
  claim is_latest_end(taken.end, limits, logged, taken.start)

  prove every other: Span {
    if other.start == taken.start and other.start < other.end {
      can_take(limits, logged, other) == (other.end <= taken.end)
    }
  } by {
    // Either it's the first part of one that they can take, or its own first part is too long.
    if other.end <= taken.end {
      takes_first_part(limits, logged, logged, taken, other)
    } else {
      takes_first_part(limits, logged, logged, other, too_long)
    }
  }
}

// Of the windows that hold the extra duty's last minute, the one that ends nearest to `time`.
spec fn nearest_end(limit: Limit, extra: Span, time: Int) -> Int {
  min(max(time, extra.end), extra.end + limit.window.minutes - 1)
}

spec fn is_short_near(limit: Limit, logged: [Span], extra: Span, time: Int) -> Bool {
  opaque
  is_short(limit, logged + [extra], nearest_end(limit, extra, time))
}

// The obstacle's window is short, and ends either with the extra duty or in a later one.
spec fn is_in_the_way(obstacle: Obstacle, logged: [Span], extra: Span) -> Bool {
  is_short_near(obstacle.limit, logged, extra, obstacle.off_duty)
    and (obstacle.off_duty <= extra.end or any span in logged {
      span.end == obstacle.off_duty
        and extra.end <= span.start < extra.end + obstacle.limit.window.minutes
    })
}

proof fn is_turned_down(limits: [Limit], obstacle: Obstacle, logged: [Span], extra: Span) {
  require extra.start < extra.end,
    limits.has(obstacle.limit),
    is_in_the_way(obstacle, logged, extra)
  claim not can_take(limits, logged, extra)

  end = nearest_end(obstacle.limit, extra, obstacle.off_duty)
  begins_shortfall(obstacle.limit, logged + [extra], end, end)
}

proof fn nobody_takes_a_week(limits: [Limit], logged: [Span], extra: Span) {
  require limits.size > 0, extra.end - extra.start == Window.week.minutes
  claim not can_take(limits, logged, extra)

  from = extra.end - limits[0].window.minutes
  duty_adds_nothing(logged + [extra], from, from, extra.end, most_periods(limits[0]))
  is_turned_down(limits, Obstacle { limit: limits[0], off_duty: extra.end }, logged, extra)
}

proof fn nearby_is_enough(
  limit: Limit,
  logged: [Span],
  nearby: [Span],
  joined: [Span],
  extra: Span,
  end: Int,
) {
  require is_same_duty(joined, nearby + [extra]), every span in nearby { logged.has(span) }
  require every span in logged {
    if end - limit.window.minutes <= span.end and span.start <= end { nearby.has(span) }
  }

  claim window_rest(limit, joined, end) == window_rest(limit, logged + [extra], end)

  more_duty_less_rest(limit, joined, logged + [extra], end)
  more_duty_less_rest(limit, logged + [extra], joined, end)
}

// A shortfall that reaches the extra duty's windows is still there as the run that it began in
// ends.
proof fn run_ends_are_enough(limit: Limit, logged: [Span], extra: Span) {
  spec beyond = extra.end + limit.window.minutes

  require extra.start < extra.end, not is_short_near(limit, logged, extra, extra.end)
  require every span in logged {
    if extra.end <= span.end and span.start < beyond {
      not is_short_near(limit, logged, extra, span.end)
    }
  }

  claim keeps_to(limit, logged, extra)

  prove every time in extra.start + 1..beyond {
    if touches(logged + [extra], time) { not is_short(limit, logged + [extra], time) }
  } by {
    if time <= extra.end {
      short_on_duty(limit, logged + [extra], time, extra.end)
    } else {
      if logged.first_where(span => span.start <= time <= span.end) is some(span) {
        short_on_duty(limit, logged + [extra], time, nearest_end(limit, extra, span.end))
      }
    }
  }
}
