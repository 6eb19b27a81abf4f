part of cover

proof fn more_duty_keeps_shortfall(limit: Limit, less: [Span], more: [Span], end: Int) {
  require every minute: Int {
    if covers(less, minute) { covers(more, minute) }
  }

  require every time: Int {
    if touches(less, time) { touches(more, time) }
  }

  claim if is_in_shortfall(limit, less, end) { is_in_shortfall(limit, more, end) }

  prove every began: Int {
    every time in began..=end {
      if is_short(limit, less, time) { is_short(limit, more, time) }
    }
  } by {
    more_duty_less_rest(limit, less, more, time)
  }
}

// A duty makes no difference to a window that holds none of it, even one that it meets.
proof fn misses_window(limit: Limit, logged: [Span], to_cover: Span, end: Int) {
  require end <= to_cover.start or to_cover.end + limit.window.minutes <= end
  claim window_rest(limit, logged + [to_cover], end) == window_rest(limit, logged, end)

  more_duty_less_rest(limit, logged, logged + [to_cover], end)
  more_duty_less_rest(limit, logged + [to_cover], logged, end)
}

proof fn is_old_run(limit: Limit, logged: [Span], to_cover: Span, began: Int, end: Int) {
  require to_cover.start < to_cover.end, keeps_to(limit, logged, to_cover)
  require touches(logged + [to_cover], began),
    is_short_since(limit, logged + [to_cover], began, end)
  claim is_in_shortfall(limit, logged, end)

  prove every time in began..=end { is_short(limit, logged, time) } by {
    misses_window(limit, logged, to_cover, time)
  }

  // Had it begun as the duty to cover did, it would have lasted into it.
  if to_cover.start <= began <= to_cover.end {
    short_on_duty(limit, logged + [to_cover], began, to_cover.end)
    begins_shortfall(limit, logged + [to_cover], began, to_cover.end)
  }

  begins_shortfall(limit, logged, began, end)
}

proof fn is_old_shortfall(limit: Limit, logged: [Span], to_cover: Span, end: Int) {
  require to_cover.start < to_cover.end, keeps_to(limit, logged, to_cover)
  require is_in_shortfall(limit, logged + [to_cover], end)
  claim is_in_shortfall(limit, logged, end)
  claim window_rest(limit, logged + [to_cover], end) == window_rest(limit, logged, end)

  misses_window(limit, logged, to_cover, end)
  prove every began: Int {
    if touches(logged + [to_cover], began)
        and is_short_since(limit, logged + [to_cover], began, end) {
      is_in_shortfall(limit, logged, end)
    }
  } by {
    is_old_run(limit, logged, to_cover, began, end)
  }
}

// A clash can be told from the timeline alone, however the duties were logged.
proof fn is_clear_by_minute(spans: [Span], from: Int, to: Int) {
  require from < to
  claim is_clear(spans, from, to)
    == (not covers(spans, from) and every time in from + 1..to { not touches(spans, time) })

  prove every span in spans { touches(spans, span.start) }
}

proof fn takes_first_part(limits: [Limit], a: [Span], b: [Span], whole: Span, first: Span) {
  require is_same_duty(a, b), whole.start == first.start, first.start < first.end <= whole.end
  require can_take(limits, a, whole)
  claim can_take(limits, b, first)

  is_clear_by_minute(a, first.start, first.end)
  prove every limit in limits {
    every end in first.start + 1..first.end + limit.window.minutes {
      not is_in_shortfall(limit, b + [first], end)
    }
  } by {
    more_duty_keeps_shortfall(limit, b + [first], a + [whole], end)
  }
}

proof fn same_duty_same_answers(limits: [Limit], a: [Span], b: [Span]) {
  require is_same_duty(a, b)
  claim every to_cover: Span {
    if to_cover.start < to_cover.end {
      can_take(limits, a, to_cover) == can_take(limits, b, to_cover)
    }
  } by {
    if can_take(limits, a, to_cover) { takes_first_part(limits, a, b, to_cover, to_cover) }
  }
}

proof fn is_the_edge(limits: [Limit], logged: [Span], taken: Span, too_long: Span) {
  require too_long.start == taken.start, too_long.end == taken.end + 1
  require taken.end == taken.start or can_take(limits, logged, taken)
  require not can_take(limits, logged, too_long)
  claim is_latest_end(taken.end, limits, logged, taken.start)

  prove every other: Span {
    if other.start == taken.start and other.start < other.end {
      can_take(limits, logged, other) == (other.end <= taken.end)
    }
  } by {
    // Either it's the first part of one that they can take, or its own first part is too long.
    if other.end <= taken.end {
      takes_first_part(limits, logged, logged, taken, other)
    } else {
      takes_first_part(limits, logged, logged, other, too_long)
    }
  }
}

// Of the windows that hold the last minute of the duty to cover, the one that ends nearest to
// `time`.
spec fn nearest_end(limit: Limit, to_cover: Span, time: Int) -> Int {
  min(max(time, to_cover.end), to_cover.end + limit.window.minutes - 1)
}

spec fn is_short_near(limit: Limit, logged: [Span], to_cover: Span, time: Int) -> Bool {
  opaque
  is_short(limit, logged + [to_cover], nearest_end(limit, to_cover, time))
}

// The obstacle's window is short, and ends either with the duty to cover or in a later one.
spec fn is_in_the_way(obstacle: Obstacle, logged: [Span], to_cover: Span) -> Bool {
  is_short_near(obstacle.limit, logged, to_cover, obstacle.off_duty)
    and (obstacle.off_duty <= to_cover.end or any span in logged {
      span.end == obstacle.off_duty
        and to_cover.end <= span.start < to_cover.end + obstacle.limit.window.minutes
    })
}

proof fn is_turned_down(limits: [Limit], obstacle: Obstacle, logged: [Span], to_cover: Span) {
  require to_cover.start < to_cover.end,
    limits.has(obstacle.limit),
    is_in_the_way(obstacle, logged, to_cover)
  claim not can_take(limits, logged, to_cover)

  end = nearest_end(obstacle.limit, to_cover, obstacle.off_duty)
  begins_shortfall(obstacle.limit, logged + [to_cover], end, end)
}

proof fn nobody_takes_a_week(limits: [Limit], logged: [Span], to_cover: Span) {
  require limits.size > 0, to_cover.end - to_cover.start == Window.week.minutes
  claim not can_take(limits, logged, to_cover)

  from = to_cover.end - limits[0].window.minutes
  duty_adds_nothing(logged + [to_cover], from, from, to_cover.end, most_periods(limits[0]))
  is_turned_down(limits, Obstacle { limit: limits[0], off_duty: to_cover.end }, logged, to_cover)
}

proof fn nearby_is_enough(
  limit: Limit,
  logged: [Span],
  nearby: [Span],
  joined: [Span],
  to_cover: Span,
  end: Int,
) {
  require is_same_duty(joined, nearby + [to_cover]), every span in nearby { logged.has(span) }
  require every span in logged {
    if end - limit.window.minutes <= span.end and span.start <= end { nearby.has(span) }
  }

  claim window_rest(limit, joined, end) == window_rest(limit, logged + [to_cover], end)

  more_duty_less_rest(limit, joined, logged + [to_cover], end)
  more_duty_less_rest(limit, logged + [to_cover], joined, end)
}

// A shortfall that reaches the windows of the duty to cover is still there as the run that it began
// in ends.
proof fn run_ends_are_enough(limit: Limit, logged: [Span], to_cover: Span) {
  spec beyond = to_cover.end + limit.window.minutes

  require to_cover.start < to_cover.end, not is_short_near(limit, logged, to_cover, to_cover.end)
  require every span in logged {
    if to_cover.end <= span.end and span.start < beyond {
      not is_short_near(limit, logged, to_cover, span.end)
    }
  }

  claim keeps_to(limit, logged, to_cover)

  prove every time in to_cover.start + 1..beyond {
    if touches(logged + [to_cover], time) { not is_short(limit, logged + [to_cover], time) }
  } by {
    if time <= to_cover.end {
      short_on_duty(limit, logged + [to_cover], time, to_cover.end)
    } else {
      if logged.first_where(span => span.start <= time <= span.end) is some(span) {
        short_on_duty(limit, logged + [to_cover], time, nearest_end(limit, to_cover, span.end))
      }
    }
  }
}
