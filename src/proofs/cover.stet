part of cover

proof fn more_duty_keeps_shortfall(limit: Limit, less: [Span], more: [Span], end: Int) {
  require every span in less {
    any other in more { other.start <= span.start and span.end <= other.end }
  }

  claim if is_in_shortfall(limit, less, end) { is_in_shortfall(limit, more, end) }

  prove every began: Int {
    every time in began..=end {
      if is_short(limit, less, time) { is_short(limit, more, time) }
    }
  } by {
    more_duty_less_rest(limit, less, more, time)
  }

  unfold is_in_shortfall(limit, less, end)
  unfold is_in_shortfall(limit, more, end)
}

// A duty makes no difference to a window that holds none of it, even one that it meets.
proof fn misses_window(limit: Limit, logged: [Span], extra: Span, end: Int) {
  require end <= extra.start or extra.end + limit.window.minutes <= end
  claim window_rest(limit, logged + [extra], end) == window_rest(limit, logged, end)

  more_duty_less_rest(limit, logged, logged + [extra], end)
  more_duty_less_rest(limit, logged + [extra], logged, end)
}

proof fn is_old_run(limit: Limit, logged: [Span], extra: Span, began: Int, end: Int) {
  require extra.start < extra.end, keeps_to(limit, logged, extra)
  require touches(logged + [extra], began), is_short_since(limit, logged + [extra], began, end)
  claim is_in_shortfall(limit, logged, end)

  unfold keeps_to(limit, logged, extra)
  prove every time in began..=end { is_short(limit, logged, time) } by {
    begins_shortfall(limit, logged + [extra], began, time)
    misses_window(limit, logged, extra, time)
  }

  // Had it begun as the extra duty did, it would have lasted into it.
  if extra.start <= began <= extra.end {
    short_on_duty(limit, logged + [extra], began, extra.end)
    begins_shortfall(limit, logged + [extra], began, extra.end)
  }

  begins_shortfall(limit, logged, began, end)
}

proof fn is_old_shortfall(limit: Limit, logged: [Span], extra: Span, end: Int) {
  require extra.start < extra.end, keeps_to(limit, logged, extra)
  require is_in_shortfall(limit, logged + [extra], end)
  claim is_in_shortfall(limit, logged, end)
  claim window_rest(limit, logged + [extra], end) == window_rest(limit, logged, end)

  misses_window(limit, logged, extra, end)
  prove every began: Int {
    if touches(logged + [extra], began) and is_short_since(limit, logged + [extra], began, end) {
      is_in_shortfall(limit, logged, end)
    }
  } by {
    is_old_run(limit, logged, extra, began, end)
  }
}
