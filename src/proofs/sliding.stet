// Why `next_start` may skip: as a duty slides through one rest period, a window's counted rest is
// never higher on the way than at both ends.
part of cover

// They can't take a duty as long as `to_cover` that starts in `from..to`.
spec fn none_would_do(limits: [Limit], logged: [Span], to_cover: Span, from: Int, to: Int) -> Bool {
  every other: Span {
    if other.end - other.start == to_cover.end - to_cover.start and from <= other.start < to {
      not can_take(limits, logged, other)
    }
  }
}

spec fn slides_to(logged: [Span], first: Span, last: Span) -> Bool {
  first.start <= last.start
    and last.end - last.start == first.end - first.start
    and is_clear(logged, first.start, last.end)
}

spec fn is_on_the_way(logged: [Span], first: Span, middle: Span, last: Span) -> Bool {
  first.start < first.end
    and slides_to(logged, first, middle)
    and slides_to(logged, first, last)
    and middle.start <= last.start
}

proof fn loses_no_more_than_is_cut(spans: [Span], from: Int, later: Int, to: Int, most: Int) {
  require from <= later
  claim best_rest(spans, from, to, most)
    <= best_rest(spans, later, to, most) + max(min(later, to) - from, 0)
  decreases to - from

  if from < to {
    if later <= to { unbroken_is_cut(spans, from, later, to) }
    before = to - max(unbroken_minutes(spans, from, to), 1)
    loses_no_more_than_is_cut(spans, from, later, before, most)
    loses_no_more_than_is_cut(spans, from, later, before, most - 1)
  }
}

// A growing rest adds nothing until it's among those that count, and from then on it adds it all.
proof fn counts_from_then_on(
  spans: [Span],
  from: Int,
  first: Int,
  middle: Int,
  last: Int,
  most: Int,
) {
  spec counted = best_rest(spans, from, middle, most)

  require first <= middle <= last, is_clear(spans, first, last)

  claim counted <= best_rest(spans, from, first, most)
    or counted + last - middle <= best_rest(spans, from, last, most)

  if max(from, first) < middle and most > 0 {
    began = last - unbroken_minutes(spans, from, last)
    unbroken_ends_sooner(spans, from, middle, last)
    if began < first { unbroken_ends_sooner(spans, from, first, last) }
  }
}

proof fn rest_before(logged: [Span], to_cover: Span, from: Int, most: Int) {
  claim best_rest(logged + [to_cover], from, to_cover.end, most)
    == best_rest(logged, from, to_cover.start, most)

  duty_adds_nothing(logged + [to_cover], from, to_cover.start, to_cover.end, most)
  more_duty_holds_less(logged, logged + [to_cover], from, to_cover.start, most)
  more_duty_holds_less(logged + [to_cover], logged, from, to_cover.start, most)
}

proof fn rest_around(logged: [Span], to_cover: Span, from: Int, to: Int, most: Int) {
  require from <= to_cover.end <= to, is_clear(logged, to_cover.end, to), most > 0
  claim best_rest(logged + [to_cover], from, to, most) == max(
    best_rest(logged, from, to_cover.start, most),
    best_rest(logged, from, to_cover.start, most - 1) + to - to_cover.end,
  )

  rest_before(logged, to_cover, from, most)
  more_periods_hold_more(logged, from, to_cover.start, most)
  if to_cover.end < to { is_unbroken(logged + [to_cover], from, to_cover.end, to) }
}

proof fn same_last_rest(logged: [Span], to_cover: Span, from: Int, duty: Int, to: Int) {
  require to_cover.end <= duty < to, touches(logged, duty)
  claim unbroken_minutes(logged + [to_cover], from, to) == unbroken_minutes(logged, from, to)
  decreases to - duty

  if duty < to - 1 { same_last_rest(logged, to_cover, from, duty, to - 1) }
}

// This is for a window that stays where it is.
proof fn no_peak_in_place(
  logged: [Span],
  first: Span,
  middle: Span,
  last: Span,
  from: Int,
  to: Int,
  most: Int,
) {
  require is_on_the_way(logged, first, middle, last), from <= first.end, last.end <= to
  claim best_rest(logged + [middle], from, to, most)
    <= max(best_rest(logged + [first], from, to, most), best_rest(logged + [last], from, to, most))
  decreases to - from

  if most <= 0 { return }
  if logged.first_where(span => last.end <= span.start < to) is some(next) {
    before = to - max(unbroken_minutes(logged, from, to), 1)
    duty_breaks_rest(logged, from, next.start, to)
    same_last_rest(logged, first, from, next.start, to)
    same_last_rest(logged, middle, from, next.start, to)
    same_last_rest(logged, last, from, next.start, to)
    no_peak_in_place(logged, first, middle, last, from, before, most)
    no_peak_in_place(logged, first, middle, last, from, before, most - 1)
  } else {
    rest_around(logged, first, from, to, most)
    rest_around(logged, middle, from, to, most)
    rest_around(logged, last, from, to, most)
    counts_from_then_on(logged, from, first.start, middle.start, last.start, most)
    counts_from_then_on(logged, from, first.start, middle.start, last.start, most - 1)
  }
}

proof fn stays_short_in_place(
  limit: Limit,
  logged: [Span],
  first: Span,
  middle: Span,
  last: Span,
  end: Int,
) {
  require is_on_the_way(logged, first, middle, last),
    last.end <= end < first.end + limit.window.minutes
  require is_short(limit, logged + [first], end), is_short(limit, logged + [last], end)
  claim is_short(limit, logged + [middle], end)

  as_periods(limit, logged + [first], end)
  no_peak_in_place(
    logged,
    first,
    middle,
    last,
    end - limit.window.minutes,
    end,
    most_periods(limit),
  )
}

// This is for the window that ends with the duty, and so slides with it.
proof fn stays_short_behind(limit: Limit, logged: [Span], first: Span, middle: Span, last: Span) {
  require is_on_the_way(logged, first, middle, last)
  require is_short(limit, logged + [first], first.end), is_short(limit, logged + [last], last.end)
  claim is_short(limit, logged + [middle], middle.end)

  (length, most) = (limit.window.minutes, most_periods(limit))
  as_periods(limit, logged + [first], first.end)
  rest_before(logged, first, first.end - length, most)
  rest_before(logged, middle, middle.end - length, most)
  rest_before(logged, last, last.end - length, most)
  counts_from_then_on(logged, middle.end - length, first.start, middle.start, last.start, most)
  starts_later(logged, first.end - length, middle.end - length, first.start, most)
  loses_no_more_than_is_cut(logged, middle.end - length, last.end - length, last.start, most)
}

// This is for the window that begins with the duty's last minute, while its end is in a later duty.
proof fn stays_short_ahead(limit: Limit, logged: [Span], first: Span, last: Span, later: Span) {
  spec reach = limit.window.minutes - 1

  require first.end <= last.end, last.start < last.end
  require logged.has(later), later.start <= first.end + reach, last.end + reach <= later.end
  require is_short(limit, logged + [first], first.end + reach)

  claim is_short(limit, logged + [last], last.end + reach)

  short_on_duty(limit, logged + [first], first.end + reach, last.end + reach)
  more_duty_less_rest(limit, logged + [first], logged + [last], last.end + reach)
}

proof fn stays_short_near(
  limit: Limit,
  logged: [Span],
  first: Span,
  middle: Span,
  last: Span,
  later: Span,
) {
  require is_on_the_way(logged, first, middle, last)
  require logged.has(later), last.end <= later.start < first.end + limit.window.minutes
  require is_short_near(limit, logged, first, later.end),
    is_short_near(limit, logged, last, later.end)
  claim is_short_near(limit, logged, middle, later.end)

  // The window slides with the duty until the duty ends here, and then it stays in place.
  turn = later.end - limit.window.minutes + 1
  if middle.end <= turn {
    stays_short_ahead(limit, logged, first, middle, later)
    return
  }

  if turn <= first.end {
    stays_short_in_place(limit, logged, first, middle, last, later.end)
  } else {
    turning = Span { start: first.start + turn - first.end, end: turn }
    stays_short_ahead(limit, logged, first, turning, later)
    stays_short_in_place(limit, logged, turning, middle, last, later.end)
  }
}

proof fn stays_in_the_way(
  obstacle: Obstacle,
  logged: [Span],
  first: Span,
  middle: Span,
  last: Span,
) {
  require is_on_the_way(logged, first, middle, last), is_in_the_way(obstacle, logged, first)
  require is_short_near(obstacle.limit, logged, last, obstacle.off_duty)
  claim is_in_the_way(obstacle, logged, middle)

  beyond = first.end + obstacle.limit.window.minutes
  if logged.first_where(span => span.end == obstacle.off_duty and first.end <= span.start < beyond)
      is some(later) {
    stays_short_near(obstacle.limit, logged, first, middle, last, later)
  } else {
    stays_short_behind(obstacle.limit, logged, first, middle, last)
  }
}

proof fn blocks_all_between(
  limits: [Limit],
  obstacle: Obstacle,
  logged: [Span],
  first: Span,
  last: Span,
) {
  require first.start < first.end, slides_to(logged, first, last), limits.has(obstacle.limit)
  require is_in_the_way(obstacle, logged, first)
  require is_short_near(obstacle.limit, logged, last, obstacle.off_duty)
  claim none_would_do(limits, logged, first, first.start, last.start + 1)

  prove every middle: Span {
    if middle.end - middle.start == first.end - first.start
        and first.start <= middle.start <= last.start {
      not can_take(limits, logged, middle)
    }
  } by {
    stays_in_the_way(obstacle, logged, first, middle, last)
    is_turned_down(limits, obstacle, logged, middle)
  }
}
