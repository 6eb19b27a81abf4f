part of limits

spec fn without(rests: [Span], at: Int) -> [Span] {
  require 0 <= at < rests.size

  rests[..at] + rests[at + 1..]
}

// `best_of` decides on the last period first, but any other would do.
proof fn chooses_any_first(rests: [Span], at: Int, most: Int) {
  require 0 <= at < rests.size, most >= 1
  claim best_of(rests, most) == max(
    best_of(without(rests, at), most),
    best_of(without(rests, at), most - 1) + rests[at].end - rests[at].start,
  )
  decreases rests.size

  others = rests[..rests.size - 1]
  if at < others.size {
    chooses_any_first(others, at, most)
    if most > 1 { chooses_any_first(others, at, most - 1) }
  }
}

proof fn order_is_ignored(a: [Span], b: [Span], most: Int) {
  require is_permutation(a, b)
  claim best_of(a, most) == best_of(b, most)
  decreases a.size

  if a.last() is some(last) and most >= 1 {
    at = b.find(last) else 0
    others = a[..a.size - 1]
    order_is_ignored(others, without(b, at), most)
    order_is_ignored(others, without(b, at), most - 1)
    chooses_any_first(b, at, most)
  }
}

proof fn longest_are_best(rests: [Span], most: Int) {
  require most >= 0
  require every j in 0..rests.size {
    every i in 0..j {
      rests[i].end - rests[i].start >= rests[j].end - rests[j].start
    }
  }

  claim best_of(rests, most) == rests[..min(most, rests.size)].sum(rest => rest.end - rest.start)
  decreases rests.size

  if rests.size > 0 and most > 0 {
    longest_are_best(rests[..rests.size - 1], most)
    longest_are_best(rests[..rests.size - 1], most - 1)
  }
}

// The rests that `best_rest` adds up.
spec fn best_choice(spans: [Span], from: Int, to: Int, most: Int) -> [Rest] {
  decreases to - from

  if to <= from or most <= 0 { return [] }
  last = unbroken_minutes(spans, from, to)
  if last == 0 { return best_choice(spans, from, to - 1, most) }
  if best_rest(spans, from, to, most) == best_rest(spans, from, to - last, most) {
    best_choice(spans, from, to - last, most)
  } else {
    best_choice(spans, from, to - last, most - 1) + [Rest { start: to - last, end: to }]
  }
}

proof fn unbroken_is_undisturbed(spans: [Span], from: Int, to: Int) {
  spec last = unbroken_minutes(spans, from, to)
  claim last == 0 or every span in spans { span.end <= to - last or to <= span.start }

  decreases to - from

  if from < to { unbroken_is_undisturbed(spans, from, to - 1) }
}

proof fn best_choice_is_real(spans: [Span], from: Int, to: Int, most: Int) {
  spec chosen = best_choice(spans, from, to, most)

  require most >= 0

  claim are_undisturbed(chosen, spans, from, to), chosen.size <= most
  claim chosen.sum(rest => rest.end - rest.start) == best_rest(spans, from, to, most)

  decreases to - from

  if from < to and most > 0 {
    before = to - max(unbroken_minutes(spans, from, to), 1)
    unbroken_is_undisturbed(spans, from, to)
    best_choice_is_real(spans, from, before, most)
    best_choice_is_real(spans, from, before, most - 1)
  }
}

proof fn all_periods_are_total(spans: [Span], from: Int, to: Int, most: Int) {
  require most >= to - from
  claim best_rest(spans, from, to, most) == free_minutes(spans, from, to)
  decreases to - from

  if from < to {
    before = to - max(unbroken_minutes(spans, from, to), 1)
    all_periods_are_total(spans, from, before, most)
    all_periods_are_total(spans, from, before, most - 1)
  }
}

proof fn no_choice_is_better(rests: [Rest], spans: [Span], from: Int, to: Int, most: Int) {
  require are_undisturbed(rests, spans, from, to), rests.size <= most
  claim rests.sum(rest => rest.end - rest.start) <= best_rest(spans, from, to, most)
  decreases to - from

  if rests.last() is some(last) {
    if last.end < to {
      no_choice_is_better(rests, spans, from, to - 1, most)
    } else {
      no_choice_is_better(rests[..rests.size - 1], spans, from, last.start, most - 1)
      ends_sooner(spans, from, last.start, to, most)
    }
  }
}

// A window meets a limit just if there are undisturbed rests in it that add up to enough.
pub proof fn met_by_real_rest(limit: Limit, spans: [Span], end: Int) {
  claim (window_rest(limit, spans, end) >= limit.rest) == had_the_rest(limit, spans, end)

  start = end - limit.window.minutes
  most = limit.periods else limit.window.minutes

  // If it's met, the rests that were counted are enough.
  best_choice_is_real(spans, start, end, most)
  all_periods_are_total(spans, start, end, limit.window.minutes)

  // If any rests are enough, at least as much is counted.
  prove every rests: Rests {
    if are_enough(rests.in_order, limit, spans, end) {
      window_rest(limit, spans, end) >= limit.rest
    }
  } by {
    no_choice_is_better(
      rests.in_order,
      spans,
      start,
      end,
      limit.periods else rests.in_order.size + most,
    )
  }
}

// A limit on total rest is one that allows as many periods as there could be.
pub spec fn most_periods(limit: Limit) -> Int { limit.periods else limit.window.minutes }

pub proof fn as_periods(limit: Limit, spans: [Span], end: Int) {
  claim window_rest(limit, spans, end)
    == best_rest(spans, end - limit.window.minutes, end, most_periods(limit))

  all_periods_are_total(spans, end - limit.window.minutes, end, limit.window.minutes)
}

pub proof fn more_duty_less_rest(limit: Limit, less: [Span], more: [Span], end: Int) {
  require is_within(less, more, end - limit.window.minutes, end)
  claim window_rest(limit, more, end) <= window_rest(limit, less, end)

  more_duty_holds_less(less, more, end - limit.window.minutes, end, most_periods(limit))
}
