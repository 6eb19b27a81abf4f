part of timeline

proof fn all_free(spans: [Span], start: Int, from: Int, to: Int) {
  require start <= from <= to,
    every span in spans { from == to or span.end <= from or to <= span.start }
  claim free_minutes(spans, start, to) == free_minutes(spans, start, from) + to - from
}

// What `rest_in` knows as it goes: `rests` are right for the part of the window up to `to`.
spec fn are_rests_to(spans: [Span], rests: [Span], start: Int, to: Int) -> Bool {
  every most: Int { best_of(rests, most) == best_rest(spans, start, to, most) }
}

pub proof fn is_unbroken(spans: [Span], start: Int, from: Int, to: Int) {
  require start <= from < to, from == start or touches(spans, from)
  require every span in spans { span.end <= from or to <= span.start }
  claim unbroken_minutes(spans, start, to) == to - from
  decreases to - from

  if from < to - 1 { is_unbroken(spans, start, from, to - 1) }
}

proof fn adds_rest(spans: [Span], rests: [Span], start: Int, rest: Span) {
  require start <= rest.start < rest.end, rest.start == start or touches(spans, rest.start)
  require every span in spans { span.end <= rest.start or rest.end <= span.start }
  require are_rests_to(spans, rests, start, rest.start)
  claim are_rests_to(spans, rests + [rest], start, rest.end)

  is_unbroken(spans, start, rest.start, rest.end)
}

pub proof fn duty_adds_nothing(spans: [Span], from: Int, start: Int, end: Int, most: Int) {
  require start <= end, every minute in start..end { covers(spans, minute) }
  claim best_rest(spans, from, end, most) == best_rest(spans, from, start, most)
  decreases end - start

  if start < end { duty_adds_nothing(spans, from, start, end - 1, most) }
}

pub proof fn unbroken_ends_sooner(spans: [Span], from: Int, sooner: Int, to: Int) {
  require to - unbroken_minutes(spans, from, to) < sooner <= to
  claim unbroken_minutes(spans, from, sooner) == unbroken_minutes(spans, from, to) - (to - sooner)
  decreases to - sooner

  if sooner < to { unbroken_ends_sooner(spans, from, sooner, to - 1) }
}

// What's cut from the last rest is worth at least as much as a separate rest of that length.
pub proof fn ends_sooner(spans: [Span], from: Int, sooner: Int, to: Int, most: Int) {
  spec began = to - unbroken_minutes(spans, from, to)

  require began <= sooner <= to, most >= 1

  claim best_rest(spans, from, sooner, most) <= best_rest(spans, from, to, most)
  claim best_rest(spans, from, sooner, most - 1) + to - sooner <= best_rest(spans, from, to, most)

  if began < sooner { unbroken_ends_sooner(spans, from, sooner, to) }
}

// Inside `from..to`, `more` has all the duty that `less` has.
pub spec fn is_within(less: [Span], more: [Span], from: Int, to: Int) -> Bool {
  (every minute in from..to {
    if covers(less, minute) { covers(more, minute) }
  })
    and every time in from + 1..to {
      if touches(less, time) { touches(more, time) }
    }
}

proof fn more_duty_breaks_sooner(less: [Span], more: [Span], from: Int, to: Int) {
  require is_within(less, more, from, to)
  claim unbroken_minutes(more, from, to) <= unbroken_minutes(less, from, to)
  decreases to - from

  if from < to { more_duty_breaks_sooner(less, more, from, to - 1) }
}

pub proof fn more_duty_holds_less(less: [Span], more: [Span], from: Int, to: Int, most: Int) {
  require is_within(less, more, from, to)
  claim best_rest(more, from, to, most) <= best_rest(less, from, to, most)
  decreases to - from

  if from < to and most > 0 {
    before = to - max(unbroken_minutes(more, from, to), 1)
    more_duty_breaks_sooner(less, more, from, to)
    more_duty_holds_less(less, more, from, before, most)
    more_duty_holds_less(less, more, from, before, most - 1)
    if unbroken_minutes(less, from, to) > 0 { ends_sooner(less, from, before, to, most) }
  }
}

pub proof fn more_periods_hold_more(spans: [Span], from: Int, to: Int, most: Int) {
  claim best_rest(spans, from, to, most - 1) <= best_rest(spans, from, to, most)
  decreases to - from

  if from < to {
    before = to - max(unbroken_minutes(spans, from, to), 1)
    more_periods_hold_more(spans, from, before, most)
    more_periods_hold_more(spans, from, before, most - 1)
  }
}

pub proof fn unbroken_is_cut(spans: [Span], from: Int, later: Int, to: Int) {
  require from <= later <= to
  claim unbroken_minutes(spans, later, to) == min(unbroken_minutes(spans, from, to), to - later)
}

pub proof fn starts_later(spans: [Span], from: Int, later: Int, to: Int, most: Int) {
  require from <= later
  claim best_rest(spans, later, to, most) <= best_rest(spans, from, to, most)
  decreases to - later

  if later < to {
    unbroken_is_cut(spans, from, later, to)
    before = to - max(unbroken_minutes(spans, later, to), 1)
    starts_later(spans, from, later, before, most)
    starts_later(spans, from, later, before, most - 1)
  }
}

pub proof fn duty_breaks_rest(spans: [Span], from: Int, duty: Int, to: Int) {
  require duty < to, touches(spans, duty)
  claim unbroken_minutes(spans, from, to) <= to - duty
  decreases to - duty

  if duty < to - 1 { duty_breaks_rest(spans, from, duty, to - 1) }
}
