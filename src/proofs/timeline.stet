part of timeline

proof fn all_free(spans: [Span], start: Int, from: Int, to: Int) {
  require start <= from <= to,
    every span in spans { from == to or span.end <= from or to <= span.start }
  claim free_minutes(spans, start, to) == free_minutes(spans, start, from) + to - from
}

// What `rest_in` knows as it goes: `rests` are right for the part of the window up to `to`.
spec fn are_rests_to(spans: [Span], rests: [Span], start: Int, to: Int) -> Bool {
  every most: Int { best_of(rests, most) == best_rest(spans, start, to, most) }
}

proof fn is_unbroken(spans: [Span], start: Int, from: Int, to: Int) {
  require start <= from < to, from == start or touches(spans, from)
  require every span in spans { span.end <= from or to <= span.start }
  claim unbroken_minutes(spans, start, to) == to - from
  decreases to - from

  if from < to - 1 { is_unbroken(spans, start, from, to - 1) }
}

proof fn adds_rest(spans: [Span], rests: [Span], start: Int, rest: Span) {
  require start <= rest.start < rest.end, rest.start == start or touches(spans, rest.start)
  require every span in spans { span.end <= rest.start or rest.end <= span.start }
  require are_rests_to(spans, rests, start, rest.start)
  claim are_rests_to(spans, rests + [rest], start, rest.end)

  is_unbroken(spans, start, rest.start, rest.end)
}

proof fn passes_duty(spans: [Span], start: Int, from: Int, to: Int) {
  require start <= from <= to, every minute in from..to { covers(spans, minute) }
  claim every most: Int {
    best_rest(spans, start, to, most) == best_rest(spans, start, from, most)
  }

  decreases to - from

  if from < to { passes_duty(spans, start, from, to - 1) }
}

proof fn unbroken_ends_sooner(spans: [Span], from: Int, sooner: Int, to: Int) {
  require to - unbroken_minutes(spans, from, to) < sooner <= to
  claim unbroken_minutes(spans, from, sooner) == unbroken_minutes(spans, from, to) - (to - sooner)
  decreases to - sooner

  if sooner < to { unbroken_ends_sooner(spans, from, sooner, to - 1) }
}

// What's cut from the last rest is worth at least as much as a separate rest of that length.
pub proof fn ends_sooner(spans: [Span], from: Int, sooner: Int, to: Int, most: Int) {
  spec began = to - unbroken_minutes(spans, from, to)

  require began <= sooner <= to, most >= 1

  claim best_rest(spans, from, sooner, most) <= best_rest(spans, from, to, most)
  claim best_rest(spans, from, sooner, most - 1) + to - sooner <= best_rest(spans, from, to, most)

  if began < sooner { unbroken_ends_sooner(spans, from, sooner, to) }
}
