part of timeline

proof fn all_free(spans: [Span], start: Int, from: Int, to: Int) {
  require start <= from <= to,
    every span in spans { from == to or span.end <= from or to <= span.start }
  claim free_minutes(spans, start, to) == free_minutes(spans, start, from) + to - from
}
