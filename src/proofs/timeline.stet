part of timeline

proof fn one_more_span(spans: [Span], at: Int) {
  require 0 <= at < spans.size
  claim every minute: Int {
    covers(spans[..at + 1], minute)
      == (covers(spans[..at], minute) or spans[at].start <= minute < spans[at].end)
  }

  claim every time: Int {
    touches(spans[..at + 1], time)
      == (touches(spans[..at], time) or spans[at].start <= time <= spans[at].end)
  }
}

proof fn order_is_ignored(a: [Span], b: [Span]) {
  require is_permutation(a, b)
  claim every minute: Int { covers(a, minute) == covers(b, minute) }
  claim every time: Int { touches(a, time) == touches(b, time) }
}

proof fn all_free(spans: [Span], start: Int, from: Int, to: Int) {
  require start <= from <= to,
    every span in spans { from == to or span.end <= from or to <= span.start }
  claim free_minutes(spans, start, to) == free_minutes(spans, start, from) + to - from
}

proof fn none_free(spans: [Span], start: Int, from: Int, to: Int) {
  require start <= from <= to, any span in spans { span.start <= from and to <= span.end }
  claim free_minutes(spans, start, to) == free_minutes(spans, start, from)
}
