// One person's duties on a steady timeline, and the rest that's left between them.
//
// Every time here is a count of real minutes. Nothing in this module knows of the ship's clock.
part proofs/timeline

// Minutes since 1970-01-01 00:00 UTC.
pub type Instant = Int

// Holds the minute that begins at `start`, and not the one that begins at `end`. It may be empty,
// as a callout that took under a minute is.
pub data Span { start: Instant, end: Instant } where start <= end

pub fn Span.minutes(self) -> Int { @end - @start }

pub fn Span.delayed(self, minutes: Int) -> Span {
  Span { start: @start + minutes, end: @end + minutes }
}

// Spans that only meet don't clash, but an empty one clashes with a span that it's inside.
pub fn Span.clashes_with(self, other: Span) -> Bool { @start < other.end and @end > other.start }

pub spec fn covers(spans: [Span], minute: Int) -> Bool {
  any span in spans { span.start <= minute < span.end }
}

// Unlike `covers`, this includes a span's end, so it also sees the empty ones.
pub spec fn touches(spans: [Span], time: Int) -> Bool {
  any span in spans { span.start <= time <= span.end }
}

// The minutes in `from..to` that no span covers, counted one at a time.
pub spec fn free_minutes(spans: [Span], from: Int, to: Int) -> Int {
  decreases to - from

  if to <= from {
    0
  } else {
    free_minutes(spans, from, to - 1) + Int(not covers(spans, to - 1))
  }
}

// How long the rest that lasts until `to` has gone unbroken, looking back no further than `from`.
pub spec fn unbroken_minutes(spans: [Span], from: Int, to: Int) -> Int {
  claim 0 <= result <= max(to - from, 0)
  decreases to - from

  if to <= from or covers(spans, to - 1) { return 0 }
  if touches(spans, to - 1) { 1 } else { unbroken_minutes(spans, from, to - 1) + 1 }
}

// The most rest in `from..to` that so many rest periods hold, trying every choice of them.
pub spec fn best_rest(spans: [Span], from: Int, to: Int, periods: Int) -> Int {
  claim result >= 0
  decreases to - from

  if to <= from or periods <= 0 { return 0 }
  last = unbroken_minutes(spans, from, to)
  if last == 0 { return best_rest(spans, from, to - 1, periods) }
  max(
    best_rest(spans, from, to - last, periods),
    best_rest(spans, from, to - last, periods - 1) + last,
  )
}

// The same, choosing from a list of rest periods.
pub spec fn best_of(rests: [Span], periods: Int) -> Int {
  last = rests.last() else return 0
  if periods <= 0 { return 0 }
  others = rests[..rests.size - 1]
  max(best_of(others, periods), best_of(others, periods - 1) + last.end - last.start)
}

pub spec fn are_apart(spans: [Span]) -> Bool {
  every j in 0..spans.size {
    every i in 0..j { spans[i].end < spans[j].start }
  }
}

// A stretch is an unbroken run of duty. They're in order, with some rest between each two.
pub type Timeline { pub readonly stretches: List<Span> }
  claim are_apart(@stretches)

// Joins the spans that overlap or meet. They may come in any order.
pub fn Timeline.of(spans: [Span]) -> Timeline {
  // A minute is on duty just if some duty covers it, however many do.
  claim every minute: Int { covers(result.stretches, minute) == covers(spans, minute) }

  // No duty is dropped, even an empty one.
  claim every time: Int { touches(result.stretches, time) == touches(spans, time) }

  in_order = spans.sorted_by(span => span.start)
  var stretches = List<Span>()
  for at, span in in_order {
    invariant every minute: Int { covers(stretches, minute) == covers(in_order[..at], minute) }
    invariant every time: Int { touches(stretches, time) == touches(in_order[..at], time) }

    join_or_push(edit stretches, span)
  }

  Timeline { stretches }
}

fn join_or_push(edit stretches: List<Span>, span: Span) {
  proved require are_apart(stretches), every stretch in stretches { stretch.start <= span.start }
  claim are_apart(stretches), every stretch in stretches { stretch.start <= span.start }
  claim every minute: Int {
    covers(stretches, minute) == (covers(old stretches, minute) or span.start <= minute < span.end)
  }

  claim every time: Int {
    touches(stretches, time) == (touches(old stretches, time) or span.start <= time <= span.end)
  }

  if stretches.last() is some(last) and span.start <= last.end {
    stretches[stretches.size - 1] = Span { start: last.start, end: max(last.end, span.end) }
  } else {
    stretches.push(span)
  }
}

// Returns the rest periods in a window, in order, each cut off at the window's edges.
pub fn Timeline.rest_in(self, window: Span) -> List<Span> {
  // They add up to the minutes that are off duty.
  claim result.sum(rest => rest.end - rest.start)
    == free_minutes(@stretches, window.start, window.end)
  claim every rest in result { window.start <= rest.start < rest.end <= window.end }

  // None is split or joined, so any number of them hold just what they should.
  claim every most: Int {
    best_of(result, most) == best_rest(@stretches, window.start, window.end, most)
  }

  // No rest period runs through a duty, even an empty one.
  claim every rest in result {
    every stretch in @stretches { stretch.end <= rest.start or rest.end <= stretch.start }
  }

  var periods = List<Span>(), from = window.start
  for at in @stretches.partition_point(stretch => stretch.end <= window.start)..@stretches.size {
    invariant window.start <= from <= window.end
    invariant every done in 0..at { from == window.end or @stretches[done].end <= from }
    invariant at == @stretches.size or from <= @stretches[at].end
    invariant periods.sum(rest => rest.end - rest.start)
      == free_minutes(@stretches, window.start, from)
    invariant are_rests_to(@stretches, periods, window.start, from)
    invariant from == window.start or from == window.end or touches(@stretches, from)

    stretch = @stretches[at]
    if stretch.start >= window.end { break }
    if from < stretch.start { periods.push(Span { start: from, end: stretch.start }) }

    spec on_duty = max(from, stretch.start)
    spec off_duty = min(stretch.end, window.end)
    prove every most: Int {
      best_rest(@stretches, window.start, off_duty, most)
        == best_rest(@stretches, window.start, on_duty, most)
    } by {
      duty_adds_nothing(@stretches, window.start, on_duty, off_duty, most)
    }

    proof all_free(@stretches, window.start, from, on_duty)
    from = min(stretch.end, window.end)
  }

  proof all_free(@stretches, window.start, from, window.end)
  if from < window.end {
    proof adds_rest(@stretches, periods, window.start, Span { start: from, end: window.end })
    periods.push(Span { start: from, end: window.end })
  }

  periods
}

// Returns the stretches that overlap or meet a span.
pub fn Timeline.stretches_touching(self, span: Span) -> [Span] {
  claim are_apart(result)
  claim every stretch in result {
    @stretches.has(stretch) and span.start <= stretch.end and stretch.start <= span.end
  }

  claim every stretch in @stretches {
    if span.start <= stretch.end and stretch.start <= span.end { result.has(stretch) }
  }

  from_start = @stretches[@stretches.partition_point(stretch => stretch.end < span.start)..]
  from_start[..from_start.partition_point(stretch => stretch.start <= span.end)]
}

// Returns the first minute, at `from` or later, that's in no stretch.
pub fn Timeline.first_free(self, from: Instant) -> Instant {
  claim result >= from, not covers(@stretches, result)
  claim every minute in from..result { covers(@stretches, minute) }

  next = @stretches.partition_point(stretch => stretch.end < from)
  if @stretches.get(next) is some(stretch) and stretch.start <= from { stretch.end } else { from }
}

// From the start of the first stretch to the end of the last.
pub fn Timeline.extent(self) -> Span? {
  Span { start: (try @stretches.first()).start, end: (try @stretches.last()).end }
}
