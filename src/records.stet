// One person's record: their shortfalls, the duty behind each, and when they're rested again.
part proofs/records

import ./limits { Limit, Window, had_the_rest, met_by_real_rest, window_rest }
import ./shortfalls {
  falls_on_duty, is_excused, is_first_rested, no_less_than_at_last_duty, is_rested, is_short,
  is_short_throughout, short_on_duty, begins_shortfall, is_in_shortfall,
}
import ./timeline {
  Instant, Span, Timeline, are_apart, best_rest, covers, free_minutes, touches, unbroken_minutes,
}

pub type Kind = shift | drill | callout

// `log` and `line` say where it was logged.
pub data Duty { kind: Kind, span: Span, note: Text, log: Text, line: Int }

pub data Shortfall {
  limit: Limit,
  ends: Span,  // when its short windows end
  tipped_by: Duty,
  worst: Span,        // of the windows that end with a stretch, the first with the least rest
  off_duty: Instant,  // the end of the stretch that `tipped_by` is in
  // These two are when every limit is met again. The first supposes no duty after `off_duty`.
  rested_if_stood_down: Instant,
  rested_as_logged: Instant,
}

// The duties and the shortfalls are in order of their starts.
pub data Record { name: Text, duties: List<Duty>, timeline: Timeline, shortfalls: List<Shortfall> }

// A shortfall, before it's explained.
pub data Breach { limit: Limit, ends: Span }

pub fn Shortfall.holds(self, time: Instant) -> Bool { @ends.start <= time < @ends.end }

pub spec fn is_same_duty(a: [Span], b: [Span]) -> Bool {
  (every time: Int { covers(a, time) == covers(b, time) })
    and every time: Int { touches(a, time) == touches(b, time) }
}

spec fn is_first_free(spans: [Span], from: Int, time: Int) -> Bool {
  from <= time and not covers(spans, time) and every minute in from..time { covers(spans, minute) }
}

spec fn is_under_way(duty: Duty, time: Int) -> Bool { duty.span.start <= time <= duty.span.end }

spec fn is_first_under_way(named: Duty, duties: [Duty], time: Int) -> Bool {
  (every duty in duties {
    if is_under_way(duty, time) { named.span.start <= duty.span.start }
  })
    and duties.first_where(duty => is_under_way(duty, time) and duty.span.start == named.span.start)
      == named
}

spec fn ends_a_run(spans: [Span], time: Int) -> Bool {
  touches(spans, time) and not covers(spans, time)
}

// Of the windows that end as a run of duty does, it's the first with the least rest.
spec fn is_worst(worst: Span, limit: Limit, ends: Span, spans: [Span]) -> Bool {
  least = window_rest(limit, spans, worst.end)
  worst.end - worst.start == limit.window.minutes
    and ends.start <= worst.end < ends.end
    and ends_a_run(spans, worst.end)
    and (every end in ends.start..worst.end {
      if ends_a_run(spans, end) { window_rest(limit, spans, end) > least }
    })
    and every end in ends.start..ends.end {
      if not is_excused(limit, spans, end) { window_rest(limit, spans, end) >= least }
    }
}

spec fn are_distinct(limits: [Limit]) -> Bool {
  every j, limit in limits { not limits[..j].has(limit) }
}

spec fn begun_by(spans: [Span], time: Int) -> [Span] { spans.filter(span => span.start <= time) }

// Some window falls short of some limit, and isn't excused.
pub spec fn falls_short(duties: [Duty], limits: [Limit]) -> Bool {
  opaque
  logged = duties.map(duty => duty.span)
  any limit in limits {
    any end: Int {
      is_short(limit, logged, end) and not is_excused(limit, logged, end)
    }
  }
}

pub fn Record.of(name: Str, duties: [Duty], limits: [Limit]) -> Record {
  spec logged = duties.map(duty => duty.span)

  // Everyone gets a record. The exceptions are for arithmetic on times, which can only overflow far
  // outside the years that are read.
  claim terminates
  claim never panics except [
    Limit.window_ending,
    shortfalls.first_short,
    shortfalls.first_met,
    rested_if_stood_down,
  ]

  // It has just their duties, each as often as it was logged.
  claim result.name == name, is_permutation(result.duties, duties)
  claim is_same_duty(result.timeline.stretches, logged)

  // A short window is in a shortfall unless it's excused, as none is under a limit on total rest.
  claim every limit in limits {
    every end: Int {
      if is_short(limit, logged, end) and not is_excused(limit, logged, end) {
        any shortfall in result.shortfalls { shortfall.limit == limit and shortfall.holds(end) }
      }
    }
  }

  // So a record is clean just if there's no such window.
  claim result.shortfalls.is_empty() == not falls_short(duties, limits)

  // I'm never passed on the strength of a rest that a callout broke.
  claim every limit in limits {
    every end: Int {
      had_the_rest(limit, logged, end)
        or is_excused(limit, logged, end)
        or any shortfall in result.shortfalls { shortfall.limit == limit and shortfall.holds(end) }
    }
  }

  // I'm never reported short when I had the rest.
  claim every shortfall in result.shortfalls {
    every end in shortfall.ends.start..shortfall.ends.end {
      not had_the_rest(shortfall.limit, logged, end)
    }
  }

  // A shortfall is under one of the operator's limits, and lasts until that's met.
  claim every shortfall in result.shortfalls {
    limits.has(shortfall.limit) and not is_short(shortfall.limit, logged, shortfall.ends.end)
  }

  // They're in order, and a long one is listed once.
  claim every j, later in result.shortfalls {
    every earlier in result.shortfalls[..j] {
      earlier.ends.start <= later.ends.start
        and if are_distinct(limits) and earlier.limit == later.limit {
          earlier.ends.end < later.ends.start
        }
    }
  }

  // The duty that's named is one of theirs, and was under way when they fell short.
  claim every shortfall in result.shortfalls {
    duties.has(shortfall.tipped_by)
      and shortfall.tipped_by.span.start <= shortfall.ends.start <= shortfall.tipped_by.span.end
  }

  // If several were, it's the one that began first, and among those the first logged.
  claim every shortfall in result.shortfalls {
    is_first_under_way(shortfall.tipped_by, duties, shortfall.ends.start)
  }

  // The worst window is one of the shortfall's, and only an excused one can have less rest.
  claim every shortfall in result.shortfalls {
    is_worst(shortfall.worst, shortfall.limit, shortfall.ends, logged)
  }

  // A shortfall holds only short windows.
  claim every shortfall in result.shortfalls {
    is_short_throughout(shortfall.limit, logged, shortfall.ends)
  }

  // Nobody is called rested while a limit is unmet, or later than they first met them all.
  claim every shortfall in result.shortfalls {
    shortfall.rested_as_logged >= shortfall.ends.end
      and is_first_rested(limits, logged, shortfall.ends.start, shortfall.rested_as_logged)
  }

  // Standing down comes at their first free minute, and leaves out the duties that begin later.
  claim every shortfall in result.shortfalls {
    is_first_free(logged, shortfall.ends.start, shortfall.off_duty)
      and is_first_rested(
        limits,
        begun_by(logged, shortfall.off_duty),
        shortfall.ends.start,
        shortfall.rested_if_stood_down,
      )
  }

  timeline = Timeline.of(duties.map(duty => duty.span))
  in_order = duties.sorted_by(duty => duty.span.start)
  breaches = find_breaches(timeline, limits)
  proof same_duty_same_shortfalls(timeline.stretches, logged)
  proof short_means_no_real_rest(logged)
  proof any_breach_falls_short(breaches, duties, limits, timeline.stretches)
  explained = explain(breaches, in_order, timeline, limits)
  prove every shortfall in explained { has_rested_times(shortfall, limits, logged) } by {
    same_duty_same_rested_times(shortfall, limits, timeline.stretches, logged)
  }

  prove every shortfall in explained {
    is_first_under_way(shortfall.tipped_by, duties, shortfall.ends.start)
  } by {
    first_sorted_is_first_logged(shortfall.tipped_by, in_order, duties, shortfall.ends.start)
  }

  prove every shortfall in explained {
    is_worst(shortfall.worst, shortfall.limit, shortfall.ends, logged)
  } by {
    same_duty_same_worst(shortfall, timeline.stretches, logged)
  }

  Record { name, duties: in_order, timeline, shortfalls: explained }
}

// Cover is judged by `is_in_shortfall`, which is just what a record reports.
pub proof fn reports_each_shortfall(
  name: Str,
  duties: [Duty],
  limits: [Limit],
  limit: Limit,
  end: Instant,
) {
  spec logged = duties.map(duty => duty.span)

  require limits.has(limit)

  claim is_in_shortfall(limit, logged, end)
    == any shortfall in Record.of(name, duties, limits).shortfalls {
      shortfall.limit == limit and shortfall.holds(end)
    }

  prove every shortfall in Record.of(name, duties, limits).shortfalls {
    if shortfall.limit == limit and shortfall.holds(end) { is_in_shortfall(limit, logged, end) }
  } by {
    begins_shortfall(limit, logged, shortfall.ends.start, end)
  }
}

spec fn is_breached(breaches: [Breach], limit: Limit, end: Int) -> Bool {
  any breach in breaches {
    breach.limit == limit and breach.ends.start <= end < breach.ends.end
  }
}

fn find_breaches(timeline: Timeline, limits: [Limit]) -> List<Breach> {
  claim are_real(result, limits, timeline.stretches), are_in_order(result)
  claim every limit in limits { misses_none(result, limit, timeline.stretches) }
  claim if are_distinct(limits) { are_separate(result) }

  var found = List<Breach>()
  for at, limit in limits {
    invariant are_real(found, limits[..at], timeline.stretches)
    invariant every done in limits[..at] { misses_none(found, done, timeline.stretches) }
    invariant if are_distinct(limits) { are_separate(found) }

    add_breaches(edit found, limit, shortfalls.find(timeline, limit))
  }

  found.sort_by(breach => breach.ends.start)
  found
}

fn add_breaches(edit found: List<Breach>, limit: Limit, spans: [Span]) {
  claim every other: Limit {
    every end: Int {
      is_breached(found, other, end)
        == (is_breached(old found, other, end) or (other == limit and covers(spans, end)))
    }
  }

  claim if are_separate(old found)
      and are_apart(spans)
      and every breach in old found { breach.limit != limit } {
    are_separate(found)
  }

  found.append(spans.map(ends => Breach { limit, ends }))
}

fn explain(
  breaches: [Breach],
  in_order: [Duty],
  timeline: Timeline,
  limits: [Limit],
) -> List<Shortfall> {
  proved require are_real(breaches, limits, timeline.stretches), are_in_order(breaches)
  proved require is_made_of(timeline, in_order)
  claim result.size == breaches.size
  claim every at, shortfall in result {
    shortfall.limit == breaches[at].limit and shortfall.ends == breaches[at].ends
  }

  claim every shortfall in result {
    in_order.has(shortfall.tipped_by)
      and shortfall.tipped_by.span.start <= shortfall.ends.start <= shortfall.tipped_by.span.end
  }

  claim every shortfall in result {
    comes_first(shortfall.tipped_by, in_order, shortfall.ends.start)
  }

  claim every shortfall in result {
    is_worst(shortfall.worst, shortfall.limit, shortfall.ends, timeline.stretches)
  }

  claim every shortfall in result { has_rested_times(shortfall, limits, timeline.stretches) }

  var explained = List<Shortfall>(), rested = Int.min_value()
  for at, breach in breaches {
    invariant if at == 0 {
      rested == Int.min_value()
    } else {
      is_first_rested(limits, timeline.stretches, breaches[at - 1].ends.start, rested)
    }

    prove every time in breach.ends.start..breach.ends.end {
      not is_rested(limits, timeline.stretches, time)
    }

    // Carrying on from the last rested time keeps a long run of shortfalls to one search.
    rested = shortfalls.first_met(timeline, limits, max(rested, breach.ends.end))
    explained.push(Shortfall {
      limit: breach.limit,
      ends: breach.ends,
      tipped_by: duty_under_way(in_order, timeline, breach.ends.start),
      worst: worst_window(timeline, breach),
      off_duty: timeline.first_free(breach.ends.start),
      rested_if_stood_down: rested_if_stood_down(timeline, limits, breach.ends.start),
      rested_as_logged: rested,
    })
  }

  explained
}

// Of several duties under way, this is the one that began first, which the others only overlapped.
fn duty_under_way(in_order: [Duty], timeline: Timeline, time: Instant) -> Duty {
  proved require is_made_of(timeline, in_order), touches(timeline.stretches, time)
  claim never panics
  claim in_order.has(result), result.span.start <= time <= result.span.end
  claim comes_first(result, in_order, time)

  stretch = timeline.stretches_touching(Span { start: time, end: time }).first()
    else panic("a shortfall begins on duty")
  proof begin_in_stretch(timeline, in_order, stretch, time)
  first = in_order.partition_point(duty => duty.span.start < stretch.start)
  in_order[first..].first_where(duty => duty.span.start <= time <= duty.span.end)
    else panic("a stretch is made of duties")
}

// Rest only runs down on duty, so the worst window ends where a stretch does.
fn worst_window(timeline: Timeline, breach: Breach) -> Span {
  proved require is_real(breach, timeline.stretches)
  claim never panics except [Limit.window_ending]
  claim is_worst(result, breach.limit, breach.ends, timeline.stretches)

  short_ends = Span { start: breach.ends.start, end: breach.ends.end - 1 }
  stretch = timeline.stretches_touching(short_ends)
      .min_by(stretch => breach.limit.counted_rest(timeline, stretch.end))
    else panic("a shortfall begins on duty")
  proof ends_in_breach(breach, timeline.stretches, stretch)
  proof none_is_worse(
    breach,
    timeline.stretches,
    window_rest(breach.limit, timeline.stretches, stretch.end),
  )
  breach.limit.window_ending(stretch.end)
}

fn rested_if_stood_down(timeline: Timeline, limits: [Limit], fell_short: Instant) -> Instant {
  proved require not is_rested(limits, timeline.stretches, fell_short)
  claim is_first_rested(
    limits,
    begun_by(timeline.stretches, timeline.first_free(fell_short)),
    fell_short,
    result,
  )

  stood_down = timeline.first_free(fell_short)

  // No window looks further back than a week.
  last_week = Span { start: stood_down - Window.week.minutes, end: stood_down }
  so_far = Timeline.of(timeline.stretches_touching(last_week))
  proof unrested_until_free(limits, timeline.stretches, fell_short, stood_down)
  proof last_week_is_enough(
    limits,
    timeline.stretches,
    timeline.stretches_touching(last_week),
    so_far.stretches,
    stood_down,
  )
  shortfalls.first_met(so_far, limits, stood_down)
}
