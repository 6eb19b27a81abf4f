// One person's record: their shortfalls, the duty behind each, and when they're rested again.
import ./limits { Limit }
import ./shortfalls
import ./timeline { Instant, Span, Timeline }

pub type Kind = shift | drill | callout

// `log` and `line` say where it was logged.
pub data Duty { kind: Kind, span: Span, note: Text, log: Text, line: Int }

pub data Shortfall {
  limit: Limit,
  ends: Span,  // when its short windows end
  tipped_by: Duty,
  worst: Span,        // the window with the least rest, or the first of those
  off_duty: Instant,  // the end of the stretch that `tipped_by` is in
  // These two are when every limit is met again. The first supposes no duty after `off_duty`.
  rested_if_stood_down: Instant,
  rested_as_logged: Instant,
}

// The duties and the shortfalls are in order of their starts.
pub data Record { name: Text, duties: List<Duty>, timeline: Timeline, shortfalls: List<Shortfall> }

// A shortfall, before it's explained.
data Breach { limit: Limit, ends: Span }

pub fn Record.of(take name: Text, take duties: List<Duty>, limits: [Limit]) -> Record {
  duties.sort_by(duty => duty.span.start)
  timeline = Timeline.of(duties.map(duty => duty.span))
  breaches = find_breaches(timeline, limits).sorted_by(breach => breach.ends.start)
  short_of_any = Timeline.of(breaches.map(breach => breach.ends))
  explained = breaches.map(breach => Shortfall {
    limit: breach.limit,
    ends: breach.ends,
    tipped_by: duty_under_way(duties, timeline, breach.ends.start),
    worst: worst_window(timeline, breach),
    off_duty: timeline.first_free(breach.ends.start),
    rested_if_stood_down: rested_if_stood_down(timeline, limits, breach.ends.start),
    rested_as_logged: short_of_any.first_free(breach.ends.start),
  })

  Record { name, duties, timeline, shortfalls: explained }
}

fn find_breaches(timeline: Timeline, limits: [Limit]) -> List<Breach> {
  limits.flat_map(limit => shortfalls.find(timeline, limit).map(ends => Breach { limit, ends }))
}

// Of several duties under way, this is the one that began first, which the others only overlapped.
fn duty_under_way(in_order: [Duty], timeline: Timeline, time: Instant) -> Duty {
  stretch = timeline.stretches_touching(Span { start: time, end: time }).first()
    else panic("a shortfall begins on duty")
  first = in_order.partition_point(duty => duty.span.start < stretch.start)
  in_order[first..].first_where(duty => duty.span.end >= time)
    else panic("a stretch is made of duties")
}

// Rest only runs down on duty, so the worst window ends where a stretch does.
fn worst_window(timeline: Timeline, breach: Breach) -> Span {
  short_ends = Span { start: breach.ends.start, end: breach.ends.end - 1 }
  stretch = timeline.stretches_touching(short_ends)
      .min_by(stretch => breach.limit.counted_rest(timeline, stretch.end))
    else panic("a shortfall begins on duty")
  breach.limit.window_ending(stretch.end)
}

fn rested_if_stood_down(timeline: Timeline, limits: [Limit], on_duty_at: Instant) -> Instant {
  stood_down = timeline.first_free(on_duty_at)
  var rested = stood_down
  for limit in limits {
    so_far = Timeline.of(timeline.stretches_touching(limit.window_ending(stood_down)))
    rested = max(rested, shortfalls.first_met(so_far, limit, stood_down))
  }

  rested
}
