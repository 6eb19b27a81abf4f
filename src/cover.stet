// Whether one person can take an extra duty, why not, and what they could do instead.
part proofs/cover, proofs/sliding

import ./limits { Limit, Window, as_periods, more_duty_less_rest, most_periods, window_rest }
import ./records { Breach, Duty, is_same_duty, same_duty_same_shortfalls }
import ./shortfalls {
  begins_shortfall, found_are_shortfalls, is_in_shortfall, is_short, is_short_since, short_on_duty,
}
import ./timeline {
  Instant, Span, Timeline, best_rest, covers, duty_adds_nothing, duty_breaks_rest, ends_sooner,
  is_unbroken, more_duty_holds_less, more_periods_hold_more, starts_later, touches,
  unbroken_ends_sooner, unbroken_is_cut, unbroken_minutes,
}

// How long after the given start another may be offered.
const longest_delay = 168 * 60

pub type Reason = clash(Duty) | shortfall(Breach)

// `work_until` is none if they can't take even a minute, and `next_start` if no later one would do.
pub data TurnedDown { reason: Reason, work_until: Instant?, next_start: Instant? }

pub type Answer = can_take(stay_until: Instant) | turned_down(TurnedDown)

pub data Candidate { name: Text, has_duties: Bool, answer: Answer }

spec fn is_clear(logged: [Span], from: Int, to: Int) -> Bool {
  every span in logged { span.end <= from or to <= span.start }
}

// With the duty added, no window that holds a minute of it is in a shortfall.
spec fn keeps_to(limit: Limit, logged: [Span], extra: Span) -> Bool {
  opaque
  every end in extra.start + 1..extra.end + limit.window.minutes {
    not is_in_shortfall(limit, logged + [extra], end)
  }
}

pub spec fn can_take(limits: [Limit], logged: [Span], extra: Span) -> Bool {
  opaque
  is_clear(logged, extra.start, extra.end)
    and every limit in limits { keeps_to(limit, logged, extra) }
}

// Of the duties that clash, it's the one that began first, and among those the first logged.
spec fn is_first_clash(named: Duty, duties: [Duty], extra: Span) -> Bool {
  clashing = duties.filter(duty => duty.span.start < extra.end and duty.span.end > extra.start)
  (every duty in clashing { named.span.start <= duty.span.start })
    and clashing.first_where(duty => duty.span.start == named.span.start) == named
}

// With the duty added, a shortfall begins at `from`, and has a window that holds a minute of it.
spec fn falls_short_at(limit: Limit, logged: [Span], extra: Span, from: Int) -> Bool {
  opaque
  not is_in_shortfall(limit, logged + [extra], from - 1)
    and from < extra.end + limit.window.minutes
    and every end in from..=max(from, extra.start + 1) {
      is_in_shortfall(limit, logged + [extra], end)
    }
}

// No such shortfall begins sooner, or as soon under a limit that's listed earlier.
spec fn is_first_breach(breach: Breach, limits: [Limit], logged: [Span], extra: Span) -> Bool {
  falls_short_at(breach.limit, logged, extra, breach.ends.start)
    and (every limit in limits {
      every from: Int {
        if falls_short_at(limit, logged, extra, from) { breach.ends.start <= from }
      }
    })
    and limits.first_where(limit => falls_short_at(limit, logged, extra, breach.ends.start))
      == breach.limit
}

spec fn is_the_reason(why: Reason, duties: [Duty], limits: [Limit], extra: Span) -> Bool {
  opaque
  logged = duties.map(duty => duty.span)
  match why {
    :clash(duty) => is_first_clash(duty, duties, extra)
    :shortfall(breach) =>
      is_clear(logged, extra.start, extra.end) and is_first_breach(breach, limits, logged, extra)
  }
}

// From this start, they can take every duty that ends by `latest`, and no other.
spec fn is_latest_end(latest: Int, limits: [Limit], logged: [Span], start: Int) -> Bool {
  opaque
  start <= latest and every other: Span {
    if other.start == start and start < other.end {
      can_take(limits, logged, other) == (other.end <= latest)
    }
  }
}

// Of the starts up to 168 hours later, `next` is the first from which they can take as long a duty.
spec fn is_next_start(next: Instant?, limits: [Limit], logged: [Span], extra: Span) -> Bool {
  opaque
  last = next else (extra.start + 168 * 60)
  extra.start < last <= extra.start + 168 * 60 and every other: Span {
    if other.end - other.start == extra.end - extra.start and extra.start < other.start <= last {
      can_take(limits, logged, other) == (next == other.start)
    }
  }
}

// Those who can take it come first, by who can stay latest. Otherwise they keep their order.
pub fn ranked(candidates: [Candidate]) -> List<Candidate> {
  claim is_permutation(result, candidates)
  claim every j, later in result {
    if later.answer is :can_take(until) {
      every earlier in result[..j] { earlier.answer is :can_take(other) and other >= until }
    }
  }

  candidates.sorted_by(candidate => match candidate.answer {
    :can_take(stay_until) => (0, -stay_until)
    :turned_down(_) => (1, 0)
  })
}

pub fn answer(duties: [Duty], limits: [Limit], extra: Span) -> Answer {
  spec logged = duties.map(duty => duty.span)

  require extra.start < extra.end, not limits.is_empty()

  claim terminates

  // I'm turned down just if I can't take it, and for the right reason.
  claim (result is :can_take(_)) == can_take(limits, logged, extra)
  claim if result is :turned_down(turned_down) {
    is_the_reason(turned_down.reason, duties, limits, extra)
  }

  // The times that I'm offered are exact to the minute.
  claim match result {
    :can_take(stay_until) =>
      stay_until >= extra.end and is_latest_end(stay_until, limits, logged, extra.start)
    :turned_down(turned_down) => turned_down.work_until != extra.start
      and is_latest_end(turned_down.work_until else extra.start, limits, logged, extra.start)
      and is_next_start(turned_down.next_start, limits, logged, extra)
  }

  timeline = Timeline.of(duties.map(duty => duty.span))
  proof same_duty_same_answers(limits, timeline.stretches, logged)
  until = latest_end(timeline, limits, extra.start)
  why = reason(duties, limits, extra) else return :can_take(until)
  :turned_down(TurnedDown {
    reason: why,
    work_until: if until > extra.start { until } else { none },
    next_start: next_start(timeline, limits, extra),
  })
}

// Logging a duty that I can take gives me no new shortfall, and makes none longer or deeper.
pub proof fn taking_does_no_harm(
  limits: [Limit],
  logged: [Span],
  extra: Span,
  limit: Limit,
  end: Int,
) {
  require extra.start < extra.end, can_take(limits, logged, extra), limits.has(limit)

  claim is_in_shortfall(limit, logged + [extra], end) == is_in_shortfall(limit, logged, end)
  claim if is_in_shortfall(limit, logged, end) {
    window_rest(limit, logged + [extra], end) == window_rest(limit, logged, end)
  }

  more_duty_keeps_shortfall(limit, logged, logged + [extra], end)
  if is_in_shortfall(limit, logged + [extra], end) { is_old_shortfall(limit, logged, extra, end) }
}

// Why they can't take the extra duty, or none if they can.
fn reason(duties: [Duty], limits: [Limit], extra: Span) -> Reason? {
  proved require extra.start < extra.end
  claim (result is none) == can_take(limits, duties.map(duty => duty.span), extra)
  claim if result is some(why) { is_the_reason(why, duties, limits, extra) }

  if first_clash(duties, extra) is some(duty) { return :clash(duty) }
  :shortfall(try first_breach(duties.map(duty => duty.span), limits, extra))
}

fn first_clash(duties: [Duty], extra: Span) -> Duty? {
  claim (result is none) == is_clear(duties.map(duty => duty.span), extra.start, extra.end)
  claim if result is some(named) { is_first_clash(named, duties, extra) }

  duties.filter(duty => duty.span.clashes_with(extra)).min_by(duty => duty.span.start)
}

fn first_breach(logged: [Span], limits: [Limit], extra: Span) -> Breach? {
  proved require extra.start < extra.end
  claim (result is none) == every limit in limits { keeps_to(limit, logged, extra) }
  claim if result is some(breach) { is_first_breach(breach, limits, logged, extra) }

  var first: Breach? = none
  for at, limit in limits {
    invariant match first {
      some(so_far) => is_first_breach(so_far, limits[..at], logged, extra)
      none => every done in limits[..at] {
        every from: Int { not falls_short_at(done, logged, extra, from) }
      }
    }

    breach = first_breach_of(logged, limit, extra) else continue
    if first is some(earlier) and earlier.ends.start <= breach.ends.start { continue }
    first = breach
  }

  first
}

fn first_breach_of(logged: [Span], limit: Limit, extra: Span) -> Breach? {
  proved require extra.start < extra.end
  claim (result is none) == keeps_to(limit, logged, extra)
  claim if result is some(breach) {
    breach.limit == limit and falls_short_at(limit, logged, extra, breach.ends.start)
  }

  claim every from: Int {
    if falls_short_at(limit, logged, extra, from) {
      result is some(breach) and breach.ends.start <= from
    }
  }

  with_extra = Timeline.of(logged + [extra])
  found = shortfalls.find(with_extra, limit)
  proof same_duty_same_shortfalls(with_extra.stretches, logged + [extra])
  prove every end: Int {
    covers(found, end) == is_in_shortfall(limit, logged + [extra], end)
  } by {
    found_are_shortfalls(limit, logged + [extra], found, end)
  }

  holding = limit.windows_holding(extra)
  ends = try found.first_where(shortfall => shortfall.clashes_with(holding))
  prove is_in_shortfall(limit, logged + [extra], max(ends.start, holding.start))
  prove not is_in_shortfall(limit, logged + [extra], ends.start - 1)
  prove every from: Int {
    if falls_short_at(limit, logged, extra, from) { ends.start <= from }
  } by {
    prove covers(found, max(from, holding.start))
  }

  Breach { limit, ends }
}

// The latest end of a duty that they could take from `start`, or `start` if there's none.
fn latest_end(timeline: Timeline, limits: [Limit], start: Instant) -> Instant {
  require not limits.is_empty()
  claim is_latest_end(result, limits, timeline.stretches, start)

  // Whoever can take a duty can take the first part of it, and nobody can take a whole week.
  var taken = Span { start, end: start }
  var too_long = Span { start, end: start + Window.week.minutes }
  proof nobody_takes_a_week(limits, timeline.stretches, too_long)
  while too_long.end - taken.end > 1 {
    invariant taken.start == start, too_long.start == start, taken.end < too_long.end

    // The answer stays between the two.
    invariant taken.end == start or can_take(limits, timeline.stretches, taken),
      not can_take(limits, timeline.stretches, too_long)

    trial = Span { start, end: taken.end + (too_long.end - taken.end) / 2 }
    if fits(timeline, limits, trial) { taken = trial } else { too_long = trial }
  }

  proof is_the_edge(limits, timeline.stretches, taken, too_long)
  taken.end
}

// The first later minute at which they could start a duty as long as the extra one.
fn next_start(timeline: Timeline, limits: [Limit], extra: Span) -> Instant? {
  proved require extra.start < extra.end
  claim is_next_start(result, limits, timeline.stretches, extra)

  var delay = 1
  while delay <= longest_delay {
    invariant delay >= 1,
      none_would_do(limits, timeline.stretches, extra, extra.start + 1, extra.start + delay)

    trial = extra.delayed(delay)
    if clashing_stretch(timeline, trial) is some(stretch) {
      delay += stretch.end - trial.start
    } else {
      obstacle = find_obstacle(timeline, limits, trial) else return trial.start
      last = obstacle.last_blocked(timeline, trial, longest_delay - delay)
      proof blocks_all_between(limits, obstacle, timeline.stretches, trial, last)
      delay += last.start + 1 - trial.start
    }
  }

  none
}

// Decides as `reason` does, but from just a few windows, since the searches ask it often.
fn fits(timeline: Timeline, limits: [Limit], extra: Span) -> Bool {
  proved require extra.start < extra.end
  claim result == can_take(limits, timeline.stretches, extra)

  clashing_stretch(timeline, extra) is none and find_obstacle(timeline, limits, extra) is none
}

fn clashing_stretch(timeline: Timeline, extra: Span) -> Span? {
  claim (result is none) == is_clear(timeline.stretches, extra.start, extra.end)
  claim if result is some(stretch) {
    timeline.stretches.has(stretch) and stretch.clashes_with(extra)
  }

  timeline.stretches_touching(extra).last_where(stretch => stretch.clashes_with(extra))
}

// A limit that an extra duty may leave unmet by the time that they come off some run of duty.
data Obstacle { limit: Limit, off_duty: Instant }

fn find_obstacle(timeline: Timeline, limits: [Limit], extra: Span) -> Obstacle? {
  proved require extra.start < extra.end, is_clear(timeline.stretches, extra.start, extra.end)
  claim (result is none) == can_take(limits, timeline.stretches, extra)
  claim if result is some(obstacle) {
    limits.has(obstacle.limit) and is_in_the_way(obstacle, timeline.stretches, extra)
  }

  for limit in limits {
    obstacle = obstacle_under(timeline, limit, extra) else continue
    proof is_turned_down(limits, obstacle, timeline.stretches, extra)
    return obstacle
  }

  none
}

// A shortfall begins on duty and isn't made up there, so it shows as that run of duty ends.
fn obstacle_under(timeline: Timeline, limit: Limit, extra: Span) -> Obstacle? {
  proved require extra.start < extra.end, is_clear(timeline.stretches, extra.start, extra.end)
  claim if result is none { keeps_to(limit, timeline.stretches, extra) }
  claim if result is some(obstacle) {
    obstacle.limit == limit and is_in_the_way(obstacle, timeline.stretches, extra)
  }

  own = Obstacle { limit, off_duty: extra.end }
  if own.blocks(timeline, extra) { return own }

  reach = Span { start: extra.end, end: limit.windows_holding(extra).end - 1 }
  for stretch in timeline.stretches_touching(reach) {
    later = Obstacle { limit, off_duty: stretch.end }
    if later.blocks(timeline, extra) { return later }
  }

  proof run_ends_are_enough(limit, timeline.stretches, extra)
  none
}

// Of the windows that hold the extra duty's last minute, the nearest to `off_duty` is short.
fn Obstacle.blocks(self, timeline: Timeline, extra: Span) -> Bool {
  claim result == is_short_near(@limit, timeline.stretches, extra, @off_duty)

  end = @off_duty.clamp(extra.end, @limit.windows_holding(extra).end - 1)
  nearby = timeline.stretches_touching(@limit.window_ending(end))
  with_extra = Timeline.of(nearby + [extra])
  proof nearby_is_enough(@limit, timeline.stretches, nearby, with_extra.stretches, extra, end)
  not @limit.is_met(with_extra, end)
}

// Puts off a duty that the obstacle blocks, by up to `most` minutes, for as long as it stays
// blocked and doesn't run into a logged one.
//
// As a duty slides through one rest period, the counted rest in the obstacle's window may fall and
// then rise, but never the other way around. So the starts that it blocks have no gap among them.
fn Obstacle.last_blocked(self, timeline: Timeline, extra: Span, most: Int) -> Span {
  proved require is_clear(timeline.stretches, extra.start, extra.end)
  proved require is_short_near(@limit, timeline.stretches, extra, @off_duty)
  claim slides_to(timeline.stretches, extra, result)
  claim is_short_near(@limit, timeline.stretches, result, @off_duty)

  var blocked = extra, too_late = extra.start + most + 1
  while too_late - blocked.start > 1 {
    trial = blocked.delayed((too_late - blocked.start) / 2)
    swept = Span { start: extra.start, end: trial.end }
    if clashing_stretch(timeline, swept) is none and @blocks(timeline, trial) {
      blocked = trial
    } else {
      too_late = trial.start
    }
  }

  blocked
}
