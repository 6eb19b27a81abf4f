// Whether one person can take a duty to cover, why not, and what they could do instead.
part proofs/cover, proofs/sliding

import ./limits { Limit, Window, as_periods, more_duty_less_rest, most_periods, window_rest }
import ./records { Breach, Duty, is_same_duty, same_duty_same_shortfalls }
import ./shortfalls {
  begins_shortfall, found_are_shortfalls, is_in_shortfall, is_short, is_short_since, short_on_duty,
}
import ./timeline {
  Instant, Span, Timeline, best_rest, covers, duty_adds_nothing, duty_breaks_rest, ends_sooner,
  is_unbroken, more_duty_holds_less, more_periods_hold_more, starts_later, touches,
  unbroken_ends_sooner, unbroken_is_cut, unbroken_minutes,
}

// How long after the given start another may be offered.
const longest_delay = 168 * 60

pub type Reason = clash(Duty) | shortfall(Breach)

// `work_until` is none if they can't take even a minute, and `next_start` if no later one would do.
pub data TurnedDown { reason: Reason, work_until: Instant?, next_start: Instant? }

pub type Answer = can_take(stay_until: Instant) | turned_down(TurnedDown)

pub data Candidate { name: Text, has_duties: Bool, answer: Answer }

spec fn is_clear(logged: [Span], from: Int, to: Int) -> Bool {
  every span in logged { span.end <= from or to <= span.start }
}

// With the duty added, no window that holds a minute of it is in a shortfall.
spec fn keeps_to(limit: Limit, logged: [Span], to_cover: Span) -> Bool {
  opaque
  every end in to_cover.start + 1..to_cover.end + limit.window.minutes {
    not is_in_shortfall(limit, logged + [to_cover], end)
  }
}

pub spec fn can_take(limits: [Limit], logged: [Span], to_cover: Span) -> Bool {
  opaque
  is_clear(logged, to_cover.start, to_cover.end)
    and every limit in limits { keeps_to(limit, logged, to_cover) }
}

// Of the duties that clash, it's the one that began first, and among those the first logged.
spec fn is_first_clash(named: Duty, duties: [Duty], to_cover: Span) -> Bool {
  clashing =
    duties.filter(duty => duty.span.start < to_cover.end and duty.span.end > to_cover.start)
  (every duty in clashing { named.span.start <= duty.span.start })
    and clashing.first_where(duty => duty.span.start == named.span.start) == named
}

// With the duty added, a shortfall begins at `from`, and has a window that holds a minute of it.
spec fn falls_short_at(limit: Limit, logged: [Span], to_cover: Span, from: Int) -> Bool {
  opaque
  not is_in_shortfall(limit, logged + [to_cover], from - 1)
    and from < to_cover.end + limit.window.minutes
    and every end in from..=max(from, to_cover.start + 1) {
      is_in_shortfall(limit, logged + [to_cover], end)
    }
}

// No such shortfall begins sooner, or as soon under a limit that's listed earlier.
spec fn is_first_breach(breach: Breach, limits: [Limit], logged: [Span], to_cover: Span) -> Bool {
  falls_short_at(breach.limit, logged, to_cover, breach.ends.start)
    and (every limit in limits {
      every from: Int {
        if falls_short_at(limit, logged, to_cover, from) { breach.ends.start <= from }
      }
    })
    and limits.first_where(limit => falls_short_at(limit, logged, to_cover, breach.ends.start))
      == breach.limit
}

spec fn is_the_reason(why: Reason, duties: [Duty], limits: [Limit], to_cover: Span) -> Bool {
  opaque
  logged = duties.map(duty => duty.span)
  match why {
    :clash(duty) => is_first_clash(duty, duties, to_cover)
    :shortfall(breach) => is_clear(logged, to_cover.start, to_cover.end)
      and is_first_breach(breach, limits, logged, to_cover)
  }
}

// From this start, they can take every duty that ends by `latest`, and no other.
spec fn is_latest_end(latest: Int, limits: [Limit], logged: [Span], start: Int) -> Bool {
  opaque
  start <= latest and every other: Span {
    if other.start == start and start < other.end {
      can_take(limits, logged, other) == (other.end <= latest)
    }
  }
}

// Of the starts up to 168 hours later, `next` is the first from which they can take as long a duty.
spec fn is_next_start(next: Instant?, limits: [Limit], logged: [Span], to_cover: Span) -> Bool {
  opaque
  last = next else (to_cover.start + 168 * 60)
  to_cover.start < last <= to_cover.start + 168 * 60 and every other: Span {
    if other.end - other.start == to_cover.end - to_cover.start
        and to_cover.start < other.start <= last {
      can_take(limits, logged, other) == (next == other.start)
    }
  }
}

// Those who can take it come first, by who can stay latest. Otherwise they keep their order.
pub fn ranked(candidates: [Candidate]) -> List<Candidate> {
  claim is_permutation(result, candidates)
  claim every j, later in result {
    if later.answer is :can_take(until) {
      every earlier in result[..j] { earlier.answer is :can_take(other) and other >= until }
    }
  }

  candidates.sorted_by(candidate => match candidate.answer {
    :can_take(stay_until) => (0, -stay_until)
    :turned_down(_) => (1, 0)
  })
}

pub fn answer(duties: [Duty], limits: [Limit], to_cover: Span) -> Answer {
  spec logged = duties.map(duty => duty.span)

  require to_cover.start < to_cover.end, not limits.is_empty()

  claim terminates

  // I'm turned down just if I can't take it, and for the right reason.
  claim (result is :can_take(_)) == can_take(limits, logged, to_cover)
  claim if result is :turned_down(turned_down) {
    is_the_reason(turned_down.reason, duties, limits, to_cover)
  }

  // The times that I'm offered are exact to the minute.
  claim match result {
    :can_take(stay_until) =>
      stay_until >= to_cover.end and is_latest_end(stay_until, limits, logged, to_cover.start)
    :turned_down(turned_down) => turned_down.work_until != to_cover.start
      and is_latest_end(turned_down.work_until else to_cover.start, limits, logged, to_cover.start)
      and is_next_start(turned_down.next_start, limits, logged, to_cover)
  }

  timeline = Timeline.of(duties.map(duty => duty.span))
  proof same_duty_same_answers(limits, timeline.stretches, logged)
  until = latest_end(timeline, limits, to_cover.start)
  why = reason(duties, limits, to_cover) else return :can_take(until)
  :turned_down(TurnedDown {
    reason: why,
    work_until: if until > to_cover.start { until } else { none },
    next_start: next_start(timeline, limits, to_cover),
  })
}

// Logging a duty that I can take gives me no new shortfall, and makes none longer or deeper.
pub proof fn taking_does_no_harm(
  limits: [Limit],
  logged: [Span],
  to_cover: Span,
  limit: Limit,
  end: Int,
) {
  require to_cover.start < to_cover.end, can_take(limits, logged, to_cover), limits.has(limit)

  claim is_in_shortfall(limit, logged + [to_cover], end) == is_in_shortfall(limit, logged, end)
  claim if is_in_shortfall(limit, logged, end) {
    window_rest(limit, logged + [to_cover], end) == window_rest(limit, logged, end)
  }

  more_duty_keeps_shortfall(limit, logged, logged + [to_cover], end)
  if is_in_shortfall(limit, logged + [to_cover], end) {
    is_old_shortfall(limit, logged, to_cover, end)
  }
}

// Why they can't take the duty to cover, or none if they can.
fn reason(duties: [Duty], limits: [Limit], to_cover: Span) -> Reason? {
  proved require to_cover.start < to_cover.end
  claim (result is none) == can_take(limits, duties.map(duty => duty.span), to_cover)
  claim if result is some(why) { is_the_reason(why, duties, limits, to_cover) }

  if first_clash(duties, to_cover) is some(duty) { return :clash(duty) }
  :shortfall(try first_breach(duties.map(duty => duty.span), limits, to_cover))
}

fn first_clash(duties: [Duty], to_cover: Span) -> Duty? {
  claim (result is none) == is_clear(duties.map(duty => duty.span), to_cover.start, to_cover.end)
  claim if result is some(named) { is_first_clash(named, duties, to_cover) }

  duties.filter(duty => duty.span.clashes_with(to_cover)).min_by(duty => duty.span.start)
}

fn first_breach(logged: [Span], limits: [Limit], to_cover: Span) -> Breach? {
  proved require to_cover.start < to_cover.end
  claim (result is none) == every limit in limits { keeps_to(limit, logged, to_cover) }
  claim if result is some(breach) { is_first_breach(breach, limits, logged, to_cover) }

  var first: Breach? = none
  for at, limit in limits {
    invariant match first {
      some(so_far) => is_first_breach(so_far, limits[..at], logged, to_cover)
      none => every done in limits[..at] {
        every from: Int { not falls_short_at(done, logged, to_cover, from) }
      }
    }

    breach = first_breach_of(logged, limit, to_cover) else continue
    if first is some(earlier) and earlier.ends.start <= breach.ends.start { continue }
    first = breach
  }

  first
}

fn first_breach_of(logged: [Span], limit: Limit, to_cover: Span) -> Breach? {
  proved require to_cover.start < to_cover.end
  claim (result is none) == keeps_to(limit, logged, to_cover)
  claim if result is some(breach) {
    breach.limit == limit and falls_short_at(limit, logged, to_cover, breach.ends.start)
  }

  claim every from: Int {
    if falls_short_at(limit, logged, to_cover, from) {
      result is some(breach) and breach.ends.start <= from
    }
  }

  with_cover = Timeline.of(logged + [to_cover])
  found = shortfalls.find(with_cover, limit)
  proof same_duty_same_shortfalls(with_cover.stretches, logged + [to_cover])
  prove every end: Int {
    covers(found, end) == is_in_shortfall(limit, logged + [to_cover], end)
  } by {
    found_are_shortfalls(limit, logged + [to_cover], found, end)
  }

  holding = limit.windows_holding(to_cover)
  ends = try found.first_where(shortfall => shortfall.clashes_with(holding))
  prove is_in_shortfall(limit, logged + [to_cover], max(ends.start, holding.start))
  prove not is_in_shortfall(limit, logged + [to_cover], ends.start - 1)
  prove every from: Int {
    if falls_short_at(limit, logged, to_cover, from) { ends.start <= from }
  } by {
    prove covers(found, max(from, holding.start))
  }

  Breach { limit, ends }
}

// The latest end of a duty that they could take from `start`, or `start` if there's none.
fn latest_end(timeline: Timeline, limits: [Limit], start: Instant) -> Instant {
  require not limits.is_empty()
  claim is_latest_end(result, limits, timeline.stretches, start)

  // Whoever can take a duty can take the first part of it, and nobody can take a whole week.
  var taken = Span { start, end: start }
  var too_long = Span { start, end: start + Window.week.minutes }
  proof nobody_takes_a_week(limits, timeline.stretches, too_long)
  while too_long.end - taken.end > 1 {
    invariant taken.start == start, too_long.start == start, taken.end < too_long.end

    // The answer stays between the two.
    invariant taken.end == start or can_take(limits, timeline.stretches, taken),
      not can_take(limits, timeline.stretches, too_long)

    trial = Span { start, end: taken.end + (too_long.end - taken.end) / 2 }
    if fits(timeline, limits, trial) { taken = trial } else { too_long = trial }
  }

  proof is_the_edge(limits, timeline.stretches, taken, too_long)
  taken.end
}

// The first later minute at which they could start a duty as long as the one to cover.
fn next_start(timeline: Timeline, limits: [Limit], to_cover: Span) -> Instant? {
  proved require to_cover.start < to_cover.end
  claim is_next_start(result, limits, timeline.stretches, to_cover)

  var delay = 1
  while delay <= longest_delay {
    invariant delay >= 1,
      none_would_do(
        limits,
        timeline.stretches,
        to_cover,
        to_cover.start + 1,
        to_cover.start + delay,
      )

    trial = to_cover.delayed(delay)
    if clashing_stretch(timeline, trial) is some(stretch) {
      delay += stretch.end - trial.start
    } else {
      obstacle = find_obstacle(timeline, limits, trial) else return trial.start
      last = obstacle.last_blocked(timeline, trial, longest_delay - delay)
      proof blocks_all_between(limits, obstacle, timeline.stretches, trial, last)
      delay += last.start + 1 - trial.start
    }
  }

  none
}

// Decides as `reason` does, but from just a few windows, since the searches ask it often.
fn fits(timeline: Timeline, limits: [Limit], to_cover: Span) -> Bool {
  proved require to_cover.start < to_cover.end
  claim result == can_take(limits, timeline.stretches, to_cover)

  clashing_stretch(timeline, to_cover) is none and find_obstacle(timeline, limits, to_cover) is none
}

fn clashing_stretch(timeline: Timeline, to_cover: Span) -> Span? {
  claim (result is none) == is_clear(timeline.stretches, to_cover.start, to_cover.end)
  claim if result is some(stretch) {
    timeline.stretches.has(stretch) and stretch.clashes_with(to_cover)
  }

  timeline.stretches_touching(to_cover).last_where(stretch => stretch.clashes_with(to_cover))
}

// A limit that a duty to cover may leave unmet by the time that they come off some run of duty.
data Obstacle { limit: Limit, off_duty: Instant }

fn find_obstacle(timeline: Timeline, limits: [Limit], to_cover: Span) -> Obstacle? {
  proved require to_cover.start < to_cover.end,
    is_clear(timeline.stretches, to_cover.start, to_cover.end)
  claim (result is none) == can_take(limits, timeline.stretches, to_cover)
  claim if result is some(obstacle) {
    limits.has(obstacle.limit) and is_in_the_way(obstacle, timeline.stretches, to_cover)
  }

  for limit in limits {
    obstacle = obstacle_under(timeline, limit, to_cover) else continue
    proof is_turned_down(limits, obstacle, timeline.stretches, to_cover)
    return obstacle
  }

  none
}

// A shortfall begins on duty and isn't made up there, so it shows as that run of duty ends.
fn obstacle_under(timeline: Timeline, limit: Limit, to_cover: Span) -> Obstacle? {
  proved require to_cover.start < to_cover.end,
    is_clear(timeline.stretches, to_cover.start, to_cover.end)
  claim if result is none { keeps_to(limit, timeline.stretches, to_cover) }
  claim if result is some(obstacle) {
    obstacle.limit == limit and is_in_the_way(obstacle, timeline.stretches, to_cover)
  }

  own = Obstacle { limit, off_duty: to_cover.end }
  if own.blocks(timeline, to_cover) { return own }

  reach = Span { start: to_cover.end, end: limit.windows_holding(to_cover).end - 1 }
  for stretch in timeline.stretches_touching(reach) {
    later = Obstacle { limit, off_duty: stretch.end }
    if later.blocks(timeline, to_cover) { return later }
  }

  proof run_ends_are_enough(limit, timeline.stretches, to_cover)
  none
}

// Of the windows that hold the last minute of the duty to cover, the nearest to `off_duty` is
// short.
fn Obstacle.blocks(self, timeline: Timeline, to_cover: Span) -> Bool {
  claim result == is_short_near(@limit, timeline.stretches, to_cover, @off_duty)

  end = @off_duty.clamp(to_cover.end, @limit.windows_holding(to_cover).end - 1)
  nearby = timeline.stretches_touching(@limit.window_ending(end))
  with_cover = Timeline.of(nearby + [to_cover])
  proof nearby_is_enough(@limit, timeline.stretches, nearby, with_cover.stretches, to_cover, end)
  not @limit.is_met(with_cover, end)
}

// Puts off a duty that the obstacle blocks, by up to `most` minutes, for as long as it stays
// blocked and doesn't run into a logged one.
//
// As a duty slides through one rest period, the counted rest in the obstacle's window may fall and
// then rise, but never the other way around. So the starts that it blocks have no gap among them.
fn Obstacle.last_blocked(self, timeline: Timeline, to_cover: Span, most: Int) -> Span {
  proved require is_clear(timeline.stretches, to_cover.start, to_cover.end)
  proved require is_short_near(@limit, timeline.stretches, to_cover, @off_duty)
  claim slides_to(timeline.stretches, to_cover, result)
  claim is_short_near(@limit, timeline.stretches, result, @off_duty)

  var blocked = to_cover, too_late = to_cover.start + most + 1
  while too_late - blocked.start > 1 {
    trial = blocked.delayed((too_late - blocked.start) / 2)
    swept = Span { start: to_cover.start, end: trial.end }
    if clashing_stretch(timeline, swept) is none and @blocks(timeline, trial) {
      blocked = trial
    } else {
      too_late = trial.start
    }
  }

  blocked
}
