// Whether one person can take an extra duty, why not, and what they could do instead.
import ./limits { Limit, Window }
import ./records { Breach, Duty }
import ./shortfalls
import ./timeline { Instant, Span, Timeline }

// How long after the given start another may be offered.
const longest_delay = 168 * 60

pub type Reason = clash(Duty) | shortfall(Breach)

// `work_until` is none if they can't take even a minute, and `next_start` if no later one would do.
pub data TurnedDown { reason: Reason, work_until: Instant?, next_start: Instant? }

pub type Answer = can_take(stay_until: Instant) | turned_down(TurnedDown)

pub data Candidate { name: Text, has_duties: Bool, answer: Answer }

// Those who can take it come first, by who can stay latest. Otherwise they keep their order.
pub fn ranked(candidates: [Candidate]) -> List<Candidate> {
  candidates.sorted_by(candidate => match candidate.answer {
    :can_take(stay_until) => (0, -stay_until)
    :turned_down(_) => (1, 0)
  })
}

pub fn answer(duties: [Duty], limits: [Limit], extra: Span) -> Answer {
  require extra.start < extra.end, not limits.is_empty()

  logged = Timeline.of(duties.map(duty => duty.span))
  until = latest_end(logged, limits, extra.start)
  why = reason(duties, limits, extra) else return :can_take(until)
  :turned_down(TurnedDown {
    reason: why,
    work_until: if until > extra.start { until } else { none },
    next_start: next_start(logged, limits, extra),
  })
}

// Why they can't take the extra duty, or none if they can.
fn reason(duties: [Duty], limits: [Limit], extra: Span) -> Reason? {
  if first_clash(duties, extra) is some(duty) { return :clash(duty) }
  with_extra = Timeline.of(duties.map(duty => duty.span) + [extra])
  :shortfall(try first_breach(with_extra, limits, extra))
}

fn first_clash(duties: [Duty], extra: Span) -> Duty? {
  duties.filter(duty => duty.span.clashes_with(extra)).min_by(duty => duty.span.start)
}

// Of the shortfalls with a window that holds a minute of the extra duty, the one that began first.
fn first_breach(with_extra: Timeline, limits: [Limit], extra: Span) -> Breach? {
  limits
    .filter_map(limit => first_breach_of(with_extra, limit, extra))
    .min_by(breach => breach.ends.start)
}

fn first_breach_of(with_extra: Timeline, limit: Limit, extra: Span) -> Breach? {
  holding = limit.windows_holding(extra)
  ends = try shortfalls.find(with_extra, limit).first_where(ends => ends.clashes_with(holding))
  Breach { limit, ends }
}

// The latest end of a duty that they could take from `start`, or `start` if there's none.
fn latest_end(logged: Timeline, limits: [Limit], start: Instant) -> Instant {
  require not limits.is_empty()

  // Whoever can take a duty can take the first part of it, and nobody can take a whole week.
  start + Window.week.minutes.partition_point(minute => fits(logged, limits, Span {
    start,
    end: start + minute + 1,
  }))
}

// The first later minute at which they could start a duty as long as the extra one.
fn next_start(logged: Timeline, limits: [Limit], extra: Span) -> Instant? {
  var delay = 1
  while delay <= longest_delay {
    trial = extra.delayed(delay)
    if clashing_stretch(logged, trial) is some(stretch) {
      delay += stretch.end - trial.start
    } else {
      obstacle = find_obstacle(logged, limits, trial) else return trial.start
      delay += obstacle.starts_blocked(logged, trial, longest_delay + 1 - delay)
    }
  }

  none
}

// Decides as `reason` does, but from just a few windows, since the searches ask it often.
fn fits(logged: Timeline, limits: [Limit], extra: Span) -> Bool {
  clashing_stretch(logged, extra) is none and find_obstacle(logged, limits, extra) is none
}

fn clashing_stretch(logged: Timeline, extra: Span) -> Span? {
  logged.stretches_touching(extra).last_where(stretch => stretch.clashes_with(extra))
}

// A limit that an extra duty may leave unmet by the time that they come off some run of duty.
data Obstacle { limit: Limit, off_duty: Instant }

// A shortfall begins on duty and isn't made up there, so it shows as that run of duty ends.
fn find_obstacle(logged: Timeline, limits: [Limit], extra: Span) -> Obstacle? {
  for limit in limits {
    own = Obstacle { limit, off_duty: extra.end }
    if own.blocks(logged, extra) { return own }

    ahead = Span { start: extra.end, end: limit.windows_holding(extra).end - 1 }
    for stretch in logged.stretches_touching(ahead) {
      later = Obstacle { limit, off_duty: stretch.end }
      if later.blocks(logged, extra) { return later }
    }
  }

  none
}

// Of the windows that hold the extra duty's last minute, the nearest to `off_duty` is short.
fn Obstacle.blocks(self, logged: Timeline, extra: Span) -> Bool {
  end = @off_duty.clamp(extra.end, @limit.windows_holding(extra).end - 1)
  nearby = logged.stretches_touching(@limit.window_ending(end))
  not @limit.is_met(Timeline.of(nearby + [extra]), end)
}

// Counts the starts in a row, from this duty's own and up to `most`, that the obstacle blocks
// before the duty runs into a logged one.
//
// As a duty slides through one rest period, the counted rest in the obstacle's window may fall and
// then rise, but never the other way around. So the starts that it blocks have no gap among them.
fn Obstacle.starts_blocked(self, logged: Timeline, extra: Span, most: Int) -> Int {
  most.partition_point(delay => {
    swept = Span { start: extra.start, end: extra.end + delay }
    clashing_stretch(logged, swept) is none and @blocks(logged, extra.delayed(delay))
  })
}
