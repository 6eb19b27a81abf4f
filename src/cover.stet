// Whether one person can take an extra duty, and if not, why.
import ./limits { Limit }
import ./records { Breach, Duty }
import ./shortfalls
import ./timeline { Span, Timeline }

pub type Reason = clash(Duty) | shortfall(Breach)

// Why they can't take the extra duty, or none if they can.
pub fn reason(duties: [Duty], limits: [Limit], extra: Span) -> Reason? {
  if first_clash(duties, extra) is some(duty) { return :clash(duty) }
  with_extra = Timeline.of(duties.map(duty => duty.span) + [extra])
  :shortfall(try first_breach(with_extra, limits, extra))
}

fn first_clash(duties: [Duty], extra: Span) -> Duty? {
  duties.filter(duty => duty.span.clashes_with(extra)).min_by(duty => duty.span.start)
}

// Of the shortfalls with a window that holds a minute of the extra duty, the one that began first.
fn first_breach(with_extra: Timeline, limits: [Limit], extra: Span) -> Breach? {
  limits
    .filter_map(limit => first_breach_of(with_extra, limit, extra))
    .min_by(breach => breach.ends.start)
}

fn first_breach_of(with_extra: Timeline, limit: Limit, extra: Span) -> Breach? {
  holding = limit.windows_holding(extra)
  ends = try shortfalls.find(with_extra, limit).first_where(ends => ends.clashes_with(holding))
  Breach { limit, ends }
}
