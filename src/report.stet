// Writes records, and who can cover a duty, for people to read, in ship's time.
import printf
import ./cover { Candidate, TurnedDown }
import ./limits { Limit }
import ./notation { length_text, time_text }
import ./records { Duty, Record, Shortfall }
import ./ship_clock { ShipClock }
import ./swipes { LeftOut }
import ./timeline { Span }

// What either report says above its last line, since each of these could pass for rest.
pub data Caveats {
  left_out: LeftOut?,      // is none unless --ignore-under is given
  empty_logs: List<Text>,  // the logs that have no duties, which may be failed exports
}

pub fn record_text(record: Record, clock: ShipClock) -> Text {
  duties = record.duties.size.with_noun("duty", "duties")
  var text = "{printf.replace_control_chars(record.name)}: {duties}, "
  text += "{shortfall_count(record.shortfalls.size)}\n"
  for shortfall in record.shortfalls { text += shortfall_text(record, shortfall, clock) }
  text
}

// Lists the duties, and the rest from the first to the last, each with its real length.
pub fn timeline_text(record: Record, clock: ShipClock) -> Text {
  var entries = record.duties.map(duty => (duty.span, duty_text(duty)))
  if record.timeline.extent() is some(extent) {
    for rest in record.timeline.rest_in(extent) { entries.push((rest, "rest")) }
  }

  entries.sort_by(((span, _)) => span.start)
  var text = "  Timeline\n"
  for (span, what) in entries {
    text += "    {span_text(span, clock)}  {length_text(span.minutes()).pad_end(7)}  {what}\n"
  }

  text
}

pub fn summary_text(caveats: Caveats, crew: Int, short: Int) -> Text {
  last_lines(caveats, "{short.with_commas()} of {crew.with_commas()} crew fell short")
}

pub fn cover_text(
  to_cover: Span,
  candidates: [Candidate],
  how_many_can_take: Int,
  caveats: Caveats,
  clock: ShipClock,
) -> Text {
  var text = "Cover for {span_text(to_cover, clock)} ({length_text(to_cover.minutes())})\n\n"
  for candidate in candidates { text += candidate_text(candidate, clock) }
  tally = "{how_many_can_take.with_commas()} of {candidates.size.with_commas()} crew can take it"
  text + "\n" + last_lines(caveats, tally)
}

fn candidate_text(candidate: Candidate, clock: ShipClock) -> Text {
  var who = printf.replace_control_chars(candidate.name)
  if not candidate.has_duties { who += " (no duties logged)" }
  match candidate.answer {
    :can_take(until) => "{who}: can take it, and stay until {time_text(clock, until)}\n"
    :turned_down(turned_down) => "{who}: can't take it\n{turned_down_text(turned_down, clock)}"
  }
}

fn turned_down_text(turned_down: TurnedDown, clock: ShipClock) -> Text {
  var text = match turned_down.reason {
    :clash(duty) => "  Clashes with {duty_text(duty)}\n"
    :shortfall(breach) =>
      "  Short of {limit_text(breach.limit)}, from {time_text(clock, breach.ends.start)}\n"
  }

  if turned_down.work_until is some(end) { text += "  Could work until {time_text(clock, end)}\n" }
  text + match turned_down.next_start {
    some(start) => "  Could do it all from {time_text(clock, start)}\n"
    none => "  No start in the next week would do\n"
  }
}

fn last_lines(caveats: Caveats, tally: Str) -> Text {
  var text = ""
  if caveats.left_out is some(LeftOut { under, count }) {
    text += "Left out {count.with_noun("duty", "duties")} under {length_text(under)}.\n"
  }

  for log in caveats.empty_logs {
    text += "{printf.replace_control_chars(log)} has no duties.\n"
  }

  text + "{tally}. Time that isn't logged counts as rest.\n"
}

fn shortfall_count(count: Int) -> Text {
  if count == 0 { "no shortfalls" } else { count.with_noun("shortfall", "shortfalls") }
}

fn shortfall_text(record: Record, shortfall: Shortfall, clock: ShipClock) -> Text {
  var text = "  Short of {limit_text(shortfall.limit)}\n"
  text += "    Fell short    {time_text(clock, shortfall.ends.start)}\n"
  text += "    Tipped by     {duty_text(shortfall.tipped_by)}\n"
  text += "                  {span_text(shortfall.tipped_by.span, clock)}\n"
  text += "    Worst window  {span_text(shortfall.worst, clock)}\n"
  text += "                  {worst_rest_text(record, shortfall)}\n"
  text += "    Rested at     {time_text(clock, shortfall.rested_if_stood_down)}, "
  text += "if off duty from {time_text(clock, shortfall.off_duty)}\n"
  if shortfall.rested_as_logged != shortfall.rested_if_stood_down {
    text += "                  {time_text(clock, shortfall.rested_as_logged)}, "
    text += "with the later duties that are logged\n"
  }

  text
}

fn limit_text(limit: Limit) -> Text {
  (rest, window) = (length_text(limit.rest), limit.window.name)
  match limit.periods {
    none => "{rest} of rest in any {window}"
    some(1) => "{rest} of unbroken rest in any {window}"
    some(most) => "{rest} of rest in any {window}, in at most {most} periods"
  }
}

fn worst_rest_text(record: Record, shortfall: Shortfall) -> Text {
  counted = shortfall.limit.counted_rest(record.timeline, shortfall.worst.end)
  missing = length_text(shortfall.limit.rest - counted)
  periods = record.timeline.rest_in(shortfall.worst)
  if shortfall.limit.periods is some(most) and periods.size > most {
    lengths = periods.map(rest => length_text(rest.minutes())).join(" + ")
    return "{missing} short: of {lengths} of rest, {length_text(counted)} counts"
  }

  "{missing} short: {length_text(counted)} of rest"
}

fn duty_text(duty: Duty) -> Text {
  note = if duty.note.is_empty() { "" } else { " \"{duty.note}\"" }
  printf.replace_control_chars("{duty.kind.name}{note} ({duty.log}:{duty.line})")
}

fn span_text(span: Span, clock: ShipClock) -> Text {
  "{time_text(clock, span.start)} to {time_text(clock, span.end)}"
}
