// Reads and writes times as the line's clocks show them.
import zone { Zone }
import ./forecast { Time }

pub table TimeProblem | message: Str {
  malformed           | "must be a date and a time, such as 2027-01-07T06:00"
  ambiguous           | "happens twice as the clocks go back, so add its offset, such as +01:00"
  skipped             | "is skipped as the clocks go forward"
  out_of_range        | "must be in the years 1970 to 9999"
}

// Reads an ISO 8601 time, which is local unless it has an offset. A part of a second is dropped.
pub fn parse(text: Str, local: Zone) -> Time {
  // A date alone would be read as midnight.
  if not text.has(':') { fail TimeProblem.malformed }
  parsed = zone.parse_iso8601(text) else fail TimeProblem.malformed
  moment = match parsed.moment_in(local) {
    :unique(only) => only
    :ambiguous(_, _) => fail TimeProblem.ambiguous
    :skipped(_, _) => fail TimeProblem.skipped
  }

  Time.of(moment.seconds()) else fail TimeProblem.out_of_range
}

pub fn in_full(time: Time, local: Zone) -> Text {
  local.format("%a %-d %b %Y %H:%M:%S %Z", Moment.from_seconds(time))
}

// Leaves out what the time shares with `reference`. The zone is shown after a change of the clocks,
// when the same hour can come twice.
pub fn relative_to(reference: Time, time: Time, local: Zone) -> Text {
  base = Moment.from_seconds(reference)
  moment = Moment.from_seconds(time)
  base_date = local.to_local(base).date
  date = local.to_local(moment).date

  var pattern = "%H:%M:%S"
  if date.year != base_date.year {
    pattern = "%-d %b %Y {pattern}"
  } else if date != base_date {
    pattern = "%-d %b {pattern}"
  }

  if local.offset_at(moment).seconds != local.offset_at(base).seconds { pattern += " %Z" }
  local.format(pattern, moment)
}
