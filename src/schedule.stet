// What a plan says of each reel, and the terms that both ways of dealing are held to.
import ./forecast { Time }
import ./reel { Reel }
import ./shift { Shift, avoids_break }

// The window runs from `start` up to `end`, so the operator's next one may begin at `end`.
pub data Splice { operator: Size, start: Time, end: Time }

// Why a reel that's due gets no splice.
pub type Reason = no_spare | already_out | too_soon | nobody_free

pub type Outcome = splice(Splice) | uncovered(Reason) | not_due
pub data Entry { reel: Reel, outcome: Outcome }

// Returns the outcome for a runout that the crew has no time for.
pub fn out_of_time(runout: Time, shift: Shift) -> Outcome {
  if runout <= shift.start { return :uncovered(:already_out) }
  if runout <= shift.start + shift.splice_time { return :uncovered(:too_soon) }
  :uncovered(:nobody_free)
}

// Whether this outcome leaves the operator free from `start` up to `end`.
pub spec fn is_clear_of(outcome: Outcome, operator: Int, start: Int, end: Int) -> Bool {
  if outcome is :splice(other) and other.operator == operator {
    other.end <= start or end <= other.start
  }
}

// Whether no operator has two splices whose windows overlap.
pub spec fn is_never_double_booked(entries: [Entry]) -> Bool {
  every i, entry in entries {
    every j, other in entries {
      if i != j and entry.outcome is :splice(splice) {
        is_clear_of(other.outcome, splice.operator, splice.start, splice.end)
      }
    }
  }
}

// Whether a splice that ends at this time beats the runout, and is within the shift.
pub spec fn is_early_enough(end: Int, reel: Reel, shift: Shift) -> Bool {
  reel.forecast is :runs_out(runout, _) and end < runout and end <= shift.end
}

// Whether nobody is at work on this entry for any second of the break. `is_in_time` asks the same
// through `avoids_break`, whose arithmetic is much like the code's and could share a slip with it.
// This goes second by second, as a check on `avoids_break`.
pub spec fn leaves_break_free(entry: Entry, shift: Shift) -> Bool {
  if entry.outcome is :splice(splice) and shift.crew_break is some(crew_break) {
    every second in crew_break.start..crew_break.end { not (splice.start <= second < splice.end) }
  }
}

// Whether the reel is safe, or else is listed as uncovered.
pub spec fn is_in_time(entry: Entry, shift: Shift) -> Bool {
  is_due = entry.reel.forecast is :runs_out(runout, _) and runout <= shift.end + shift.handover
  match entry.outcome {
    :splice(splice) => is_due
      and splice.operator < shift.operators
      and splice.start >= shift.start
      and splice.end == splice.start + shift.splice_time
      and is_early_enough(splice.end, entry.reel, shift)
      and avoids_break(splice.start, shift)
    :uncovered(_) => is_due
    :not_due => not is_due
  }
}

pub spec fn is_in_runout_order(entries: [Entry]) -> Bool {
  every j, later in entries {
    if later.reel.forecast is :runs_out(limit, _) {
      every i in 0..j {
        entries[i].reel.forecast is :runs_out(runout, _) and runout <= limit
      }
    }
  }
}

pub spec fn keeps_margin(end: Int, reel: Reel, shift: Shift) -> Bool {
  reel.forecast is :runs_out(runout, _) and end < runout and runout - end >= shift.margin
}

// Whether the operator goes home, or begins one of these entries' splices, at this time.
pub spec fn is_called_away(operator: Int, time: Int, entries: [Entry], shift: Shift) -> Bool {
  time == shift.end or any entry in entries {
    entry.outcome is :splice(next) and next.operator == operator and next.start == time
  }
}

// Whether the splice ends just as the break starts, and would otherwise fall in it: the first
// window after the break is too late for its whole minute, the shift, or its operator's next
// splice.
pub spec fn makes_way_for_break(
  splice: Splice,
  reel: Reel,
  entries: [Entry],
  shift: Shift,
) -> Bool {
  crew_break = shift.crew_break else return false
  first_end = crew_break.end + shift.splice_time
  splice.end == crew_break.start
    and (not keeps_margin((first_end + 59) / 60 * 60, reel, shift)
      or shift.end < first_end
      or any entry in entries {
        entry.outcome is :splice(next)
          and next.operator == splice.operator
          and splice.end <= next.start < first_end
      })
}

// Whether a splice waits for the last whole minute that keeps its margin, or its operator is called
// away, or it would fall in the break.
pub spec fn is_postponed(entry: Entry, entries: [Entry], shift: Shift) -> Bool {
  if entry.outcome is :splice(splice) {
    is_called_away(splice.operator, splice.end, entries, shift)
      or makes_way_for_break(splice, entry.reel, entries, shift)
      or not keeps_margin(splice.end - splice.end % 60 + 60, entry.reel, shift)
  }
}
