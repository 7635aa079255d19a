// The shift that's being planned, and the times that it and its break leave for a splice.
import ./forecast { Time, last_time }
import ./reel { Reel }

pub type Seconds = Int where 0 <= it <= last_time

// The whole crew is away from `start` up to `end`, while the line runs on.
pub data Break { start: Time, end: Time } where start < end

pub data Shift {
  start: Time,  // No splice begins before this.
  end: Time,
  operators: Size,
  splice_time: Seconds,
  margin: Seconds,            // How long before its runout a splice should end, if there's room.
  handover: Seconds,          // The next shift can't be counted on for this long after `end`.
  crew_break: Break? = none,  // This may be partly or wholly outside the shift.
} where start < end, splice_time > 0

// Whether a splice that starts at this time is over when the break starts, or waits for its end.
pub spec fn avoids_break(start: Int, shift: Shift) -> Bool {
  if shift.crew_break is some(crew_break) {
    start + shift.splice_time <= crew_break.start or start >= crew_break.end
  }
}

// The nearest starts that avoid the break, from this one on and up to this one.
pub spec fn first_clear_start(start: Int, shift: Shift) -> Int {
  if shift.crew_break is some(crew_break) and not avoids_break(start, shift) {
    crew_break.end
  } else {
    start
  }
}

pub spec fn last_clear_start(start: Int, shift: Shift) -> Int {
  if shift.crew_break is some(crew_break) and not avoids_break(start, shift) {
    crew_break.start - shift.splice_time
  } else {
    start
  }
}

// Returns the soonest that the reel's splice may begin.
pub fn Shift.first_start(self, reel: Reel) -> Int {
  @put_off(max(@start, reel.feeds_from else @start))
}

// Returns the reel's runout, or none if this shift can leave the reel.
pub fn Shift.due_runout(self, reel: Reel) -> Time? {
  runout = try reel.forecast.runout()
  if runout > @end + @handover { none } else { runout }
}

// Returns the latest time that a splice for this runout may end.
pub fn Shift.deadline(self, runout: Time) -> Int { min(runout - 1, @end) }

// Returns the last start that keeps the whole margin. A splice has to end before its runout and not
// at it, so even a margin of 0 leaves a second.
pub fn Shift.last_start_with_margin(self, runout: Time) -> Int {
  runout - max(@margin, 1) - @splice_time
}

// Returns the last start that keeps the margin and ends the splice on a whole minute, which is
// easier for an operator to read and remember.
pub fn Shift.wanted_start(self, runout: Time) -> Int {
  last_end = @last_start_with_margin(runout) + @splice_time
  last_end.floor_div(60) * 60 - @splice_time
}

// Returns when a splice begins, if it can't before `earliest` and its operator is called away at
// `next_start`. It's as near its wanted start as those and the break allow, since a reel can only
// be spliced once the end of its tape is in reach.
pub fn Shift.postponed_start(self, runout: Time, earliest: Int, next_start: Int) -> Int {
  usual_start = min(@wanted_start(runout), next_start - @splice_time)
  max(earliest, @brought_forward(usual_start))
}

// Returns the break, if a splice that starts at this time would have any of its window in it.
fn Shift.break_hit_by(self, start: Int) -> Break? {
  crew_break = try @crew_break
  if crew_break.start - @splice_time < start < crew_break.end { crew_break } else { none }
}

// Returns the first start, from this one on, that keeps a splice out of the break.
pub fn Shift.put_off(self, start: Int) -> Int {
  if @break_hit_by(start) is some(crew_break) { crew_break.end } else { start }
}

// Returns the last start, up to this one, that keeps a splice out of the break.
pub fn Shift.brought_forward(self, start: Int) -> Int {
  if @break_hit_by(start) is some(crew_break) { crew_break.start - @splice_time } else { start }
}

pub fn Shift.is_after_break(self, start: Int) -> Bool {
  @crew_break is some(crew_break) and start >= crew_break.end
}
