// Shifts that the tests of several modules plan, and their own check of the break.

// It has the default splice time, margin and handover.
pub fn usual_shift(operators: Size) -> Shift {
  Shift { start: 0, end: 6000, operators, splice_time: 180, margin: 300, handover: 1800 }
}

pub fn shift_with_break(operators: Size) -> Shift {
  Shift { ..usual_shift(operators), crew_break: Break { start: 1800, end: 3600 } }
}

// Whether a splice that ends at this time has any of its window in the break.
pub fn is_during_break(end: Int, shift: Shift) -> Bool {
  shift.crew_break is some(crew_break)
    and max(end - shift.splice_time, crew_break.start) < min(end, crew_break.end)
}
