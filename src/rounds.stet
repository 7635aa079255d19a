// Deals out the splices of a plan without spares, in which none has to wait for another.
import ./reel { Reel }
import ./schedule {
  Entry, Outcome, Splice, is_called_away, is_early_enough, is_in_time, is_never_double_booked,
  is_postponed, keeps_margin, makes_way_for_break,
}
import ./shift { Shift, first_clear_start }

spec fn ends_first(earlier: Outcome, later: Outcome) -> Bool {
  if earlier is :splice(a) and later is :splice(b) and a.operator == b.operator { a.end <= b.start }
}

// Whether each operator finishes one splice before they begin any that's listed after it.
spec fn is_worked_in_order(entries: [Entry]) -> Bool {
  every j in 0..entries.size {
    every i in 0..j { ends_first(entries[i].outcome, entries[j].outcome) }
  }
}

spec fn splice_count(entries: [Entry]) -> Int {
  entries.count(entry => entry.outcome is :splice(_))
}

// The soonest that one operator can finish this many splices. Those that don't fit in before the
// break come after it.
spec fn time_after(rounds: Int, shift: Shift) -> Int {
  opaque
  if shift.crew_break is some(crew_break) and shift.start < crew_break.end {
    ahead = max(crew_break.start - shift.start, 0) / shift.splice_time
    if rounds > ahead { return crew_break.end + (rounds - ahead) * shift.splice_time }
  }

  shift.start + rounds * shift.splice_time
}

// Each round begins as soon as the last one and the break allow, and later rounds end no sooner.
proof fn rounds_follow_on(done: Int, shift: Shift) {
  require done >= 0
  claim time_after(0, shift) == shift.start
  claim time_after(done + 1, shift) - shift.splice_time
    == first_clear_start(time_after(done, shift), shift)
  claim every rounds: Int {
    if rounds > done { time_after(rounds, shift) >= time_after(done + 1, shift) }
  }
}

// If this entry is uncovered, the ones before it already have as many splices as the whole crew
// could do in time for it.
spec fn is_excused(entries: [Entry], at: Int, shift: Shift) -> Bool {
  if entries.get(at) is some(entry) and entry.outcome is :uncovered(_) {
    every rounds: Int {
      if is_early_enough(time_after(rounds, shift), entry.reel, shift) {
        splice_count(entries[..at]) >= rounds * shift.operators
      }
    }
  }
}

spec fn is_dealt_in_turn(entries: [Entry], at: Int, shift: Shift) -> Bool {
  if entries.get(at) is some(entry) and entry.outcome is :splice(splice) {
    shift.operators > 0 and splice.operator == splice_count(entries[..at]) % shift.operators
  }
}

// Whether the entries before this splice have as many as the whole crew could finish any sooner.
spec fn is_soonest(entries: [Entry], at: Int, shift: Shift) -> Bool {
  if entries.get(at) is some(entry) and entry.outcome is :splice(splice) {
    every rounds: Int {
      if time_after(rounds, shift) < splice.end {
        splice_count(entries[..at]) >= rounds * shift.operators
      }
    }
  }
}

// A splice keeps its margin, unless the more urgent reels leave the crew no time to do it sooner.
// It waits for the last whole minute that keeps the margin, unless its operator is called away or
// it would fall in the break.
spec fn is_well_placed(entries: [Entry], at: Int, shift: Shift) -> Bool {
  if entries.get(at) is some(entry) and entry.outcome is :splice(splice) {
    cant_be_sooner = is_soonest(entries, at, shift)
    cant_be_later = is_called_away(splice.operator, splice.end, entries[at + 1..], shift)
      or makes_way_for_break(splice, entry.reel, entries[at + 1..], shift)
    next_minute = splice.end - splice.end % 60 + 60

    (cant_be_sooner or keeps_margin(splice.end, entry.reel, shift))
      and (cant_be_later or not keeps_margin(next_minute, entry.reel, shift))
      and (cant_be_sooner or cant_be_later or splice.end % 60 == 0)
  }
}

// Whether the operators take the splices in turn and in order, and a reel only loses its splice or
// its margin to those before it.
pub spec fn is_well_dealt(entries: [Entry], shift: Shift) -> Bool {
  is_worked_in_order(entries)
    and (every at in 0..entries.size { is_excused(entries, at, shift) })
    and (every at in 0..entries.size { is_dealt_in_turn(entries, at, shift) })
    and (every at in 0..entries.size { is_well_placed(entries, at, shift) })
}

// Returns an entry for each reel, in the same order. The most urgent should come first.
pub fn deal(reels: [Reel], shift: Shift) -> List<Entry> {
  claim result.map(entry => entry.reel) == reels
  claim every entry in result { is_in_time(entry, shift) }
  claim is_never_double_booked(result)
  claim every entry in result { is_postponed(entry, result, shift) }
  claim is_well_dealt(result, shift)

  var entries = assign(reels, shift)
  postpone(edit entries, shift)
  entries
}

// Deals the reels to the operators in turn, a round at a time with no gap but the break, and skips
// any that would be too late. As all splices take the same time, no plan covers more if the reels
// are in order.
fn assign(reels: [Reel], shift: Shift) -> List<Entry> {
  claim result.map(entry => entry.reel) == reels
  claim every entry in result { is_in_time(entry, shift) }
  claim is_worked_in_order(result)
  claim every at in 0..result.size { is_excused(result, at, shift) }
  claim every at in 0..result.size { is_dealt_in_turn(result, at, shift) }
  claim every at in 0..result.size { is_soonest(result, at, shift) }

  spec var rounds_done = 0
  var entries = List<Entry>(), round_start = shift.put_off(shift.start), operator: Size = 0
  for reel in reels {
    invariant round_start >= shift.start and (operator < shift.operators or operator == 0)
    invariant round_start + shift.splice_time == time_after(rounds_done + 1, shift)
    invariant splice_count(entries) == rounds_done * shift.operators + operator
    invariant every entry in entries {
      if entry.outcome is :splice(splice) {
        splice.end <= round_start + if splice.operator < operator { shift.splice_time } else { 0 }
      }
    }

    proof rounds_follow_on(rounds_done, shift)
    round_end = round_start + shift.splice_time
    outcome: Outcome = match shift.due_runout(reel) {
      none => :not_due
      some(runout) if shift.operators == 0 or round_end > shift.deadline(runout) =>
        schedule.out_of_time(runout, shift)
      some(_) => :splice(Splice { operator, start: round_start, end: round_end })
    }

    entries.push(Entry { reel, outcome })
    if outcome is not :splice(_) { continue }
    operator += 1
    if operator == shift.operators {
      operator = 0
      round_start = shift.put_off(round_end)
      spec rounds_done += 1
    }
  }

  entries
}

// Moves each splice as close to its margin as the break and the operator's next one allow.
fn postpone(edit entries: [Entry], shift: Shift) {
  proved require every entry in entries { is_in_time(entry, shift) }
  proved require is_worked_in_order(entries)
  proved require every at in 0..entries.size { is_dealt_in_turn(entries, at, shift) }
  proved require every at in 0..entries.size { is_soonest(entries, at, shift) }
  claim entries.map(entry => entry.reel) == (old entries).map(entry => entry.reel)
  claim every entry in entries { is_in_time(entry, shift) }
  claim is_worked_in_order(entries)
  claim every at in 0..entries.size { is_dealt_in_turn(entries, at, shift) }
  claim every at in 0..entries.size { is_well_placed(entries, at, shift) }
  claim every at in 0..=entries.size {
    splice_count(entries[..at]) == splice_count((old entries)[..at])
  }

  claim every at, entry in entries {
    (entry.outcome is :uncovered(_)) == ((old entries)[at].outcome is :uncovered(_))
  }

  var next_start = List.filled(shift.operators, shift.end)
  for at in reverse 0..entries.size {
    invariant is_worked_in_order(entries)
    invariant every operator, start in next_start {
      is_called_away(operator, start, entries[at..], shift)
    }

    invariant every i in 0..at { entries[i] == (old entries)[i] }
    invariant every i in at..entries.size { is_well_placed(entries, i, shift) }
    invariant every i, entry in entries {
      if i >= at and entry.outcome is :splice(splice) {
        next_start[splice.operator] <= splice.start
      }
    }

    runout = shift.due_runout(entries[at].reel) else continue
    :splice(splice) = entries[at].outcome else continue
    start = shift.postponed_start(runout, splice.start, next_start[splice.operator])
    next_start[splice.operator] = start
    entries[at].outcome = :splice(Splice { ..splice, start, end: start + shift.splice_time })
  }
}
