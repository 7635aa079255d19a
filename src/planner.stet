// Decides which reels get a splice, who does each one, and when.
import ./forecast { BoardsPerHour, Supply, Time, last_time }
import ./roster
import ./runouts
import ./stock { Spare }

pub type Seconds = Int where 0 <= it <= last_time

// The whole crew is away from `start` up to `end`, while the line runs on.
pub data Break { start: Time, end: Time } where start < end

pub data Shift {
  start: Time,  // No splice begins before this.
  end: Time,
  operators: Size,
  splice_time: Seconds,
  margin: Seconds,            // How long before its runout a splice should end, if there's room.
  handover: Seconds,          // The next shift can't be counted on for this long after `end`.
  crew_break: Break? = none,  // This may be partly or wholly outside the shift.
} where start < end, splice_time > 0

// What a slot feeds from until one runout. Only a plan with spares has several for a slot.
pub data Reel {
  slot: Text,
  part: Text,
  runout: Time?,
  supply: Supply? = none,    // What the runout is forecast from, if the job uses the slot.
  feeds_from: Time? = none,  // The slot's previous runout.
  spare: Spare? = none,      // The reel that's to follow this one.
}

// Returns what the slot feeds from next. A splice joins the tapes, so leftover parts carry on.
pub fn Reel.followed_by(self, spare: Spare, counted_at: Time, rate: BoardsPerHour) -> Reel {
  claim result.supply is some(supply)
    and supply.is_never_late(result.runout, counted_at, rate)
    and supply.is_never_early(result.runout, counted_at, rate)

  so_far = @supply else panic("a reel that runs out is on the job")
  supply = Supply { ..so_far, remaining: so_far.remaining + spare.remaining }
  Reel {
    slot: @slot,
    part: @part,
    runout: supply.runout(counted_at, rate),
    supply,
    feeds_from: @runout,
  }
}

// The window runs from `start` up to `end`, so the operator's next one may begin at `end`.
pub data Splice { operator: Size, start: Time, end: Time }

pub type Outcome = splice(Splice) | uncovered | not_due
pub data Entry { reel: Reel, outcome: Outcome }

pub type Plan {
  pub readonly shift: Shift,
  pub readonly entries: List<Entry>,
  pub readonly uses_spares: Bool,
}
  claim every entry in @entries { is_in_time(entry, @shift) }
  claim every entry in @entries { leaves_break_free(entry, @shift) }
  claim is_in_runout_order(@entries)
  claim @uses_spares or has_no_overlap(@entries)
  claim @uses_spares or every at in 0..@entries.size { is_excused(@entries, at, @shift) }
  claim @uses_spares or every at in 0..@entries.size { is_dealt_in_turn(@entries, at, @shift) }
  claim @uses_spares or every at in 0..@entries.size { is_well_placed(@entries, at, @shift) }
  claim if @uses_spares { roster.is_well_dealt(@entries, @shift) }

// Whether a splice that ends at this time beats the runout, and is within the shift.
pub spec fn is_early_enough(end: Int, reel: Reel, shift: Shift) -> Bool {
  reel.runout is some(runout) and end < runout and end <= shift.end
}

// Whether a splice that starts at this time is over when the break starts, or waits for its end.
pub spec fn avoids_break(start: Int, shift: Shift) -> Bool {
  if shift.crew_break is some(crew_break) {
    start + shift.splice_time <= crew_break.start or start >= crew_break.end
  }
}

// Whether nobody is at work on this entry for any second of the break.
spec fn leaves_break_free(entry: Entry, shift: Shift) -> Bool {
  if entry.outcome is :splice(splice) and shift.crew_break is some(crew_break) {
    every second in crew_break.start..crew_break.end { not (splice.start <= second < splice.end) }
  }
}

// Whether the reel is safe, or else is listed as uncovered.
pub spec fn is_in_time(entry: Entry, shift: Shift) -> Bool {
  is_due = entry.reel.runout is some(runout) and runout <= shift.end + shift.handover
  match entry.outcome {
    :splice(splice) => is_due
      and splice.operator < shift.operators
      and splice.start >= shift.start
      and splice.end == splice.start + shift.splice_time
      and is_early_enough(splice.end, entry.reel, shift)
      and avoids_break(splice.start, shift)
    :uncovered => is_due
    :not_due => not is_due
  }
}

spec fn are_apart(earlier: Outcome, later: Outcome) -> Bool {
  if earlier is :splice(a) and later is :splice(b) and a.operator == b.operator { a.end <= b.start }
}

spec fn has_no_overlap(entries: [Entry]) -> Bool {
  every j in 0..entries.size {
    every i in 0..j { are_apart(entries[i].outcome, entries[j].outcome) }
  }
}

pub spec fn is_in_runout_order(entries: [Entry]) -> Bool {
  every j, later in entries {
    if later.reel.runout is some(limit) {
      every i in 0..j { entries[i].reel.runout is some(runout) and runout <= limit }
    }
  }
}

spec fn splice_count(entries: [Entry]) -> Int {
  entries.count(entry => entry.outcome is :splice(_))
}

// The soonest that one operator can finish this many splices. Those that don't fit in before the
// break come after it.
spec fn time_after(rounds: Int, shift: Shift) -> Int {
  opaque
  if shift.crew_break is some(crew_break) and shift.start < crew_break.end {
    ahead = max(crew_break.start - shift.start, 0) / shift.splice_time
    if rounds > ahead { return crew_break.end + (rounds - ahead) * shift.splice_time }
  }

  shift.start + rounds * shift.splice_time
}

// Each round begins as soon as the last one and the break allow, and later rounds end no sooner.
proof fn rounds_follow_on(done: Int, shift: Shift) {
  require done >= 0
  claim time_after(0, shift) == shift.start
  claim time_after(done + 1, shift) - shift.splice_time
    == first_clear_start(time_after(done, shift), shift)
  claim every rounds: Int {
    if rounds > done { time_after(rounds, shift) >= time_after(done + 1, shift) }
  }
}

// The nearest starts that avoid the break, from this one on and up to this one.
pub spec fn first_clear_start(start: Int, shift: Shift) -> Int {
  if shift.crew_break is some(crew_break) and not avoids_break(start, shift) {
    crew_break.end
  } else {
    start
  }
}

pub spec fn last_clear_start(start: Int, shift: Shift) -> Int {
  if shift.crew_break is some(crew_break) and not avoids_break(start, shift) {
    crew_break.start - shift.splice_time
  } else {
    start
  }
}

// If this entry is uncovered, the ones before it already have as many splices as the whole crew
// could do in time for it.
spec fn is_excused(entries: [Entry], at: Int, shift: Shift) -> Bool {
  if entries.get(at) is some(entry) and entry.outcome is :uncovered {
    every rounds: Int {
      if is_early_enough(time_after(rounds, shift), entry.reel, shift) {
        splice_count(entries[..at]) >= rounds * shift.operators
      }
    }
  }
}

spec fn is_dealt_in_turn(entries: [Entry], at: Int, shift: Shift) -> Bool {
  if entries.get(at) is some(entry) and entry.outcome is :splice(splice) {
    shift.operators > 0 and splice.operator == splice_count(entries[..at]) % shift.operators
  }
}

// Whether the entries before this splice have as many as the whole crew could finish any sooner.
spec fn is_soonest(entries: [Entry], at: Int, shift: Shift) -> Bool {
  if entries.get(at) is some(entry) and entry.outcome is :splice(splice) {
    every rounds: Int {
      if time_after(rounds, shift) < splice.end {
        splice_count(entries[..at]) >= rounds * shift.operators
      }
    }
  }
}

pub spec fn keeps_margin(end: Int, reel: Reel, shift: Shift) -> Bool {
  reel.runout is some(runout) and end < runout and runout - end >= shift.margin
}

// Whether the operator goes home, or begins one of these entries' splices, at this time.
pub spec fn is_called_away(operator: Int, time: Int, entries: [Entry], shift: Shift) -> Bool {
  time == shift.end or any entry in entries {
    entry.outcome is :splice(next) and next.operator == operator and next.start == time
  }
}

// Whether the splice ends just as the break starts, and would otherwise fall in it: the first
// window after the break is too late for its whole minute, the shift, or its operator's next
// splice.
pub spec fn makes_way_for_break(
  splice: Splice,
  reel: Reel,
  entries: [Entry],
  shift: Shift,
) -> Bool {
  crew_break = shift.crew_break else return false
  first_end = crew_break.end + shift.splice_time
  splice.end == crew_break.start
    and (not keeps_margin((first_end + 59) / 60 * 60, reel, shift)
      or shift.end < first_end
      or any entry in entries {
        entry.outcome is :splice(next)
          and next.operator == splice.operator
          and splice.end <= next.start < first_end
      })
}

// A splice keeps its margin, unless the more urgent reels leave the crew no time to do it sooner.
// It waits for the last whole minute that keeps the margin, unless its operator is called away or
// it would fall in the break.
spec fn is_well_placed(entries: [Entry], at: Int, shift: Shift) -> Bool {
  if entries.get(at) is some(entry) and entry.outcome is :splice(splice) {
    cant_be_sooner = is_soonest(entries, at, shift)
    cant_be_later = is_called_away(splice.operator, splice.end, entries[at + 1..], shift)
      or makes_way_for_break(splice, entry.reel, entries[at + 1..], shift)
    next_minute = splice.end - splice.end % 60 + 60

    (cant_be_sooner or keeps_margin(splice.end, entry.reel, shift))
      and (cant_be_later or not keeps_margin(next_minute, entry.reel, shift))
      and (cant_be_sooner or cant_be_later or splice.end % 60 == 0)
  }
}

// Returns the soonest that the reel's splice may begin.
pub fn Shift.first_start(self, reel: Reel) -> Int {
  @put_off(max(@start, reel.feeds_from else @start))
}

// Returns the latest time that the reel's splice may end, or none if this shift can leave it.
pub fn Shift.deadline(self, reel: Reel) -> Int? {
  runout = try reel.runout
  if runout > @end + @handover { return none }
  min(runout - 1, @end)
}

// Returns the last whole minute that keeps the reel's margin. A whole minute is easier for an
// operator to read and remember.
pub fn Shift.wanted_end(self, reel: Reel) -> Int {
  runout = reel.runout else panic("a reel that's spliced has a runout")
  (runout - max(@margin, 1)).floor_div(60) * 60
}

// Returns the break, if a splice that starts at this time would have any of its window in it.
fn Shift.break_hit_by(self, start: Int) -> Break? {
  crew_break = try @crew_break
  if crew_break.start - @splice_time < start < crew_break.end { crew_break } else { none }
}

// Returns the first start, from this one on, that keeps a splice out of the break.
pub fn Shift.put_off(self, start: Int) -> Int {
  if @break_hit_by(start) is some(crew_break) { crew_break.end } else { start }
}

// Returns the last start, up to this one, that keeps a splice out of the break.
pub fn Shift.brought_forward(self, start: Int) -> Int {
  if @break_hit_by(start) is some(crew_break) { crew_break.start - @splice_time } else { start }
}

pub fn Shift.is_after_break(self, start: Int) -> Bool {
  @crew_break is some(crew_break) and start >= crew_break.end
}

// Deals the reels to the operators in turn, a round at a time with no gap but the break, and skips
// any that would be too late. As all splices take the same time, no plan covers more if the reels
// are in order.
fn assign(reels: [Reel], shift: Shift) -> List<Entry> {
  claim result.map(entry => entry.reel) == reels
  claim every entry in result { is_in_time(entry, shift) }
  claim has_no_overlap(result)
  claim every at in 0..result.size { is_excused(result, at, shift) }
  claim every at in 0..result.size { is_dealt_in_turn(result, at, shift) }
  claim every at in 0..result.size { is_soonest(result, at, shift) }

  spec var rounds_done = 0
  var entries = List<Entry>(), round_start = shift.put_off(shift.start), operator: Size = 0
  for reel in reels {
    invariant round_start >= shift.start and (operator < shift.operators or operator == 0)
    invariant round_start + shift.splice_time == time_after(rounds_done + 1, shift)
    invariant splice_count(entries) == rounds_done * shift.operators + operator
    invariant every entry in entries {
      if entry.outcome is :splice(splice) {
        splice.end <= round_start + if splice.operator < operator { shift.splice_time } else { 0 }
      }
    }

    proof rounds_follow_on(rounds_done, shift)
    round_end = round_start + shift.splice_time
    outcome: Outcome = match shift.deadline(reel) {
      none => :not_due
      some(deadline) if shift.operators == 0 or round_end > deadline => :uncovered
      some(_) => :splice(Splice { operator, start: round_start, end: round_end })
    }

    entries.push(Entry { reel, outcome })
    if outcome is not :splice(_) { continue }
    operator += 1
    if operator == shift.operators {
      operator = 0
      round_start = shift.put_off(round_end)
      spec rounds_done += 1
    }
  }

  entries
}

// Moves each splice as close to its margin as the break and the operator's next one allow, since a
// reel can only be spliced once the end of its tape is in reach.
fn postpone(edit entries: [Entry], shift: Shift) {
  proved require every entry in entries { is_in_time(entry, shift) }
  proved require has_no_overlap(entries)
  proved require every at in 0..entries.size { is_dealt_in_turn(entries, at, shift) }
  proved require every at in 0..entries.size { is_soonest(entries, at, shift) }
  claim entries.map(entry => entry.reel) == (old entries).map(entry => entry.reel)
  claim every entry in entries { is_in_time(entry, shift) }
  claim has_no_overlap(entries)
  claim every at in 0..entries.size { is_dealt_in_turn(entries, at, shift) }
  claim every at in 0..entries.size { is_well_placed(entries, at, shift) }
  claim every at in 0..=entries.size {
    splice_count(entries[..at]) == splice_count((old entries)[..at])
  }

  claim every at, entry in entries {
    (entry.outcome is :uncovered) == ((old entries)[at].outcome is :uncovered)
  }

  var next_start = List.filled(shift.operators, shift.end)
  for at in reverse 0..entries.size {
    invariant has_no_overlap(entries)
    invariant every start in next_start { start <= shift.end }
    invariant every operator, start in next_start {
      is_called_away(operator, start, entries[at..], shift)
    }

    invariant every i in 0..at { entries[i] == (old entries)[i] }
    invariant every i in at..entries.size { is_well_placed(entries, i, shift) }
    invariant every i, entry in entries {
      if i >= at and entry.outcome is :splice(splice) {
        next_start[splice.operator] <= splice.start
      }
    }

    :splice(splice) = entries[at].outcome else continue
    wanted_end = shift.wanted_end(entries[at].reel)
    usual_start = min(wanted_end, next_start[splice.operator]) - shift.splice_time
    start = max(splice.start, shift.brought_forward(usual_start))
    next_start[splice.operator] = start
    entries[at].outcome = :splice(Splice { ..splice, start, end: start + shift.splice_time })
  }
}

pub fn Plan.new(reels: [Reel], shift: Shift) -> Plan {
  // Every slot appears exactly once.
  claim is_permutation(result.entries.map(entry => entry.reel), reels)
  claim result.shift == shift and not result.uses_spares

  by_runout = reels.sorted_by(reel => reel.runout else last_time + 1)
  var entries = assign(by_runout, shift)
  postpone(edit entries, shift)
  Plan { shift, entries, uses_spares: false }
}

// Plans every runout that's due, and not just each slot's first.
pub fn Plan.with_spares(
  reels: [Reel],
  spares: [Spare],
  counted_at: Time,
  rate: BoardsPerHour,
  shift: Shift,
) -> Plan {
  proved require runouts.are_first_reels(reels, counted_at, rate) and stock.are_distinct(spares)
  claim result.shift == shift and result.uses_spares
  claim runouts.follows_each_slot(result.entries, reels, counted_at, rate)
  claim runouts.uses_stock_once(result.entries, spares)
  claim runouts.strands_no_slot(result.entries, spares, counted_at, rate, shift)

  // If nothing is uncovered, no slot runs dry by the end of the handover.
  claim result.entries.any(entry => entry.outcome is :uncovered) or every reel in reels {
    any last in result.entries {
      last.reel.slot == reel.slot
        and if last.reel.runout is some(runout) { runout > shift.end + shift.handover }
    }
  }

  Plan { shift, entries: runouts.settle(reels, spares, counted_at, rate, shift), uses_spares: true }
}

pub fn Plan.reels_with(self, outcome: Outcome) -> List<Reel> {
  @entries.filter(entry => entry.outcome == outcome).map(entry => entry.reel)
}
