// Deals out splices that may have to wait for their slots' previous runouts.
part dealer, proofs/roster

import ./forecast { Time, last_time }
import ./reel { Reel }
import ./schedule {
  Entry, Outcome, Splice, is_clear_of, is_early_enough, is_in_time, is_never_double_booked,
  is_postponed, keeps_margin,
}
import ./shift { Shift, avoids_break, first_clear_start, last_clear_start }

// A splice in one operator's list. The times are for its start, and `earliest` and `latest` both
// keep it out of the break.
data Booking {
  entry: Size,
  runout: Time,
  earliest: Int,  // This leaves time for the splices above it in the list,
  latest: Int,    // and this for those below.
}

// Until it's finished, a splice is only pencilled in: its operator is settled, but not its time.
pub type Roster {
  pub readonly shift: Shift,
  pub readonly entries: List<Entry>,
  lists: List<List<Booking>>,  // Each operator's splices, in the order that they'll be done.
  dealer: Dealer,
}
  claim @lists.size == @shift.operators and (@dealer.turn < @lists.size or @dealer.turn == 0)
  claim every entry in @entries { is_in_time(entry, @shift) and waits_for_reel(entry) }
  claim every list in @lists { is_workable(list, @shift) }
  claim every operator, list in @lists { is_list_of(operator, list, @entries, @shift) }
  claim every entry in @entries {
    if lacks_time(entry) {
      every list in @lists { has_no_room(list, entry.reel, @shift) }
    }
  }

// Whether a splice has a reel to join on, and begins no sooner than its slot's previous runout.
pub spec fn waits_for_reel(entry: Entry) -> Bool {
  if entry.outcome is :splice(splice) {
    entry.reel.spare is not none and splice.start >= (entry.reel.feeds_from else 0)
  }
}

spec fn lacks_time(entry: Entry) -> Bool {
  entry.outcome is :uncovered(_) and entry.reel.spare is not none
}

pub spec fn may_start(start: Int, reel: Reel, shift: Shift) -> Bool {
  start >= shift.start
    and start >= (reel.feeds_from else 0)
    and is_early_enough(start + shift.splice_time, reel, shift)
    and avoids_break(start, shift)
}

// Whether every operator is busy for some of every window that the reel could be spliced in.
spec fn is_nobody_free(reel: Reel, entries: [Entry], shift: Shift) -> Bool {
  every operator in 0..shift.operators {
    every start: Int {
      if may_start(start, reel, shift) {
        any other in entries {
          not is_clear_of(other.outcome, operator, start, start + shift.splice_time)
        }
      }
    }
  }
}

// Whether the entries only differ in the times of their splices.
pub spec fn are_retimed(entries: [Entry], before: [Entry]) -> Bool {
  entries.size == before.size and every at, entry in entries {
    entry.reel == before[at].reel
      and if before[at].outcome is :splice(pencilled) {
        entry.outcome is :splice(splice) and splice.operator == pencilled.operator
      } else {
        entry.outcome == before[at].outcome
      }
  }
}

// Whether each splice waits for its slot's previous runout, and a runout that has a spare is only
// uncovered if nobody is free for it.
pub spec fn is_well_dealt(entries: [Entry], shift: Shift) -> Bool {
  (every entry in entries { waits_for_reel(entry) })
    and (every entry in entries {
      if lacks_time(entry) { is_nobody_free(entry.reel, entries, shift) }
    })
}

pub fn Roster.new(shift: Shift) -> Roster {
  claim result.shift == shift and result.entries.is_empty()

  Roster {
    shift,
    entries: [],
    lists: List.filled(shift.operators, List<Booking>()),
    dealer: Dealer(shift),
  }
}

fn Booking.new(entry: Size, reel: Reel, runout: Time, shift: Shift) -> Booking {
  Booking {
    entry,
    runout,
    earliest: shift.first_start(reel),
    latest: shift.brought_forward(shift.deadline(runout) - shift.splice_time),
  }
}

// Returns the booking with the times that are left to it at this place in the list.
fn Booking.squeezed_into(self, list: [Booking], place: Size, shift: Shift) -> Booking {
  var booking = self
  if place > 0 {
    booking.earliest = max(@earliest, shift.put_off(list[place - 1].earliest + shift.splice_time))
  }

  if place < list.size {
    booking.latest = min(@latest, shift.brought_forward(list[place].latest - shift.splice_time))
  }

  booking
}

// Inserts the booking, and takes the time that it needs from those below and above it.
fn insert(edit list: List<Booking>, place: Size, booking: Booking, shift: Shift) {
  proved require is_workable(list, shift) and fits(booking, list, place, shift)
  proved require avoids_break(booking.earliest, shift) and avoids_break(booking.latest, shift)
  proved require leaves_room(booking, shift.end, shift)
  proved require booking.latest + shift.splice_time <= shift.end
  claim is_workable(list, shift)
  claim is_inserted(list, old list, place, booking)

  list.insert(place, booking.squeezed_into(list, place, shift))
  spec inserted = list
  for at in place + 1..list.size {
    invariant every i in 0..list.size {
      if place < i < at {
        list[i] == Booking { ..inserted[i], earliest: list[i].earliest }
          and list[i].earliest >= inserted[i].earliest
          and avoids_break(list[i].earliest, shift)
          and list[i].earliest <= list[i].latest
      } else {
        list[i] == inserted[i]
      }
    }

    invariant every i in place + 1..at {
      list[i].earliest >= list[i - 1].earliest + shift.splice_time
    }

    list[at].earliest =
      max(list[at].earliest, shift.put_off(list[at - 1].earliest + shift.splice_time))
  }

  spec delayed = list
  for at in reverse 0..place {
    invariant every i in 0..list.size {
      if at <= i < place {
        list[i] == Booking { ..delayed[i], latest: list[i].latest }
          and list[i].earliest <= list[i].latest
          and list[i].latest == min(
            delayed[i].latest,
            last_clear_start(list[i + 1].latest - shift.splice_time, shift),
          )
      } else {
        list[i] == delayed[i]
      }
    }

    list[at].latest =
      min(list[at].latest, shift.brought_forward(list[at + 1].latest - shift.splice_time))
  }
}

// Adds an entry for the reel, and returns true if it gets a splice. No later reel can take that
// away, so add the most urgent first.
pub fn Roster.add(edit self, take reel: Reel) -> Bool {
  claim @shift == old @shift
  claim @entries.size == old @entries.size + 1 and @entries[..@entries.size - 1] == old @entries
  claim @entries[@entries.size - 1].reel == reel
    and result == (@entries[@entries.size - 1].outcome is :splice(_))

  outcome: Outcome = match @shift.due_runout(reel) {
    none => :not_due
    some(_) if reel.spare is none => :uncovered(:no_spare)
    some(runout) => {
      booking = Booking(@entries.size, reel, runout, @shift)
      if @dealer.deal(booking, @lists, @shift) is some(opening) {
        @book(reel, booking, opening)
        return true
      }

      proof no_fit_is_no_room(booking, @lists, reel, @shift)
      schedule.out_of_time(runout, @shift)
    }
  }

  @entries.push(Entry { reel, outcome })
  false
}

// Puts the booking in the opening, and pencils in the reel's splice at its earliest start.
fn Roster.book(edit self, take reel: Reel, booking: Booking, opening: Opening) {
  proved require is_new_booking(booking, reel, @entries, @shift)
  proved require is_open_to(booking, opening, @lists, @shift)
  claim @shift == old @shift
  claim @entries.size == old @entries.size + 1 and @entries[..@entries.size - 1] == old @entries
  claim @entries[@entries.size - 1].reel == reel
    and @entries[@entries.size - 1].outcome is :splice(_)

  Opening { operator, place } = opening
  spec before = @lists[operator]
  insert(edit @lists[operator], place, booking, @shift)
  start = @lists[operator][place].earliest
  splice = Splice { operator, start, end: start + @shift.splice_time }
  entry = Entry { reel, outcome: :splice(splice) }

  spec list = @lists[operator]
  proof inserting_keeps_list(operator, list, before, place, booking, @entries, entry, @shift)
  proof inserting_makes_no_room(list, before, place, booking, @entries, @shift)
  @entries.push(entry)
}

// Moves each of the operator's splices as close to its margin as the break and the next one allow.
fn postpone(edit entries: [Entry], operator: Size, list: [Booking], shift: Shift) {
  proved require is_workable(list, shift) and is_list_of(operator, list, entries, shift)
  claim are_retimed(entries, old entries)
  claim every at, entry in old entries { is_given_to(operator, entry) or entries[at] == entry }
  claim is_all_placed(list, entries, shift)

  var next_start = shift.end
  for at, booking in reverse list {
    invariant next_start == start_at(at, list, entries, shift)
    invariant every i in at..list.size { is_placed(i, list, entries, shift) }

    start = shift.postponed_start(booking.runout, booking.earliest, next_start)
    entries[booking.entry].outcome =
      :splice(Splice { operator, start, end: start + shift.splice_time })

    next_start = start
  }
}

// Returns the entries, with a time for each splice.
pub fn Roster.finish(take self) -> List<Entry> {
  claim are_retimed(result, old @entries)
  claim every entry in result { is_in_time(entry, old @shift) }
  claim is_never_double_booked(result)
  claim every entry in result { is_postponed(entry, result, old @shift) }
  claim is_well_dealt(result, old @shift)

  Roster { shift, entries: pencilled, lists, .. } = take self
  var entries = pencilled
  for operator, list in lists {
    invariant are_retimed(entries, old @entries)

    // Timing one operator's splices leaves the others' alone.
    invariant every done in 0..operator { is_all_placed(lists[done], entries, shift) }

    spec before = entries
    postpone(edit entries, operator, list, shift)
    prove every done in 0..operator { is_all_placed(lists[done], entries, shift) } by {
      stays_placed(lists[done], entries, before, shift)
    }
  }

  proof placed_lists_are_well_dealt(old self, entries)
  entries
}
