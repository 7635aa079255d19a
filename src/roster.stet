// Deals out splices that may have to wait for their slots' previous runouts.
import ./forecast { last_time }
import ./planner { Entry, Outcome, Reel, Shift, Splice }

// A splice in one operator's list. The times are for its start.
data Booking {
  entry: Size,
  earliest: Int,     // This leaves time for the splices above it in the list,
  latest: Int,       // and this for those below.
  with_margin: Int,  // If it starts after this, it loses some of its margin.
}

// A place in an operator's list where a new splice fits.
data Opening { operator: Size, place: Size, lost_margin: Int }

// Until it's finished, a splice is only pencilled in: its operator is settled, but not its time.
pub type Roster {
  pub readonly shift: Shift,
  pub readonly entries: List<Entry>,
  lists: List<List<Booking>>,  // Each operator's splices, in the order that they'll be done.
  turn: Size,
}

pub fn Roster.new(shift: Shift) -> Roster {
  Roster { shift, entries: [], lists: List.filled(shift.operators, List<Booking>()), turn: 0 }
}

// Returns the booking with the times that are left to it at this place in the list.
fn Booking.squeezed_into(self, list: [Booking], place: Size, splice_time: Int) -> Booking {
  var booking = self
  if place > 0 {
    booking.earliest = max(@earliest, list[place - 1].earliest + splice_time)
  }

  if place < list.size {
    booking.latest = min(@latest, list[place].latest - splice_time)
  }

  booking
}

// Returns the opening that costs the least margin, of this splice or one that it delays. A tie goes
// to the operator whose turn comes first, and to the end of their list. So a splice only leaves its
// turn if some splice has had to wait for a previous runout.
fn Roster.best_opening(self, booking: Booking) -> Opening? {
  var best: Opening? = none
  for waited in 0..@lists.size {
    operator = (@turn + waited) % @lists.size
    list = @lists[operator]
    var delays_none = last_time  // The last start that keeps the margins of the splices below.
    for place in reverse 0..list.size + 1 {
      if place < list.size {
        delays_none = min(delays_none, list[place].with_margin) - @shift.splice_time
      }

      squeezed = booking.squeezed_into(list, place, @shift.splice_time)
      if squeezed.earliest > squeezed.latest { continue }
      lost_margin = max(squeezed.earliest - min(booking.with_margin, delays_none), 0)
      if best is some(other) and other.lost_margin <= lost_margin { continue }
      best = Opening { operator, place, lost_margin }
      if lost_margin == 0 { return best }
    }
  }

  best
}

// Inserts the booking, and takes the time that it needs from those below and above it.
fn insert(edit list: List<Booking>, place: Size, booking: Booking, splice_time: Int) {
  list.insert(place, booking)
  for at in place + 1..list.size {
    list[at].earliest = max(list[at].earliest, list[at - 1].earliest + splice_time)
  }

  for at in reverse 0..place {
    list[at].latest = min(list[at].latest, list[at + 1].latest - splice_time)
  }
}

// Adds an entry for the reel, and returns true if it gets a splice. No later reel can take that
// away, so add the most urgent first.
pub fn Roster.add(edit self, take reel: Reel) -> Bool {
  var outcome: Outcome = :not_due
  if @shift.deadline(reel) is some(deadline) {
    outcome = :uncovered
    runout = reel.runout else panic("a reel that's due has a runout")
    booking = Booking {
      entry: @entries.size,
      earliest: max(@shift.start, reel.feeds_from else @shift.start),
      latest: deadline - @shift.splice_time,
      with_margin: runout - max(@shift.margin, 1) - @shift.splice_time,
    }

    if reel.spare is not none and @best_opening(booking) is some(opening) {
      Opening { operator, place, .. } = opening
      squeezed = booking.squeezed_into(@lists[operator], place, @shift.splice_time)
      insert(edit @lists[operator], place, squeezed, @shift.splice_time)
      @turn = (operator + 1) % @lists.size
      start = squeezed.earliest
      outcome = :splice(Splice { operator, start, end: start + @shift.splice_time })
    }
  }

  @entries.push(Entry { reel, outcome })
  outcome is :splice(_)
}

// Returns the entries, with each splice as close to its margin as the operator's next one allows.
pub fn Roster.finish(take self) -> List<Entry> {
  var entries = take @entries
  for operator, list in @lists {
    var next_start = @shift.end
    for booking in reverse list {
      wanted_end = @shift.wanted_end(entries[booking.entry].reel)
      start = max(booking.earliest, min(wanted_end, next_start) - @shift.splice_time)
      entries[booking.entry].outcome =
        :splice(Splice { operator, start, end: start + @shift.splice_time })
      next_start = start
    }
  }

  entries
}
