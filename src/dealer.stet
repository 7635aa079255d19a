// Chooses which operator gets a splice, and its place in their list.
part of roster

// A place in an operator's list where a new splice fits.
data Opening { operator: Size, place: Size }

// Splices are dealt in rounds, just as they are without spares, until that would begin one before
// its slot's previous runout. From then on, each goes where it costs least.
type Dealing = in_rounds(round_start: Int) | by_cost

type Dealer { turn: Size, dealing: Dealing }

fn Dealer.new(shift: Shift) -> Dealer {
  Dealer { turn: 0, dealing: :in_rounds(shift.put_off(shift.start)) }
}

// Returns where the booking goes, and passes the turn to the following operator. If it fits
// nowhere, nothing changes.
fn Dealer.deal(edit self, booking: Booking, lists: [List<Booking>], shift: Shift) -> Opening? {
  proved require @turn < lists.size or @turn == 0
  claim @turn < lists.size or @turn == 0
  claim match result {
    some(opening) => is_open_to(booking, opening, lists, shift)
    none => every list in lists { fits_nowhere(booking, list, shift) }
  }

  if @dealing is :in_rounds(round_start)
      and lists.get(@turn) is some(list)
      and keeps_to_round(booking, list, round_start, shift) {
    opening = Opening { operator: @turn, place: list.size }
    @turn = (@turn + 1) % lists.size
    if @turn == 0 {
      @dealing = :in_rounds(shift.put_off(round_start + shift.splice_time))
    }

    return opening
  }

  opening = try cheapest_opening(booking, lists, @turn, shift)
  @turn = (opening.operator + 1) % lists.size
  @dealing = :by_cost
  opening
}

// Returns whether the splice can go at the end of the list, and have the time that it would have
// without spares.
//
// Without spares, a splice is pencilled in at the start of its round, and is then postponed towards
// its wanted start. So it never begins after the later of those two times. With spares, it and the
// splices above it must also wait for their slots' previous runouts. If that holds it up until
// after both times, then dealing in rounds would have begun one of them too early.
fn keeps_to_round(booking: Booking, list: [Booking], round_start: Int, shift: Shift) -> Bool {
  claim if result { fits(booking, list, list.size, shift) }

  at_end = booking.squeezed_into(list, list.size, shift)
  last_start_without_spares = max(round_start, shift.wanted_start(booking.runout))
  at_end.earliest <= at_end.latest and at_end.earliest <= last_start_without_spares
}

// What the splices below a place in a list ask of a new one there. They can only be delayed by one
// on their own side of the break, so each side has the last start that costs them no margin.
data Below {
  keeps_earlier: Int = last_time,
  keeps_later: Int = last_time,
  earlier_time: Int = 0,  // How long those before the break take.
}

// Returns the last start that takes no margin from the splice, beyond what it has lost already.
fn Booking.last_free_start(self, shift: Shift) -> Int {
  max(shift.last_start_with_margin(@runout), @earliest)
}

// Takes in the next splice up the list.
fn Below.add(edit self, booking: Booking, shift: Shift) {
  if shift.is_after_break(booking.earliest) {
    @keeps_later = min(@keeps_later, booking.last_free_start(shift)) - shift.splice_time
  } else {
    @keeps_earlier = min(@keeps_earlier, booking.last_free_start(shift)) - shift.splice_time
    @earlier_time += shift.splice_time
  }
}

fn Below.is_pushed_past_break(self, start: Int, shift: Shift) -> Bool {
  @earlier_time > 0 and shift.is_after_break(shift.put_off(start + @earlier_time))
}

// Returns the most margin that starting the booking here takes from it, or from a splice below.
fn Below.lost_margin(self, booking: Booking, start: Int, shift: Shift) -> Int {
  delays_none = if shift.is_after_break(start) { @keeps_later } else { @keeps_earlier }
  max(start - min(booking.last_free_start(shift), delays_none), 0)
}

// Returns false if the booking fits nowhere in the list, even without a break. On a crowded line
// that's most lists, and it's quicker to find than what each place would cost.
fn may_fit(booking: Booking, list: [Booking], shift: Shift) -> Bool {
  claim result or fits_nowhere(booking, list, shift)

  var latest = booking.latest
  for above in reverse list {
    if max(booking.earliest, above.earliest + shift.splice_time) <= latest { return true }
    latest = min(booking.latest, above.latest - shift.splice_time)
  }

  booking.earliest <= latest
}

// Returns the opening that takes the least margin from any one splice, but only puts this one off
// for the break if it has to. A tie goes to the operator whose turn comes first, and to the end of
// their list.
fn cheapest_opening(
  booking: Booking,
  lists: [List<Booking>],
  turn: Size,
  shift: Shift,
) -> Opening? {
  proved require turn < lists.size or turn == 0
  claim match result {
    some(opening) => is_open_to(booking, opening, lists, shift)
    none => every list in lists { fits_nowhere(booking, list, shift) }
  }

  wanted_start = shift.wanted_start(booking.runout)
  var best: Opening? = none, least_cost = (false, 0)
  for waited in 0..lists.size {
    invariant if best is some(opening) {
      is_open_to(booking, opening, lists, shift)
    } else {
      every other, list in lists {
        if (if other >= turn { other - turn } else { other - turn + lists.size }) < waited {
          fits_nowhere(booking, list, shift)
        }
      }
    }

    operator = (turn + waited) % lists.size
    list = lists[operator]
    if not may_fit(booking, list, shift) { continue }
    var below = Below {}
    for place in reverse 0..list.size + 1 {
      if place < list.size { below.add(list[place], shift) }
      squeezed = booking.squeezed_into(list, place, shift)
      if squeezed.earliest > squeezed.latest { continue }
      is_put_off =
        shift.is_after_break(squeezed.earliest) and not shift.is_after_break(wanted_start)
      cost = (is_put_off, below.lost_margin(booking, squeezed.earliest, shift))
      if best is not none and least_cost <= cost { continue }

      // The splices below are more urgent, so it's no worse for this one to follow the break
      // instead.
      if best is not none and below.is_pushed_past_break(squeezed.earliest, shift) { continue }
      best = Opening { operator, place }
      least_cost = cost
      if cost == (false, 0) { return best }
    }
  }

  best
}
