// Chooses which operator gets a splice, and its place in their list.
part of roster

// A place in an operator's list where a new splice fits.
data Opening { operator: Size, place: Size }

// Splices are dealt in rounds, just as they are without spares, until that would begin one before
// its slot's previous runout. From then on, each goes where it costs least.
type Dealing = in_rounds(round_start: Int) | by_cost

type Dealer { turn: Size, dealing: Dealing }

fn Dealer.new(shift: Shift) -> Dealer {
  Dealer { turn: 0, dealing: :in_rounds(shift.put_off(shift.start)) }
}

// Returns where the booking goes, and passes the turn to the following operator. If it fits
// nowhere, nothing changes.
fn Dealer.deal(edit self, booking: Booking, lists: [List<Booking>], shift: Shift) -> Opening? {
  proved require @turn < lists.size or @turn == 0
  claim @turn < lists.size or @turn == 0
  claim match result {
    some(opening) => is_open_to(booking, opening, lists, shift)
    none => every list in lists { fits_nowhere(booking, list, shift) }
  }

  if @dealing is :in_rounds(round_start)
      and lists.get(@turn) is some(list)
      and keeps_to_round(booking, list, round_start, shift) {
    opening = Opening { operator: @turn, place: list.size }
    @turn = (@turn + 1) % lists.size
    if @turn == 0 {
      @dealing = :in_rounds(shift.put_off(round_start + shift.splice_time))
    }

    return opening
  }

  opening = try cheapest_opening(booking, lists, @turn, shift)
  @turn = (opening.operator + 1) % lists.size
  @dealing = :by_cost
  opening
}

// Returns whether the splice can go at the end of the list, and have the time that it would have
// without spares.
//
// Without spares, a splice is pencilled in at the start of its round, and is then postponed towards
// its wanted start. So it never begins after the later of those two times. With spares, it and the
// splices above it must also wait for their slots' previous runouts. If that holds it up until
// after both times, then dealing in rounds would have begun one of them too early.
fn keeps_to_round(booking: Booking, list: [Booking], round_start: Int, shift: Shift) -> Bool {
  claim if result { fits(booking, list, list.size, shift) }

  at_end = booking.squeezed_into(list, list.size, shift)
  last_start_without_spares = max(round_start, shift.wanted_start(booking.runout))
  at_end.earliest <= at_end.latest and at_end.earliest <= last_start_without_spares
}

// What a splice costs at one opening. Costs are compared field by field, so each field outweighs
// all those after it.
data Cost {
  pushes_past_break: Bool,  // A more urgent splice would have to follow the break to make room.
  is_put_off: Bool,         // It would follow the break, though its margin calls for it sooner.
  lost_margin: Int,         // The most that it takes from any one splice, itself included.
}

Cost is Ordered

const no_cost = Cost { pushes_past_break: false, is_put_off: false, lost_margin: 0 }

data Offer { opening: Opening, cost: Cost }

// Sums up the splices below a place in a list. A start there is free if it takes no margin from
// them. Short of pushing one past the break, a new splice only delays those on its own side of it,
// so each side has its own last free start.
data Below {
  last_free_start_before_break: Int = last_time,
  last_free_start_after_break: Int = last_time,
  work_before_break: Int = 0,  // How long the splices on that side take.
}

// Returns the last start that takes no margin from the splice, beyond what it has lost already.
fn Booking.last_free_start(self, shift: Shift) -> Int {
  max(shift.last_start_with_margin(@runout), @earliest)
}

// Takes in the next splice up the list.
fn Below.add(edit self, booking: Booking, shift: Shift) {
  own = booking.last_free_start(shift)
  if shift.is_after_break(booking.earliest) {
    @last_free_start_after_break = min(@last_free_start_after_break, own) - shift.splice_time
  } else {
    @last_free_start_before_break = min(@last_free_start_before_break, own) - shift.splice_time
    @work_before_break += shift.splice_time
  }
}

// Returns what it costs to start the booking at this time, just above these splices.
fn Below.cost_of(self, booking: Booking, start: Int, shift: Shift) -> Cost {
  follows_break = shift.is_after_break(start)
  last_free_start = min(
    booking.last_free_start(shift),
    if follows_break { @last_free_start_after_break } else { @last_free_start_before_break },
  )

  Cost {
    pushes_past_break: @work_before_break > 0
      and shift.is_after_break(shift.put_off(start + @work_before_break)),
    is_put_off: follows_break and not shift.is_after_break(shift.wanted_start(booking.runout)),
    lost_margin: max(start - last_free_start, 0),
  }
}

// Returns false if the booking fits nowhere in the list, even without a break. On a crowded line
// that's most lists, and it's quicker to find than what each place would cost.
fn may_fit(booking: Booking, list: [Booking], shift: Shift) -> Bool {
  claim result or fits_nowhere(booking, list, shift)

  var latest = booking.latest
  for above in reverse list {
    if max(booking.earliest, above.earliest + shift.splice_time) <= latest { return true }
    latest = min(booking.latest, above.latest - shift.splice_time)
  }

  booking.earliest <= latest
}

// Returns the opening that costs least. A tie goes to the operator whose turn comes first, and to
// the end of their list.
//
// The winner never pushes a splice past the break. The new splice is the least urgent so far, so
// it could always follow the break in that one's place.
fn cheapest_opening(
  booking: Booking,
  lists: [List<Booking>],
  turn: Size,
  shift: Shift,
) -> Opening? {
  proved require turn < lists.size or turn == 0
  claim match result {
    some(opening) => is_open_to(booking, opening, lists, shift)
    none => every list in lists { fits_nowhere(booking, list, shift) }
  }

  var best: Offer? = none
  for waited in 0..lists.size {
    invariant if best is some(offer) {
      is_open_to(booking, offer.opening, lists, shift)
    } else {
      every other, list in lists {
        if (if other >= turn { other - turn } else { other - turn + lists.size }) < waited {
          fits_nowhere(booking, list, shift)
        }
      }
    }

    operator = (turn + waited) % lists.size
    list = lists[operator]
    if not may_fit(booking, list, shift) { continue }
    var below = Below {}
    for place in reverse 0..list.size + 1 {
      if place < list.size { below.add(list[place], shift) }
      squeezed = booking.squeezed_into(list, place, shift)
      if squeezed.earliest > squeezed.latest { continue }
      cost = below.cost_of(booking, squeezed.earliest, shift)
      if best is some(offer) and offer.cost <= cost { continue }
      opening = Opening { operator, place }
      if cost == no_cost { return opening }
      best = Offer { opening, cost }
    }
  }

  best?.opening
}
