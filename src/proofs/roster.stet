// What roster.stet's proofs say about an operator's list.
part of roster

// Whether `latest` is no earlier than the splice's margin, the break and what comes next make it.
spec fn leaves_room(booking: Booking, next_start: Int, shift: Shift) -> Bool {
  last_end = min(booking.runout - max(shift.margin, 1), next_start)
  booking.latest >= last_clear_start(last_end - shift.splice_time, shift)
}

// Whether each splice has a start that leaves time for the others, and `latest` is no earlier than
// the splices below make it.
spec fn is_workable(list: [Booking], shift: Shift) -> Bool {
  every at, booking in list {
    booking.earliest <= booking.latest
      and avoids_break(booking.earliest, shift)
      and avoids_break(booking.latest, shift)
      and if at + 1 < list.size {
        next = list[at + 1]
        booking.earliest + shift.splice_time <= next.earliest
          and booking.latest + shift.splice_time <= next.latest
          and leaves_room(booking, next.latest, shift)
      } else {
        leaves_room(booking, shift.end, shift)
      }
  } and every booking in list { booking.latest + shift.splice_time <= shift.end }
}

spec fn is_booking_of(operator: Int, booking: Booking, entries: [Entry], shift: Shift) -> Bool {
  entries.get(booking.entry) is some(entry)
    and entry.outcome is :splice(splice)
    and splice.operator == operator
    and may_start(booking.earliest, entry.reel, shift)
    and may_start(booking.latest, entry.reel, shift)
    and entry.reel.forecast is :runs_out(runout, _)
    and booking.runout == runout
}

// Whether the booking is for the next entry, whose reel is due and has a spare, and nothing but the
// reel and the shift limits its times.
spec fn is_new_booking(booking: Booking, reel: Reel, entries: [Entry], shift: Shift) -> Bool {
  booking.entry == entries.size
    and reel.spare is not none
    and reel.forecast is :runs_out(runout, _)
    and runout <= shift.end + shift.handover
    and booking.runout == runout
    and booking.earliest == first_clear_start(max(shift.start, reel.feeds_from else 0), shift)
    and booking.latest == last_clear_start(min(runout - 1, shift.end) - shift.splice_time, shift)
}

spec fn is_given_to(operator: Int, entry: Entry) -> Bool {
  entry.outcome is :splice(splice) and splice.operator == operator
}

// Whether the list has each of the operator's splices once, and nothing else.
spec fn is_list_of(operator: Int, list: [Booking], entries: [Entry], shift: Shift) -> Bool {
  opaque
  (every booking in list { is_booking_of(operator, booking, entries, shift) })
    and (every j in 0..list.size {
      every i in 0..j { list[i].entry != list[j].entry }
    })
    and every at, entry in entries {
      if is_given_to(operator, entry) {
        any booking in list { booking.entry == at }
      }
    }
}

spec fn fits(booking: Booking, list: [Booking], place: Int, shift: Shift) -> Bool {
  if not (0 <= place <= list.size) { return false }
  earliest = if place > 0 {
    max(booking.earliest, first_clear_start(list[place - 1].earliest + shift.splice_time, shift))
  } else {
    booking.earliest
  }

  earliest <= booking.latest
    and (place == list.size
      or earliest <= last_clear_start(list[place].latest - shift.splice_time, shift))
}

spec fn is_open_to(
  booking: Booking,
  opening: Opening,
  lists: [List<Booking>],
  shift: Shift,
) -> Bool {
  opening.operator < lists.size and fits(booking, lists[opening.operator], opening.place, shift)
}

spec fn fits_nowhere(booking: Booking, list: [Booking], shift: Shift) -> Bool {
  every place in 0..list.size + 1 { not fits(booking, list, place, shift) }
}

// Whether this splice would overlap one that starts at `start`, wherever it's placed.
spec fn is_in_the_way(booking: Booking, start: Int, splice_time: Int) -> Bool {
  start < booking.earliest + splice_time and booking.latest < start + splice_time
}

// This stays true as the list grows, since each booking's times only narrow.
spec fn has_no_room(list: [Booking], reel: Reel, shift: Shift) -> Bool {
  opaque
  every start: Int {
    if may_start(start, reel, shift) {
      any booking in list { is_in_the_way(booking, start, shift.splice_time) }
    }
  }
}

spec fn is_narrowed(booking: Booking, before: Booking) -> Bool {
  booking.entry == before.entry
    and booking.runout == before.runout
    and booking.earliest >= before.earliest
    and booking.latest <= before.latest
}

spec fn is_inserted(list: [Booking], before: [Booking], place: Int, added: Booking) -> Bool {
  0 <= place <= before.size
    and list.size == before.size + 1
    and is_narrowed(list[place], added)
    and (every at in 0..place { is_narrowed(list[at], before[at]) })
    and (every at in place..before.size { is_narrowed(list[at + 1], before[at]) })
}

proof fn inserting_keeps_list(
  operator: Int,
  list: [Booking],
  before: [Booking],
  place: Int,
  booking: Booking,
  entries: [Entry],
  added: Entry,
  shift: Shift,
) {
  require is_list_of(operator, before, entries, shift) and is_inserted(list, before, place, booking)
  require is_workable(list, shift)
  require booking.entry == entries.size
    and is_booking_of(operator, booking, entries + [added], shift)
  claim is_list_of(operator, list, entries + [added], shift)

  prove every at in 0..place { is_narrowed(list[at], before[at]) }
  prove every at in place + 1..list.size { is_narrowed(list[at], before[at - 1]) }
  prove every at in 0..list.size { is_booking_of(operator, list[at], entries + [added], shift) }
  prove every j in 0..list.size {
    every i in 0..j { list[i].entry != list[j].entry }
  }
}

proof fn inserting_makes_no_room(
  list: [Booking],
  before: [Booking],
  place: Int,
  added: Booking,
  entries: [Entry],
  shift: Shift,
) {
  require is_inserted(list, before, place, added)
  require every entry in entries {
    if lacks_time(entry) { has_no_room(before, entry.reel, shift) }
  }

  claim every entry in entries {
    if lacks_time(entry) { has_no_room(list, entry.reel, shift) }
  }
}

proof fn no_fit_is_no_room(booking: Booking, lists: [List<Booking>], reel: Reel, shift: Shift) {
  require every list in lists { fits_nowhere(booking, list, shift) }
  require every start: Int {
    if may_start(start, reel, shift) { booking.earliest <= start <= booking.latest }
  }

  claim every list in lists { has_no_room(list, reel, shift) } by {
    prove every start: Int {
      if may_start(start, reel, shift) {
        any other in list { is_in_the_way(other, start, shift.splice_time) }
      }
    } by {
      place = list.find_where(other => start < other.earliest + shift.splice_time) else list.size
      prove not fits(booking, list, place, shift)
      prove place < list.size and is_in_the_way(list[place], start, shift.splice_time)
    }
  }
}

// When the list's splice starts. The end of the shift comes after the last.
spec fn start_at(at: Int, list: [Booking], entries: [Entry], shift: Shift) -> Int {
  if list.get(at) is some(booking)
      and entries.get(booking.entry) is some(entry)
      and entry.outcome is :splice(splice) {
    splice.start
  } else {
    shift.end
  }
}

spec fn is_placed(at: Int, list: [Booking], entries: [Entry], shift: Shift) -> Bool {
  list.get(at) is some(booking)
    and entries.get(booking.entry) is some(entry)
    and entry.outcome is :splice(splice)
    and booking.earliest <= splice.start <= booking.latest
    and splice.end == splice.start + shift.splice_time
    and avoids_break(splice.start, shift)
    and (every later in at + 1..list.size { splice.end <= start_at(later, list, entries, shift) })
    and (splice.end == start_at(at + 1, list, entries, shift)
      or not keeps_margin(splice.end - splice.end % 60 + 60, entry.reel, shift)
      or (shift.crew_break is some(crew_break)
        and splice.end == crew_break.start
        and (start_at(at + 1, list, entries, shift) < crew_break.end + shift.splice_time
          or not keeps_margin(
            (crew_break.end + shift.splice_time + 59) / 60 * 60,
            entry.reel,
            shift,
          ))))
}

spec fn is_all_placed(list: [Booking], entries: [Entry], shift: Shift) -> Bool {
  opaque
  every at in 0..list.size { is_placed(at, list, entries, shift) }
}

proof fn stays_placed(list: [Booking], entries: [Entry], before: [Entry], shift: Shift) {
  require is_all_placed(list, before, shift)
  require every booking in list { entries.get(booking.entry) == before.get(booking.entry) }
  claim is_all_placed(list, entries, shift)
}

proof fn placed_splice_is_sound(
  index: Int,
  operator: Int,
  list: [Booking],
  entries: [Entry],
  shift: Shift,
) {
  require is_list_of(operator, list, entries, shift) and is_all_placed(list, entries, shift)
  require 0 <= index < entries.size and is_given_to(operator, entries[index])
  claim entries[index].outcome is :splice(splice)
    and splice.end == splice.start + shift.splice_time
    and may_start(splice.start, entries[index].reel, shift)
    and every j, other in entries {
      j == index or is_clear_of(other.outcome, operator, splice.start, splice.end)
    }

  claim is_postponed(entries[index], entries, shift)
}

// A booking that was in the way while it was pencilled in is still in the way once it has its time.
proof fn no_room_is_busy(
  operator: Int,
  start: Int,
  reel: Reel,
  list: [Booking],
  entries: [Entry],
  shift: Shift,
) {
  require is_list_of(operator, list, entries, shift) and is_all_placed(list, entries, shift)
  require has_no_room(list, reel, shift) and may_start(start, reel, shift) and start <= shift.end
  claim any other in entries {
    not is_clear_of(other.outcome, operator, start, start + shift.splice_time)
  }
}

proof fn placed_lists_are_well_dealt(roster: Roster, entries: [Entry]) {
  require are_retimed(entries, roster.entries)
  require every list in roster.lists { is_all_placed(list, entries, roster.shift) }
  claim every entry in entries { is_in_time(entry, roster.shift) }
  claim is_never_double_booked(entries)
  claim every entry in entries { is_postponed(entry, entries, roster.shift) }
  claim is_well_dealt(entries, roster.shift)

  shift = roster.shift

  prove every at, entry in entries {
    is_in_time(entry, shift)
      and waits_for_reel(entry)
      and is_postponed(entry, entries, shift)
      and if entry.outcome is :splice(splice) {
        every j, other in entries {
          j == at or is_clear_of(other.outcome, splice.operator, splice.start, splice.end)
        }
      }
  } by {
    if entry.outcome is :splice(splice) {
      placed_splice_is_sound(at, splice.operator, roster.lists[splice.operator], entries, shift)
    }
  }

  prove every at, entry in entries {
    if lacks_time(entry) { is_nobody_free(entry.reel, entries, shift) }
  } by {
    prove lacks_time(roster.entries[at])
    prove every operator in 0..shift.operators {
      every start: Int {
        if may_start(start, entry.reel, shift) {
          any other in entries {
            not is_clear_of(other.outcome, operator, start, start + shift.splice_time)
          }
        }
      }
    } by {
      no_room_is_busy(operator, start, entry.reel, roster.lists[operator], entries, shift)
    }
  }
}
