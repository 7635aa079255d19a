// Follows each slot from one reel to the next, giving out the spares as they're needed.
part proofs/runouts

import ./forecast { BoardsPerHour, Time, last_time }
import ./reel { Reel }
import ./roster { Roster }
import ./schedule { Entry, is_in_runout_order, is_in_time, is_never_double_booked, is_postponed }
import ./shift { Shift }
import ./stock { Fit, Spare, Stock }

// Whether the reel's runout is the one that its supply gives.
pub spec fn is_forecast(reel: Reel, counted_at: Time, rate: BoardsPerHour) -> Bool {
  opaque
  reel.forecast.is_exact(counted_at, rate)
}

// Whether there's one reel for each slot, and it's the one that was counted.
pub spec fn are_first_reels(reels: [Reel], counted_at: Time, rate: BoardsPerHour) -> Bool {
  (every reel in reels {
    is_forecast(reel, counted_at, rate) and reel.feeds_from is none and reel.spare is none
  })
    and every j in 0..reels.size {
      every i in 0..j { reels[i].slot != reels[j].slot }
    }
}

// The position of the slot's last entry before `end`.
spec fn last_of(slot: Str, entries: [Entry], end: Int) -> Int? {
  decreases end
  claim if result is some(at) {
    0 <= at < end and at < entries.size and entries[at].reel.slot == slot
  }

  if end <= 0 { return none }
  if entries.get(end - 1) is some(entry) and entry.reel.slot == slot {
    end - 1
  } else {
    last_of(slot, entries, end - 1)
  }
}

// Whether the reel takes over at the entry's runout, with all the parts so far and the spare's.
spec fn takes_over(reel: Reel, previous: Entry) -> Bool {
  previous.outcome is :splice(_)
    and reel.part == previous.reel.part
    and previous.reel.forecast is :runs_out(runout, so_far)
    and reel.feeds_from == runout
    and previous.reel.spare is some(spare)
    and reel.forecast.supply() is some(supply)
    and supply.remaining == so_far.remaining + spare.remaining
    and supply.picks_per_board == so_far.picks_per_board
    and supply.rejects == so_far.rejects
}

// Whether the reel is what its slot feeds from after the entries before `end`.
spec fn comes_next(reel: Reel, entries: [Entry], end: Int, reels: [Reel]) -> Bool {
  match last_of(reel.slot, entries, end) {
    some(previous) => takes_over(reel, entries[previous])
    none => reels.has(Reel { ..reel, spare: none })
  }
}

spec fn is_closed(slot: Str, entries: [Entry]) -> Bool {
  last_of(slot, entries, entries.size) is some(last) and entries[last].outcome is not :splice(_)
}

// Whether each slot's entries run from its first reel, one splice at a time, to a runout that's
// uncovered or isn't due.
pub spec fn follows_each_slot(
  entries: [Entry],
  reels: [Reel],
  counted_at: Time,
  rate: BoardsPerHour,
) -> Bool {
  (every entry in entries { is_forecast(entry.reel, counted_at, rate) })
    and (every at, entry in entries { comes_next(entry.reel, entries, at, reels) })
    and (every reel in reels { is_closed(reel.slot, entries) })
}

// Whether each spare that's named is from the stock, is of its slot's part, and is only named once.
pub spec fn uses_stock_once(entries: [Entry], spares: [Spare]) -> Bool {
  every j, entry in entries {
    if entry.reel.spare is some(spare) {
      spares.has(spare) and spare.part == entry.reel.part and every i in 0..j {
        if entries[i].reel.spare is some(other) { other.name != spare.name }
      }
    }
  }
}

// Whether the reel feeds for longer than a splice and its margin take, and either isn't due or has
// a window that an idle crew could splice it in.
spec fn can_be_covered(reel: Reel, shift: Shift) -> Bool {
  if reel.forecast is :runs_out(runout, _) {
    reel.feeds_from is some(previous)
      and runout - previous > shift.splice_time + shift.margin
      and (runout > shift.end + shift.handover
        or any start: Int { roster.may_start(start, reel, shift) })
  }
}

spec fn would_do(
  spare: Spare,
  reel: Reel,
  counted_at: Time,
  rate: BoardsPerHour,
  shift: Shift,
) -> Bool {
  spare.part == reel.part and can_be_covered(reel.followed_by(spare, counted_at, rate), shift)
}

// Whether a runout that's due gets no spare, or one that's sure to leave its slot uncovered.
spec fn is_stranded(entry: Entry, counted_at: Time, rate: BoardsPerHour, shift: Shift) -> Bool {
  entry.outcome is not :not_due
    and not (entry.reel.spare is some(spare)
      and would_do(spare, entry.reel, counted_at, rate, shift))
}

// Whether a slot is only stranded once every spare that would do has gone to an earlier runout.
pub spec fn strands_no_slot(
  entries: [Entry],
  spares: [Spare],
  counted_at: Time,
  rate: BoardsPerHour,
  shift: Shift,
) -> Bool {
  opaque
  every at, entry in entries {
    if is_stranded(entry, counted_at, rate, shift) {
      every spare in spares {
        if would_do(spare, entry.reel, counted_at, rate, shift) {
          any earlier in entries[..at] { earlier.reel.spare == spare }
        }
      }
    }
  }
}

// A slot's next runout, and where the slot is listed.
data Pending { reel: Reel, position: Size }

fn Pending.order(self) -> (Int, Int) { (@reel.runout_order(), @position) }
fn is_sooner(a: Pending, b: Pending) -> Bool { a.order() < b.order() }

// The next reel has to feed for long enough to have a splice of its own, and its margin. It's a
// last resort if the break or the shift's end would still leave that splice no window.
fn fit_of(next: Reel, shift: Shift) -> Fit {
  claim (result is :good) == can_be_covered(next, shift)

  runout = next.forecast.runout() else return :good
  previous = next.feeds_from else panic("a spare follows a runout")
  if runout - previous <= shift.splice_time + shift.margin { return :too_small }
  if shift.due_runout(next) is none { return :good }
  deadline = shift.deadline(runout)
  start = shift.first_start(next)
  prove start + shift.splice_time > deadline or roster.may_start(start, next, shift)
  if start + shift.splice_time <= deadline { :good } else { :last_resort }
}

// Returns an entry for each runout, earliest first. `reels` has each slot's first.
pub fn settle(
  reels: [Reel],
  spares: [Spare],
  counted_at: Time,
  rate: BoardsPerHour,
  shift: Shift,
) -> List<Entry> {
  proved require are_first_reels(reels, counted_at, rate) and stock.are_distinct(spares)
  claim every entry in result { is_in_time(entry, shift) }
  claim is_never_double_booked(result)
  claim every entry in result { is_postponed(entry, result, shift) }
  claim roster.is_well_dealt(result, shift)
  claim is_in_runout_order(result)
  claim follows_each_slot(result, reels, counted_at, rate)
  claim uses_stock_once(result, spares)
  claim strands_no_slot(result, spares, counted_at, rate, shift)

  firsts = List.filled_by(reels.size, position => Pending { reel: reels[position], position })
  spec listed = firsts
  proof starts_on_track(listed, reels, counted_at, rate)
  var pending = Heap.of(firsts, is_sooner), in_stock = Stock(spares), crew = Roster(shift)
  while not pending.is_empty() {
    invariant is_heap(pending.items(), is_sooner)
    invariant is_in_runout_order(crew.entries)
    invariant every entry in crew.entries {
      every next in pending.items() { due_at(entry.reel) <= due_at(next.reel) }
    }

    // This is why each slot is followed to its last runout.
    invariant is_on_track(pending.items(), crew.entries, reels, counted_at, rate)

    // This is why no spare goes out twice, and none that would do is overlooked.
    invariant is_accounted_for(crew.entries, spares, in_stock.is_taken)
    invariant strands_no_slot(crew.entries, spares, counted_at, rate, shift)

    spec waiting = pending.items()
    spec settled = crew.entries
    spec was_taken = in_stock.is_taken
    soonest = pending.pop(is_sooner) else panic("a runout is pending")
    spec others = pending.items()
    proof any_order_is_on_track(others + [soonest], waiting, settled, reels, counted_at, rate)

    var given: Size? = none
    if shift.due_runout(soonest.reel) is not none {
      given = in_stock.give_out(
        soonest.reel.part,
        spare => fit_of(soonest.reel.followed_by(spare, counted_at, rate), shift),
      )
    }

    reel = Reel { ..soonest.reel, spare: given.map(at => spares[at]) }
    is_spliced = crew.add(reel)
    spec entry = crew.entries[settled.size]
    proof giving_is_accounted_for(settled, entry, spares, was_taken, in_stock.is_taken, given)
    proof giving_strands_no_slot(settled, entry, spares, was_taken, counted_at, rate, shift)
    if is_spliced {
      spare = reel.spare else panic("a splice has a spare")
      next = Pending { ..soonest, reel: soonest.reel.followed_by(spare, counted_at, rate) }
      prove due_at(reel) <= due_at(next.reel)
      proof settling_stays_on_track(
        others,
        soonest,
        [next],
        settled,
        entry,
        reels,
        counted_at,
        rate,
      )
      spec with_next = others + [next]
      pending.push(next, is_sooner)
      proof any_order_is_on_track(pending.items(), with_next, crew.entries, reels, counted_at, rate)
    } else {
      proof settling_stays_on_track(others, soonest, [], settled, entry, reels, counted_at, rate)
    }
  }

  spec pencilled = crew.entries
  entries = crew.finish()
  proof retiming_follows_each_slot(entries, pencilled, reels, counted_at, rate)
  proof retiming_strands_no_slot(entries, pencilled, spares, counted_at, rate, shift)
  entries
}
