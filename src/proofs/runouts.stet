// What holds each time around the loop in runouts.stet, and why.
part of runouts

spec fn due_at(reel: Reel) -> Int {
  if reel.forecast is :runs_out(runout, _) { runout } else { last_time + 1 }
}

// Whether the entries are right so far, and each slot that isn't closed has its next reel pending.
spec fn is_on_track(
  pending: [Pending],
  entries: [Entry],
  reels: [Reel],
  counted_at: Time,
  rate: BoardsPerHour,
) -> Bool {
  opaque
  (every entry in entries { is_forecast(entry.reel, counted_at, rate) })
    and (every at, entry in entries { comes_next(entry.reel, entries, at, reels) })
    and (every next in pending {
      is_forecast(next.reel, counted_at, rate)
        and comes_next(next.reel, entries, entries.size, reels)
    })
    and (every slot: Text { pending_for(slot, pending) <= 1 })
    and (every reel in reels {
      pending_for(reel.slot, pending) == 1 or is_closed(reel.slot, entries)
    })
}

spec fn pending_for(slot: Str, pending: [Pending]) -> Int {
  pending.count(next => next.reel.slot == slot)
}

proof fn starts_on_track(pending: [Pending], reels: [Reel], counted_at: Time, rate: BoardsPerHour) {
  require are_first_reels(reels, counted_at, rate)
  require pending.size == reels.size and every at, reel in reels { pending[at].reel == reel }
  claim is_on_track(pending, [], reels, counted_at, rate)
}

proof fn any_order_is_on_track(
  pending: [Pending],
  before: [Pending],
  entries: [Entry],
  reels: [Reel],
  counted_at: Time,
  rate: BoardsPerHour,
) {
  require is_permutation(pending, before) and is_on_track(before, entries, reels, counted_at, rate)
  claim is_on_track(pending, entries, reels, counted_at, rate)
}

// `added` has the slot's next reel, if the entry is a splice.
proof fn settling_stays_on_track(
  others: [Pending],
  soonest: Pending,
  added: [Pending],
  settled: [Entry],
  entry: Entry,
  reels: [Reel],
  counted_at: Time,
  rate: BoardsPerHour,
) {
  require is_on_track(others + [soonest], settled, reels, counted_at, rate)
  require entry.reel == Reel { ..soonest.reel, spare: entry.reel.spare }
  require added.size == if entry.outcome is :splice(_) { 1 } else { 0 }
  require every next in added {
    next.reel.slot == entry.reel.slot
      and takes_over(next.reel, entry)
      and is_forecast(next.reel, counted_at, rate)
  }

  claim is_on_track(others + added, settled + [entry], reels, counted_at, rate)

  entries = settled + [entry]
  prove every slot: Text {
    every end in 0..settled.size + 1 { last_of(slot, entries, end) == last_of(slot, settled, end) }
  }

  prove is_forecast(soonest.reel, counted_at, rate)
    and comes_next(soonest.reel, settled, settled.size, reels)

  prove every slot: Text {
    pending_for(slot, others + [soonest])
      == pending_for(slot, others) + if slot == entry.reel.slot { 1 } else { 0 }
  }

  prove pending_for(entry.reel.slot, others) == 0
}

proof fn retiming_follows_each_slot(
  entries: [Entry],
  before: [Entry],
  reels: [Reel],
  counted_at: Time,
  rate: BoardsPerHour,
) {
  require is_on_track([], before, reels, counted_at, rate) and roster.are_retimed(entries, before)
  claim follows_each_slot(entries, reels, counted_at, rate)

  prove every slot: Text {
    every end in 0..before.size + 1 { last_of(slot, entries, end) == last_of(slot, before, end) }
  }
}

// Whether the stock has given out just the spares that the entries name.
spec fn is_accounted_for(entries: [Entry], spares: [Spare], is_taken: [Bool]) -> Bool {
  opaque
  uses_stock_once(entries, spares)
    and is_taken.size == spares.size
    and (every entry in entries {
      every at, spare in spares {
        if entry.reel.spare is some(named) and named.name == spare.name { is_taken[at] }
      }
    })
    and every at, spare in spares {
      if is_taken[at] {
        any entry in entries { entry.reel.spare == spare }
      }
    }
}

proof fn giving_is_accounted_for(
  settled: [Entry],
  entry: Entry,
  spares: [Spare],
  was_taken: [Bool],
  is_taken: [Bool],
  given: Size?,
) {
  require is_accounted_for(settled, spares, was_taken) and stock.are_distinct(spares)
  require if given is some(at) {
    was_taken.get(at) == false
      and is_taken == was_taken.with_item_at(at, true)
      and spares.get(at) is some(spare)
      and entry.reel.spare == spare
      and spare.part == entry.reel.part
  } else {
    is_taken == was_taken and entry.reel.spare is none
  }

  claim is_accounted_for(settled + [entry], spares, is_taken)
}

proof fn giving_strands_no_slot(
  settled: [Entry],
  entry: Entry,
  spares: [Spare],
  was_taken: [Bool],
  counted_at: Time,
  rate: BoardsPerHour,
  shift: Shift,
) {
  require strands_no_slot(settled, spares, counted_at, rate, shift)
  require is_accounted_for(settled, spares, was_taken)
  require not is_stranded(entry, counted_at, rate, shift) or every at, spare in spares {
    if would_do(spare, entry.reel, counted_at, rate, shift) { was_taken.get(at) == true }
  }

  claim strands_no_slot(settled + [entry], spares, counted_at, rate, shift)
}

proof fn retiming_strands_no_slot(
  entries: [Entry],
  before: [Entry],
  spares: [Spare],
  counted_at: Time,
  rate: BoardsPerHour,
  shift: Shift,
) {
  require strands_no_slot(before, spares, counted_at, rate, shift)
  require roster.are_retimed(entries, before)
  claim strands_no_slot(entries, spares, counted_at, rate, shift)
}
