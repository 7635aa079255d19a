// Decides which reels get a splice, who does each one, and when.
import ./forecast { BoardsPerHour, Time }
import ./reel { Reel }
import ./roster
import ./rounds
import ./runouts
import ./schedule {
  Entry, is_in_runout_order, is_in_time, is_never_double_booked, is_postponed, leaves_break_free,
}
import ./shift { Shift }
import ./stock { Spare }

pub type Plan {
  pub readonly shift: Shift,
  pub readonly entries: List<Entry>,
  pub readonly uses_spares: Bool,
}
  // These hold for every plan, with or without spares.
  claim is_never_double_booked(@entries)
  claim every entry in @entries { is_in_time(entry, @shift) }
  claim every entry in @entries { leaves_break_free(entry, @shift) }
  claim every entry in @entries { is_postponed(entry, @entries, @shift) }
  claim is_in_runout_order(@entries)

  // Each way of dealing has its own rule for when a reel may be left uncovered.
  claim if @uses_spares {
    roster.is_well_dealt(@entries, @shift)
  } else {
    rounds.is_well_dealt(@entries, @shift)
  }

// Plans the first runout of each slot.
pub fn Plan.new(reels: [Reel], shift: Shift) -> Plan {
  // Every slot appears exactly once.
  claim is_permutation(result.entries.map(entry => entry.reel), reels)
  claim result.shift == shift and not result.uses_spares

  by_runout = reels.sorted_by(reel => reel.runout_order())
  Plan { shift, entries: rounds.deal(by_runout, shift), uses_spares: false }
}

// Plans every runout that's due, and not just each slot's first.
pub fn Plan.with_spares(
  reels: [Reel],
  spares: [Spare],
  counted_at: Time,
  rate: BoardsPerHour,
  shift: Shift,
) -> Plan {
  proved require runouts.are_first_reels(reels, counted_at, rate) and stock.are_distinct(spares)
  claim result.shift == shift and result.uses_spares
  claim runouts.follows_each_slot(result.entries, reels, counted_at, rate)
  claim runouts.uses_stock_once(result.entries, spares)
  claim runouts.strands_no_slot(result.entries, spares, counted_at, rate, shift)

  // If nothing is uncovered, no slot runs dry by the end of the handover.
  claim result.entries.any(entry => entry.outcome is :uncovered(_)) or every reel in reels {
    any last in result.entries {
      last.reel.slot == reel.slot
        and if last.reel.forecast is :runs_out(runout, _) { runout > shift.end + shift.handover }
    }
  }

  Plan { shift, entries: runouts.settle(reels, spares, counted_at, rate, shift), uses_spares: true }
}

pub fn Plan.is_all_covered(self) -> Bool {
  @entries.all(entry => entry.outcome is not :uncovered(_))
}
