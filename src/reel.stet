// A slot's reel, and the one that follows it once a spare is spliced on.
import ./forecast { BoardsPerHour, Supply, Time, last_time }
import ./stock { Spare }

// What a slot feeds from until one runout. Only a plan with spares has several for a slot.
pub data Reel {
  slot: Text,
  part: Text,
  runout: Time?,
  supply: Supply? = none,    // What the runout is forecast from, if the job uses the slot.
  feeds_from: Time? = none,  // The slot's previous runout.
  spare: Spare? = none,      // The reel that's to follow this one.
}

// Returns a key that sorts reels by their runouts, with those that have none last.
pub fn Reel.runout_order(self) -> Int { @runout else last_time + 1 }

// Returns what the slot feeds from next. A splice joins the tapes, so leftover parts carry on.
pub fn Reel.followed_by(self, spare: Spare, counted_at: Time, rate: BoardsPerHour) -> Reel {
  claim result.supply is some(supply)
    and supply.is_never_late(result.runout, counted_at, rate)
    and supply.is_never_early(result.runout, counted_at, rate)

  so_far = @supply else panic("a reel that runs out is on the job")
  supply = Supply { ..so_far, remaining: so_far.remaining + spare.remaining }
  Reel {
    slot: @slot,
    part: @part,
    runout: supply.runout(counted_at, rate),
    supply,
    feeds_from: @runout,
  }
}
