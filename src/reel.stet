// A slot's reel, and the one that follows it once a spare is spliced on.
import ./forecast { BoardsPerHour, Forecast, Supply, Time, last_time }
import ./stock { Spare }

// What a slot feeds from until one runout. Only a plan with spares has several for a slot.
pub data Reel {
  slot: Text,
  part: Text,
  forecast: Forecast,
  feeds_from: Time? = none,  // The slot's previous runout.
  spare: Spare? = none,      // The reel that's to follow this one.
}

// Returns a key that sorts reels by their runouts, with those that have none last.
pub fn Reel.runout_order(self) -> Int { @forecast.runout() else last_time + 1 }

// Returns what the slot feeds from next. A splice joins the tapes, so leftover parts carry on.
pub fn Reel.followed_by(self, spare: Spare, counted_at: Time, rate: BoardsPerHour) -> Reel {
  claim (result.forecast is :idle) == (@forecast is :idle)
  claim result.forecast.is_exact(counted_at, rate)

  next: Forecast = match @forecast {
    :idle => :idle
    :runs_out(_, so_far) | :outlasts_calendar(so_far) =>
      Supply { ..so_far, remaining: so_far.remaining + spare.remaining }.forecast(counted_at, rate)
  }

  Reel { slot: @slot, part: @part, forecast: next, feeds_from: @forecast.runout() }
}
