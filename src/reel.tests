// Returns a reel for a test that only cares when it runs out. With no runout, its slot is idle.
pub fn reel_until(runout: Time?, slot: Str, part: Str = "p") -> Reel {
  time = runout else return Reel { slot, part, forecast: :idle }
  supply = Supply { remaining: time, picks_per_board: 1, rejects: 0 }
  Reel { slot, part, forecast: :runs_out(time, supply) }
}

// Returns when each reel runs out, at a board a minute.
fn runouts_with(supply: Supply, spares: [Int]) -> List<Time?> {
  var reel = Reel { slot: "s", part: "p", forecast: supply.forecast(0, 60) }
  var runouts = List.filled(1, reel.forecast.runout())
  for remaining in spares {
    next = reel.followed_by(Spare { name: "r", part: "p", remaining }, 0, 60)
    expect next.feeds_from == reel.forecast.runout()
    runouts.push(next.forecast.runout())
    reel = next
  }

  runouts
}

test "parts that are left over carry on to the next reel, less their rejects" {
  expect runouts_with(Supply { remaining: 7, picks_per_board: 4, rejects: 0 }, [7, 2])
    == [60, 180, 240]
  expect runouts_with(Supply { remaining: 15, picks_per_board: 1, rejects: 10 }, [15])
    == [13 * 60, 27 * 60]
}

test "the largest spares don't overflow" {
  most = Int.max_value()
  expect runouts_with(Supply { remaining: most, picks_per_board: most, rejects: 0 }, [most, most])
    == [60, 120, 180]
  expect runouts_with(Supply { remaining: 5, picks_per_board: 1, rejects: 0 }, [most])
    == [300, none]
}
