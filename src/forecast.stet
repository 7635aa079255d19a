// Works out when a reel runs out. The arithmetic is exact, and each result is rounded down.

// The last second of the year 9999, which is as far as a date can be written.
pub const last_time = 253_402_300_799

pub type Time = Int where 0 <= it <= last_time  // Seconds since 1970, in UTC.
pub type Count = Int where it >= 0, "can't be negative"
pub type Total = i128 where it >= 0  // Several Counts together, which may not fit in one.

pub type Fraction = Decimal(6)
pub type Percent = Fraction where 0 <= it <= 100, "must be from 0 to 100"
pub type BoardsPerHour = Fraction where it > 0, "must be more than 0"

// These are in a Fraction's units, which are millionths. The spec functions write out their own
// numbers, so that a slip in one of these breaks a claim.
const hundred_percent = 100_000_000
const one_board_per_second = 3_600_000_000

// What the lead's export says about one slot, with the parts of any spares that have been joined
// on. With no picks, the job doesn't use the slot.
pub data Supply { remaining: Total, picks_per_board: Count, rejects: Percent }

// Whether the remaining count, less the expected rejects, is enough for this many boards.
spec fn Supply.can_build(self, boards: Int) -> Bool {
  boards * @picks_per_board * 100 * 1_000_000
    <= @remaining * 100 * 1_000_000 - @remaining * @rejects.units
}

// Whether the line has begun more than this many boards after running for this many seconds.
spec fn has_passed(boards: Int, seconds: Int, rate: BoardsPerHour) -> Bool {
  seconds * rate.units > boards * 3600 * 1_000_000
}

// Until the forecast, the line only works on boards that the reel can build. With no forecast, that
// holds to the end of the calendar.
pub spec fn Supply.is_never_late(
  self,
  forecast: Time?,
  counted_at: Time,
  rate: BoardsPerHour,
) -> Bool {
  every boards: Int {
    if has_passed(boards, (forecast else last_time) - counted_at, rate) { @can_build(boards + 1) }
  }
}

// A second after the forecast, the line has passed every board that the reel can build.
pub spec fn Supply.is_never_early(
  self,
  forecast: Time?,
  counted_at: Time,
  rate: BoardsPerHour,
) -> Bool {
  if forecast is some(runout) {
    every boards: Int {
      if @can_build(boards) { has_passed(boards, runout + 1 - counted_at, rate) }
    }
  }
}

fn Supply.whole_boards(self) -> Total {
  require @picks_per_board > 0
  claim @can_build(result) and not @can_build(result + 1)

  good_parts = @remaining * (hundred_percent - @rejects.units) / hundred_percent
  good_parts / @picks_per_board
}

// Returns when the reel's last whole board is finished, if the line runs without a stop from the
// time of the count. Returns none if the job doesn't use the reel, or it lasts past `last_time`.
pub fn Supply.runout(self, counted_at: Time, rate: BoardsPerHour) -> Time? {
  claim @is_never_late(result, counted_at, rate)
  claim @is_never_early(result, counted_at, rate)

  if @picks_per_board == 0 { return none }
  seconds = @whole_boards() * one_board_per_second / rate.units
  Time.of(counted_at + seconds)
}
