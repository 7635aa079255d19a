// Works out when a reel runs out. The arithmetic is exact, and each result is rounded down.

// The last second of the year 9999, which is as far as a date can be written.
pub const last_time = 253_402_300_799

pub type Time = Int where 0 <= it <= last_time  // Seconds since 1970, in UTC.
pub type Count = Int where it >= 0, "can't be negative"
pub type Picks = Int where it > 0
pub type Total = i128 where it >= 0  // Several Counts together, which may not fit in one.

pub type Fraction = Decimal(6)
pub type Percent = Fraction where 0 <= it <= 100, "must be from 0 to 100"
pub type BoardsPerHour = Fraction where it > 0, "must be more than 0"

// These are in a Fraction's units, which are millionths. The spec functions write out their own
// numbers, so that a slip in one of these breaks a claim.
const hundred_percent = 100_000_000
const one_board_per_second = 3_600_000_000

// What the lead's export says about a slot that the job uses, with the parts of any spares that
// have been joined on.
pub data Supply { remaining: Total, picks_per_board: Picks, rejects: Percent }

pub type Forecast =
  | idle  // The job doesn't use the slot.
  | runs_out(Time, Supply)
  | outlasts_calendar(Supply)  // The supply lasts past `last_time`.

// Whether the remaining count, less the expected rejects, is enough for this many boards.
spec fn Supply.can_build(self, boards: Int) -> Bool {
  boards * @picks_per_board * 100 * 1_000_000
    <= @remaining * 100 * 1_000_000 - @remaining * @rejects.units
}

// Whether the line has begun more than this many boards after running for this many seconds.
spec fn has_passed(boards: Int, seconds: Int, rate: BoardsPerHour) -> Bool {
  seconds * rate.units > boards * 3600 * 1_000_000
}

// Until this time, the line only works on boards that the reel can build.
spec fn Supply.lasts_until(self, time: Time, counted_at: Time, rate: BoardsPerHour) -> Bool {
  every boards: Int {
    if has_passed(boards, time - counted_at, rate) { @can_build(boards + 1) }
  }
}

// A second after this time, the line has passed every board that the reel can build.
spec fn Supply.is_spent_after(self, time: Time, counted_at: Time, rate: BoardsPerHour) -> Bool {
  every boards: Int {
    if @can_build(boards) { has_passed(boards, time + 1 - counted_at, rate) }
  }
}

// Whether the forecast is neither late nor early for its own supply.
pub spec fn Forecast.is_exact(self, counted_at: Time, rate: BoardsPerHour) -> Bool {
  match self {
    :idle => true
    :runs_out(runout, supply) => supply.lasts_until(runout, counted_at, rate)
      and supply.is_spent_after(runout, counted_at, rate)
    :outlasts_calendar(supply) => supply.lasts_until(last_time, counted_at, rate)
  }
}

pub spec fn Forecast.supply(self) -> Supply? {
  match self {
    :idle => none
    :runs_out(_, supply) | :outlasts_calendar(supply) => supply
  }
}

fn Supply.whole_boards(self) -> Total {
  claim @can_build(result) and not @can_build(result + 1)

  good_parts = @remaining * (hundred_percent - @rejects.units) / hundred_percent
  good_parts / @picks_per_board
}

// The reel runs out when its last whole board is finished, if the line runs without a stop from the
// time of the count.
pub fn Supply.forecast(self, counted_at: Time, rate: BoardsPerHour) -> Forecast {
  claim result.supply() == self and result.is_exact(counted_at, rate)

  seconds = @whole_boards() * one_board_per_second / rate.units
  runout = Time.of(counted_at + seconds) else return :outlasts_calendar(self)
  :runs_out(runout, self)
}

// Claims match on the forecast instead, so that they check this too.
pub fn Forecast.runout(self) -> Time? {
  match self {
    :runs_out(runout, _) => runout
    :idle | :outlasts_calendar(_) => none
  }
}
