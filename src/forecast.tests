// Returns how many seconds a reel lasts.
fn lasts(remaining: Count, picks_per_board: Picks, rejects: Percent, rate: BoardsPerHour) -> Time? {
  Supply { remaining, picks_per_board, rejects }.forecast(0, rate).runout()
}

test "a reel lasts until its last whole board is finished" {
  expect lasts(1000, 4, 0, 60) == 250 * 60
  expect lasts(1003, 4, 0, 60) == 250 * 60
  expect Supply { remaining: 8, picks_per_board: 4, rejects: 0 }.forecast(1000, 60).runout() == 1120
}

test "expected rejects are taken off first, even a part of one" {
  expect lasts(1000, 4, 2, 60) == 245 * 60
  expect lasts(1000, 4, 0.000001, 60) == 249 * 60
}

test "a part of a second is dropped" {
  expect lasts(1, 1, 0, 7) == 514
  expect lasts(3, 1, 0, 0.5) == 6 * 3600
}

test "a reel that can't build one board has already run out" {
  expect lasts(0, 1, 0, 60) == 0
  expect lasts(3, 4, 0, 60) == 0
  expect lasts(5000, 1, 100, 60) == 0
}

test "the largest numbers don't overflow" {
  expect lasts(Int.max_value(), 1, 0, 0.000001) is none
  expect lasts(Int.max_value(), Int.max_value(), 0, 60) == 60
  expect lasts(last_time, 1, 0, 3600) == last_time
  expect lasts(last_time + 1, 1, 0, 3600) is none
}

type SmallCount = Int where 1 <= it <= 300
type WholePercent = Int where 0 <= it <= 100

test "matches a line that builds one board at a time" (
  remaining: SmallCount,
  picks: SmallCount,
  rejects: WholePercent,
  rate: SmallCount,
) {
  var hundredths_left = remaining * 100 - remaining * rejects, boards = 0
  while hundredths_left >= picks * 100 {
    hundredths_left -= picks * 100
    boards += 1
  }

  expect lasts(remaining, picks, Percent(rejects), BoardsPerHour(rate)) == boards * 3600 / rate
}
