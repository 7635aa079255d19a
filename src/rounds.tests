import ./forecast { Time, last_time }
import ./planner { Plan }
import ./reel { reel_until }
import ./shift { Break, is_during_break, shift_with_break, usual_shift }

// Its margin is so long that every splice is done as early as it can be.
fn hurried_shift(operators: Size) -> Shift {
  Shift { start: 0, end: 1000, operators, splice_time: 100, margin: 2000, handover: 200 }
}

fn reels_of(runouts: [Time?]) -> List<Reel> {
  var reels = List<Reel>()
  for index, runout in runouts { reels.push(reel_until(runout, "s{index}")) }
  reels
}

fn summary(runouts: [Time?], shift: Shift) -> List<Text> {
  Plan(reels_of(runouts), shift).entries.map(entry => match entry.outcome {
    :splice(splice) => "{entry.reel.slot} by {splice.operator} {splice.start}-{splice.end}"
    :uncovered(_) => "{entry.reel.slot} uncovered"
    :not_due => "{entry.reel.slot} not due"
  })
}

test "the operators take turns, starting with the most urgent reel" {
  expect summary([900, 300, 500], hurried_shift(2))
    == ["s1 by 0 0-100", "s2 by 1 0-100", "s0 by 0 100-200"]
}

test "a splice has to end before the runout, and not at it" {
  expect summary([100], hurried_shift(1)) == ["s0 uncovered"]
  expect summary([101], hurried_shift(1)) == ["s0 by 0 0-100"]
}

test "of reels that compete, the first to run out is covered, and a tie goes by the export" {
  expect summary([150, 120, 120, 201], hurried_shift(1))
    == ["s1 by 0 0-100", "s2 uncovered", "s0 uncovered", "s3 by 0 100-200"]
}

test "a reel that ran out before the shift is uncovered" {
  expect summary([400], Shift { ..hurried_shift(3), start: 500 }) == ["s0 uncovered"]
}

test "with no operators, every reel that's due is uncovered" {
  expect summary([900, 5000], hurried_shift(0)) == ["s0 uncovered", "s1 not due"]
}

test "a reel that runs out during the handover is this shift's job" {
  expect summary([none, 1201, 1200], hurried_shift(1))
    == ["s2 by 0 0-100", "s1 not due", "s0 not due"]
}

test "nobody splices after the shift ends" {
  expect summary([1200, 1200], Shift { ..hurried_shift(1), start: 850 })
    == ["s0 by 0 850-950", "s1 uncovered"]
}

test "no reels make an empty plan" { expect summary([], hurried_shift(2)).is_empty() }

test "a splice waits until the last whole minute that leaves the margin" {
  expect summary([3000], usual_shift(1)) == ["s0 by 0 2520-2700"]
  expect summary([3059], usual_shift(1)) == ["s0 by 0 2520-2700"]
  expect summary([3000], Shift { ..usual_shift(1), margin: 0 }) == ["s0 by 0 2760-2940"]
}

test "a splice only makes way for the same operator's next one" {
  expect summary([3000, 3000], usual_shift(1)) == ["s0 by 0 2340-2520", "s1 by 0 2520-2700"]
  expect summary([3000, 3000], usual_shift(2)) == ["s0 by 0 2520-2700", "s1 by 1 2520-2700"]
}

test "the margin is given up before a reel is" {
  expect summary([200, 400], usual_shift(1)) == ["s0 by 0 0-180", "s1 by 0 180-360"]
}

test "a margin is kept off the whole minute, if that's all the room there is" {
  expect summary([500], Shift { ..usual_shift(1), start: 10 }) == ["s0 by 0 10-190"]
}

test "a splice isn't postponed past the end of the shift" {
  expect summary([7800], usual_shift(1)) == ["s0 by 0 5820-6000"]
}

test "a splice may end just as the break starts, or begin just as it ends" {
  expect summary([2100, 4080], shift_with_break(1)) == ["s0 by 0 1620-1800", "s1 by 0 3600-3780"]
}

test "a splice that would fall in the break, wholly or partly, is brought forward" {
  expect summary([each(2160, 3000, 4079)], shift_with_break(1)) == ["s0 by 0 1620-1800"]
}

test "a splice that's brought forward ends as the break starts, even off the whole minute" {
  expect summary([3000], Shift { ..usual_shift(1), crew_break: Break { start: 1830, end: 3600 } })
    == ["s0 by 0 1650-1830"]
}

test "an operator's earlier splices make way for one that's brought forward" {
  expect summary([2100, 3000], shift_with_break(1)) == ["s0 by 0 1440-1620", "s1 by 0 1620-1800"]
}

test "a splice that the next one or the shift's end pushes into the break is brought forward" {
  expect summary([4140, 4140], shift_with_break(1)) == ["s0 by 0 1620-1800", "s1 by 0 3660-3840"]
  expect summary([5000], Shift { ..shift_with_break(1), end: 3779 }) == ["s0 by 0 1620-1800"]
}

test "a splice that can't be brought forward follows the break, or else is uncovered" {
  expect summary([3000, 3780, 3781, 4000], Shift { ..shift_with_break(1), start: 1500 })
    == ["s0 by 0 1620-1800", "s1 uncovered", "s2 by 0 3600-3780", "s3 by 0 3780-3960"]
}

test "a break that takes the whole shift leaves every reel that's due uncovered" {
  expect summary([7000, 8000], Shift {
    ..usual_shift(1),
    crew_break: Break { start: 0, end: last_time },
  }) == ["s0 uncovered", "s1 not due"]
}

// Tries every reel as every operator's next splice, and returns the most that can be done in time.
fn most_covered(runouts: [Int], free_at: [Int], shift: Shift) -> Int {
  var most = 0
  for index, runout in runouts {
    for operator, free in free_at {
      var end = free + shift.splice_time
      while is_during_break(end, shift) { end += 1 }
      if end >= runout or end > shift.end { continue }
      var others = copy runouts, later = copy free_at
      _ = others.remove(index)
      later[operator] = end
      most = max(most, 1 + most_covered(others, later, shift))
    }
  }

  most
}

type Tick = Int where 0 <= it <= 9
type Few = Int where 1 <= it <= 3

// The pair is the break's start and its length, in ticks of this many seconds.
fn break_of(ticks: (Tick, Few), seconds: Int) -> Break? {
  (start, length) = ticks
  Break { start: start * seconds, end: (start + length) * seconds }
}

test "no schedule covers more reels" (
  runouts: [Tick; 5],
  operators: Few,
  splice_time: Few,
  break_ticks: (Tick, Few),
) {
  crew_break = each(none, break_of(break_ticks, 1))
  shift = Shift { start: 1, end: 7, operators, splice_time, margin: 0, handover: 2, crew_break }
  plan = Plan(reels_of(runouts.map(runout => some(Time(runout)))), shift)
  expect plan.entries.count(entry => entry.outcome is :splice(_))
    == most_covered(runouts.map(runout => Int(runout)), List.filled(operators, 1), shift)
}

// Ticks are 50 seconds long, so that most of them aren't on a whole minute.
test "if any schedule keeps every margin, the plan does" (
  ticks: [Tick; 4],
  operators: Few,
  splice_ticks: Few,
  margin_ticks: Few,
  break_ticks: (Tick, Few),
) {
  shift = Shift {
    start: 50,
    end: 450,
    operators,
    splice_time: splice_ticks * 50,
    margin: margin_ticks * 50,
    handover: 1000,
    crew_break: each(none, break_of(break_ticks, 50)),
  }

  runouts = ticks.map(tick => (tick + 3) * 50)
  plan = Plan(reels_of(runouts.map(runout => some(Time(runout)))), shift)
  keeps_all = plan.entries.all(
    entry => entry.outcome is :splice(splice)
      and entry.reel.forecast.runout() is some(runout)
      and splice.end + shift.margin <= runout
  )

  too_late = runouts.map(runout => runout - shift.margin + 1)
  expect keeps_all == (most_covered(too_late, List.filled(operators, 50), shift) == runouts.size)
}

test "a break that no splice would fall in changes nothing" (
  ticks: List<Tick>,
  operators: Few,
  break_ticks: (Tick, Few),
) {
  shift = Shift { start: 150, end: 750, operators, splice_time: 50, margin: 50, handover: 100 }
  broken = Shift { ..shift, crew_break: break_of(break_ticks, 90) }
  reels = reels_of(ticks.map(tick => some(Time(tick * 100))))
  usual = Plan(reels, shift).entries
  is_hit =
    usual.any(entry => entry.outcome is :splice(splice) and is_during_break(splice.end, broken))
  expect (Plan(reels, broken).entries == usual) == not is_hit
}
