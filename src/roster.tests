import random
import ./forecast { Time }
import ./planner { Plan }
import ./reel { reel_until }
import ./shift { Break, shift_with_break, usual_shift }
import ./stock { Spare }

// Each pair is a slot's previous runout and its next.
fn reels_of(runouts: [(Time?, Time)]) -> List<Reel> {
  spare = Spare { name: "r", part: "p", remaining: 1 }
  runouts.map(((feeds_from, runout)) => Reel { ..reel_until(runout, "s"), feeds_from, spare })
}

fn dealt(reels: [Reel], shift: Shift) -> List<Entry> {
  var roster = Roster(shift)
  answers = reels.map(reel => roster.add(reel))
  entries = roster.finish()
  expect answers == entries.map(entry => entry.outcome is :splice(_))
  entries
}

fn summary(runouts: [(Time?, Time)], shift: Shift) -> List<Text> {
  dealt(reels_of(runouts), shift).map(entry => match entry.outcome {
    :splice(splice) => "by {splice.operator} {splice.start}-{splice.end}"
    :uncovered(_) => "uncovered"
    :not_due => "not due"
  })
}

test "a splice may begin at its slot's previous runout, and no sooner" {
  expect summary([(5820, 7000)], usual_shift(2)) == ["by 0 5820-6000"]
  expect summary([(5821, 7000)], usual_shift(2)) == ["uncovered"]
}

test "a splice that has to wait leaves the whole minute, and keeps its margin" {
  expect summary([(2530, 3020)], usual_shift(1)) == ["by 0 2530-2710"]
}

test "a less urgent splice goes first, if the other has to wait" {
  expect summary([(5820, 7000), (none, 7100)], usual_shift(1))
    == ["by 0 5820-6000", "by 0 5640-5820"]
  expect summary([(2500, 3000), (none, 3000)], usual_shift(1))
    == ["by 0 2520-2700", "by 0 2340-2520"]
}

test "a splice leaves its turn for an operator who has room" {
  expect summary([(5820, 7000), (none, 7000), (5820, 7000), (5820, 7000)], usual_shift(2))
    == ["by 0 5820-6000", "by 1 5640-5820", "by 1 5820-6000", "uncovered"]
}

test "a margin is only given up if no operator can keep it" {
  expect summary([(2500, 3000), (none, 3000), (2500, 3000)], usual_shift(2))
    == ["by 0 2520-2700", "by 1 2340-2520", "by 1 2520-2700"]
  expect summary([(2500, 3000), (2500, 3000)], usual_shift(1))
    == ["by 0 2500-2680", "by 0 2680-2860"]
}

// Going last costs the third 300 seconds of margin. Going first would cost nobody more than 180.
test "a crowded start is dealt as usual, though going out of order would take less margin" {
  expect summary([(none, 600), (none, 600), (none, 600)], Shift { ..usual_shift(1), margin: 360 })
    == ["by 0 0-180", "by 0 180-360", "by 0 360-540"]
}

test "a reel that has no spare takes nobody's time" {
  reels = reels_of([(none, 200), (none, 200)])
  expect dealt([Reel { ..reels[0], spare: none }, reels[1]], usual_shift(1))
      .map(entry => entry.outcome)
    == [:uncovered(:no_spare), :splice(Splice { operator: 0, start: 0, end: 180 })]
}

test "with no operators, every reel that's due is uncovered" {
  expect summary([(none, 7800), (none, 7801)], usual_shift(0)) == ["uncovered", "not due"]
}

test "a splice is only brought forward as far as its slot's previous runout" {
  expect summary([(1620, 3900)], shift_with_break(1)) == ["by 0 1620-1800"]
  expect summary([(1621, 3900)], shift_with_break(1)) == ["by 0 3600-3780"]
  expect summary([(1621, 3780)], shift_with_break(1)) == ["uncovered"]
}

test "a splice leaves its turn, or its place in the list, to be brought forward" {
  expect summary([(1620, 3000), (none, 3000), (1620, 3900)], shift_with_break(2))
    == ["by 0 1620-1800", "by 1 1440-1620", "by 1 1620-1800"]
  expect summary([(1620, 3000), (none, 3900)], shift_with_break(1))
    == ["by 0 1620-1800", "by 0 1440-1620"]
}

test "a splice is brought forward past one that has to follow the break" {
  expect summary([(2000, 3800), (1620, each(4050, 4200))], shift_with_break(1))
    == ["by 0 3600-3780", "by 0 1620-1800"]
}

test "margin that the break costs a splice anyway doesn't put it ahead of a more urgent one" {
  expect summary([(2000, 3990), (2000, 4020)], shift_with_break(1))
    == ["by 0 3600-3780", "by 0 3780-3960"]
}

test "a splice isn't pushed past the break to bring a less urgent one forward" {
  expect summary([(1600, 3800), (1441, 4000)], shift_with_break(1))
    == ["by 0 1620-1800", "by 0 3600-3780"]
}

test "a splice is brought forward even if that costs more margin than following the break" {
  expect summary([(1500, 2000), (1380, 4070)], shift_with_break(1))
    == ["by 0 1560-1740", "by 0 1380-1560"]
}

type Tick = Int where 0 <= it <= 14
type Few = Int where 0 <= it <= 3

// Ticks are 50 seconds long, so that most of them aren't on a whole minute. The tightest case is a
// previous runout at the very start of the usual window.
test "splices are dealt and placed as without spares, unless one would begin too early" (
  ticks: List<(Tick, Few)>,
  operators: Few,
  splice_ticks: Few,
  margin_ticks: Few,
  break_start: Tick,
  break_ticks: Few,
) {
  crew_break = Break { start: break_start * 40, end: break_start * 40 + max(break_ticks * 45, 1) }
  shift = Shift {
    start: 50,
    end: 500,
    operators,
    splice_time: max(splice_ticks * 50, 25),
    margin: margin_ticks * 50,
    handover: 150,
    crew_break: each(none, some(crew_break)),
  }

  var usual = Plan(reels_of(ticks.map(((tick, _)) => (none, tick * 50))), shift).entries
  for at, edit entry in usual {
    if entry.outcome is :splice(splice) {
      entry.reel.feeds_from = max(splice.start - ticks[at].1 * 50, 0)
    }
  }

  expect dealt(usual.map(entry => entry.reel), shift) == usual
}

// Returns how soon each reel can be spliced, if one operator does them in this order.
fn soonest_starts(list: [Reel], shift: Shift) -> List<Int> {
  var starts = List<Int>(), free_at: Int = shift.start
  for reel in list {
    var start = max(free_at, reel.feeds_from else 0)
    if shift.crew_break is some(crew_break) and start + shift.splice_time > crew_break.start {
      start = max(start, crew_break.end)
    }

    starts.push(start)
    free_at = start + shift.splice_time
  }

  starts
}

// Returns whether the reel is put off for the break at this place in the list, and the most margin
// that it takes from any one splice. Returns none if it can't go there.
fn cost_of(reel: Reel, list: [Reel], place: Size, shift: Shift) -> (Bool, Int)? {
  var longer = copy list, before = soonest_starts(list, shift)
  longer.insert(place, reel)
  before.insert(place, soonest_starts([reel], shift)[0])

  var is_put_off = false, most_taken = 0
  for at, start in soonest_starts(longer, shift) {
    runout = longer[at].forecast.runout() else panic("the reel runs out")
    if start + shift.splice_time > min(runout - 1, shift.end) { return none }
    if shift.crew_break is some(crew_break) and start >= crew_break.end {
      if at != place and before[at] < crew_break.end { return none }
      if at == place {
        wanted_end = (runout - max(shift.margin, 1)).floor_div(60) * 60
        is_put_off = wanted_end - shift.splice_time < crew_break.end
      }
    }

    had = min(runout - shift.splice_time - before[at], shift.margin)
    has = min(runout - shift.splice_time - start, shift.margin)
    most_taken = max(most_taken, had - has)
  }

  (is_put_off, most_taken)
}

fn begins_none_too_early(plan: Plan) -> Bool {
  plan.entries.all(
    entry => entry.outcome is :splice(splice) and splice.start >= (entry.reel.feeds_from else 0)
  )
}

// Deals the reels as NOTES.md says, by timing each operator's whole list for every place in it.
fn model_lists(reels: [Reel], shift: Shift) -> List<List<Reel>> {
  var lists = List.filled(shift.operators, List<Reel>()), spliced = List<Reel>()
  var turn = 0, is_usual = true
  for reel in reels {
    var choices = List<((Bool, Int), Int, Int)>()
    for waited in 0..lists.size {
      operator = (turn + waited) % lists.size
      for place in reverse 0..lists[operator].size + 1 {
        cost = cost_of(reel, lists[operator], place, shift) else continue
        choices.push((cost, operator, place))
      }
    }

    (_, best, best_place) = choices.min_by(choice => choice.0) else continue
    spliced.push(reel)
    is_usual = is_usual and begins_none_too_early(Plan(spliced, shift))
    (chosen, at) = if is_usual { (turn, lists[turn].size) } else { (best, best_place) }
    lists[chosen].insert(at, reel)
    turn = (chosen + 1) % lists.size
  }

  lists
}

// Most reels only just have room for their margins, so that some splices lose a part of theirs.
test "each splice goes where it takes the least margin, of all the places that it could" {
  var rng = random.new(each(0..2000))
  break_start = rng.below(40) * 30
  shift = Shift {
    start: rng.below(4) * 100,
    end: 1200,
    operators: 1 + rng.below(3),
    splice_time: 60 + rng.below(3) * 25,
    margin: rng.below(5) * 80,
    handover: 600,
    crew_break: each(none, some(Break {
      start: break_start,
      end: break_start + 1 + rng.below(300),
    })),
  }

  runouts = List.filled_by(rng.below(16), _ => Time(200 + rng.below(60) * 20)).sorted()
  reels = reels_of(runouts.map(runout => {
    previous = runout - shift.splice_time - shift.margin - 1 - rng.below(8) * 20
    (if rng.below(3) == 0 { none } else { Time.of(previous) }, runout)
  }))

  entries = dealt(reels, shift)
  for operator, expected in model_lists(reels, shift) {
    own = entries.filter_map(entry => match entry.outcome {
      :splice(splice) if splice.operator == operator => some((splice.start, entry.reel))
      else => none
    })

    expect own.sorted_by(pair => pair.0).map(pair => pair.1) == expected
  }
}
