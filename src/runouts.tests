import random
import ./forecast { Percent, Supply }
import ./planner { Plan }
import ./schedule { Splice }
import ./shift { Break, is_during_break }

// The line is counted at time 0, and makes a board every 20 seconds.
const boards_per_hour = 180

fn reel_of(slot: Str, part: Str, remaining: Int, picks: Int = 1, rejects: Int = 0) -> Reel {
  supply = Supply { remaining, picks_per_board: picks, rejects: Percent(rejects) }
  Reel { slot, part, forecast: supply.forecast(0, boards_per_hour) }
}

fn spares_of(counts: [Int]) -> List<Spare> {
  List.filled_by(counts.size, at => Spare { name: "R{at}", part: "p", remaining: counts[at] })
}

fn summary(reels: [Reel], spares: [Spare]) -> List<Text> {
  shift = Shift { start: 0, end: 1000, operators: 1, splice_time: 60, margin: 40, handover: 200 }
  Plan.with_spares(reels, spares, 0, boards_per_hour, shift).entries.map(entry => {
    outcome = match entry.outcome {
      :splice(_) => "spliced"
      :uncovered(_) => "uncovered"
      :not_due => "not due"
    }

    runout = entry.reel.forecast.runout() else -1
    "{entry.reel.slot} {runout} {entry.reel.spare?.name else "none"} {outcome}"
  })
}

test "a slot is followed until a runout isn't due, or there's no spare" {
  expect summary([reel_of("A", "p", 10)], spares_of([20, 31, 50]))
    == ["A 200 R0 spliced", "A 600 R1 spliced", "A 1220 none not due"]
  expect summary([reel_of("A", "p", 10)], spares_of([20, 30]))
    == ["A 200 R0 spliced", "A 600 R1 spliced", "A 1200 none uncovered"]
}

test "a spare has to last longer than the splice time and the margin" {
  expect summary([reel_of("A", "p", 10)], spares_of([5, 6]))
    == ["A 200 R1 spliced", "A 320 none uncovered"]
}

test "a later runout ties with a first one by the order of the slots" {
  (a, b) = (reel_of("A", "p", 10), reel_of("B", "p", 30))
  expect summary([a, b], spares_of([20, 40]))[1..3] == ["A 600 R1 spliced", "B 600 none uncovered"]
  expect summary([b, a], spares_of([20, 40]))[1..3] == ["B 600 R1 spliced", "A 600 none uncovered"]
}

test "a runout that there's no time for takes its spare, and is its slot's last" {
  expect summary([reel_of("A", "p", 3), reel_of("B", "p", 10)], spares_of([20]))
    == ["A 60 R0 uncovered", "B 200 none uncovered"]
}

test "a slot that's idle, or lasts past the calendar, takes no more spares" {
  idle = Reel { slot: "A", part: "p", forecast: :idle }
  expect summary([idle, reel_of("B", "p", 10)], spares_of([Int.max_value(), 50]))
    == ["B 200 R0 spliced", "A -1 none not due", "B -1 none not due"]
}

fn model_runout(first: Reel, added: Int) -> Int {
  :runs_out(_, supply) = first.forecast else panic("the slot runs out")
  good_parts = (Int(supply.remaining) + added) * (100 - supply.rejects.units / 1_000_000) / 100
  good_parts / supply.picks_per_board * 20
}

// Whether a runout that follows another is due, with no second at which its splice could end.
fn has_no_window(previous: Int, runout: Int, shift: Shift) -> Bool {
  for end in max(previous, shift.start) + shift.splice_time..=shift.end {
    if end < runout and not is_during_break(end, shift) { return false }
  }

  runout <= shift.end + shift.handover
}

// Settles the runouts as NOTES.md says. Only whether the crew had time is taken from the plan.
fn expect_settled(plan: Plan, reels: [Reel], spares: [Spare]) {
  shift = plan.shift
  var unused = copy spares, open = List.filled_by(reels.size, slot => slot)
  var added = List.filled(reels.size, 0), previous: List<Int?> = List.filled(reels.size, none)
  for entry in plan.entries {
    slot = open.min_by(each => model_runout(reels[each], added[each])) else panic("one too many")
    first = reels[slot]
    runout = model_runout(first, added[slot])
    is_due = runout <= shift.end + shift.handover
    big_enough = unused.filter(
      spare => is_due
        and spare.part == first.part
        and model_runout(first, added[slot] + spare.remaining) - runout
          > shift.splice_time + shift.margin
    )

    with_window = big_enough.filter(
      spare => not has_no_window(runout, model_runout(first, added[slot] + spare.remaining), shift)
    )

    spare: Spare? = with_window.first() else big_enough.first()
    unused.retain(other => other != spare)
    expect (entry.reel.slot, entry.reel.part) == (first.slot, first.part)
    expect entry.reel.forecast.runout() == runout and entry.reel.feeds_from == previous[slot]
    expect entry.reel.spare == spare and (entry.outcome is :not_due) == not is_due
    if entry.outcome is :splice(_) {
      added[slot] += spare?.remaining else panic("a splice needs a spare")
      previous[slot] = runout
    } else {
      open.retain(each => each != slot)
    }
  }

  expect open.is_empty()
}

// Checks that the break or a splice is in everyone's way, for each window between these times.
fn expect_nobody_free(lists: [List<Splice>], from: Int, to: Int, shift: Shift) {
  for end in from + shift.splice_time..=to {
    expect is_during_break(end, shift)
      or lists.all(
        own => own.any(other => other.start < end and end - shift.splice_time < other.end)
      )
  }
}

// Checks each splice, and each runout that there was no time for, against all the other splices.
fn expect_well_placed(plan: Plan) {
  shift = plan.shift
  var lists = List.filled(shift.operators, List<Splice>())
  for entry in plan.entries {
    if entry.outcome is :splice(splice) { lists[splice.operator].push(splice) }
  }

  for entry in plan.entries {
    runout = entry.reel.forecast.runout() else panic("the slot is on the job")
    soonest = entry.reel.feeds_from else shift.start
    if entry.outcome is :splice(splice) {
      own = lists[splice.operator]
      expect soonest <= splice.start and splice.end < runout and splice.end <= shift.end
      expect splice.end - splice.start == shift.splice_time
      expect own.count(other => other.start < splice.end and splice.start < other.end) == 1
      expect not is_during_break(splice.end, shift)

      with_margin = runout - max(shift.margin, 1)
      wanted_end = with_margin.floor_div(60) * 60
      next_start = own.map(other => Int(other.start)).filter(start => start >= splice.end).min()
      usual_end = min(wanted_end, next_start else shift.end)
      cant_be_sooner = splice.start == soonest
        or splice.start == shift.crew_break?.end
        or own.any(other => other.end == splice.start)
      is_brought_forward =
        splice.end == shift.crew_break?.start and is_during_break(usual_end, shift)
      expect cant_be_sooner or splice.end <= with_margin
      expect is_brought_forward or splice.end >= usual_end
      if shift.crew_break is some(crew_break)
          and wanted_end - shift.splice_time < crew_break.end <= splice.start {
        expect_nobody_free(lists, soonest, crew_break.start, shift)
      }
    } else if entry.reel.spare is not none {
      expect_nobody_free(lists, soonest, min(runout - 1, shift.end), shift)
    }
  }
}

test "on a crowded line, the spares and the splices follow the rules" {
  var rng = random.new(each(0..1000))
  parts = ["p", "q"]
  reels = List.filled_by(
    rng.below(10),
    at => reel_of("s{at}", parts[rng.below(2)], rng.below(50), 1 + rng.below(2), rng.below(3) * 5),
  )

  spares = List.filled_by(rng.below(40), at => Spare {
    name: "R{at}",
    part: parts[rng.below(2)],
    remaining: rng.below(25),
  })

  usual = Shift {
    start: rng.below(3) * 25,
    end: 600,
    operators: rng.below(4),
    splice_time: 30 + rng.below(4) * 25,
    margin: rng.below(3) * 45,
    handover: rng.below(3) * 150,
  }

  break_start = rng.below(65) * 10
  crew_break = Break { start: break_start, end: break_start + 1 + rng.below(150) }
  for shift in [usual, Shift { ..usual, crew_break }] {
    plan = Plan.with_spares(reels, spares, 0, boards_per_hour, shift)
    expect_settled(plan, reels, spares)
    expect_well_placed(plan)
  }
}
