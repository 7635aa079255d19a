// Follows each slot from one reel to the next, giving out the spares as they're needed.
import ./forecast { BoardsPerHour, Time, last_time }
import ./planner { Entry, Reel, Shift }
import ./roster { Roster }
import ./stock { Spare, Stock }

// A slot's next runout, and where the slot is listed.
data Pending { reel: Reel, position: Size }

fn Pending.order(self) -> (Int, Int) { (@reel.runout else last_time + 1, @position) }
fn is_sooner(a: Pending, b: Pending) -> Bool { a.order() < b.order() }

// Whether the next reel lasts long enough to be spliced in its turn, with a margin.
fn lasts_long_enough(next: Reel, shift: Shift) -> Bool {
  runout = next.runout else return true
  previous = next.feeds_from else panic("a spare follows a runout")
  runout - previous > shift.splice_time + shift.margin
}

// Returns an entry for each runout, earliest first. `reels` has each slot's first.
pub fn settle(
  reels: [Reel],
  spares: [Spare],
  counted_at: Time,
  rate: BoardsPerHour,
  shift: Shift,
) -> List<Entry> {
  var pending = Heap.of(
    List.filled_by(reels.size, position => Pending { reel: reels[position], position }),
    is_sooner,
  )
  var stock = Stock(spares), roster = Roster(shift)
  while pending.pop(is_sooner) is some(soonest) {
    var reel = soonest.reel
    if shift.deadline(reel) is not none {
      reel.spare = stock.give_out(
        reel.part,
        spare => lasts_long_enough(reel.followed_by(spare, counted_at, rate), shift),
      )
    }

    if roster.add(reel) {
      spare = reel.spare else panic("a splice has a spare")
      pending.push(
        Pending { reel: reel.followed_by(spare, counted_at, rate), position: soonest.position },
        is_sooner,
      )
    }
  }

  roster.finish()
}
