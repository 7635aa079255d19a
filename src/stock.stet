// The spare reels, and which of them have been given out.
import ./forecast { Count }

pub data Spare { name: Text, part: Text, remaining: Count }

pub type Stock {
  pub readonly spares: List<Spare>,
  pub readonly is_taken: List<Bool>,
  by_part: Map<Text, List<Size>>,  // Where each part's spares are, in order.
}

pub fn Stock.new(spares: [Spare]) -> Stock {
  var by_part = Map<Text, List<Size>>()
  for at, spare in spares { by_part.get_or_insert(spare.part, []).push(at) }

  Stock { spares, is_taken: List.filled(spares.size, false), by_part }
}

// Gives out the first unused spare of the part that's big enough.
pub fn Stock.give_out(edit self, part: Str, is_big_enough: fn(Spare) -> Bool) -> Spare? {
  for at in try @by_part.get(part) {
    if not @is_taken[at] and is_big_enough(@spares[at]) {
      @is_taken[at] = true
      return @spares[at]
    }
  }

  none
}
