// The spare reels, and which of them have been given out.
import ./forecast { Count }

pub data Spare { name: Text, part: Text, remaining: Count }

pub type Stock {
  pub readonly spares: List<Spare>,
  pub readonly is_taken: List<Bool>,
  by_part: Map<Text, List<Size>>,  // Where each part's spares are, in order.
}
  claim @is_taken.size == @spares.size and is_index(@by_part, @spares)

pub spec fn are_distinct(spares: [Spare]) -> Bool {
  every j in 0..spares.size {
    every i in 0..j { spares[i].name != spares[j].name }
  }
}

spec fn is_index(by_part: Map<Text, List<Size>>, spares: [Spare]) -> Bool {
  (every at, spare in spares { by_part.get(spare.part) is some(places) and places.has(at) })
    and every part, places in by_part {
      (every at in places { at < spares.size and spares[at].part == part })
        and every j in 0..places.size {
          every i in 0..j { places[i] < places[j] }
        }
    }
}

pub fn Stock.new(spares: [Spare]) -> Stock {
  claim result.spares == spares and every is_taken in result.is_taken { not is_taken }

  var by_part = Map<Text, List<Size>>()
  for at, spare in spares {
    invariant is_index(by_part, spares[..at])

    by_part.get_or_insert(spare.part, []).push(at)
  }

  Stock { spares, is_taken: List.filled(spares.size, false), by_part }
}

pub spec fn Stock.offers(self, at: Int, part: Str) -> Bool {
  @is_taken.get(at) == false and @spares[at].part == part
}

// How well a spare suits the slot that needs one.
pub type Fit = too_small | last_resort | good

// Gives out the first unused spare of the part that's a good fit, or else the first that's big
// enough, and returns its position.
pub fn Stock.give_out(edit self, part: Str, fit_of: fn(Spare) -> Fit) -> Size? {
  claim @spares == old @spares
  claim if result is some(at) {
    fit = fit_of(@spares[at])
    (old self).offers(at, part)
      and fit is not :too_small
      and (every i, spare in @spares {
        if (old self).offers(i, part) {
          match fit_of(spare) {
            :too_small => true
            :last_resort => fit is :good or at <= i
            :good => fit is :good and at <= i
          }
        }
      })
      and @is_taken == (old @is_taken).with_item_at(at, true)
  } else {
    @is_taken == old @is_taken
      and every at, spare in @spares { not @offers(at, part) or fit_of(spare) is :too_small }
  }

  places = try @by_part.get(part)
  var fallback: Size? = none
  for done, at in places {
    invariant if fallback is some(first) {
      places[..done].has(first) and not @is_taken[first] and fit_of(@spares[first]) is :last_resort
    }

    invariant every i in places[..done] {
      @is_taken[i] or match fit_of(@spares[i]) {
        :too_small => true
        :last_resort => fallback is some(first) and first <= i
        :good => false
      }
    }

    if @is_taken[at] { continue }
    match fit_of(@spares[at]) {
      :too_small => {}
      :last_resort => if fallback is none { fallback = at }
      :good => {
        @is_taken[at] = true
        return at
      }
    }
  }

  if fallback is some(at) { @is_taken[at] = true }
  fallback
}
