// How a household chooses the next strip to clear, or to plow again.

// Walking this many rods to a strip and back, day after day, eats up one point of its yield.
const rods_per_point = 4

// Land that a household could take next: a lot of woodland beside its village's fields, a lot at a
// gate of a block that nobody has entered, or a field of pasture.
pub type Parcel =
  | beside_fields(furlong: Size, lot: Size)
  | at_gate(block: Size, gate: Size, lot: Size)
  | pasture(field: Size)

// `yield` is what an acre of it would bear, where the best land has 100. `walk` is in rods, and is
// none if there's no way there. `toil` is in days.
pub data Offer { parcel: Parcel, yield: Size, walk: Size?, toil: Size }

// What's left of a yield after the walk, in quarter points.
pub fn after_walk(yield: Size, walk: Size) -> Int { yield * rods_per_point - walk }

// The same for the claims, which mustn't share a slip in that sum.
spec fn worth(offer: Offer) -> Int {
  if offer.walk is some(walk) { offer.yield * 4 - walk } else { 0 }
}

spec fn is_open_to(offer: Offer, labor: Size) -> Bool {
  offer.walk is not none and offer.toil <= labor and worth(offer) > 0
}

// The best offer that can be reached and paid for with these days of labor. Of equals, the first.
pub fn best_offer(offers: [Offer], labor: Size) -> Offer? {
  claim (result is none) == (every offer in offers { not is_open_to(offer, labor) })
  claim if result is some(best) {
    offers.has(best) and is_open_to(best, labor) and every other in offers {
      if is_open_to(other, labor) { worth(other) <= worth(best) }
    }
  }

  // Nobody trudges past land that's as good, and that they could have had.
  claim if result is some(best) and best.walk is some(walk) {
    every other in offers {
      if other.walk is some(shorter) and shorter < walk and other.toil <= labor {
        other.yield < best.yield
      }
    }
  }

  var best: Offer? = none, best_worth = 0
  for at, offer in offers {
    invariant if best is some(found) {
      offers.has(found) and is_open_to(found, labor) and best_worth == worth(found)
    } else {
      best_worth == 0
    }

    // Nothing that has been passed over is better.
    invariant every seen in offers[..at] {
      if is_open_to(seen, labor) { worth(seen) <= best_worth }
    }

    net = after_walk(offer.yield, offer.walk else continue)
    if offer.toil <= labor and net > best_worth { (best, best_worth) = (offer, net) }
  }

  best
}

// Whether a household would clear any of these, if it had labor enough. Pasture doesn't count.
pub fn are_woods_worth_clearing(offers: [Offer]) -> Bool {
  claim result == any offer in offers {
    offer.parcel is not :pasture(_) and is_open_to(offer, offer.toil)
  }

  offers.any(offer => {
    offer.parcel is not :pasture(_)
      and offer.walk is some(walk)
      and after_walk(offer.yield, walk) > 0
  })
}
