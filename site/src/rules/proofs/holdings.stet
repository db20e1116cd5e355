// The lemmas behind the claims about shares.
part of holdings

// Someone who gains just the ridges `from..to`, which may be none, gains their area.
proof fn gains_area(
  before: Register,
  after: Register,
  owner: Size,
  from: Size,
  to: Size,
  end: Size,
) {
  require keeps_land(before, after)
    and from <= to <= before.ridges.size
    and end <= before.ridges.size
  require every at in 0..before.ridges.size {
    if from <= at < to {
      after.tenure_of(at) == :plowland(owner) and before.tenure_of(at) != :plowland(owner)
    } else {
      (after.tenure_of(at) == :plowland(owner)) == (before.tenure_of(at) == :plowland(owner))
    }
  }

  claim holding_below(after, owner, end)
    == holding_below(before, owner, end) + area_between(before, from, min(to, end))

  if end > 0 { gains_area(before, after, owner, from, to, end - 1) }
}

// By induction over the ridges: each of the giver's adds its area to just one taker's holding.
proof fn shares_add_up(before: Register, after: Register, giver: Size, takers: [Size], end: Size) {
  require passes_only(before, after, giver, takers) and is_landless(after, giver)
  require end <= before.ridges.size and not takers.has(giver)
  claim if are_distinct(takers) {
    takers.sum(taker => holding_below(after, taker, end) - holding_below(before, taker, end))
      == holding_below(before, giver, end)
  }

  if end == 0 { return }
  shares_add_up(before, after, giver, takers, end - 1)
  ridge_counts_once(before, after, giver, takers, end)
}

proof fn ridge_counts_once(
  before: Register,
  after: Register,
  giver: Size,
  takers: [Size],
  end: Size,
) {
  require 0 < end <= before.ridges.size and keeps_land(before, after) and not takers.has(giver)
  require before.tenure_of(end - 1) == :plowland(giver)
    or after.tenure_of(end - 1) == before.tenure_of(end - 1)

  spec is_taken = before.tenure_of(end - 1) == :plowland(giver)
    and after.tenure_of(end - 1) is :plowland(taker)
    and takers.has(taker)
  claim if are_distinct(takers) {
    takers.sum(taker => holding_below(after, taker, end) - holding_below(before, taker, end))
      == takers.sum(
        taker => holding_below(after, taker, end - 1) - holding_below(before, taker, end - 1)
      ) + (if is_taken { before.ridges[end - 1].area } else { 0 })
  }

  if takers.size > 0 {
    ridge_counts_once(before, after, giver, takers[..takers.size - 1], end)
  }
}
