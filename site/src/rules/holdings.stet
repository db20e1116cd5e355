// How holdings are divided among heirs and joined by marriage, and how fields are exchanged.
import ./register { Register, Strip, adds_deeds, keeps_land, plowable_width }

part proofs/holdings

// By custom, a field this wide is always split when there's more than one heir.
const broad_width = 7

// A household's land, in perches.
pub spec fn holding(land: Register, owner: Size) -> Int {
  holding_below(land, owner, land.ridges.size)
}

spec fn holding_below(land: Register, owner: Size, end: Int) -> Int {
  if not (0 < end <= land.ridges.size) { return 0 }
  own = if land.tenure_of(end - 1) == :plowland(owner) { land.ridges[end - 1].area } else { 0 }
  holding_below(land, owner, end - 1) + own
}

pub fn perches_of(land: Register, owner: Size) -> Int {
  claim result == holding(land, owner)

  var perches = 0
  for at, ridge in land.ridges {
    if land.tenure_of(at) == :plowland(owner) { perches += ridge.area }
  }

  perches
}

// Each of the giver's ridges is either still theirs or has gone to one of the takers, and no other
// land has changed hands.
pub spec fn passes_only(before: Register, after: Register, giver: Size, takers: [Size]) -> Bool {
  keeps_land(before, after) and every at in 0..before.ridges.size {
    after.tenure_of(at) == before.tenure_of(at)
      or (before.tenure_of(at) == :plowland(giver)
        and after.tenure_of(at) is :plowland(taker)
        and takers.has(taker))
  }
}

pub spec fn is_landless(land: Register, owner: Size) -> Bool {
  every at in 0..land.ridges.size { land.tenure_of(at) != :plowland(owner) }
}

pub spec fn are_distinct(people: [Size]) -> Bool {
  every later in 0..people.size {
    every earlier in 0..later { people[earlier] != people[later] }
  }
}

// All of the dead householder's land, and nothing else, has gone to the heirs, and what they've
// gained adds up exactly to the holding.
pub spec fn are_shares(before: Register, after: Register, dead: Size, heirs: [Size]) -> Bool {
  passes_only(before, after, dead, heirs)
    and is_landless(after, dead)
    and heirs.sum(heir => holding(after, heir) - holding(before, heir)) == holding(before, dead)
}

spec fn area_between(land: Register, from: Int, to: Int) -> Int {
  if 0 <= from <= to <= land.ridges.size {
    land.ridges[from..to].sum(ridge => ridge.area)
  } else {
    0
  }
}

// The area of this household's largest field that has a ridge below `end`.
spec fn largest_field(land: Register, owner: Size, end: Int) -> Int {
  claim result >= 0
  claim if end <= land.ridges.size {
    every at in 0..end { own_field_area(land, owner, at) <= result }
  }

  if not (0 < end <= land.ridges.size) { return 0 }
  max(largest_field(land, owner, end - 1), own_field_area(land, owner, end - 1))
}

// The area of the field that this ridge is in, or 0 if it's not this household's.
spec fn own_field_area(land: Register, owner: Size, at: Int) -> Int {
  ridge = land.ridges.get(at) else return 0
  id = ridge.deed else return 0
  deed = land.deeds[id]
  if deed.tenure == :plowland(owner) {
    area_between(land, deed.strip.from, deed.strip.to)
  } else {
    0
  }
}

// No heir has gained more than another by more than the largest field that was left to them.
pub spec fn are_even(before: Register, after: Register, dead: Size, heirs: [Size]) -> Bool {
  every one in heirs {
    every other in heirs {
      (holding(after, one) - holding(before, one))
          - (holding(after, other) - holding(before, other))
        <= largest_field(before, dead, before.ridges.size)
    }
  }
}

spec fn are_within(amounts: [Int], gap: Int) -> Bool {
  every one in amounts {
    every other in amounts { one - other <= gap }
  }
}

// The same, once this area has been taken off one of the amounts.
spec fn would_be_within(amounts: [Int], paid: Int, area: Int, gap: Int) -> Bool {
  every j, one in amounts {
    every k, other in amounts {
      (if j == paid { one - area } else { one }) - (if k == paid { other - area } else { other })
        <= gap
    }
  }
}

spec fn has_fields_up_to(land: Register, owner: Size, most: Int) -> Bool {
  every at in 0..land.ridges.size { own_field_area(land, owner, at) <= most }
}

// Whatever this household still has is in the same field as before.
spec fn keeps_rest(before: Register, after: Register, owner: Size) -> Bool {
  every at in 0..before.ridges.size {
    own_field_area(after, owner, at) <= own_field_area(before, owner, at)
  }
}

// What each heir is owed has gone down by just what they've gained.
spec fn is_counted(
  before: Register,
  after: Register,
  heirs: [Size],
  was_owed: [Int],
  owed: [Int],
) -> Bool {
  was_owed.size == heirs.size and owed.size == heirs.size and every k, heir in heirs {
    was_owed[k] - owed[k] == holding(after, heir) - holding(before, heir)
  }
}

// Divides all of a dead householder's land among the heirs, as evenly as the plow allows.
pub fn bequeath(edit land: Register, dead: Size, heirs: [Size], year: Int) {
  require heirs.size > 0 and not heirs.has(dead)
  proved require are_distinct(heirs)
  claim are_shares(old land, land, dead, heirs) and are_even(old land, land, dead, heirs)
  claim adds_deeds(old land, land, year)

  spec before = land
  var owed = List.filled(heirs.size, perches_of(land, dead) / heirs.size)

  // Fields that can't be split are dealt first, so that the others can even out the shares.
  deal(edit land, dead, heirs, edit owed, year, only_narrow: true)
  deal(edit land, dead, heirs, edit owed, year, only_narrow: false)
  proof shares_add_up(before, land, dead, heirs, land.ridges.size)
}

// `owed` is how much more each heir should get. Each field goes to whoever is owed the most.
fn deal(
  edit land: Register,
  dead: Size,
  heirs: [Size],
  edit owed: List<Int>,
  year: Int,
  only_narrow: Bool = false,
) {
  require owed.size == heirs.size > 0 and not heirs.has(dead)
  proved require are_distinct(heirs)
  claim passes_only(old land, land, dead, heirs) and owed.size == heirs.size
  claim only_narrow or is_landless(land, dead)
  claim adds_deeds(old land, land, year) and is_counted(old land, land, heirs, old owed, owed)
  claim keeps_rest(old land, land, dead)
  claim every gap: Int {
    if has_fields_up_to(old land, dead, gap) and are_within(old owed, gap) { are_within(owed, gap) }
  }

  for at in 0..land.ridges.size {
    invariant passes_only(old land, land, dead, heirs) and owed.size == heirs.size
    invariant is_counted(old land, land, heirs, old owed, owed) and keeps_rest(old land, land, dead)
    invariant every gap: Int {
      if has_fields_up_to(old land, dead, gap) and are_within(old owed, gap) {
        are_within(owed, gap)
      }
    }

    field = land.ridges[at].deed else continue
    deed = land.deeds[field]
    if deed.tenure != :plowland(dead) or (only_narrow and can_split(deed.strip)) { continue }
    hand_out(edit land, field, heirs, edit owed, year)
  }
}

fn hand_out(edit land: Register, field: Size, heirs: [Size], edit owed: List<Int>, year: Int) {
  require land.is_field(field) and owed.size == heirs.size > 0
  proved require are_distinct(heirs)
    and land.deeds[field].tenure is :plowland(dead)
    and not heirs.has(dead)
  spec whole = old land.deeds[field].strip
  claim is_counted(old land, land, heirs, old owed, owed)
  claim (old land).deeds[field].tenure is :plowland(dead) and keeps_rest(old land, land, dead)
  claim every gap: Int {
    if area_between(old land, whole.from, whole.to) <= gap and are_within(old owed, gap) {
      are_within(owed, gap)
    }
  }

  // Custom aside, the shares are no less even than if any one heir had been given the whole field.
  spec perches = area_between(old land, whole.from, whole.to)
  claim whole.width() >= broad_width or every heir in 0..heirs.size {
    every gap: Int {
      if would_be_within(old owed, heir, perches, gap) { are_within(owed, gap) }
    }
  }

  claim keeps_land(old land, land) and adds_deeds(old land, land, year) and owed.size == heirs.size
  claim every at in 0..land.ridges.size {
    if whole.covers(at) {
      land.tenure_of(at) is :plowland(heir) and heirs.has(heir)
    } else {
      land.tenure_of(at) == (old land).tenure_of(at)
    }
  }

  spec before = land
  strip = land.deeds[field].strip
  first = most_owed(owed)
  cut = choose_cut(land, strip, owed, first) else {
    owed[first] -= land.area_of(strip)
    land.convey(field, heirs[first], year, :inherited(field))
    prove every k, heir in heirs {
      holding(land, heir)
        == holding(before, heir)
          + (if k == first { area_between(before, strip.from, strip.to) } else { 0 })
    } by {
      gains_area(
        before,
        land,
        heir,
        strip.from,
        if k == first { strip.to } else { strip.from },
        land.ridges.size,
      )
    }

    return
  }

  second = most_owed(owed, except: first)
  before_cut = land.area_of(Strip { from: strip.from, to: cut })
  after_cut = land.area_of(strip) - before_cut

  // The plow may force an uneven cut, and then the larger part goes to the one who's owed more.
  (left, right) = if before_cut >= after_cut { (first, second) } else { (second, first) }
  owed[left] -= before_cut
  owed[right] -= after_cut
  land.split(field, cut, (heirs[left], heirs[right]), year)
  prove every k, heir in heirs {
    holding(land, heir)
      == holding(before, heir)
        + (if k == left { before_cut } else if k == right { after_cut } else { 0 })
  } by {
    gains_area(
      before,
      land,
      heir,
      if k == left { strip.from } else { cut },
      if k == right { strip.to } else { cut },
      land.ridges.size,
    )
  }
}

fn can_split(strip: Strip) -> Bool { strip.width() >= 2 * plowable_width }

// Where the two who are owed the most would cut a field, so as to end up as nearly level as they
// can. It's none if the field should go whole to the first of them.
fn choose_cut(land: Register, strip: Strip, owed: [Int], first: Size) -> Size? {
  if owed.size == 1 or not can_split(strip) { return none }
  area = land.area_of(strip)
  lead = owed[first] - owed[most_owed(owed, except: first)]
  cut = place_cut(land, strip, (area + lead) / 2)
  before_cut = land.area_of(Strip { from: strip.from, to: cut })

  // If the larger part didn't even make up the lead, the two would be closer with no cut at all.
  is_fairer = area > owed[first] and max(before_cut, area - before_cut) > lead
  if strip.width() >= broad_width or is_fairer { cut } else { none }
}

// The cut that comes nearest to giving the first part this area, and leaves both parts plowable.
fn place_cut(land: Register, strip: Strip, due: Int) -> Size {
  require can_split(strip) and strip.to <= land.ridges.size
  claim strip.from + plowable_width <= result <= strip.to - plowable_width

  var best = strip.from + plowable_width
  for cut in best..=strip.to - plowable_width {
    miss = (land.area_of(Strip { from: strip.from, to: cut }) - due).abs()
    if miss < (land.area_of(Strip { from: strip.from, to: best }) - due).abs() { best = cut }
  }

  best
}

// The position of the heir who's owed the most. Of equals, that's the eldest.
fn most_owed(owed: [Int], except: Int = -1) -> Size {
  require owed.size > (if except < 0 { 0 } else { 1 })
  claim result < owed.size and result != except
  claim every heir, amount in owed { heir == except or amount <= owed[result] }

  var most: Size = if except == 0 { 1 } else { 0 }
  for heir, amount in owed {
    if heir != except and amount > owed[most] { most = heir }
  }

  most
}

// Adds one household's land to another's. Fields that lie side by side become one.
pub fn marry(edit land: Register, giver: Size, taker: Size, year: Int) {
  require giver != taker
  claim passes_only(old land, land, giver, [taker]) and is_landless(land, giver)
  claim holding(land, taker) == holding(old land, taker) + holding(old land, giver)
  claim adds_deeds(old land, land, year)

  spec before = land
  for at in 0..land.ridges.size {
    // Land only ever goes from the giver to the taker.
    invariant passes_only(before, land, giver, [taker])

    field = land.ridges[at].deed else continue
    if land.deeds[field].tenure == :plowland(giver) {
      land.convey(field, taker, year, :married(field))
    }
  }

  join_fields(edit land, taker, year)

  // A marriage is like a bequest to one heir.
  proof shares_add_up(before, land, giver, [taker], land.ridges.size)
}

// The whole of each of these ridges' fields has the other's holder, and no other land has changed
// hands.
pub spec fn swaps_only(before: Register, after: Register, one: Size, other: Size) -> Bool {
  first = before.ridges.get(one)?.deed else return false
  second = before.ridges.get(other)?.deed else return false
  keeps_land(before, after) and every at, ridge in before.ridges {
    after.tenure_of(at) == before.tenure_of(
      if ridge.deed == first { other } else if ridge.deed == second { one } else { at }
    )
  }
}

// The holders of two ridges swap the fields that those are in. Then each one's fields that lie side
// by side become one.
pub fn exchange(edit land: Register, one: Size, other: Size, year: Int) {
  require one < land.ridges.size and other < land.ridges.size
  proved require land.tenure_of(one) is :plowland(_) and land.tenure_of(other) is :plowland(_)
  proved require land.tenure_of(one) != land.tenure_of(other)
  claim swaps_only(old land, land, one, other) and adds_deeds(old land, land, year)

  (some(first), some(second)) =
    (land.ridges[one].deed, land.ridges[other].deed) else panic("both are cleared")
  (:plowland(giver), :plowland(taker)) =
    (land.tenure_of(one), land.tenure_of(other)) else panic("both are plowland")

  // Nothing is joined until both have changed hands, since the two may lie side by side.
  land.convey(first, taker, year, :exchanged(first, second))
  land.convey(second, giver, year, :exchanged(second, first))
  join_fields(edit land, taker, year)
  join_fields(edit land, giver, year)
}

// Plows out each boundary that has this household's land on both sides.
pub fn join_fields(edit land: Register, owner: Size, year: Int) {
  claim keeps_land(old land, land) and adds_deeds(old land, land, year)
  claim every at in 0..land.ridges.size { land.tenure_of(at) == (old land).tenure_of(at) }
  claim every anyone: Size { holding(land, anyone) == holding(old land, anyone) }

  for at in 1..land.ridges.size { land.join_at(at, owner, year) }
}
