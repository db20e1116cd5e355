// The households, and how each generation follows the last. A household is known by its head, so
// each heir begins a new one.
import random { Rng }
import ../rules/holdings { are_even, are_shares, holding }
import ../rules/pestilence
import ../rules/register { Register, adds_deeds, keeps_land }
import ./names

// A household lives comfortably on this many perches.
pub const living = 1000

const most_heirs = 3

// An heir who has found no match with land after this many years marries someone who has none.
const courting_years = 7

// The head has the land from `began` until `ends`, by death, by marrying into another household or
// by leaving a deserted village.
// `heirs_family` is the surname that the children take, which is their father's.
// `founder` is the first household of a line of eldest heirs. `labor` is the days that the
// household has put by for clearing woods or plowing up pasture.
pub data Household {
  given_name: Text,
  family: Size,
  heirs_family: Size,
  founder: Size,
  is_woman: Bool = false,
  village: Size,
  began: Int,
  ends: Int,
  is_single: Bool = true,
  labor: Size = 0,
}

pub fn Household.name(self) -> Text { "{@given_name} {names.family_name(@family)}" }

// `households` has all that there have ever been, and `present` the numbers of today's.
pub type People {
  pub readonly households: List<Household> = [],
  pub readonly present: List<Size> = [],
  family_count: Size = 0,
  rng: Rng,
}
  claim every id in @present { id < @households.size }

// All plowland is held by a living household of the village that its way leads to.
pub spec fn People.hold_at_home(self, land: Register) -> Bool {
  every at in 0..land.ridges.size {
    if land.tenure_of(at) is :plowland(owner) { @is_living_in(owner, land.village_of(at)) }
  }
}

pub spec fn People.is_living_in(self, id: Size, village: Size) -> Bool {
  @present.has(id) and id < @households.size and @households[id].village == village
}

pub fn People.new(seed: Int) -> People { People { rng: random.new(seed) } }

pub fn People.of_village(self, village: Size) -> List<Size> {
  @present.filter(id => @households[id].village == village)
}

// A new family comes to a village, with some labor in hand.
pub fn People.settle(edit self, village: Size, labor: Size, year: Int) {
  id = @begin_household(@new_family(), village, year, [])
  (@households[id].is_single, @households[id].labor) = (false, labor)
}

fn People.new_family(edit self) -> Size {
  @family_count += 1
  @family_count - 1
}

fn People.begin_household(
  edit self,
  family: Size,
  village: Size,
  year: Int,
  taken: [Text],
) -> Size {
  is_woman = @rng.chance(0.42)
  given_name = names.given_name(edit @rng, is_woman, taken)
  heirs_family = if is_woman { @new_family() } else { family }
  ends = year + @rng.between(16, 42)
  @households.push(Household {
    given_name,
    family,
    heirs_family,
    founder: @households.size,
    is_woman,
    village,
    began: year,
    ends,
  })

  @present.push(@households.size - 1)
  @households.size - 1
}

pub fn People.set_labor(edit self, id: Size, labor: Size) { @households[id].labor = labor }

spec fn begun_since(before: People, after: People) -> [Int] {
  range_list(before.households.size, after.households.size)
}

// The head of a household dies. A large holding raises more heirs, and so do woods that are still
// to be cleared, but a village only has `room` for so many more houses.
pub fn People.pass_on(
  edit self,
  edit land: Register,
  dead: Size,
  has_woods: Bool,
  room: Size,
  year: Int,
) {
  proved require @hold_at_home(land)

  // The heirs are the households that begin here, and their shares add up exactly to the holding.
  claim are_shares(old land, land, dead, begun_since(old self, self))
  claim are_even(old land, land, dead, begun_since(old self, self))
  claim @hold_at_home(land)
  claim adds_deeds(old land, land, year)

  // Nobody moves, and the heirs live where the dead did.
  claim @households.size >= old @households.size
    and every id, household in old @households { @households[id].village == household.village }

  claim every id in @present {
    (old @present).has(id) or @households[id].village == (old @households)[dead].village
  }

  area = holdings.perches_of(land, dead)
  prospects = area + (if has_woods { living } else { 0 }) + @rng.below(living)
  count = (prospects / living).clamp(1, min(most_heirs, room + 1))

  spec before = land
  Household { heirs_family, village, given_name, founder, labor, .. } = copy @households[dead]
  var heirs = List<Size>(), taken = List.filled(1, given_name)
  for born in 0..count {
    invariant @households.size == old @households.size + born and heirs.size == born
    invariant every k, heir in heirs { heir == old @households.size + k }

    // The heirs live in the same village, so its fields can pass to them.
    invariant @hold_at_home(land) and every heir in heirs { @is_living_in(heir, village) }
    invariant every id in @present { (old @present).has(id) or @households[id].village == village }

    heir = @begin_household(heirs_family, village, year, taken)
    @households[heir].labor = labor / count
    taken.push(@households[heir].given_name)
    heirs.push(heir)
  }

  @households[heirs[0]].founder = founder
  holdings.bequeath(edit land, dead, heirs, year)
  for heir in heirs {
    invariant are_shares(before, land, dead, heirs) and are_even(before, land, dead, heirs)

    // Joining an heir's own fields gives nobody any land.
    invariant @hold_at_home(land) and adds_deeds(before, land, year)

    holdings.join_fields(edit land, heir, year)
  }

  @present.retain(id => id != dead)
}

// A pestilence comes to a village, whose `furlongs` are given from the worst.
pub fn People.strike(edit self, edit land: Register, village: Size, furlongs: [Size], year: Int) {
  proved require @hold_at_home(land)
  claim @hold_at_home(land) and keeps_land(old land, land) and adds_deeds(old land, land, year)

  // Nobody else dies, or loses any land outside those furlongs.
  claim every id in old @present { @households[id].village == village or @present.has(id) }

  claim every at, ridge in land.ridges {
    land.village_of(at) == village
      or furlongs.has(ridge.furlong)
      or land.tenure_of(at) == (old land).tenure_of(at)
  }

  households = @of_village(village)
  survivors = pestilence.survivors_of(land, households)
  gone = households.filter(id => not survivors.has(id))
  pestilence.settle_land(edit land, gone, survivors, furlongs, year)
  for id in gone { @households[id].ends = year }
  @present.retain(id => not gone.has(id))
}

// Each single head may find a match in the village, and likes best one whose land marches with
// their own. The one who is asked brings their land to the other's house.
pub fn People.court(edit self, edit land: Register, year: Int) {
  proved require @hold_at_home(land)
  claim @hold_at_home(land) and keeps_land(old land, land) and adds_deeds(old land, land, year)

  // Nobody comes, and nobody changes village.
  claim every id in @present {
    (old @present).has(id) and @households[id].village == (old @households)[id].village
  }

  for suitor in copy @present {
    invariant @hold_at_home(land) and keeps_land(old land, land)

    // Only those who have married have left.
    invariant every id in old @present {
      if @households[id].is_single { @present.has(id) }
    }

    if not @households[suitor].is_single { continue }
    if year - @households[suitor].began >= courting_years { @households[suitor].is_single = false }
    if not @rng.chance(0.16) { continue }

    matches = @present.filter(other => can_marry(@households[suitor], @households[other]))
    spouse = matches.max_by(other => shared_boundaries(land, suitor, other)) else continue
    holdings.marry(edit land, spouse, suitor, year)
    @households[suitor].is_single = false
    if @households[suitor].is_woman {
      @households[suitor].heirs_family = @households[spouse].family
    }

    (@households[spouse].is_single, @households[spouse].ends) = (false, year)
    @present.retain(id => id != spouse)
  }
}

// Two heads of one family who began in the same year are brother and sister.
fn can_marry(a: Household, b: Household) -> Bool {
  are_siblings = a.family == b.family and a.began == b.began
  a.is_single
    and b.is_single
    and a.village == b.village
    and a.is_woman != b.is_woman
    and not are_siblings
}

fn shared_boundaries(land: Register, a: Size, b: Size) -> Int {
  land.fields_of(a).sum(field => {
    strip = land.deeds[field].strip
    furlong = land.ridges[strip.from].furlong
    [strip.from - 1, strip.to].count(
      ridge => land.ridges.get(ridge)?.furlong == furlong and land.tenure_of(ridge) == :plowland(b)
    )
  })
}
