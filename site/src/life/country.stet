// The whole of the world's state, and the passing of a year.
import shading { Vec2 }
import ../land/husbandry { walk_between }
import ../land/plot { Site, village_radius }
import ../land/polygon { Side }
import ../land/strata { Strata }
import ../land/survey { Survey }
import ../land/terrain { Brush, Terrain, distance_to_segment }
import ../rules/choice { Offer, are_woods_worth_clearing, best_offer }
import ../rules/holdings { swaps_only }
import ../rules/register { Register, Strip, adds_deeds, gives, keeps_land }
import ./frontier { Frontier }
import ./names
import ./people { People, living }
import ./village { Village, ground_around, tofts_around }

pub const first_year = 800

// The record closes here, when enclosure sweeps the open fields away.
pub const last_year = 1800

pub const most_villages = 12
const settlers = 4

// A household goes out for more land once it has put by this many days. That pays for most lots,
// but not for the broadest, nor for many on clay.
const expedition = 250

// Each settler comes with this many days fewer than the last, so they don't all go out at once.
const settlers_stagger = 50

// The days that a household puts by in a year: the most with no land, and the fewest with a living.
const most_spare_days = 20
const fewest_spare_days = 2

// A green needs this many rods of dry ground around it.
const green_margin: F32 = 3

// Why a hamlet can't be founded at a place, a brush or a pestilence used there, or a field
// exchanged.
pub table Objection | reason: Str {
  too_wet           | "That ground is too wet to build on."
  too_near_fields   | "That's too close to land that's been marked out for fields."
  too_near_village  | "That's too close to a village."
  too_many          | "This country has all the villages that it can hold."
  too_late          | "The record closed in 1800. Go back to an earlier year."
  blocks_way        | "That would leave a field's way home too steep or too wet for oxen."
  too_steep         | "That would leave a field too steep to plow."
  nobody_there      | "Nobody lives there. Touch a village that's inhabited."
  already_struck    | "The pestilence has already struck that village this year."
  no_field          | "There's no field there. Only plowland can be exchanged."
  is_pasture        | "That's pasture, which no household holds. Only plowland can be exchanged."
  same_household    | "The same household holds both fields."
  other_village     | "That's another village's field, and has no way to this one."
}

// `is_reviewed` is true while the frontier's plans suit the ground and the villages as they now
// are.
pub type Country {
  pub readonly seed: Size,
  pub readonly terrain: Terrain,
  pub readonly strata: Strata = Strata(),
  pub readonly survey: Survey,
  pub readonly frontier: Frontier = Frontier(),
  pub readonly land: Register = Register(),
  pub readonly people: People,
  pub readonly villages: List<Village> = [],
  pub readonly year: Int = first_year,
  is_reviewed: Bool = false,
}
  claim @people.hold_at_home(@land)
  claim @frontier.agrees_with(@land)
  // The deeds are in the order of their years, so any year can be read from the first few.
  claim every later, deed in @land.deeds {
    deed.year <= @year and every earlier in 0..later { @land.deeds[earlier].year <= deed.year }
  }
  // Nobody ever lives in a deserted village, so all of its cleared land stays pasture.
  claim every id in @people.present {
    @villages.get(@people.households[id].village) is some(home) and home.desertion is none
  }
  // Where a village's lanes end is that village's green.
  claim every point in @land.ways.points {
    if point.toward is none {
      point.village < @villages.size
        and point.junction < @survey.junctions.size
        and identical(@survey.junctions[point.junction].at, @villages[point.village].green)
    }
  }

// Unbroken forest.
pub fn Country.new(seed: Size, take terrain: Terrain) -> Country {
  Country { seed, terrain, survey: Survey(seed), people: People(seed) }
}

// A stream can't be cut through fields or houses, and no dab may keep oxen from a field.
pub fn Country.paint(edit self, brush: Brush, from: Vec2, to: Vec2) {
  claim identical(@land, old @land)

  // A dab that's refused changes nothing, and soil is never refused.
  claim if fails {
    identical(self, old self) and brush is :hill | :hollow | :stream
  }

  (middle, half_length) = (from.mix(to, 0.5), (to - from).length() / 2)
  if brush == :stream {
    margin = terrain.radius(:stream) + half_length
    if @is_near_village(middle, margin) { fail Objection.too_near_village }
    if @frontier.is_near_fields(middle, margin) { fail Objection.too_near_fields }
  }

  turves = @terrain.turves_under(brush, from, to)
  @terrain.paint(brush, from, to)
  is_soil = brush is :loam | :clay | :sand
  if not is_soil and @harm_near(middle, terrain.influence(brush) + half_length) is some(harm) {
    @terrain.put_back(turves)
    fail harm
  }

  @strata.bury(turves, @year)
  @is_reviewed = false
}

// What keeps oxen from a field, if anything does within this many rods of a place.
fn Country.harm_near(self, place: Vec2, margin: F32) -> Objection? {
  for Side { from, to } in @lanes_and_tracks() {
    if distance_to_segment(place, from, to) > margin { continue }
    if walk_between(@terrain, from, to) is none { return :blocks_way }
  }

  for furlong, assart in @frontier.assarts {
    layout = assart.plot.layout
    if layout.outline.distance_to(place) > margin { continue }
    for lot in @frontier.cleared_lots(@land, furlong) {
      if not layout.is_gentle(@terrain, lot.from, lot.to) { return :too_steep }
      if not layout.has_headland(@terrain, lot.from, lot.to, assart.gate.end) { return :blocks_way }
    }
  }

  none
}

// Each of them was laid to reach a field, and is still its way home.
fn Country.lanes_and_tracks(self) -> List<Side> {
  (points, junctions) = (@land.ways.points, @survey.junctions)
  lanes = points.filter_map(point => Side {
    from: junctions[points[try point.toward].junction].at,
    to: junctions[point.junction].at,
  })

  lanes + @frontier.assarts.map(assart => assart.gate.track(@survey, assart.plot.layout))
}

fn Country.is_near_village(self, place: Vec2, margin: F32) -> Bool {
  @villages.any(village => (village.green - place).length() < village_radius + margin)
}

// A hamlet goes to the nearest junction that has no water between it and the place that's touched.
pub fn junction_for_hamlet(survey: Survey, ground: Terrain, place: Vec2) -> Size? {
  survey.junctions_near(place, village_radius)
    .first_where(id => ground.is_dry_between(place, survey.junctions[id].at))
}

pub fn Country.found(edit self, place: Vec2) {
  claim @land.deeds == old @land.deeds and @land.ridges == old @land.ridges

  // A hamlet never lands across the water from the touch.
  claim if succeeds {
    @villages.last() is some(new) and @terrain.is_dry_between(place, new.green)
  }

  if @year == last_year { fail Objection.too_late }
  if @villages.size == most_villages { fail Objection.too_many }
  junction = junction_for_hamlet(@survey, @terrain, place) else fail Objection.too_wet
  green = @survey.junctions[junction].at
  if @is_near_village(green, village_radius) { fail Objection.too_near_village }
  if @frontier.is_near_fields(green, village_radius) { fail Objection.too_near_fields }
  if @terrain.at(green).shore < green_margin { fail Objection.too_wet }

  // The plans change to leave room for the village. If it's refused, they need another review.
  @frontier.review(@terrain, @survey, @villages.map(village => village.site()) + [Site { green }])
  @is_reviewed = false
  (church_toft, tofts) =
    tofts_around(green, @terrain, @frontier.possible_lanes(@survey)) else fail Objection.too_wet
  if tofts.size < settlers { fail Objection.too_wet }

  // The tofts keep clear of every track in those plans, so the plans can stay as they are.
  @is_reviewed = true

  id = @villages.size
  @villages.push(Village {
    name: names.place_name(@seed + id),
    green,
    founded: @year,
    church_toft,
    tofts,
    first_ground: ground_around(green, @terrain),
    census: [settlers],
  })

  _ = @land.add_green(junction, id, @year)
  for k in 0..settlers { @people.settle(id, expedition - k * settlers_stagger, @year) }
}

// Whether a village's households can reach any woodland that they'd clear, with labor enough.
pub fn Country.has_woods_to_clear(self, village: Size) -> Bool {
  are_woods_worth_clearing(@frontier.offers(@land, village))
}

// The village that a touch would strike, of those that were inhabited in a year. No two greens are
// near enough for there to be a choice.
pub fn Country.village_to_strike(self, place: Vec2, year: Int) -> Size? {
  @villages.find_where(
    village => village.houses_in(year) > 0 and (village.green - place).length() <= village_radius
  )
}

pub fn Country.strike(edit self, place: Vec2) {
  claim if fails { identical(self, old self) }

  // It erases no deed, and moves no land from one village to another.
  claim keeps_land(old @land, @land) and adds_deeds(old @land, @land, @year)
  claim every at in 0..@land.ridges.size { @land.village_of(at) == (old @land).village_of(at) }

  // It strikes one village, and no other's land changes hands.
  claim fails or any id, village in @villages {
    village.struck == @year
      and (old @villages)[id].struck != @year
      and every at in 0..@land.ridges.size {
        @land.village_of(at) == id or @land.tenure_of(at) == (old @land).tenure_of(at)
      }
  }

  if @year == last_year { fail Objection.too_late }
  id = @village_to_strike(place, @year) else fail Objection.nobody_there
  if @villages[id].struck == @year { fail Objection.already_struck }

  @review_ground()
  @people.strike(edit @land, id, @frontier.worst_first(@land, id), @year)
  @villages[id].mourn(@people.of_village(id).size, @year)
}

// The holders of two ridges swap the fields that those are in.
pub fn Country.exchange(edit self, one: Size, other: Size) {
  claim succeeds == (@year != last_year and are_neighbors_fields(old @land, one, other))
  claim if fails { identical(self, old self) } else { swaps_only(old @land, @land, one, other) }

  // It erases no deed, and costs no labor. No land moves to another village, and nobody is left
  // without any.
  claim keeps_land(old @land, @land) and adds_deeds(old @land, @land, @year)
  claim identical(self, Country { ..old self, land: @land })
  claim every at in 0..@land.ridges.size {
    @land.village_of(at) == (old @land).village_of(at)
      and any kept in 0..@land.ridges.size { @land.tenure_of(kept) == (old @land).tenure_of(at) }
  }

  if @year == last_year { fail Objection.too_late }
  (giver, taker) = (@holder_of(one), @holder_of(other))
  if giver == taker { fail Objection.same_household }

  // A field's way leads to just one village, which has to be its holder's.
  if @people.households[giver].village != @people.households[taker].village {
    fail Objection.other_village
  }

  holdings.exchange(edit @land, one, other, @year)
}

// Both ridges are plowland, of two different households, and their ways lead to one village.
spec fn are_neighbors_fields(land: Register, one: Size, other: Size) -> Bool {
  one < land.ridges.size
    and other < land.ridges.size
    and land.tenure_of(one) is :plowland(_)
    and land.tenure_of(other) is :plowland(_)
    and land.tenure_of(one) != land.tenure_of(other)
    and land.village_of(one) == land.village_of(other)
}

// The ridge may be in a furlong that has yet to be marked out.
fn Country.holder_of(self, ridge: Size) -> Size {
  if ridge >= @land.ridges.size { fail Objection.no_field }
  match @land.tenure_of(ridge) {
    :woodland => fail Objection.no_field
    :pasture => fail Objection.is_pasture
    :plowland(owner) => owner
  }
}

// A review is slow, so it waits until the plans are needed, and isn't made after each dab.
fn Country.review_ground(edit self) {
  if @is_reviewed { return }
  @frontier.review(@terrain, @survey, @villages.map(village => village.site()))
  @is_reviewed = true
}

// Time waits for the first hamlet, and stops at the last year.
pub fn Country.is_running(self) -> Bool { not @villages.is_empty() and @year < last_year }

pub fn Country.pass_year(edit self) {
  claim adds_deeds(old @land, @land, @year)
  claim never uses Register.clear except [Country.take_offer]
  claim never uses Register.plow_again except [Country.take_offer]

  if not @is_running() { return }
  @review_ground()
  @year += 1
  @put_labor_by()
  for id in 0..@villages.size {
    // Woods that are still on offer after this year's clearing raise more heirs.
    still_on_offer = @win_land(id)
    @bury_dead(id, has_woods: are_woods_worth_clearing(still_on_offer))
  }

  @people.court(edit @land, @year)
  for id, edit village in @villages { village.census.push(@people.of_village(id).size) }
}

// The more land a household has to plow, the fewer days it can spare.
fn Country.put_labor_by(edit self) {
  // One pass over the ridges adds up everyone's land, where `perches_of` would take one each.
  var held = List.filled(@people.households.size, 0)
  for at, ridge in @land.ridges {
    if @land.tenure_of(at) is :plowland(owner) { held[owner] += ridge.area }
  }

  for id in copy @people.present {
    spare = max(most_spare_days * (living - held[id]) / living, fewest_spare_days)
    @people.set_labor(id, @people.households[id].labor + spare)
  }
}

// Each household with labor enough clears one lot, or plows up one field of pasture. Returns the
// offers that are left, since they're slow to work out again.
fn Country.win_land(edit self, village: Size) -> List<Offer> {
  claim @year == old @year and adds_deeds(old @land, @land, @year)

  var offers = @frontier.offers(@land, village)
  for id in @people.of_village(village) {
    invariant @year == old @year and adds_deeds(old @land, @land, @year)

    labor = @people.households[id].labor
    if labor < expedition { continue }
    offer = best_offer(offers, labor) else continue
    @take_offer(village, id, offer)
    offers = @frontier.offers(@land, village)
  }

  offers
}

// A household only ever takes the best of today's offers that it can afford, and pays the toil.
fn Country.take_offer(edit self, village: Size, id: Size, offer: Offer) {
  proved require @people.is_living_in(id, village)
  proved require best_offer(@frontier.offers(@land, village), @people.households[id].labor) == offer
  claim @people.households[id].labor == old @people.households[id].labor - offer.toil
  claim if offer.parcel is :pasture(field) {
    gives(old @land, @land, (old @land).deeds[field].strip, :plowland(id))
  }

  claim @year == old @year and adds_deeds(old @land, @land, @year)

  if offer.parcel is :pasture(field) {
    @land.plow_again(field, id, @year)
  } else {
    @frontier.clear(edit @land, offer, village, id, @year)
  }

  @people.set_labor(id, @people.households[id].labor - offer.toil)
}

fn Country.bury_dead(edit self, village: Size, has_woods: Bool) {
  claim @year == old @year and adds_deeds(old @land, @land, @year)

  for id in @people.of_village(village) {
    // Nobody changes village, so each heir is born into this one, which is inhabited.
    invariant identical(@villages, old @villages)
      and @people.households.size >= old @people.households.size
      and every k, household in old @people.households {
        @people.households[k].village == household.village
      }

    if @people.households[id].ends > @year { continue }
    room = @villages[village].tofts.size - @people.of_village(village).size
    @people.pass_on(edit @land, id, has_woods, room, @year)
  }
}

// A place in a furlong, which is `across` ridges on from the first edge of one of its ridges.
// `along` goes from 0 to 1 with the furrows.
pub fn Country.point_on(self, ridge: Size, across: F32, along: F32) -> Vec2 {
  furlong = @land.ridges[ridge].furlong
  layout = @frontier.assarts[furlong].plot.layout
  line = F32(ridge - @land.furlongs[furlong].first_ridge) + across
  before = line.to_int_clamped(0, layout.ridge_count() - 1)
  layout.point(before, along).mix(layout.point(before + 1, along), line - F32(before))
}

// The junctions that the lanes pass, from a ridge's gate to the green of its village.
pub fn Country.lanes_home(self, ridge: Size) -> List<Vec2> {
  require ridge < @land.ridges.size

  // Every field keeps a way to its village, which for plowland is its owner's.
  spec home = @frontier.assarts[@land.ridges[ridge].furlong].village
  claim result.size > 0 and identical(result[result.size - 1], @villages[home].green)
  claim result.size > 0
    and if @land.tenure_of(ridge) is :plowland(owner) {
      identical(result[result.size - 1], @villages[@people.households[owner].village].green)
    }

  spec gate = @frontier.assarts[@land.ridges[ridge].furlong].gate
  claim identical(result[0], @survey.junctions[gate.junction].at)

  @land.way_home(ridge).map(id => @survey.junctions[@land.ways.points[id].junction].at)
}

// A field's way on the map: along the headland to the gate, and then by the lanes to the green.
pub fn Country.way_home(self, strip: Strip) -> List<Vec2> {
  furlong = @land.ridges[strip.from].furlong
  (gate, end) = (@land.furlongs[furlong].gate, @frontier.assarts[furlong].gate.end)
  start = gate.clamp(strip.from, strip.to)
  headland = List.filled_by((gate - start).abs() + 1, step => {
    @point_on(gate, F32(start - gate + (if start < gate { step } else { -step })), end)
  })

  headland + @lanes_home(strip.from)
}
