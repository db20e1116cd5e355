// Where the fields meet the forest: what's left to clear or plow again, and what it would take.
import shading { Vec2 }
import ../land/plot { Gate, Lot, Plot, Site, verge }
import ../land/polygon { Side }
import ../land/survey { Survey }
import ../land/terrain { Terrain }
import ../rules/choice { Offer, Parcel, after_walk }
import ../rules/register { Deed, Furlong, Register, Strip, keeps_lanes }
import ./reach { Paths, Reach }

// Pasture only has to be plowed up, with no trees to fell.
const perches_plowed_a_day = 2

// A plot that has become a furlong. Its ridges are fixed from then on.
pub data Assart { block: Size, plot: Plot, gate: Gate, village: Size, year: Int }

// `assarts` are in the order of the register's furlongs. `plans` has an entry for each block, which
// is none if the block can't be plowed or is already a furlong.
pub type Frontier {
  pub readonly assarts: List<Assart> = [],
  pub readonly plans: List<Plot?> = [],
  paths: Paths = Paths { from: [] },
}
  // No block is ever taken in twice.
  claim every assart in @assarts { @plans.get(assart.block) is not some(some(_)) }
  claim every later, assart in @assarts {
    every earlier in 0..later { @assarts[earlier].block != assart.block }
  }

// Each assart has its ridges in the register, and a lane of its own village ends at its gate.
pub spec fn Frontier.agrees_with(self, land: Register) -> Bool {
  @assarts.size == land.furlongs.size and every furlong, assart in @assarts {
    Furlong { first_ridge, gate, way } = land.furlongs[furlong]
    end = first_ridge + assart.plot.layout.lines.size - 1
    land.ways.points[way].village == assart.village
      and land.ways.points[way].junction == assart.gate.junction
      and gate == first_ridge + assart.gate.ridge
      and end <= land.ridges.size
      and every at, ridge in land.ridges { (ridge.furlong == furlong) == (first_ridge <= at < end) }
  }
}

pub fn Frontier.new() -> Frontier { Frontier {} }

// Takes a fresh look at everything, after the ground has changed or a village has been founded.
pub fn Frontier.review(edit self, terrain: Terrain, survey: Survey, sites: [Site]) {
  claim every land: Register {
    if (old self).agrees_with(land) { @agrees_with(land) }
  }

  taken = Set.of(@assarts.map(assart => assart.block))
  @paths = Paths(survey, terrain)
  @plans = List.filled_by(survey.blocks.size, block => {
    if taken.has(block) { none } else { Plot.plan(terrain, survey, block, sites) }
  })

  for edit assart in @assarts { assart.plot.appraise(terrain) }
}

pub fn Frontier.is_near_fields(self, place: Vec2, margin: F32) -> Bool {
  @assarts.any(assart => assart.plot.layout.outline.distance_to(place) < margin)
}

// Everywhere that a lane or a track runs, or might as the plans now are.
pub fn Frontier.possible_lanes(self, survey: Survey) -> List<Side> {
  var lanes = survey.blocks.flat_map(block => block.outline.sides())
  for assart in @assarts { lanes.push(assart.gate.track(survey, assart.plot.layout)) }
  for plan in @plans {
    plot = plan else continue
    for gate in plot.gates { lanes.push(gate.track(survey, plot.layout)) }
  }

  lanes
}

pub fn Frontier.cleared_lots(self, land: Register, furlong: Size) -> List<Lot> {
  first = land.furlongs[furlong].first_ridge
  @assarts[furlong].plot.lots.filter(lot => land.ridges[first + lot.from].deed is not none)
}

// The ridge at a place, or beside it, in any furlong that's been marked out.
pub fn Frontier.ridge_at(self, land: Register, place: Vec2) -> Size? {
  furlong = try @assarts.find_where(assart => assart.plot.layout.outline.distance_to(place) < verge)
  land.furlongs[furlong].first_ridge + @assarts[furlong].plot.layout.ridge_nearest(place)
}

// How far it is to a ridge from its village: by the lanes, to the gate, and along the headland.
pub fn Frontier.walk_to(self, land: Register, furlong: Size, ridge: Size) -> Size {
  Furlong { first_ridge, way, .. } = land.furlongs[furlong]
  land.ways.points[way].walk + @assarts[furlong].gate.walk_to(ridge - first_ridge)
}

// A village's furlongs, from the worst. Each is as good as its best cleared lot, after the walk.
pub fn Frontier.worst_first(self, land: Register, village: Size) -> List<Size> {
  claim every furlong in result { @assarts.get(furlong)?.village == village }

  var ranked = List<(Int, Size)>()
  for furlong, assart in @assarts {
    if assart.village != village { continue }
    worths = @cleared_lots(land, furlong).map(lot => {
      strip = strip_of(land, furlong, lot)
      after_walk(lot.yield, @walk_to(land, furlong, (strip.from + strip.to) / 2))
    })

    ranked.push((worths.max() else panic("a furlong begins with a cleared lot"), furlong))
  }

  ranked.sorted().map(((_, furlong)) => furlong)
}

// The offer gives its lot's own yield and toil. Its walk is to the gate's junction, if there's a
// way there, and then along the track and the headland to the middle of the lot.
spec fn is_true_to(offer: Offer, lot: Lot, gate: Gate, to_junction: Size?) -> Bool {
  headland = gate.headland.get((lot.from + lot.to) / 2) else return false
  offer.yield == lot.yield and offer.toil == lot.toil and match (offer.walk, to_junction) {
    (some(walk), some(before)) => walk == before + gate.walk + headland
    (none, none) => true
    else => false
  }
}

// It's a true offer of a lot that can be cleared, in one of this village's own furlongs.
spec fn Frontier.is_offer_beside_fields(self, village: Size, land: Register, offer: Offer) -> Bool {
  :beside_fields(furlong, number) = offer.parcel else return false
  assart = @assarts.get(furlong) else return false
  way = land.furlongs.get(furlong)?.way else return false
  lot = assart.plot.lots.get(number) else return false
  assart.village == village
    and land.can_clear(strip_of(land, furlong, lot))
    and is_true_to(offer, lot, assart.gate, land.ways.points[way].walk)
}

// It's a true offer of the lot at one gate of a block that nobody has entered.
spec fn Frontier.is_offer_at_gate(self, reach: Reach, offer: Offer) -> Bool {
  :at_gate(block, gate_number, lot_number) = offer.parcel else return false
  some(some(plot)) = @plans.get(block) else return false
  gate = plot.gates.get(gate_number) else return false
  lot = plot.lots.get(lot_number) else return false
  @assarts.all(assart => assart.block != block)
    and lot.from <= gate.ridge < lot.to
    and is_true_to(offer, lot, gate, reach.walk(gate.junction))
}

// It's a true offer of woodland of either kind, and so not of another village's land.
spec fn Frontier.is_woodland_offer_to(self, village: Size, land: Register, offer: Offer) -> Bool {
  @is_offer_beside_fields(village, land, offer)
    or @is_offer_at_gate(Reach(@paths, land, village), offer)
}

// There's an offer of every lot that can be cleared, in those of the first few furlongs that are
// this village's.
spec fn has_furlongs(
  offers: [Offer],
  assarts: [Assart],
  land: Register,
  village: Size,
  count: Int,
) -> Bool {
  every furlong, assart in assarts {
    if furlong < count and assart.village == village {
      has_lots(offers, assart, land, furlong, assart.plot.lots.size)
    }
  }
}

spec fn has_lots(
  offers: [Offer],
  assart: Assart,
  land: Register,
  furlong: Size,
  count: Int,
) -> Bool {
  every number, lot in assart.plot.lots {
    if number < count and land.can_clear(strip_of(land, furlong, lot)) {
      any offer in offers { offer.parcel == :beside_fields(furlong, number) }
    }
  }
}

// There's an offer at each of a block's first few gates.
spec fn has_gates(offers: [Offer], block: Int, count: Int) -> Bool {
  every gate in 0..count {
    any offer in offers {
      offer.parcel is :at_gate(its_block, its_gate, _) and its_block == block and its_gate == gate
    }
  }
}

// It's a whole field of this village's pasture, with the walk to its middle and the yield of the
// lot that's there, at half a day a perch, rounded up.
spec fn Frontier.is_pasture_offer_to(self, village: Size, land: Register, offer: Offer) -> Bool {
  :pasture(field) = offer.parcel else return false
  if not land.is_pasture(field) { return false }
  strip = land.deeds[field].strip
  furlong = land.furlongs[land.ridges[strip.from].furlong]
  assart = @assarts.get(land.ridges[strip.from].furlong) else return false
  middle = (strip.from + strip.to) / 2 - furlong.first_ridge
  headland = assart.gate.headland.get(middle) else return false
  assart.village == village
    and assart.plot.lots.any(lot => lot.from <= middle < lot.to and offer.yield == lot.yield)
    and offer.walk is some(walk)
    and walk == land.ways.points[furlong.way].walk + assart.gate.walk + headland
    and offer.toil == (land.ridges[strip.from..strip.to].sum(ridge => ridge.area) + 1) / 2
}

// The ridge is pasture, in one of this village's furlongs.
spec fn Frontier.is_grazed_by(self, village: Size, land: Register, at: Int) -> Bool {
  ridge = land.ridges.get(at) else return false
  assart = @assarts.get(ridge.furlong) else return false
  assart.village == village and land.tenure_of(at) == :pasture
}

// All the land that this village's households could take next. Of equals the first is taken, which
// is the oldest deed, and so pasture before woods.
pub fn Frontier.offers(self, land: Register, village: Size) -> List<Offer> {
  proved require @agrees_with(land)
  claim every offer in result {
    @is_woodland_offer_to(village, land, offer) or @is_pasture_offer_to(village, land, offer)
  }

  // None of its pasture is left out, and that leaves out none of the woods.
  claim every at, ridge in land.ridges {
    if @is_grazed_by(village, land, at) and ridge.deed is some(field) {
      any offer in result { offer.parcel == :pasture(field) }
    }
  }

  claim has_furlongs(result, @assarts, land, village, @assarts.size)
  claim every block, plan in @plans { has_gates(result, block, plan?.gates.size else 0) }

  pasture = @pasture_of(land, village).map(field => @pasture_offer(land, field))
  pasture + @woodland_offers(land, village)
}

// The deeds of a village's pasture, from the oldest.
fn Frontier.pasture_of(self, land: Register, village: Size) -> List<Size> {
  proved require @agrees_with(land)
  claim every field in result {
    land.is_pasture(field) and land.village_of(land.deeds[field].strip.from) == village
  }

  claim every at, ridge in land.ridges {
    if @is_grazed_by(village, land, at) and ridge.deed is some(field) { result.has(field) }
  }

  var fields = List<Size>()
  for furlong, assart in @assarts {
    if assart.village != village { continue }
    first = land.furlongs[furlong].first_ridge
    for at in first..first + assart.plot.layout.ridge_count() {
      field = land.ridges[at].deed else continue
      if land.deeds[field].tenure == :pasture and fields.last() != field { fields.push(field) }
    }
  }

  fields.sorted()
}

fn Frontier.pasture_offer(self, land: Register, field: Size) -> Offer {
  strip = land.deeds[field].strip
  (furlong, middle) = (land.ridges[strip.from].furlong, (strip.from + strip.to) / 2)
  assart = @assarts[furlong]
  lot = assart.plot.lot_of(middle - land.furlongs[furlong].first_ridge)
  Offer {
    parcel: :pasture(field),
    yield: assart.plot.lots[lot].yield,
    walk: @walk_to(land, furlong, middle),
    toil: land.area_of(strip).ceil_div(perches_plowed_a_day),
  }
}

// Every lot that this village could clear next: those beside its fields, and those at the gates of
// the blocks that nobody has entered.
fn Frontier.woodland_offers(self, land: Register, village: Size) -> List<Offer> {
  proved require @agrees_with(land)
  claim every offer in result { @is_woodland_offer_to(village, land, offer) }

  // No lot that's beside one of its fields is left out, and nor is any gate.
  claim has_furlongs(result, @assarts, land, village, @assarts.size)
  claim every block, plan in @plans { has_gates(result, block, plan?.gates.size else 0) }

  var offers = List<Offer>()
  for furlong, assart in @assarts {
    invariant has_furlongs(offers, @assarts, land, village, furlong)

    if assart.village != village { continue }
    for number, lot in assart.plot.lots {
      invariant has_furlongs(offers, @assarts, land, village, furlong)
      invariant has_lots(offers, assart, land, furlong, number)

      strip = strip_of(land, furlong, lot)
      if not land.can_clear(strip) { continue }
      walk = @walk_to(land, furlong, (strip.from + strip.to) / 2)
      offers.push(Offer {
        parcel: :beside_fields(furlong, number),
        yield: lot.yield,
        walk,
        toil: lot.toil,
      })
    }
  }

  reach = Reach(@paths, land, village)
  for block, plan in @plans {
    invariant has_furlongs(offers, @assarts, land, village, @assarts.size)

    // Each block so far has an offer at every gate.
    invariant every done in 0..block { has_gates(offers, done, @plans[done]?.gates.size else 0) }

    plot = plan else continue
    for number, gate in plot.gates {
      // So has this one, at the gates so far.
      invariant has_gates(offers, block, number)

      lot = plot.lot_of(gate.ridge)
      beyond = gate.walk_to((plot.lots[lot].from + plot.lots[lot].to) / 2)
      walk = reach.walk_to(gate.junction).map(to_junction => to_junction + beyond)
      offers.push(Offer {
        parcel: :at_gate(block, number, lot),
        yield: plot.lots[lot].yield,
        walk,
        toil: plot.lots[lot].toil,
      })
    }
  }

  offers
}

// There's just one new deed, which gives the owner this lot of this furlong.
spec fn Frontier.adds_clearing(
  self,
  before: Register,
  after: Register,
  furlong: Size,
  number: Size,
  owner: Size,
  year: Int,
) -> Bool {
  assart = @assarts.get(furlong) else return false
  lot = assart.plot.lots.get(number) else return false
  strip = strip_of(after, furlong, lot)
  after.deeds == before.deeds + [Deed { strip, tenure: :plowland(owner), year, cause: :cleared }]
}

// Clears one of the lots that `offers` has just given for this village.
pub fn Frontier.clear(
  edit self,
  edit land: Register,
  offer: Offer,
  village: Size,
  owner: Size,
  year: Int,
) {
  proved require @agrees_with(land) and @is_woodland_offer_to(village, land, offer)
  claim @agrees_with(land) and keeps_lanes(old land, land)

  // The lot that's cleared is the one on offer, and the deed is the owner's.
  claim if offer.parcel is :beside_fields(furlong, lot) {
    @adds_clearing(old land, land, furlong, lot, owner, year)
  }

  // A new furlong is entered by the gate that the walk was counted to.
  claim if offer.parcel is :at_gate(block, gate, lot) {
    @adds_clearing(old land, land, old @assarts.size, lot, owner, year)
      and (old @plans).get(block) is some(some(plot))
      and @assarts.size == old @assarts.size + 1
      and @assarts.last() is some(new)
      and new.block == block
      and identical(plot.gates.get(gate), some(new.gate))
  }

  // The owner only gains woodland, whose way leads to this village, and no field is disturbed.
  claim land.ridges.size >= old land.ridges.size and every at in 0..land.ridges.size {
    if at < old land.ridges.size and (old land).tenure_of(at) != :woodland {
      land.tenure_of(at) == (old land).tenure_of(at)
        and land.village_of(at) == (old land).village_of(at)
    } else {
      land.tenure_of(at) == :woodland
        or (land.tenure_of(at) == :plowland(owner) and land.village_of(at) == village)
    }
  }

  (furlong, lot) = match offer.parcel {
    :beside_fields(entered, number) => (entered, number)
    :at_gate(block, gate, number) => (@enter(edit land, block, gate, village, year), number)
    :pasture(_) => panic("pasture has no trees to clear")
  }

  land.clear(strip_of(land, furlong, @assarts[furlong].plot.lots[lot]), owner, year)
}

// Lays a lane to one of a block's gates, and marks the block out as a furlong, which it returns.
fn Frontier.enter(
  edit self,
  edit land: Register,
  block: Size,
  number: Size,
  village: Size,
  year: Int,
) -> Size {
  plot = @plans[block].take() else panic("it was on offer")
  gate = plot.gates[number]
  way = Reach(@paths, land, village).lay_lane(edit land, gate.junction, year)
  areas = List.filled_by(plot.layout.ridge_count(), ridge => plot.layout.ridge_area(ridge))
  @assarts.push(Assart { block, plot, gate, village, year })
  land.add_furlong(areas, gate.ridge, way)
}

fn strip_of(land: Register, furlong: Size, lot: Lot) -> Strip {
  first = land.furlongs[furlong].first_ridge
  Strip { from: first + lot.from, to: first + lot.to }
}
