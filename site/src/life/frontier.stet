// Where the fields meet the forest: what's left to clear, and what it would take.
import shading { Vec2 }
import ../land/plot { Gate, Lot, Plot, verge }
import ../land/survey { Survey }
import ../land/terrain { Terrain }
import ../rules/choice { Offer }
import ../rules/register { Furlong, Register, Strip, keeps_lanes }
import ./reach { Paths, Reach }

// A plot that has become a furlong. Its ridges are fixed from then on.
pub data Assart { block: Size, plot: Plot, gate: Gate, village: Size, year: Int }

// `assarts` are in the order of the register's furlongs. `plans` has an entry for each block, which
// is none if the block can't be plowed or is already a furlong.
pub type Frontier {
  pub readonly assarts: List<Assart> = [],
  pub readonly plans: List<Plot?> = [],
  paths: Paths = Paths { from: [] },
}
  // No block is ever taken in twice.
  claim every assart in @assarts { @plans.get(assart.block) is not some(some(_)) }
  claim every later, assart in @assarts {
    every earlier in 0..later { @assarts[earlier].block != assart.block }
  }

// Each assart has its ridges in the register, and a lane of its own village ends at its gate.
pub spec fn Frontier.agrees_with(self, land: Register) -> Bool {
  @assarts.size == land.furlongs.size and every furlong, assart in @assarts {
    Furlong { first_ridge, way, .. } = land.furlongs[furlong]
    end = first_ridge + assart.plot.layout.lines.size - 1
    land.ways.points[way].village == assart.village
      and land.ways.points[way].junction == assart.gate.junction
      and end <= land.ridges.size
      and every at in first_ridge..end { land.ridges[at].furlong == furlong }
  }
}

// No other village has entered this block.
pub spec fn Frontier.is_open_to(self, village: Size, block: Size) -> Bool {
  every assart in @assarts {
    if assart.block == block { assart.village == village }
  }
}

pub fn Frontier.new() -> Frontier { Frontier {} }

// Takes a fresh look at everything, after the ground has changed or a village has been founded.
pub fn Frontier.review(edit self, terrain: Terrain, survey: Survey, greens: [Vec2]) {
  claim every land: Register {
    if (old self).agrees_with(land) { @agrees_with(land) }
  }

  taken = Set.of(@assarts.map(assart => assart.block))
  @paths = Paths(survey, terrain)
  @plans = List.filled_by(survey.blocks.size, block => {
    if taken.has(block) { none } else { Plot.plan(terrain, survey, block, greens) }
  })

  for edit assart in @assarts { assart.plot.appraise(terrain) }
}

pub fn Frontier.is_near_fields(self, place: Vec2, margin: F32) -> Bool {
  @assarts.any(assart => assart.plot.layout.outline.distance_to(place) < margin)
}

// The ridge at a place, or beside it, in any furlong that's been marked out.
pub fn Frontier.ridge_at(self, land: Register, place: Vec2) -> Size? {
  furlong = try @assarts.find_where(assart => assart.plot.layout.outline.distance_to(place) < verge)
  land.furlongs[furlong].first_ridge + @assarts[furlong].plot.layout.ridge_nearest(place)
}

// How far it is to a ridge from its village: by the lanes, to the gate, and along the headland.
pub fn Frontier.walk_to(self, land: Register, furlong: Size, ridge: Size) -> Size {
  Furlong { gate, way, .. } = land.furlongs[furlong]
  land.ways.points[way].walk + @assarts[furlong].gate.walk + (ridge - gate).abs()
}

// Every lot that this village could clear next: those beside its fields, and those at the gates of
// the blocks that nobody has entered.
pub fn Frontier.offers(self, land: Register, village: Size) -> List<Offer> {
  claim every offer in result { @is_open_to(village, offer.plot) }

  var offers = List<Offer>()
  for furlong, assart in @assarts {
    if assart.village != village { continue }
    for number, lot in assart.plot.lots {
      strip = strip_of(land, furlong, lot)
      if not land.can_clear(strip) { continue }
      walk = @walk_to(land, furlong, (strip.from + strip.to) / 2)
      offers.push(Offer {
        plot: assart.block,
        lot: number,
        gate: 0,
        yield: lot.yield,
        walk,
        toil: lot.toil,
      })
    }
  }

  reach = Reach(@paths, land, village)
  for block, plan in @plans {
    plot = plan else continue
    for number, gate in plot.gates {
      lot = plot.lot_of(gate.ridge)
      headland = ((plot.lots[lot].from + plot.lots[lot].to) / 2 - gate.ridge).abs()
      walk = reach.walk_to(gate.junction).map(to_junction => to_junction + gate.walk + headland)
      offers.push(Offer {
        plot: block,
        lot,
        gate: number,
        yield: plot.lots[lot].yield,
        walk,
        toil: plot.lots[lot].toil,
      })
    }
  }

  offers
}

// Clears one of the lots that `offers` has just given for this village.
pub fn Frontier.clear(
  edit self,
  edit land: Register,
  offer: Offer,
  village: Size,
  owner: Size,
  year: Int,
) {
  proved require @agrees_with(land) and @is_open_to(village, offer.plot)
  claim @agrees_with(land) and keeps_lanes(old land, land)

  // The owner only gains woodland, whose way leads to this village, and no field is disturbed.
  claim land.ridges.size >= old land.ridges.size and every at in 0..land.ridges.size {
    if at < old land.ridges.size and (old land).owner_of(at) is some(holder) {
      land.owner_of(at) == holder and land.village_of(at) == (old land).village_of(at)
    } else {
      land.owner_of(at) is none or (land.owner_of(at) == owner and land.village_of(at) == village)
    }
  }

  if @plans[offer.plot].take() is some(plot) {
    gate = plot.gates[offer.gate]
    way = Reach(@paths, land, village).lay_lane(edit land, gate.junction, year)
    areas = List.filled_by(plot.layout.ridge_count(), ridge => plot.layout.ridge_area(ridge))
    _ = land.add_furlong(areas, gate.ridge, way)
    @assarts.push(Assart { block: offer.plot, plot, gate, village, year })
  }

  furlong = @assarts.find_where(assart => assart.block == offer.plot) else panic("it was on offer")
  land.clear(strip_of(land, furlong, @assarts[furlong].plot.lots[offer.lot]), owner, year)
}

fn strip_of(land: Register, furlong: Size, lot: Lot) -> Strip {
  first = land.furlongs[furlong].first_ridge
  Strip { from: first + lot.from, to: first + lot.to }
}
