// Where the fields meet the forest: what's left to clear, and what it would take.
import shading { Vec2 }
import ../land/plot { Gate, Lot, Plot, verge }
import ../land/survey { Survey }
import ../land/terrain { Terrain }
import ../rules/choice { Offer }
import ../rules/register { Furlong, Register, Strip }
import ./reach { Paths, Reach }

// A plot that has become a furlong. Its ridges are fixed from then on.
pub data Assart { block: Size, plot: Plot, gate: Gate, village: Size, year: Int }

// `assarts` are in the order of the register's furlongs. `plans` has an entry for each block, which
// is none if the block can't be plowed or is already a furlong.
pub type Frontier {
  pub readonly assarts: List<Assart> = [],
  pub readonly plans: List<Plot?> = [],
  paths: Paths = Paths { from: [] },
}

pub fn Frontier.new() -> Frontier { Frontier {} }

// Takes a fresh look at everything, after the ground has changed or a village has been founded.
pub fn Frontier.review(edit self, terrain: Terrain, survey: Survey, greens: [Vec2]) {
  taken = Set.of(@assarts.map(assart => assart.block))
  @paths = Paths(survey, terrain)
  @plans = List.filled_by(survey.blocks.size, block => {
    if taken.has(block) { none } else { Plot.plan(terrain, survey, block, greens) }
  })

  for edit assart in @assarts { assart.plot.appraise(terrain) }
}

pub fn Frontier.is_near_fields(self, place: Vec2, margin: F32) -> Bool {
  @assarts.any(assart => assart.plot.layout.outline.distance_to(place) < margin)
}

// The ridge at a place, or beside it, in any furlong that's been marked out.
pub fn Frontier.ridge_at(self, land: Register, place: Vec2) -> Size? {
  furlong = try @assarts.find_where(assart => assart.plot.layout.outline.distance_to(place) < verge)
  land.furlongs[furlong].first_ridge + @assarts[furlong].plot.layout.ridge_nearest(place)
}

// How far it is to a ridge from its village: by the lanes, to the gate, and along the headland.
pub fn Frontier.walk_to(self, land: Register, furlong: Size, ridge: Size) -> Size {
  Furlong { gate, way, .. } = land.furlongs[furlong]
  land.ways.points[way].walk + @assarts[furlong].gate.walk + (ridge - gate).abs()
}

// Every lot that this village could clear next: those beside its fields, and those at the gates of
// the blocks that nobody has entered.
pub fn Frontier.offers(self, land: Register, village: Size) -> List<Offer> {
  var offers = List<Offer>()
  for furlong, assart in @assarts {
    if assart.village != village { continue }
    for number, lot in assart.plot.lots {
      strip = strip_of(land, furlong, lot)
      if not land.can_clear(strip) { continue }
      walk = @walk_to(land, furlong, (strip.from + strip.to) / 2)
      offers.push(Offer {
        plot: assart.block,
        lot: number,
        gate: 0,
        yield: lot.yield,
        walk,
        toil: lot.toil,
      })
    }
  }

  reach = Reach(@paths, land, village)
  for block, plan in @plans {
    plot = plan else continue
    for number, gate in plot.gates {
      lot = plot.lot_of(gate.ridge)
      headland = ((plot.lots[lot].from + plot.lots[lot].to) / 2 - gate.ridge).abs()
      walk = reach.walk_to(gate.junction).map(to_junction => to_junction + gate.walk + headland)
      offers.push(Offer {
        plot: block,
        lot,
        gate: number,
        yield: plot.lots[lot].yield,
        walk,
        toil: plot.lots[lot].toil,
      })
    }
  }

  offers
}

// Clears one of the lots that `offers` has just given for this village.
pub fn Frontier.clear(
  edit self,
  edit land: Register,
  offer: Offer,
  village: Size,
  owner: Size,
  year: Int,
) {
  if @plans[offer.plot].take() is some(plot) {
    gate = plot.gates[offer.gate]
    way = Reach(@paths, land, village).lay_lane(edit land, gate.junction, year)
    areas = List.filled_by(plot.layout.ridge_count(), ridge => plot.layout.ridge_area(ridge))
    _ = land.add_furlong(areas, gate.ridge, way)
    @assarts.push(Assart { block: offer.plot, plot, gate, village, year })
  }

  furlong = @assarts.find_where(assart => assart.block == offer.plot) else panic("it was on offer")
  land.clear(strip_of(land, furlong, @assarts[furlong].plot.lots[offer.lot]), owner, year)
}

fn strip_of(land: Register, furlong: Size, lot: Lot) -> Strip {
  first = land.furlongs[furlong].first_ridge
  Strip { from: first + lot.from, to: first + lot.to }
}
