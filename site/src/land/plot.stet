// A block as its would-be clearers see it: the part that can be plowed, cut into lots that a
// household could clear, and the gates by which they could come in.
import shading { Vec2, random }
import ./husbandry { bearing, efficiency, step_between, toil_per_perch, walk_between }
import ./layout { Layout }
import ./polygon { Polygon, Side }
import ./survey { Survey }
import ./terrain { Terrain, distance_to_segment }

// Fields keep this far from the middle of a village, to within half a rod.
pub const village_radius: F32 = 17

// Each block leaves this much unplowed all around, so that there's room for a lane or a hedge.
pub const verge: F32 = 0.8

// No lane or track comes this close to the middle of a house.
pub const house_clearance: F32 = 1.6

const stream_bank: F32 = 3.5
const least_area: F32 = 130
const narrowest_lot = 4
const widest_lot = 9

// What has to be left clear for a village: the land around its green, and its buildings' places.
pub data Site { green: Vec2, tofts: List<Vec2> = [] }

pub fn passes_clear(lane: Side, toft: Vec2) -> Bool {
  distance_to_segment(toft, lane.from, lane.to) > house_clearance
}

// The ridges `from..to`, counted from the furlong's first. choice.Offer explains the others.
pub data Lot { from: Size, to: Size, yield: Size = 0, toil: Size = 0 }

// A track of length `walk` leads from a junction to one end of a ridge's first line. `end` is 0 for
// the near end, and 1 for the far one. `headland` has the walk from there to each ridge.
pub data Gate { junction: Size, ridge: Size, end: F32, walk: Size, headland: List<Size> }

// How far it is from the junction to a ridge, by the track and then along the headland.
pub fn Gate.walk_to(self, ridge: Size) -> Size { @walk + @headland[ridge] }

pub fn Gate.track(self, survey: Survey, layout: Layout) -> Side {
  Side { from: survey.junctions[@junction].at, to: layout.point(@ridge, @end) }
}

pub type Plot {
  pub readonly layout: Layout,
  pub readonly lots: List<Lot>,
  pub readonly gates: List<Gate>,
}
  claim are_lots_across(@lots, @layout.lines.size - 1)
  claim @layout.is_plowable()

// The lots lie side by side, and take in all of this many ridges.
spec fn are_lots_across(lots: [Lot], ridge_count: Int) -> Bool {
  (lots.last()?.to else 0) == ridge_count and every k, lot in lots {
    lot.from == (if k == 0 { 0 } else { lots[k - 1].to })
      and lot.from + narrowest_lot <= lot.to <= ridge_count
  }
}

// It's none if streams and villages leave too little of the block to plow.
pub fn Plot.plan(terrain: Terrain, survey: Survey, block: Size, sites: [Site]) -> Plot? {
  whole = survey.blocks[block].outline.inset(verge)
  outline = avoid(whole, obstacles(terrain, whole, sites))
  if outline.area() < least_area { return none }
  layout = try Layout(terrain, outline).without_tips()
  if layout.outline.area() < least_area or layout.ridge_count() < narrowest_lot { return none }

  gates = survey.blocks[block].junctions
    .filter_map(junction => gate_from(terrain, layout, junction, survey.junctions[junction].at))
    .filter(gate => {
      track = gate.track(survey, layout)
      sites.all(site => site.tofts.all(toft => passes_clear(track, toft)))
    })

  var plot = Plot { layout, lots: lots_across(layout.ridge_count(), block), gates }
  plot.appraise(terrain)
  plot
}

data Obstacle { at: Vec2, radius: F32 }

fn obstacles(terrain: Terrain, outline: Polygon, sites: [Site]) -> List<Obstacle> {
  var found = sites.map(site => Obstacle { at: site.green, radius: village_radius })
  for at in terrain.wet_places_near(outline.middle(), 60) {
    found.push(Obstacle { at, radius: stream_bank })
  }

  found.filter(obstacle => outline.distance_to(obstacle.at) < obstacle.radius)
}

// Trims the outline until it's clear of every obstacle, keeping the part that has the most room.
fn avoid(outline: Polygon, obstacles: [Obstacle]) -> Polygon {
  anchors = outline.corners.map(corner => corner.mix(outline.middle(), 0.35))
  trimmed = anchors.map(anchor => {
    var rest = outline
    for obstacle in obstacles.sorted_by(it => (it.at - anchor).length() - it.radius) {
      if rest.distance_to(obstacle.at) > obstacle.radius - 0.5 { continue }
      toward = (obstacle.at - anchor).normalize() else return Polygon { corners: [] }
      rest = rest.clip(toward, obstacle.at.dot(toward) - obstacle.radius)
    }

    rest
  })

  trimmed.max_by(it => it.area()) else outline
}

fn lots_across(ridge_count: Size, seed: Int) -> List<Lot> {
  proved require ridge_count >= narrowest_lot
  claim are_lots_across(result, ridge_count)

  var lots = List<Lot>(), from = 0
  while from < ridge_count {
    invariant from == ridge_count or from + narrowest_lot <= ridge_count

    width = (random(seed * 100 + from) * 5).to_int_clamped(0, 4) + narrowest_lot
    left = ridge_count - from
    to = if left <= widest_lot { ridge_count } else { from + min(width, left - narrowest_lot) }
    lots.push(Lot { from, to })
    from = to
  }

  lots
}

fn gate_from(terrain: Terrain, layout: Layout, junction: Size, at: Vec2) -> Gate? {
  var ends = List<(Size, F32)>()
  for ridge in 0..layout.ridge_count() { ends.extend([(ridge, 0), (ridge, 1)]) }
  (ridge, end) = try ends.min_by(((ridge, end)) => (layout.point(ridge, end) - at).length())

  // The track mustn't cut across the plowland on its way.
  gate_at = layout.point(ridge, end)
  if any k in 1..8 { layout.outline.distance_to(at.mix(gate_at, F32(k) / 8)) < 0 } { return none }
  walk = try walk_between(terrain, at, gate_at)
  Gate { junction, ridge, end, walk, headland: headland_from(terrain, layout, ridge, end) }
}

// A headland may slant across the furrows, so the end of a ridge can be many rods long.
fn headland_from(terrain: Terrain, layout: Layout, gate: Size, end: F32) -> List<Size> {
  var walked: List<F32> = [0]
  for line in 1..layout.ridge_count() {
    step = step_between(terrain, layout.point(line - 1, end), layout.point(line, end))
    walked.push(walked[line - 1] + step)
  }

  walked.map(rods => (rods - walked[gate]).abs().round().to_int_clamped(0, 100_000))
}

// Works out what each lot would yield, and what it would take to clear, as the ground now is.
pub fn Plot.appraise(edit self, terrain: Terrain) {
  claim identical(@layout, old @layout)

  for edit lot in @lots {
    var area = 0, borne: F32 = 0
    for ridge in lot.from..lot.to { area += @layout.ridge_area(ridge) }
    line = (lot.from + lot.to) / 2
    for k in 0..3 {
      borne += bearing(terrain, @layout.point(line, 0.2 + F32(k) * 0.3), @layout.along) / 3
    }

    length = F32(area) / F32(lot.to - lot.from)

    // A lot is cleared whole or not at all, and its end is the way to the next one.
    suits_oxen = @layout.is_gentle(terrain, lot.from, lot.to)
      and every end in 0..=1 { @layout.has_headland(terrain, lot.from, lot.to, F32(end)) }

    lot.yield = if suits_oxen {
      (borne * efficiency(length) * 100).to_int_clamped(0, 100)
    } else {
      0
    }

    lot.toil =
      (F32(area) * toil_per_perch(terrain.at(@layout.point(line, 0.5)))).to_int_clamped(1, 100_000)
  }
}

pub fn Plot.lot_of(self, ridge: Size) -> Size {
  claim @lots.get(result) is some(lot) and lot.from <= ridge < lot.to

  @lots.find_where(lot => ridge < lot.to) else panic("the lots cover every ridge")
}
