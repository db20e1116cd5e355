// Follows a country year by year, while it's painted and hamlets are added, and compares each
// clearing with a plain model. The model uses nothing of the frontier's offers, reach or choice.
import random { Rng }
import shading { Vec2, vec2 }
import ../helpers/countries { afflict, eventful, meddle, settled }
import ../land/husbandry { walk_between }
import ../land/plot { Gate, Plot }
import ../land/polygon { Polygon }
import ../land/terrain { Brush }
import ../rules/register { Deed, Strip, Tenure }
import ./country { Country }

// The ground as it is today. Each block has its plot, whether or not it has been entered, and each
// path is `(from, to, length)`.
data Outlook { plots: List<Plot?>, paths: List<(Size, Size, Size)> }

fn Outlook.of(country: Country) -> Outlook {
  (terrain, survey) = (country.terrain, country.survey)
  sites = country.villages.map(village => village.site())
  var plots = List.filled_by(survey.blocks.size, block => Plot.plan(terrain, survey, block, sites))
  for assart in country.frontier.assarts {
    var plot = assart.plot
    plot.appraise(terrain)
    plots[assart.block] = plot
  }

  var paths = List<(Size, Size, Size)>()
  for from, junction in survey.junctions {
    for to in junction.neighbors {
      length = walk_between(terrain, junction.at, survey.junctions[to].at) else continue
      paths.push((from, to, length))
    }
  }

  Outlook { plots, paths }
}

// `worth` is the yield less the walk, in quarter points.
data Chance { block: Size, lot: Size, worth: Int, toil: Int, pasture: Size? = none }

fn Chance.of(plot: Plot, block: Size, lot: Size, gate: Gate, to_junction: Int) -> Chance {
  it = plot.lots[lot]
  walk = to_junction + gate.walk + gate.headland[(it.from + it.to) / 2]
  Chance { block, lot, worth: it.yield * 4 - walk, toil: it.toil }
}

// Every lot that a village could have gone to, when just these ridges had been cleared.
fn chances(country: Country, outlook: Outlook, village: Size, cleared: Set<Int>) -> List<Chance> {
  land = country.land
  var found = List<Chance>(), entered = Set<Size>(), on_lanes = Map<Size, Int>()
  on_lanes[country.survey.junctions_near(country.villages[village].green, 0)[0]] = 0
  for number, assart in country.frontier.assarts {
    furlong = land.furlongs[number]
    if not cleared.has(furlong.gate) { continue }
    entered.add(assart.block)
    if assart.village != village { continue }
    for id in land.way_home(furlong.gate) {
      on_lanes[land.ways.points[id].junction] = land.ways.points[id].walk
    }

    plot = outlook.plots[assart.block] else panic("an entered block keeps its plot")
    is_cleared = plot.lots.map(lot => cleared.has(furlong.first_ridge + lot.from))
    for lot in 0..plot.lots.size {
      is_beside_field = is_cleared.get(lot - 1) == true or is_cleared.get(lot + 1) == true
      if is_cleared[lot] or not is_beside_field { continue }
      found.push(Chance.of(plot, assart.block, lot, assart.gate, on_lanes[assart.gate.junction]))
    }
  }

  walks = walks_from(on_lanes, outlook)
  for block, plan in outlook.plots {
    plot = plan else continue
    if entered.has(block) { continue }
    for gate in plot.gates {
      walk = walks.get(gate.junction) else continue
      lot = plot.lots.count(it => it.to <= gate.ridge)
      found.push(Chance.of(plot, block, lot, gate, walk))
    }
  }

  found
}

// Those of these fields of pasture that are this village's.
fn grass_chances(
  country: Country,
  outlook: Outlook,
  village: Size,
  fields: [Size],
) -> List<Chance> {
  land = country.land
  fields.filter_map(field => {
    Strip { from, to } = land.deeds[field].strip
    number = land.ridges[from].furlong
    (furlong, assart) = (land.furlongs[number], country.frontier.assarts[number])
    if assart.village != village { return none }
    plot = outlook.plots[assart.block] else panic("an entered block keeps its plot")
    middle = (from + to) / 2 - furlong.first_ridge
    lot = plot.lots.count(it => it.to <= middle)
    walk = land.ways.points[furlong.way].walk + assart.gate.walk + assart.gate.headland[middle]
    toil = (land.ridges[from..to].sum(ridge => ridge.area) + 1) / 2
    Chance {
      block: assart.block,
      lot,
      worth: plot.lots[lot].yield * 4 - walk,
      toil,
      pasture: field,
    }
  })
}

// Tries every path again and again, until none is a shorter way to anywhere that has no lane.
fn walks_from(on_lanes: Map<Size, Int>, outlook: Outlook) -> Map<Size, Int> {
  var walks = on_lanes, is_settled = false
  while not is_settled {
    is_settled = true
    for (from, to, length) in outlook.paths {
      walk = (walks.get(from) else continue) + length * 3 / 2
      if on_lanes.has(to) or (walks.get(to) is some(known) and known <= walk) { continue }
      walks[to] = walk
      is_settled = false
    }
  }

  walks
}

// What a household will have in hand when it next goes out.
fn labor_next_year(country: Country, id: Size) -> Int {
  land = country.land
  perches = land.fields_of(id).sum(field => land.area_of(land.deeds[field].strip))
  country.people.households[id].labor + max((1000 - perches) / 50, 2)
}

// Lets a year pass. Village by village, each household with 250 days in hand has to take the best
// lot or pasture that it can pay for, if any is worth the walk, and nobody else may clear anything.
fn expect_best_clearings(edit country: Country, outlook: Outlook) {
  turns = country.people.present
    .map(id => (country.people.households[id].village, id, labor_next_year(country, id)))
    .sorted()
  var cleared = Set<Int>(), pasture = List<Size>()
  for at, ridge in country.land.ridges {
    field = ridge.deed else continue
    cleared.add(at)
    if country.land.deeds[field].tenure == :pasture and not pasture.has(field) {
      pasture.push(field)
    }
  }

  earlier = country.land.deeds.size
  country.pass_year()
  var clearings =
    country.land.deeds[earlier..].filter(deed => deed.cause is :cleared | :plowed_again(_))
  for (village, id, labor) in turns {
    spent = labor - country.people.households[id].labor
    open = if labor < 250 {
      []
    } else {
      (
        chances(country, outlook, village, cleared)
          + grass_chances(country, outlook, village, pasture)
      ).filter(it => it.toil <= labor and it.worth > 0)
    }

    if open.is_empty() {
      expect spent == 0
      continue
    }

    expect clearings.first()?.tenure == Tenure.plowland(id)
    Deed { strip, cause, .. } = clearings.remove(0)
    if cause is :plowed_again(field) {
      best = open.filter(it => it.pasture is not none).min_by(it => (-it.worth, it.pasture else 0))
      expect best?.pasture == field and best?.worth == open.map(it => it.worth).max()
      expect best?.toil == spent and strip == country.land.deeds[field].strip
      pasture.retain(other => other != field)
      continue
    }

    furlong = country.land.ridges[strip.from].furlong
    (assart, first) =
      (country.frontier.assarts[furlong], country.land.furlongs[furlong].first_ridge)
    lot = assart.plot.lots.find_where(
      it => (first + it.from, first + it.to) == (strip.from, strip.to)
    )
    taken = open.filter(it => it.block == assart.block and lot == it.lot and it.pasture is none)
    expect taken.map(it => it.worth).max() == open.map(it => it.worth).max()
    expect spent == taken[0].toil
    for at in strip.from..strip.to { cleared.add(at) }
  }

  expect clearings == []
}

test "each household clears the best of all the lots that it can reach and afford" {
  set_time_limit(3m)
  seed = each(1, 3)
  var country = settled(seed, 0), rng = random.new(seed)
  for _ in 0..20 {
    outlook = Outlook.of(country)
    for _ in 0..12 { expect_best_clearings(edit country, outlook) }
    for _ in 0..2 {
      meddle(edit country, edit rng) catch _ {}
    }
  }

  expect country.villages.size > 4
  expect country.land.deeds.count(deed => deed.cause is :cleared) > 200
}

test "after a pestilence, each household takes the best land of either kind" {
  set_time_limit(3m)
  seed = each(1, 3)
  var country = settled(seed, 200), rng = random.new(seed)
  for turn in 0..15 {
    meddle(edit country, edit rng) catch _ {}
    if turn % 2 == 0 {
      afflict(edit country, edit rng, if turn == 8 { 0 } else { 7 })
    }

    outlook = Outlook.of(country)
    for _ in 0..16 { expect_best_clearings(edit country, outlook) }
  }

  later = country.land.deeds.filter(deed => deed.year > 1000)
  expect later.count(deed => deed.cause is :plowed_again(_)) > 50
  expect later.count(deed => deed.cause is :cleared) > 50
}

test "however the country is meddled with, each field's way leads to its owner's own green" {
  set_time_limit(3m)
  country = eventful(each(1, 3), each(100, 300))
  (land, junctions) = (country.land, country.survey.junctions)
  var of_later_hamlets = 0
  for at, ridge in land.ridges {
    :plowland(owner) = land.tenure_of(at) else continue
    village = country.villages[country.people.households[owner].village]
    expect country.people.present.has(owner)
    expect country.lanes_home(at).last() == village.green
    if village.founded > 800 { of_later_hamlets += 1 }

    way = land.way_home(at).map(id => land.ways.points[id].junction)
    expect way[0] == country.frontier.assarts[ridge.furlong].gate.junction
    expect every k in 1..way.size { junctions[way[k - 1]].neighbors.has(way[k]) }
  }

  expect of_later_hamlets > 20
}

test "however the country is meddled with, no plowland is in a stream, a village or another field" {
  set_time_limit(3m)
  country = eventful(each(1, 3), 300)
  for at, ridge in country.land.ridges {
    for along in [0.02, 0.5, 0.98] {
      place = country.point_on(at, 0.5, F32(along))
      expect country.terrain.at(place).shore > 0
      expect country.villages.all(village => (village.green - place).length() > 16)
      expect country.frontier.assarts.count(it => it.plot.layout.outline.distance_to(place) < 0.1)
        == 1
    }

    // The register has the ridge's true area, and two of them are wide enough for a plow.
    corners = [(0, 0), (0, 1), (1, 1), (1, 0)].map(
      ((across, along)) => country.point_on(at, F32(across), F32(along))
    )
    expect (Polygon { corners }.area().abs() - F32(ridge.area)).abs() <= 1
    expect country.frontier.assarts[ridge.furlong].plot.layout.pitch >= 1
  }
}
