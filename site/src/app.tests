import shading { Vec2, vec2 }
import test_tabs { open_tab }
import ./draw/crops { Sowing }
import ./draw/hedges
import ./draw/lanes
import ./viewer { Viewer, brightness, is_dusty, is_golden, is_green, is_water, middle_of }

with test_tabs

// The middles of the fields whose crops, as the page opens, have a color that passes a test.
// Bare earth counts as black.
fn fields_where(world: World, suits: fn(shading.Rgb) -> Bool) -> List<Vec2> {
  world.past.fields().filter_map(id => {
    strip = world.country.land.deeds[id].strip
    sowing = Sowing {
      furlong: u32(world.country.land.ridges[strip.from].furlong),
      field: u32(strip.from),
    }

    if suits(sowing.color(0.5, shading.black, 0.5, 0.5)) {
      middle_of(world.country, id)
    } else {
      none
    }
  })
}

test "the page opens on a river, woods, and fields that are green or ripe" {
  set_time_limit(3m)
  (viewer, world) = (Viewer(), World.sample())
  viewer.look()

  terrain = world.country.terrain
  river = terrain.wet_places_near(vec2(256, 160), 200).filter(at => terrain.at(at).shore < -0.8)
  expect viewer.percent(river, is_water) >= 85

  woods = world.country.frontier.plans.filter_map(plan => plan?.layout.outline.middle())
  expect viewer.percent(woods, color => brightness(color) < 110 and color.g > color.b) >= 80
  expect viewer.percent(woods, color => color.g > 60) >= 50

  expect viewer.percent(fields_where(world, crop => crop.r > 0.7 and crop.b < 0.1), is_golden) >= 70
  expect viewer.percent(fields_where(world, crop => crop.g > max(crop.r * 1.8, 0.27)), is_green)
    >= 85
}

test "lanes are pale, old hedges are dark, and there's a roof for each household" {
  set_time_limit(3m)
  (viewer, world) = (Viewer(), World.sample())
  viewer.look()

  busy = lanes.lanes(world.country, world.past.year).filter(lane => lane.traffic > 8)
  expect viewer.percent(busy.map(lane => lane.from.mix(lane.to, 0.5)), is_dusty) >= 60

  grown = hedges.hedges(world.country, world.past)
    .filter(hedge => hedge.rooted < F32(world.past.year - 40))
  middles = grown.map(hedge => hedge.from.mix(hedge.to, 0.5))
  expect viewer.percent(middles, color => is_green(color) and brightness(color) < 85) >= 70

  for village in world.country.villages {
    (tofts, households) = (village.tofts.map(toft => toft.at), village.houses_in(world.past.year))
    expect viewer.percent(tofts[1..households + 1], color => not is_green(color)) >= 80
    expect viewer.percent(tofts[households + 2..], is_green) >= 80
  }
}

test "a browser with no GPU is told so" {
  expect open_tab("/").is_visible("This page needs WebGPU.")
}
