// The world that the page opens on, and ways to work a world with no page.
import shading { Vec2 }
import ../draw/bend { to_map }
import ../land/terrain { Brush }
import ../life/country { Country }
import ../life/descent { Descent }
import ../world { Settings, World }
import ./countries { middle_of }

// Goes to a year, and waits for the country to catch up.
pub fn show(edit world: World, year: Int) {
  world.go_to(year)
  while world.past.year != world.wanted_year() { world.step(0.0, Settings {}) }
}

// The opening country, as it is in this year.
pub fn sample_in(year: Int) -> World {
  var world = World.sample()
  show(edit world, year)
  world
}

pub fn struck_in(year: Int, greens: [Vec2]) -> World {
  var world = sample_in(year)
  for green in greens {
    world.strike(green) catch _ { panic("it should be inhabited") }
  }

  world
}

// A brush that's held still makes twenty dabs a second.
pub fn hold(edit world: World, brush: Brush, place: Vec2, time: Duration) {
  for dab in 0..time.ms() / 50 { world.paint(brush, place, place, goes_on: dab > 0) }
}

// A number that changes if any deed's year, strip or household does.
pub fn fingerprint(country: Country) -> Int {
  var sum = 0
  for deed in country.land.deeds {
    owner = if deed.tenure is :plowland(id) { Int(id) } else { -1 }
    for part in [deed.year, deed.strip.from, deed.strip.to, owner] {
      sum = (sum * 31 + part) % 1_000_000_007
    }
  }

  sum
}

// A broad field well inside the window, far from its village, that has been part of a division.
pub fn divided_field(world: World) -> Descent {
  country = world.country()
  descents = world.past.fields()
    .filter_map(id => Descent.of(country, world.past, country.land.deeds[id].strip.from + 1))
  found = descents.first_where(descent => {
    middle = middle_of(country, descent.deed)
    is_in_view = 130 < middle.x < 330 and 60 < middle.y < 260
    is_in_view
      and descent.walk > 60
      and country.land.deeds[descent.deed].strip.width() == 3
      and descent.steps.any(step => step.other is not none)
  })

  found else panic("there should be such a field")
}

// A place in a village's church, as it would be at full size and facing east, from its middle.
pub fn in_church(world: World, village: Size, offset: Vec2) -> Vec2 {
  church = world.churches.all[village]
  to_map(church.at + offset.rotate(church.along) * church.size)
}

// The field whose middle is nearest to a place.
pub fn field_near(world: World, place: Vec2) -> Size {
  world.past.fields().min_by(id => (middle_of(world.country(), id) - place).length())
    else panic("no fields")
}
