// The people and animals out of doors. From so high up, each is a blob or two, so they're drawn in
// the same way as bushes are. They're larger than life, or they couldn't be seen.
import shading { Vec2, modulo, noise, random, srgb, vec2 }
import ../life/country { Country }
import ../life/past { Past }
import ../rules/register { Deed, Strip }
import ./bend { to_picture }
import ./crops { Sowing, Task }
import ./crowns { Crown }

const walking_speed: F32 = 1.6

const hides = [srgb(0xf0e4cc), srgb(0x4a2c1c)]
const fleece = srgb(0xfaf6ea)
const skin = srgb(0xe8c090)
const tunics = [srgb(0xc03a2a), srgb(0x3a62b0), srgb(0xeeeadc)]

pub fn figures(country: Country, past: Past, time: F32) -> List<Crown> {
  var blobs = List<Crown>()
  for id in past.fields() {
    Deed { strip, tenure, .. } = country.land.deeds[id]
    if past.year - (past.ridges[strip.from].cleared else past.year) < 3 { continue }
    task = if tenure == :pasture { Task.grazing } else { Sowing.of(country.land, strip).task(time) }
    add_workers(edit blobs, country, strip, task, time)
  }

  for furlong, assart in country.frontier.assarts {
    if assart.year < past.year and country.villages[assart.village].houses_in(past.year) > 0 {
      add_person(edit blobs, to_picture(walker_place(country, furlong, time)), furlong)
    }
  }

  blobs
}

fn add_workers(edit blobs: List<Crown>, country: Country, strip: Strip, task: Task, time: F32) {
  match task {
    :idle => {}
    :plowing(across, along, is_returning) => {
      at = in_field(country, strip, across, along)
      onward = (in_field(country, strip, across, along + 0.02) - at).normalize_or_zero()
      add_team(edit blobs, at, onward * (if is_returning { -1 } else { 1 }), strip.from)
    }
    :reaping(along) => for k in 0..strip.width() {
      across = (F32(k) + 0.5) / F32(strip.width())
      add_person(edit blobs, in_field(country, strip, across, along), strip.from + k)
    }
    :grazing => for k in 0..strip.width() {
      // A flock keeps together as it drifts along the strip.
      (flock, own) =
        (vec2(F32(strip.from), time * 0.02), vec2(F32(strip.from + k) * 3.7, time * 0.07))
      at = in_field(
        country,
        strip,
        0.1 + noise(own) * 0.8,
        noise(flock) * 0.7 + noise(own + 50) * 0.3,
      )
      blobs.push(Crown { at, radius: 0.27, height: 0.3, color: fleece })
    }
  }
}

fn in_field(country: Country, strip: Strip, across: F32, along: F32) -> Vec2 {
  to_picture(country.point_on(strip.from, across * F32(strip.width()), along))
}

// A yoke of oxen goes ahead of the plow, and the plowman follows it.
fn add_team(edit blobs: List<Crown>, plow: Vec2, onward: Vec2, seed: Size) {
  for ox in 0..2 {
    rump = plow + onward * 0.4 + onward.perpendicular() * (F32(ox) * 0.48 - 0.24)
    for part in 0..4 {
      radius: F32 = if part == 3 { 0.16 } else { 0.25 }
      blobs.push(Crown {
        at: rump + onward * (F32(part) * 0.22),
        radius,
        height: 0.45,
        color: hides[(seed / 2 + ox * seed) % 2],
      })
    }
  }

  add_person(edit blobs, plow - onward * 0.3, seed)
}

fn add_person(edit blobs: List<Crown>, at: Vec2, seed: Size) {
  blobs.push(Crown { at, radius: 0.25, height: 0.5, color: tunics[seed % 3] })
  blobs.push(Crown { at, radius: 0.12, height: 0.62, color: skin })
}

// Someone goes back and forth between the green and each furlong, however long the walk.
fn walker_place(country: Country, furlong: Size, time: F32) -> Vec2 {
  way = country.lanes_home(country.land.furlongs[furlong].gate)
  var length: F32 = 0
  for k in 1..way.size { length += (way[k] - way[k - 1]).length() }

  var to_go =
    (modulo(time * walking_speed + random(furlong) * 1000, 2 * length + 0.01) - length).abs()
  for k in 1..way.size {
    stretch = (way[k] - way[k - 1]).length()
    if to_go < stretch { return way[k - 1].mix(way[k], to_go / stretch) }
    to_go -= stretch
  }

  way[way.size - 1]
}
