// The country as someone watches it: which year is shown, and in what light.
import json { Json }
import shading { Vec2, vec2 }
import ./draw/churches { Churches }
import ./draw/sky { Sky }
import ./draw/stage { Now }
import ./land/terrain { Brush, Terrain }
import ./life/annals { Act, Annals, Mark, Record }
import ./life/country { Country, Objection, first_year, junction_for_hamlet, last_year }
import ./life/past { Past }

// A leap into the future is made this many years at a time, so that the page stays lively.
const most_years_a_step = 15

const opening_year = 1000

pub table Pace | years_a_second: F64 {
  paused       | 0.0
  steady       | 1.0
  fast         | 12.0
}

pub data Settings {
  pace: Pace = :steady,
  is_sun_low: Bool = false,
  shows_soil: Bool = false,
  shows_owners: Bool = false,
}

// Each of these goes up whenever something needs doing afresh: drawing the `ground` or the
// `fields`, saving the `acts`, or bringing a descent's `marked_step` into view.
pub data Edition { ground: Int = 0, fields: Int = 0, acts: Int = 0, marked_step: Int = 0 }

// The ridge whose descent is open. `is_choosing` is true while its field waits for another to be
// exchanged for.
pub data Touched { ridge: Size, is_choosing: Bool = false }

// The year that's shown, and the one that the country has come to.
pub data Years { shown: Int, latest: Int }
pub Years is Json

// A founding, a pestilence, an exchange or a whole stroke, which began in `year`.
data Undoable { year: Int, before: Mark }

// `date` is the year that's wanted, with a fraction. `past` has the fields of that year, or of the
// latest one until the country has caught up. `earlier_ground` is that of the year that's shown, or
// none if nothing has been painted since. `is_stroke_open` is true while the latest stroke may go
// on. `is_step_sought` is true from a touch, a slide or an exchange until the wanted year is shown.
// `time` is the seconds for which the sun has moved.
pub type World {
  annals: Annals,
  pub readonly past: Past = Past(),
  pub readonly churches: Churches = Churches(),
  pub readonly edition: Edition = Edition {},
  pub readonly touched: Touched? = none,
  earlier_ground: Terrain? = none,
  undoable: List<Undoable> = [],
  is_stroke_open: Bool = false,
  is_step_sought: Bool = false,
  date: F64 = F64(first_year),
  time: F64 = 0.0,
  lowered: F32 = 0,
  bared: F32 = 0,
  tinted: F32 = 0,
}

pub fn World.country(self) -> read Country { @annals.country }

// What the year that's shown is drawn on.
pub fn World.ground(self) -> read Terrain {
  if @earlier_ground is some(ground) { ground } else { @country().terrain }
}

// The page opens on three hamlets that are already two centuries old.
pub fn World.sample() -> World {
  var world = World { annals: Annals(7) }
  for place in [vec2(150, 105), vec2(355, 100), vec2(260, 215)] {
    world.annals.act(:found(place), first_year) catch _ { panic("these places suit a hamlet") }
  }

  world.churches.keep_up_with(world.annals.country)
  world.go_to(opening_year)
  world.catch_up(years: opening_year - first_year)
  world
}

pub fn World.record(self) -> Record { @annals.record() }

pub fn World.years(self) -> Years { Years { shown: @past.year, latest: @country().year } }

// The world that had this record and these years, or none if there can't have been one.
pub fn World.reopen(record: Record, years: Years) -> World? {
  if not (first_year <= years.shown <= years.latest) { return none }
  var world = World { annals: try Annals.of(record, years.latest), date: F64(years.shown) }
  world.read_afresh(years.shown)
  world
}

// Begins again, in unbroken forest.
pub fn World.start_over(edit self, seed: Size) {
  (@annals, @date, @undoable) = (Annals(seed), F64(first_year), [])
  @read_afresh(first_year)
}

// Where a touch would put a hamlet's green, in the year that's shown.
pub fn World.site_for(self, place: Vec2) -> Vec2? {
  survey = @country().survey
  survey.junctions[try junction_for_hamlet(survey, @ground(), place)].at
}

pub fn World.found(edit self, place: Vec2) {
  @act(:found(place), joins_last: false)
  @read_afresh(@past.year)
}

// The green of the village that a touch would strike, in the year that's shown.
pub fn World.green_to_strike(self, place: Vec2) -> Vec2? {
  @country().villages[try @country().village_to_strike(place, @past.year)].green
}

pub fn World.strike(edit self, place: Vec2) {
  @act(:strike(place), joins_last: false)
  @read_afresh(@past.year)
}

// Begins the choosing of a field to exchange for the touched one. A leap to another year would call
// that off, so it stops where it has got to.
pub fn World.begin_exchange(edit self) {
  if @wanted_year() != @past.year { @date = F64(@past.year) }
  if edit @touched is some(touched) { touched.is_choosing = true }
  @edition.fields += 1
}

pub fn World.call_off_exchange(edit self) {
  if edit @touched is some(touched) and touched.is_choosing {
    touched.is_choosing = false
    @edition.fields += 1
  }
}

// Exchanges a ridge's field for the one at a place, and keeps that ridge touched. The choosing ends
// even if it's refused.
pub fn World.exchange(edit self, ridge: Size, place: Vec2) {
  @call_off_exchange()
  other = @country().frontier.ridge_at(@country().land, place) else fail Objection.no_field
  @act(:exchange(ridge, other), joins_last: false)
  @read_afresh(@past.year)
  (@touched, @is_step_sought) = (Touched { ridge }, true)
}

// Begins a stroke, unless it `goes_on` with the latest. A dab that's refused ends the stroke.
pub fn World.paint(edit self, brush: Brush, from: Vec2, to: Vec2, goes_on: Bool = false) {
  if goes_on and not @is_stroke_open { return }
  @is_stroke_open = false

  // A stream is cut a little at a time, so that it gets as far as it can before it's refused.
  steps = if brush == :stream {
    ((to - from).length() / 3).ceil().to_int_clamped(1, 500)
  } else {
    1
  }

  for step in 0..steps {
    was_in_past = @past.year < @country().year
    (start, end) = (from.mix(to, F32(step) / F32(steps)), from.mix(to, F32(step + 1) / F32(steps)))
    @act(:paint(brush, start, end), joins_last: goes_on or step > 0)
    @edition.ground += 1
    if was_in_past { @read_afresh(@past.year) }
  }

  @is_stroke_open = true
}

fn World.act(edit self, act: Act, joins_last: Bool) {
  before = @annals.mark()
  @annals.act(act, @past.year)
  @edition.acts += 1
  if not joins_last { @undoable.push(Undoable { year: @past.year, before }) }
}

pub fn World.can_undo(self) -> Bool { not @undoable.is_empty() }

// Takes back the latest act or whole stroke, and shows its year. Returns false if there's none.
pub fn World.undo(edit self) -> Bool {
  @call_off_exchange()
  Undoable { year, before } = @undoable.pop() else return false
  @annals.go_back_to(before)
  @date = F64(year)
  @read_afresh(year)
  true
}

// After history has been rewritten, nothing that was read from the old one still holds.
fn World.read_afresh(edit self, year: Int) {
  (@past, @touched, @is_stroke_open) = (Past(), none, false)
  @past.go_to(@annals.country.land, year)
  @churches.keep_up_with(@annals.country)
  @uncover_ground(year)
  @edition.fields += 1
  @edition.acts += 1
}

fn World.uncover_ground(edit self, year: Int) {
  country = @annals.country
  @earlier_ground = if country.strata.changes_after(year) == 0 {
    none
  } else {
    country.strata.ground_in(year, country.terrain)
  }

  @edition.ground += 1
}

// Picks out the field at a place, or nothing if there's none there.
pub fn World.touch(edit self, place: Vec2?) {
  (@touched, @is_step_sought) = (none, true)
  if place is some(at) and @country().frontier.ridge_at(@country().land, at) is some(ridge) {
    if @past.ridges[ridge].deed is not none { @touched = Touched { ridge } }
  }

  @edition.fields += 1
}

pub fn World.go_to(edit self, year: Int) {
  if year != @past.year { @call_off_exchange() }
  if not @country().villages.is_empty() { @date = F64(year.clamp(first_year, last_year)) }
}

// The slider takes a descent's list along with it, which pressing one of its steps doesn't.
pub fn World.slide_to(edit self, year: Int) {
  @go_to(year)
  @is_step_sought = true
}

pub fn World.step(edit self, seconds: F64, settings: Settings) {
  if settings.pace != :paused { @time += seconds }
  @lowered = ease(@lowered, settings.is_sun_low, seconds)
  @bared = ease(@bared, settings.shows_soil, seconds)
  @tinted = ease(@tinted, settings.shows_owners, seconds)

  // The years wait for the first hamlet, and for someone who's painting.
  if not @country().villages.is_empty() and not settings.shows_soil {
    @date = min(@date + seconds * settings.pace.years_a_second, F64(last_year))
  }

  @catch_up(years: most_years_a_step)
  if @is_step_sought and @past.year == @wanted_year() {
    @is_step_sought = false
    @edition.marked_step += 1
  }
}

// Moves an amount toward 1 or 0, and gets there in less than a second.
fn ease(amount: F32, is_on: Bool, seconds: F64) -> F32 {
  shading.saturate(amount + F32(seconds) * (if is_on { 1.5 } else { -1.5 }))
}

pub fn World.wanted_year(self) -> Int { @date.floor().to_int_clamped(first_year, last_year) }

fn World.catch_up(edit self, years: Int) {
  for _ in 0..min(years, @wanted_year() - @country().year) { @annals.pass_year() }
  year = min(@wanted_year(), @country().year)
  if year == @past.year { return }
  @call_off_exchange()
  if @country().strata.changes_after(year) != @country().strata.changes_after(@past.year) {
    @uncover_ground(year)
  }

  @past.go_to(@annals.country.land, year)
  @edition.fields += 1
}

// stage.Now says what `pixel` and `point` are.
pub fn World.now(self, pixel: F32, point: F32) -> Now {
  (time, year) = (F32(@time), F32(min(@date, F64(@past.year + 1))))
  lowered = shading.smoothstep(0, 1, @lowered)
  Now {
    sky: Sky(time, lowered),
    time,
    year,
    pixel,
    point,
    bared: shading.smoothstep(0, 1, @bared),
    tinted: @tinted,
    lowered,
  }
}
