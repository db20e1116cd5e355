// Keeps the country in the browser, from one visit to the next.
//
// An act saves the whole country. The year changes far more often, so it's also kept by itself, in
// a bookmark. Each save has a new stamp, which keeps one tab's year from another tab's country.
import json { Json }
import page
import widgets/toasts
import ../life/annals { Record }
import ../world { World, Years }

const save_key = "country"
const bookmark_key = "bookmark"

data Bookmark { stamp: Text, years: Years }
Bookmark is Json { is_saved = true }

data Save { record: Record, bookmark: Bookmark }
Save is Json { is_saved = true }

// The save that this tab last read or wrote, and the edition of the world's acts that it has.
var stamp = ""
var kept_acts = 0

var kept_years: Years? = none
var rests_until = Clock.monotonic()
var has_warned = false

// The country that was kept, if there's one that can be read and lived again.
pub fn reopen() -> World? {
  if json.try_decode<Save>(try Storage.get(:local, save_key)) is some(save) {
    @stamp = save.bookmark.stamp
    years = own_bookmark()?.years else save.bookmark.years
    if World.reopen(save.record, years) is some(world) {
      @kept_acts = world.edition.acts
      write_bookmark(years)
      return world
    }
  }

  toasts.show("The country that was saved couldn't be opened.", kind: :warning)
  none
}

// Saves whatever has changed. The year is only saved if this tab's country is the one that's kept.
pub fn keep(world: World, is_painting: Bool) {
  if world.edition.acts != @kept_acts {
    if not is_painting or Clock.monotonic() >= @rests_until { keep_country(world) }
  } else if replace(edit @kept_years, world.years()) != world.years()
      and own_bookmark() is not none {
    write_bookmark(world.years())
  }
}

pub fn keep_country(world: World) {
  start = Clock.monotonic()
  (@stamp, @kept_acts) = (page.uuid(), world.edition.acts)
  save = Save { record: world.record(), bookmark: Bookmark { stamp: @stamp, years: world.years() } }
  if write(save_key, json.encode(save)) { write_bookmark(world.years()) }

  // A long history is slow to save, so that gets only a tenth of the time while a brush is down.
  end = Clock.monotonic()
  @rests_until = end + (end - start) * 9
}

fn own_bookmark() -> Bookmark? {
  bookmark = try json.try_decode<Bookmark>(try Storage.get(:local, bookmark_key))
  if bookmark.stamp == @stamp { bookmark } else { none }
}

fn write_bookmark(years: Years) {
  _ = write(bookmark_key, json.encode(Bookmark { stamp: @stamp, years }))
}

// Returns false if the browser refuses.
fn write(key: Str, text: Str) -> Bool {
  if Storage.set(:local, key, text) { return true }
  if not replace(edit @has_warned, true) {
    toasts.show("This browser won't save the country, so a reload may lose it.", kind: :warning)
  }

  false
}
