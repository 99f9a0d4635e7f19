// The logbook's rules: what a catch records, when one is refused, and the order that they show in.
import json { Json }
import ./catch_key { SpriteId }
import ./current { Units }
import ./gas { Altitude }
import ./shelf { Label }
import ./species { Species }

pub const most_catches = 12
pub const least_units = 180

// `altitude` is the gas when it was caught, which may not be the gas that raised it.
pub data Catch { species: Species, units: Units, altitude: Altitude, at: Moment }

// The catches that are already saved call their species "kind".
Catch is Json {
  is_saved = true
  species as "kind"
}

pub fn Catch.file_name(self) -> Text { "sprite-{@species.name}-{@at}.png".replace(":", "-") }

// One of the logbook's files, as it was last read. On the page its picture is a File, which no rule
// looks at, and which a test can't make.
pub data Entry<Picture> { label: Label, contents: Contents<Picture> }

pub type Contents<Picture> = whole(record: Catch, picture: Picture) | damaged

pub fn Entry.key(self) -> Str { @label.key }

// A damaged catch has none.
pub fn Entry.record(self) -> Catch? {
  claim (result is none) == (@contents is :damaged)

  if @contents is :whole(record, _) { record } else { none }
}

pub type Refusal = no_sprite | already_caught | too_faint | full | not_saved

// Why a sprite can't be added to these entries, if it can't. A damaged one takes up no room.
pub fn refusal<Picture>(sprite: SpriteId, units: Units, entries: [Entry<Picture>]) -> Refusal? {
  spec is_there = any entry in entries { sprite.has_key(entry.key()) }
  spec is_full = entries.count(entry => entry.record() is not none) >= 12
  claim (result == some(:already_caught)) == is_there
  claim (result == some(:too_faint)) == (not is_there and units < 180)
  claim (result == some(:full)) == (not is_there and units >= 180 and is_full)
  claim (result is none) == (not is_there and units >= 180 and not is_full)

  if entries.any(entry => sprite.has_key(entry.key())) { return :already_caught }
  if units < least_units { return :too_faint }
  if count_catches(entries) >= most_catches { return :full }
  none
}

pub fn count_catches<Picture>(entries: [Entry<Picture>]) -> Int {
  entries.count(entry => entry.record() is not none)
}

// The damaged ones go last.
pub fn newest_first<Picture: Copy>(entries: [Entry<Picture>]) -> List<Entry<Picture>> {
  claim is_permutation(result, entries)
  claim every i in 1..result.size {
    if result[i].record() is some(below) {
      result[i - 1].record() is some(above) and above.at >= below.at
    }
  }

  oldest_first = entries.sorted_by(entry => {
    (entry.record() is not none, entry.record()?.at else Moment.from_ms(0))
  })

  oldest_first.reversed()
}

pub fn has_species<Picture>(entries: [Entry<Picture>], species: Species) -> Bool {
  entries.any(entry => entry.record()?.species == species)
}
