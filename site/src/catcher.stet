// Catches the sprite that's in the globe, and saves it in the logbook.
import browser
import codec
import page
import ./catch_answer
import ./catch_file
import ./catch_key { SpriteId }
import ./desk
import ./logbook { Catch, Refusal, refusal }
import ./meter
import ./saved_catches
import ./shelf { Shelf }
import ./stage
import ./tab_lock { in_turn }

// This tells the sprites of this visit from those of any other.
var visit = page.uuid()

// All that the catch records is taken now, since the globe goes on while it's being saved.
pub fn catch_sprite() {
  sprite = desk.sprite else return catch_answer.say(:refused(:no_sprite, desk.watch.strokes))
  units = meter.tally_now().units_to(:storm)
  record = Catch { species: sprite.species, units, altitude: desk.altitude, at: Clock.now() }
  keep(SpriteId { visit: @visit, stroke: sprite.stroke }, record, stage.snapshot())
}

action keep(sprite: SpriteId, record: Catch, picture: HTMLCanvasElement?) {
  queue if running

  await in_turn(() => {
    refused = await add(sprite, record, picture)
    saved_catches.refresh()
    catch_answer.say(match refused {
      some(reason) => :refused(reason, sprite.stroke)
      none => :caught(record.species)
    })
  })
}

// A blob is only made when the page is idle, which it may not be for several seconds.
fn png_of(picture: HTMLCanvasElement?) -> List<u8>? {
  address = try (try picture).to_data_url("image/png").as_text()
  codec.from_base64(try address.strip_prefix("data:image/png;base64,"))
}

// This goes by what's saved, since another tab may have changed that a moment ago.
fn add(sprite: SpriteId, record: Catch, picture: HTMLCanvasElement?) -> Refusal? {
  // It saves one file at most, for this sprite, and only if the logbook's rules allow it.
  claim Shelf.save.calls.size <= 1
  claim before Shelf.save(added, _) {
    sprite.has_key(added) and last refusal(sprite, record.units) returned none
  }

  claim (result is none) == (Shelf.save returned :done)

  saved = await saved_catches.load()
  if refusal(sprite, record.units, saved else saved_catches.entries) is some(reason) {
    return reason
  }

  if saved is none { return :not_saved }
  bytes = catch_file.write(record, png_of(picture) else return :not_saved)
  if await Shelf.save(sprite.new_key(page.uuid()), bytes) is :done { none } else { :not_saved }
}
