// Catches sprites, and keeps the logbook in the browser, where all tabs share it. Each catch is a
// file of its own, so saving or losing one can't touch another.
import browser
import codec
import page
import storage
import widgets/dialog
import widgets/toasts
import ./catch_file
import ./catch_key { SpriteId, folder }
import ./desk
import ./logbook {
  Catch, Contents, Entry, Refusal, least_units, most_catches, newest_first, refusal,
}
import ./shelf { Shelf }
import ./species { Species }
import ./stage

// This tells the sprites of this visit from those of any other.
var visit = page.uuid()

pub var entries = List<Entry<File>>()

// `strokes` is how many there had been when Catch was pressed.
type Outcome = caught(Species) | refused(Refusal, strokes: Int)

// What became of the last press of Catch, for as long as that's news.
var outcome: Outcome? = none

// A refusal would pass for one of any sprite that has come since the press.
pub live answer: Text = match @outcome {
  some(:caught(kind)) => "Caught! The {kind.title} is in the logbook, below."
  some(:refused(reason, strokes)) if strokes == desk.watch.strokes => words_for(reason)
  else => ""
}

live other_tabs = storage.watch(folder, on.outside_change: refresh())

task open_logbook { refresh() }

action refresh() {
  restart if running

  @entries = await load(@entries) else return
}

// Gives none if the browser refuses.
fn load(known: List<Entry<File>>) -> List<Entry<File>>? {
  :found(labels) = await Shelf.list() else return none
  var found = List<Entry<File>>()
  for label in labels {
    // The files are large, so one that was whole isn't read again unless it has changed.
    if known.first_where(entry => entry.label == label) is some(entry)
        and entry.contents is not :damaged {
      found.push(entry)
      continue
    }

    contents = await read_contents(label.key) else continue
    found.push(Entry { label, contents })
  }

  newest_first(found)
}

// Gives none if the file has gone. One that the browser fails to read counts as damaged.
fn read_contents(key: Str) -> Contents<File>? {
  reading = await Shelf.read(key)
  if reading is :missing { return none }
  :found(bytes) = reading else return :damaged
  (record, png) = catch_file.read(bytes) else return :damaged
  :whole(record, Files.from_bytes(record.file_name(), "image/png", png))
}

// All that the catch records is taken now, since the globe goes on while it's being saved.
pub fn catch_sprite() {
  sprite = desk.sprite else return say(:refused(:no_sprite, desk.watch.strokes))
  units = desk.tally_now().units_to(:storm)
  record = Catch { kind: sprite.kind, units, altitude: desk.altitude, at: Clock.now() }
  keep(SpriteId { visit: @visit, stroke: sprite.stroke }, record, stage.snapshot())
}

action keep(sprite: SpriteId, record: Catch, picture: HTMLCanvasElement?) {
  queue if running

  await in_turn(() => {
    refused = await add(sprite, record, picture)
    refresh()
    say(match refused {
      some(reason) => :refused(reason, sprite.stroke)
      none => :caught(record.kind)
    })
  })
}

// A blob is only made when the page is idle, which it may not be for several seconds.
fn png_of(picture: HTMLCanvasElement?) -> List<u8>? {
  address = try (try picture).to_data_url("image/png").as_text()
  codec.from_base64(try address.strip_prefix("data:image/png;base64,"))
}

// Keeps other tabs waiting, so that two can't both take the last place. A page that isn't served
// securely has no locks, and one that's denied storage is refused them.
fn in_turn(work: fn()) {
  if not navigator.supports("locks") { return await work() }
  _ = await navigator.locks.request("logbook", _ => await work()) catch BrowserError(_) {
    return await work()
  }
}

// This goes by what's saved, since another tab may have changed that a moment ago.
fn add(sprite: SpriteId, record: Catch, picture: HTMLCanvasElement?) -> Refusal? {
  // It saves one file at most, for this sprite, and only if the logbook's rules allow it.
  claim Shelf.save.calls.size <= 1
  claim before Shelf.save(added, _) {
    sprite.has_key(added) and last refusal(sprite, record.units) returned none
  }

  claim (result is none) == (Shelf.save returned :done)

  saved = await load(@entries)
  if refusal(sprite, record.units, saved else @entries) is some(reason) { return reason }

  if saved is none { return :not_saved }
  bytes = catch_file.write(record, png_of(picture) else return :not_saved)
  if await Shelf.save(sprite.new_key(page.uuid()), bytes) is :done { none } else { :not_saved }
}

pub action ask_to_delete(entry: Entry<File>, name: Text) {
  overlap if running

  detail = "Its picture can't be brought back."
  is_sure =
    await dialog.confirm("Delete {name}?", detail: detail, accept: "Delete", is_destructive: true)
  if not is_sure { return }
  if not await remove(entry) { toasts.show("The browser wouldn't delete it.", kind: :error) }
  refresh()
}

// This goes by what's saved too, since the question may have been open for any time. Gives false if
// the browser refuses.
fn remove(named: Entry<File>) -> Bool {
  claim before Shelf.delete(key) {
    key == named.key()
      and last load returned some(saved)
      and any entry in saved { entry.key() == key and entry.record() == named.record() }
  }

  saved = await load(@entries) else return false
  is_there = saved.any(entry => entry.key() == named.key() and entry.record() == named.record())
  if not is_there { return true }
  await Shelf.delete(named.key()) is :done
}

fn words_for(reason: Refusal) -> Text {
  match reason {
    :no_sprite => "There's no sprite to catch."
    :already_caught => "This sprite is in the logbook already."
    :too_faint => "This sprite is too faint. Storm needs {least_units} units."
    :full => "The logbook is full. Delete one of its {most_catches} first."
    :not_saved => "The browser wouldn't save this catch."
  }
}

action say(news: Outcome) {
  restart if running

  @outcome = news
  await sleep(6s)
  @outcome = none
}
