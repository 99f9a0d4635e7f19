// Reads the logbook from the browser, where all tabs share it, and keeps up with their changes.
// Each catch is a file of its own, so saving or losing one can't touch another.
import storage
import ./catch_file
import ./catch_key { folder }
import ./logbook { Contents, Entry, newest_first }
import ./shelf { Shelf }

// The logbook as it was last read.
pub var entries = List<Entry<File>>()

live other_tabs = storage.watch(folder, on.outside_change: refresh())

task open_logbook { refresh() }

pub action refresh() {
  restart if running

  @entries = await load() else return
}

// Reads the logbook as it is now, or gives none if the browser refuses.
pub fn load() -> List<Entry<File>>? {
  known = @entries
  :found(labels) = await Shelf.list() else return none
  var found = List<Entry<File>>()
  for label in labels {
    // The files are large, so one that was whole isn't read again unless it has changed.
    if known.first_where(entry => entry.label == label) is some(entry)
        and entry.contents is not :damaged {
      found.push(entry)
      continue
    }

    contents = await read_contents(label.key) else continue
    found.push(Entry { label, contents })
  }

  newest_first(found)
}

// Gives none if the file has gone. One that the browser fails to read counts as damaged.
fn read_contents(key: Str) -> Contents<File>? {
  reading = await Shelf.read(key)
  if reading is :missing { return none }
  :found(bytes) = reading else return :damaged
  (record, png) = catch_file.read(bytes) else return :damaged
  :whole(record, Files.from_bytes(record.file_name(), "image/png", png))
}
