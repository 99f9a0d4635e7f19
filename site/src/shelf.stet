// Where the browser keeps the logbook's files. It's a port so that a test can have it refuse.
import browser
import ./catch_key { folder }

// If a file is replaced, its key is the same, but its label isn't.
pub data Label { key: Text, size: Int, written: F64 }

pub port Shelf {
  list() within forever -> found(List<Label>) | refused
  read(key: Str) within forever -> found(List<u8>) | missing | refused

  // These two are done once the change is on disk.
  save(key: Str, bytes: [u8]) within forever -> done | refused
  delete(key: Str) within forever -> done | refused
}

pub data BrowserShelf {}

pub BrowserShelf is Shelf {
  fn list(self) -> Shelf.list {
    files = await Storage.files(folder) else return :refused
    :found(files.map(((key, file)) => Label {
      key,
      size: Files.size(file),
      written: file.last_modified,
    }))
  }

  fn read(self, key: Str) -> Shelf.read {
    match await Storage.get_file(key) {
      :found(file) => :found(await Files.read_bytes(file) else return :refused)
      :missing => :missing
      :failed(_) => :refused
    }
  }

  fn save(self, key: Str, bytes: [u8]) -> Shelf.save {
    file = Files.from_bytes("catch", "application/octet-stream", bytes)
    if await Storage.set_file(key, file) { :done } else { :refused }
  }

  fn delete(self, key: Str) -> Shelf.delete {
    if await Storage.set_file(key, none) { :done } else { :refused }
  }
}
