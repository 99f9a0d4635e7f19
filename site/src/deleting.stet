// Deletes a catch, once the player has agreed.
import widgets/dialog
import widgets/toasts
import ./logbook { Entry }
import ./saved_catches
import ./shelf { Shelf }

pub action ask_to_delete(entry: Entry<File>, name: Text) {
  overlap if running

  detail = "Its picture can't be brought back."
  is_sure =
    await dialog.confirm("Delete {name}?", detail: detail, accept: "Delete", is_destructive: true)
  if not is_sure { return }
  if not await remove(entry) { toasts.show("The browser wouldn't delete it.", kind: :error) }
  saved_catches.refresh()
}

// This goes by what's saved, since the question may have been open for any time. Gives false if
// the browser refuses.
fn remove(named: Entry<File>) -> Bool {
  claim before Shelf.delete(key) {
    key == named.key()
      and last saved_catches.load returned some(saved)
      and any entry in saved { entry.key() == key and entry.record() == named.record() }
  }

  saved = await saved_catches.load() else return false
  is_there = saved.any(entry => entry.key() == named.key() and entry.record() == named.record())
  if not is_there { return true }
  await Shelf.delete(named.key()) is :done
}
