// Has the browser's tabs take turns at the logbook.
import browser

// Keeps other tabs waiting, so that two can't both take the last place. A page that isn't served
// securely has no locks, and one that's denied storage is refused them.
pub fn in_turn(work: fn()) {
  if not navigator.supports("locks") { return await work() }
  _ = await navigator.locks.request("logbook", _ => await work()) catch BrowserError(_) {
    return await work()
  }
}
