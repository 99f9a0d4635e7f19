import widgets/dialog
import widgets/toasts
import widgets/tooltips
import ./about { About, AboutButton }
import ./catcher
import ./chance { Chance, FreshChance }
import ./commands
import ./controls {
  CatchAnswer, CatchButton, GasControl, PaceControl, SoundButton, StrikeButton, ToolControl,
  WatchSwitch,
}
import ./deleting
import ./guide { Guide }
import ./logbook_view { Logbook, LogbookButton }
import ./meter { Meter }
import ./scenery { Scenery }
import ./shelf { BrowserShelf, Shelf }
import ./sound { Audio, BrowserAudio }
import ./stage { Stage }
import ./tab_lock
import ./taps  // Its task starts with the page.

with Chance = FreshChance {}, Audio = BrowserAudio {}, Shelf = BrowserShelf {}

// Every sound starts in `play_frame`, whose own claim says when.
claim never uses Audio except [sound.play_frame]
claim never uses sound.swell except [Audio]

// A catch goes only once the player has agreed, and only where `remove`'s claim allows. One is
// saved only where `add`'s claims allow.
claim before Shelf.delete(_) { dialog.confirm returned true }
claim never uses Shelf.delete except [deleting.remove]
claim never uses Shelf.save except [catcher.add]

// Nothing else changes what's saved. `in_turn` takes a lock, which counts as storage.
claim never uses Storage.set except [Shelf, tab_lock.in_turn]

view Page() {
  <main class="dark room" on.keydown={commands.hear(event)}>
    <Scenery/>
    <header>
      <h1>"A Globe of " <em>"Red Lightning"</em></h1>
      <p>
        "Sprites are huge red flashes that flicker high above thunderstorms. This globe keeps a few."
      </p>
    </header>
    <Stage/>
    <div class="panel">
      <section aria-label="Time and the storm">
        <div class="strip">
          <PaceControl/>
          <SoundButton/>
          <AboutButton/>
        </div>
        <div class="strip">
          <WatchSwitch/>
          <div class="strip">
            <StrikeButton/>
            <CatchButton/>
            <LogbookButton/>
          </div>
        </div>
        <CatchAnswer/>
      </section>
      <ToolControl/>
      <GasControl/>
      <Guide/>
      <Meter/>
      <Logbook/>
    </div>
    <About/>
    <dialog.ConfirmDialog/>
    <toasts.ToastList/>
    <tooltips.Tooltips/>
  </main>
}
