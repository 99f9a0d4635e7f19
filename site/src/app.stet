import widgets/dialog
import widgets/toasts
import widgets/tooltips
import ./about { About, AboutButton }
import ./album { Album, AlbumButton }
import ./catcher
import ./chance { Chance, FreshChance }
import ./commands
import ./controls {
  CatchAnswer, CatchButton, GasControl, PaceControl, SoundButton, ToolControl, WatchSwitch,
}
import ./guide { Guide }
import ./logbook
import ./meter { Meter }
import ./scenery { Scenery }
import ./sound { Audio, BrowserAudio }
import ./stage { Stage }

with Chance = FreshChance {}, Audio = BrowserAudio {}

// Every sound starts in `play_frame`, whose own claim says when.
claim never uses Audio except [sound.play_frame]
claim never uses sound.swell except [Audio]

// A saved file goes only once the player has agreed, and is written only if the logbook's rules
// allow it.
claim before Storage.set_file(key, file) {
  if file is none { dialog.confirm returned true } else { logbook.refusal(key) returned none }
}

// Nothing else changes what's saved. `in_turn` takes a lock, which counts as storage.
claim never uses Storage.set except [catcher.add, catcher.delete, catcher.in_turn]

view Page() {
  <main class="dark room" on.keydown={commands.hear(event)}>
    <Scenery/>
    <header>
      <h1>"A Globe of " <em>"Red Lightning"</em></h1>
      <p>
        "Sprites are huge red flashes that flicker high above thunderstorms. This globe keeps a few."
      </p>
    </header>
    <Stage/>
    <div class="panel">
      <section aria-label="Time and the storm">
        <div class="strip">
          <PaceControl/>
          <SoundButton/>
          <AboutButton/>
        </div>
        <div class="strip">
          <WatchSwitch/>
          <CatchButton/>
          <AlbumButton/>
        </div>
        <CatchAnswer/>
      </section>
      <ToolControl/>
      <GasControl/>
      <Guide/>
      <Meter/>
      <Album/>
    </div>
    <About/>
    <dialog.ConfirmDialog/>
    <toasts.ToastList/>
    <tooltips.Tooltips/>
  </main>
}
