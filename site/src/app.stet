import widgets/toasts
import widgets/tooltips
import ./about { About, AboutButton }
import ./album { Album }
import ./chance { Chance, FreshChance }
import ./commands
import ./controls { CatchAnswer, CatchButton, GasControl, PaceControl, SoundButton, ToolControl, WatchSwitch }
import ./guide { Guide }
import ./meter { Meter }
import ./scenery { Scenery }
import ./sound { Audio, BrowserAudio }
import ./stage { Stage }

with Chance = FreshChance {}, Audio = BrowserAudio {}

// Every sound starts in `play_frame`, whose own claim says when.
claim never uses Audio except [sound.play_frame]
claim never uses sound.swell except [Audio]

view Page() {
  <main class="dark room" on.keydown={commands.hear(event)}>
    <Scenery/>
    <header>
      <h1>"A Globe of " <em>"Red Lightning"</em></h1>
      <p>
        "Sprites are huge red flashes that flicker high above thunderstorms. This globe keeps a few."
      </p>
    </header>
    <Stage/>
    <div class="panel">
      <section aria-label="Time and the storm">
        <div class="strip">
          <PaceControl/>
          <SoundButton/>
          <AboutButton/>
        </div>
        <div class="strip"><WatchSwitch/><CatchButton/></div>
        <CatchAnswer/>
      </section>
      <ToolControl/>
      <GasControl/>
      <Guide/>
      <Meter/>
      <Album/>
    </div>
    <About/>
    <toasts.ToastList/>
    <tooltips.Tooltips/>
  </main>
}
