import widgets/toasts
import widgets/tooltips
import ./about { About, AboutButton }
import ./chance { Chance, FreshChance }
import ./commands
import ./controls { GasControl, PaceControl, SoundButton, ToolControl }
import ./guide { Guide }
import ./meter { Meter }
import ./scenery { Scenery }
import ./sound { Audio, BrowserAudio }
import ./stage { Stage }

with Chance = FreshChance {}, Audio = BrowserAudio {}

// Every sound starts in `play_frame`, whose own claim says when.
claim never uses Audio except [sound.play_frame]
claim never uses sound.swell except [Audio]

view Page() {
  <main class="dark room" on.keydown={commands.hear(event)}>
    <Scenery/>
    <header>
      <h1>"A Globe of " <em>"Red Lightning"</em></h1>
      <p>
        "Sprites are huge red flashes that flicker high above thunderstorms. This globe keeps a few."
      </p>
    </header>
    <Stage/>
    <div class="panel">
      <ToolControl/>
      <GasControl/>
      <Guide/>
      <Meter/>
      <footer>
        <PaceControl/>
        <SoundButton/>
        <AboutButton/>
      </footer>
    </div>
    <About/>
    <toasts.ToastList/>
    <tooltips.Tooltips/>
  </main>
}
