// The controls in the panel.
import icons { Icon }
import ./catch_answer
import ./catcher
import ./desk
import ./gas { highest_km, lowest_km, pressure_text }
import ./glass { most_foils }
import ./pace { Pace }
import ./pacing
import ./pointers
import ./sound
import ./storm

pub view ToolControl() {
  live foil_count = desk.hands.glass.foils.size

  <section>
    <h2 id="tool-title">"Touch it with"</h2>
    <div class="segmented" role="group" aria-labelledby="tool-title">
      <button aria-pressed={pointers.tool == :finger} on.click={pointers.choose_tool(:finger)}>
        <Icon name={icons.pointer}/>
        "Finger"
      </button>
      <button aria-pressed={pointers.tool == :foil} on.click={pointers.choose_tool(:foil)}>
        <Icon name={icons.hexagon}/>
        "Foil"
      </button>
    </div>
    <p class="note advice">
      if pacing.pace == :still {
        "Time has stopped in the globe. Choose Live or Slow to let it go on."
      } else if pointers.tool == :finger {
        "Press and hold the glass to gather a rope, and then drag it around."
      } else {
        "Tap the glass to lay a piece. Drag it to move it, or tap it to peel it off."
      }
    </p>
    <p class="note spread">
      <span class="foil-count">"{@foil_count} of {most_foils} pieces of foil"</span>
      <button class="link" disabled={@foil_count == 0} on.click={desk.peel_all()}>
        "Peel all off"
      </button>
    </p>
  </section>
}

pub view GasControl() {
  <section>
    <h2><label for="gas">"Thin the gas"</label></h2>
    <input
      id="gas"
      type="range"
      min={lowest_km}
      max={highest_km}
      aria-valuetext="As thin as the air {desk.altitude} kilometers up"
      value={desk.altitude}
      on.input={desk.set_altitude(value)}
    />
    <p class="note spread gas">
      <span>"Like the air " <strong>"{desk.altitude} km"</strong> " up"</span>
      <span>{pressure_text(desk.altitude)}</span>
    </p>
  </section>
}

pub view PaceControl() {
  <div class="segmented" role="group" aria-label="Speed">
    for pace in Pace.all {
      <button aria-pressed={pacing.pace == pace} on.click={pacing.set_pace(pace)}>
        {pace.label}
      </button>
    }
  </div>
}

pub view WatchSwitch() {
  <label class="watch">
    <input
      type="checkbox"
      role="switch"
      checked={desk.watch.is_on}
      on.change={storm.toggle_watch()}
    />
    "Storm watch"
  </label>
}

// A browser clicks a button again and again while Enter is held on it, but that's only one press.
pub view StrikeButton() {
  <button
    class="strike"
    disabled={pacing.pace == :still}
    on.click={storm.strike()}
    on.keydown={if event.key == "Enter" and event.repeat { event.prevent_default() }}
  >
    <Icon name={icons.zap}/>
    "Strike"
  </button>
}

pub view CatchButton() {
  <button class="catch" class.ready={desk.sprite is not none} on.click={catcher.catch_sprite()}>
    <Icon name={icons.camera}/>
    "Catch"
  </button>
}

pub view CatchAnswer() {
  <p class="note answer" role="status">{catch_answer.words}</p>
}

pub view SoundButton() {
  <button
    class="icon"
    aria-label="Sound"
    data-tip="Sound"
    aria-pressed={sound.is_on}
    on.click={sound.toggle()}
  >
    <Icon name={if sound.is_on { icons.volume_2 } else { icons.volume_x }}/>
  </button>
}
