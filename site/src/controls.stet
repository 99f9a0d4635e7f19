// The controls in the panel.
import ./desk
import ./gas { highest_km, lowest_km, pressure_text }

pub view GasControl() {
  <section>
    <h2><label for="gas">"Thin the gas"</label></h2>
    <input
      id="gas"
      type="range"
      min={lowest_km}
      max={highest_km}
      aria-valuetext="As thin as the air {desk.altitude} kilometers up"
      value={desk.altitude}
      on.input={desk.set_altitude(value)}
    />
    <p class="note gas">
      <span>"Like the air " <strong>"{desk.altitude} km"</strong> " up"</span>
      <span>{pressure_text(desk.altitude)}</span>
    </p>
  </section>
}
