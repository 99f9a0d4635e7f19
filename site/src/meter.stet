// Shows how the filaments share the current.
import ./current { supply }
import ./desk
import ./tally { Outlet, Tally }

// What the meter shows, which lags a little behind the globe.
var tally = tally_now()

// The figures would be a blur if they changed at every frame.
task keep_up {
  loop {
    await sleep(200ms)
    update()
  }
}

pub fn update() { @tally = tally_now() }

pub fn tally_now() -> Tally {
  Tally.of(desk.globe, desk.hands.glass, storm_species: desk.sprite?.species)
}

pub view Meter() {
  <section class="meter" aria-labelledby="meter-title">
    <h2 id="meter-title">"{supply} units of current"</h2>
    <div class="bar" role="img" aria-label="Each filament's share of the current">
      for strand, reading in @tally.readings key strand {
        <span class="outlet-{reading.outlet.name}" style.flex-grow={reading.units}></span>
      }
    </div>
    <dl>
      for outlet in Outlet.all {
        if outlet == :storm and not desk.watch.is_on { continue }
        <div class="outlet-{outlet.name}">
          <dt>{outlet.label}</dt>
          <dd>{@tally.units_to(outlet)}</dd>
        </div>
      }
    </dl>
    <p class="note">"Each stripe is a filament. When one brightens, the others dim."</p>
  </section>
}
