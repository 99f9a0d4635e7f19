// Shows how the filaments share the current.
import ./current { supply }
import ./desk
import ./tally { Outlet }

pub view Meter() {
  <section class="meter" aria-labelledby="meter-title">
    <h2 id="meter-title">"{supply} units of current"</h2>
    <div class="bar" role="img" aria-label="Each filament's share of the current">
      for strand, reading in desk.tally.readings key strand {
        <span class="outlet-{reading.outlet.name}" style.flex-grow={reading.units}></span>
      }
    </div>
    <dl>
      for outlet in Outlet.all {
        if outlet == :storm and not desk.watch.is_on { continue }
        <div class="outlet-{outlet.name}">
          <dt>{outlet.label}</dt>
          <dd>{desk.tally.units_to(outlet)}</dd>
        </div>
      }
    </dl>
    <p class="note">"Each stripe is a filament. When one brightens, the others dim."</p>
  </section>
}
