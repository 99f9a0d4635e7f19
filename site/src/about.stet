// Explains the globe, and lists its keys.
import icons { Icon }
import widgets/dialog
import widgets/shortcuts
import ./commands
import ./current { supply }
import ./globe { filament_count }
import ./logbook { least_units, most_catches }

pub view AboutButton() {
  <button
    class="icon"
    aria-label="How it works"
    data-tip="How it works"
    on.click={commands.obey(:about)}
  >
    <Icon name={icons.info}/>
  </button>
}

pub view About() {
  if not commands.is_about_open { return }

  <dialog.Dialog class="about" aria-labelledby="about-title" on.close={commands.obey(:about)}>
    <header>
      <h2 id="about-title">"How it works"</h2>
      <button class="icon ghost" aria-label="Close" on.click={commands.obey(:about)}>
        <Icon name={icons.x}/>
      </button>
    </header>
    <p>
      "After a great stroke of lightning, the thin air 50 to 90 km above a storm can break down too. "
      "Its nitrogen glows red for an instant, and bluer where the tendrils reach denser air. "
      "That's a sprite. The globe borrows the look, and keeps three rules."
    </p>
    <ol>
      <li>
        <strong>"The current is shared. "</strong>
        "There are {filament_count} filaments and exactly {supply} units, so one brightens only as others dim."
      </li>
      <li>
        <strong>"Nothing glows alone. "</strong>
        "Every lit branch leads back to the center. The blur that one leaves is only cooling gas."
      </li>
      <li>
        <strong>"A filament moves only to a better path. "</strong>
        "Warm gas conducts well, so it follows its own trail upward. "
        "Once it's stretched too far, a cold, short path is better, and it snaps."
      </li>
    </ol>
    <h3>"Watching the storm"</h3>
    <p>
      "Turn on Storm watch, and lightning strikes after 3 seconds, and then every 8 to 12. "
      "Each stroke raises a sprite for 3 seconds, which bends the field until the filaments take its shape. "
      "Slow stretches those seconds, and Still stops them. "
      "The gas at the stroke fixes the kind: a Blue jet at 40–54 km, a Carrot at 55–74, an Angel at 75–84 and a Jellyfish at 85–90."
    </p>
    <p>
      "Strike calls down the next stroke now, and turns the watch on if it's off. "
      "Any sprite that's still up gives way to the new one, and the next stroke comes 8 to 12 seconds later. "
      "It does nothing in Still."
    </p>
    <h3>"Catching a sprite"</h3>
    <p>
      "Catch puts the globe's picture in the logbook, once for each sprite. "
      "The meter has to show at least {least_units} units for Storm, so keep your fingers out of its way. Foil takes nothing that the sprite holds. "
      "The logbook keeps {most_catches} catches in this browser, for all of its tabs. "
      "Press a picture to enlarge it, or use the buttons beside it to download or delete it. "
      "The field guide ticks the kinds that you have."
    </p>
    <h3>"Keys"</h3>
    <p>"Tab to the globe, steer with the arrow keys, and hold Space to touch it."</p>
    <shortcuts.Sheet commands={commands.commands}/>
  </dialog.Dialog>
}
