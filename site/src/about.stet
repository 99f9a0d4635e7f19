// Explains the globe, and lists its keys.
import icons { Icon }
import widgets/dialog
import widgets/shortcuts
import ./commands
import ./current { supply }
import ./globe { filament_count }

pub view AboutButton() {
  <button
    class="icon"
    aria-label="How it works"
    data-tip="How it works"
    on.click={commands.obey(:about)}
  >
    <Icon name={icons.info}/>
  </button>
}

pub view About() {
  if not commands.is_about_open { return }

  <dialog.Dialog class="about" aria-labelledby="about-title" on.close={commands.obey(:about)}>
    <header>
      <h2 id="about-title">"How it works"</h2>
      <button class="icon ghost" aria-label="Close" on.click={commands.obey(:about)}>
        <Icon name={icons.x}/>
      </button>
    </header>
    <p>
      "After a great stroke of lightning, the thin air 50 to 90 km above a storm can break down too. "
      "Its nitrogen glows red for an instant, and bluer where the tendrils reach denser air. "
      "That's a sprite. The globe borrows the look, and keeps three rules."
    </p>
    <ol>
      <li>
        <strong>"The current is shared. "</strong>
        "There are {filament_count} filaments and exactly {supply} units, so one brightens only as others dim."
      </li>
      <li>
        <strong>"Nothing glows alone. "</strong>
        "Every lit branch leads back to the center. The blur that one leaves is only cooling gas."
      </li>
      <li>
        <strong>"A filament moves only to a better path. "</strong>
        "Warm gas conducts well, so it follows its own trail upward. "
        "Once it's stretched too far, a cold, short path is better, and it snaps."
      </li>
    </ol>
    <h3>"Keys"</h3>
    <p>"Tab to the globe, steer with the arrow keys, and hold Space to touch it."</p>
    <shortcuts.Sheet commands={commands.commands}/>
  </dialog.Dialog>
}
