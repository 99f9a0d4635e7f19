// A field guide, whose buttons set the globe up like something from the real sky.
import browser
import icons { Icon }
import ./desk
import ./guide_memory
import ./logbook { has_species }
import ./paint/sprites { paint_portrait }
import ./saved_catches
import ./species { Species }

pub view Guide() {
  <section class="guide">
    <h2 id="guide-title">"Field guide"</h2>
    <div role="group" aria-labelledby="guide-title">
      for species in Species.all {
        <GuideEntry species={species}/>
      }
    </div>
    <p class="note fact" role="status">
      {
        desk.chosen_species?.fact
          else "Each lays the foil and sets the gas for a real shape. Press it again to get yours back."
      }
    </p>
  </section>
}

view GuideEntry(species: Species) {
  <div class="entry">
    <button
      class="small"
      aria-pressed={desk.chosen_species == species}
      on.click={guide_memory.coax(species)}
    >
      <canvas
        width="80"
        height="80"
        aria-hidden="true"
        on.mount={if element.get_context("2d") is some(pen) { paint_portrait(pen, species, 1) }}
      ></canvas>
      {species.title}
    </button>
    if has_species(saved_catches.entries, species) {
      <span class="mark" role="img" aria-label="{species.title} is in the logbook">
        <Icon name={icons.check}/>
      </span>
    }
  </div>
}
