// Compares the page with a plain model of the owner's rules for the guide.
import random { Rng }
import test_tabs { BrowserTab }
import ./frame { Spot }
import ./gas { Altitude }
import ./helpers { click_at, open_globe, point_to, press_at, shown_layout }
import ./pace { Pace }
import ./species { Species }

with test_tabs

type Step =
  | guide(Species)
  | guide_twice(Species)
  | gas(Altitude)
  | pace(Pace)
  | touch
  | add_piece
  | move_piece
  | peel_piece
  | peel_all

data Layout { pieces: List<Spot> = [], km: Altitude = 72 }

// `untouched` is the species that laid the foil, until the player changes a piece.
data Model { now: Layout = Layout {}, mine: Layout = Layout {}, untouched: Species? = none }

fn Model.chosen(self) -> Species? {
  species = try @untouched
  if species.altitude == @now.km { species } else { none }
}

fn Model.press_guide(edit self, tab: BrowserTab, species: Species) {
  tab.click(species.title)
  if @chosen() == species {
    (@now, @untouched) = (@mine, none)
  } else {
    (@now, @untouched) = (Layout { pieces: species.foil(), km: species.altitude }, species)
  }
}

// These are clear of each other, and of every shape's pieces.
const clearings = List.filled_by(9, i => Spot { x: 0.3 * F64(i % 3 - 1), y: 0.3 * F64(i / 3 - 1) })

// Takes a step both in the model and on the page, where Foil is chosen.
fn Model.follow(edit self, tab: BrowserTab, step: Step) {
  free = clearings.first_where(at => not @now.pieces.has(at)) else panic("there are only 8 pieces")
  match step {
    :guide(species) => @press_guide(tab, species)
    :guide_twice(species) => for _ in 0..2 { @press_guide(tab, species) }
    :gas(km) => {
      tab.type("Thin the gas", "{km}")
      @now.km = km
    }
    :pace(pace) => tab.click(pace.label)
    :touch => {
      tab.press("f")
      click_at(tab, free.x, free.y)
      tab.press("f")
    }
    :add_piece => if @now.pieces.size < 8 {
      click_at(tab, free.x, free.y)
      @now.pieces.push(free)
    }
    :move_piece => if not @now.pieces.is_empty() {
      piece = @now.pieces.remove(0)
      press_at(tab, piece.x, piece.y)
      point_to(tab, free.x, free.y)
      tab.pointer_up()
      @now.pieces.push(free)
    }
    :peel_piece => if not @now.pieces.is_empty() {
      piece = @now.pieces.remove(0)
      click_at(tab, piece.x, piece.y)
    }
    :peel_all => if not @now.pieces.is_empty() {
      tab.click("Peel all off")
      @now.pieces.clear()
    }
  }

  if @untouched?.foil() != @now.pieces { (@mine, @untouched) = (@now, none) }
}

// Presses of the guide and changes of the gas come most often, since it takes several to go wrong.
fn draw_step(edit rng: Rng) -> Step {
  species = Species.all[rng.below(Species.all.size)]
  match rng.below(16) {
    0..=2 => :guide(species)
    3..=4 => :guide_twice(species)
    5..=6 => :gas(40 + rng.below(51))
    7 => :gas(species.altitude)
    8..=10 => :pace(Pace.all[rng.below(Pace.all.size)])
    11 => :touch
    12 => :add_piece
    13 => :move_piece
    14 => :peel_piece
    else => :peel_all
  }
}

test "whatever I do, a shape stays until I change it, and the guide gives back what was mine" {
  set_time_limit(120s)
  var rng = random.new(each(1, 2, 3)), model = Model {}
  tab = open_globe()
  tab.set_frame_rate(1)
  tab.press("f")
  for _ in 0..120 {
    model.follow(tab, draw_step(edit rng))
    title = model.chosen()?.title else "None"
    expect shown_layout(tab) == "{title}, {model.now.pieces.size} pieces, {model.now.km} km"
  }
}
