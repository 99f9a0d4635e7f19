// The storm watch, on the page.
import test_tabs { BrowserTab, css, wait }
import ./chance { Chance }
import ./helpers {
  Figures, FixedChance, chosen_species, figures, foil_count, open_small, press_at, sprite_name,
  stop_in_a_sprite, storm_units, stripes,
}
import ./logbook_helpers { catches }
import ./twins { Twins }

with test_tabs, Chance = FixedChance {}

const three_labels: List<Text> = ["Fingers", "Foil", "Bare glass"]

fn labels(tab: BrowserTab) -> List<Text> { tab.texts(css(".meter dt")) }

test "the watch raises a sprite from 3 s to 6 s, and the next between 11 and 15 s" {
  set_time_limit(180s)
  tab = open_small()
  expect not tab.is_checked("Storm watch") and labels(tab) == three_labels
  tab.click("Storm watch")
  wait(2500ms)
  expect labels(tab) == ["Fingers", "Foil", "Storm", "Bare glass"]
  expect figures(tab) == Figures { storm: 0, glass: 360 } and sprite_name(tab) == ""
  wait(2s)
  expect sprite_name(tab) == "Carrot" and storm_units(tab) >= 240 and figures(tab).total() == 360
  expect tab.count(css(".bar .outlet-storm")) >= 10 and foil_count(tab) == "0 of 8 pieces of foil"
  wait(2500ms)
  expect figures(tab) == Figures { storm: 0, glass: 360 } and sprite_name(tab) == ""
  wait(3900ms)
  expect sprite_name(tab) == ""
  expect test_tabs.becomes_true(4100ms, () => sprite_name(tab) == "Carrot")
}

test "in Slow the first stroke comes at 24 s" {
  set_time_limit(180s)
  tab = open_small()
  tab.click("Slow")
  tab.press("w")
  wait(23_800ms)
  expect sprite_name(tab) == ""
  wait(400ms)
  expect sprite_name(tab) == "Carrot"
}

test "a finger that's held keeps all of the current from a sprite" {
  set_time_limit(120s)
  tab = open_small()
  press_at(tab, 0.6, -0.4)
  tab.press("w")
  wait(4500ms)
  expect sprite_name(tab) == "Carrot" and figures(tab) == Figures { fingers: 360, storm: 0 }
}

// What the page shows in each half second, until after the next stroke.
fn go_on(tab: BrowserTab) -> List<(Text, List<Int>)> {
  tab.click("Live")
  List.filled_by(22, _ => {
    wait(500ms)
    (sprite_name(tab), stripes(tab))
  })
}

test "in Still, turning the watch off ends the sprite, and turning it on again undoes that" {
  set_time_limit(240s)
  undisturbed = stop_in_a_sprite()
  wait(1s)
  expected = go_on(undisturbed)
  expect expected[0].0 == "Carrot" and expected[5].0 == ""
  expect expected[6..].any(((name, _)) => name == "Carrot")
  undisturbed.close()

  tab = stop_in_a_sprite()
  (first_figures, widths) = (figures(tab), stripes(tab))
  tab.click("Storm watch")
  wait(500ms)
  expect labels(tab) == three_labels and figures(tab) == Figures { glass: 360 }
  expect stripes(tab) == widths and sprite_name(tab) == ""

  // The key works while the switch has the focus, too.
  tab.press("w")
  wait(500ms)
  expect sprite_name(tab) == "Carrot" and figures(tab) == first_figures and storm_units(tab) >= 240
  expect go_on(tab) == expected
}

test "a watch that was off while time went on has lost its sprite, and strikes 3 s later" {
  set_time_limit(120s)
  tab = open_small()
  tab.press("w")
  wait(4500ms)
  for key in each("w w", "p w p w").words() { tab.press(key) }

  expect sprite_name(tab) == "" and figures(tab) == Figures { storm: 0, glass: 360 }
  wait(2900ms)
  expect sprite_name(tab) == ""
  wait(200ms)
  expect sprite_name(tab) == "Carrot"
}

// The twin shows which species bends the field. channel.tests checks the outline that each gives.
test "a shape that's chosen during a sprite waits until the sprite has gone, and then forms" {
  set_time_limit(120s)
  var twins = Twins()
  tab = twins.tab
  twins.set_gas(45)
  tab.press("l")
  twins.species = :blue_jet
  twins.run(20)
  twins.choose(:angel, 78)
  twins.species = :blue_jet
  twins.run(20)
  expect sprite_name(tab) == "Blue jet" and storm_units(tab) >= 240
  expect chosen_species(tab) == "Angel"

  tab.press("c")
  twins.run(20)
  expect catches(tab)[0].starts_with("Blue jet") and catches(tab)[0].contains(" at 78 km ")
  twins.species = :angel
  twins.run(40)
  expect sprite_name(tab) == "" and storm_units(tab) == 0 and chosen_species(tab) == "Angel"
  twins.stop_and_compare(300ms)
}
