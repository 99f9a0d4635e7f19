// Strike, on the page.
import test_tabs { BrowserTab, becomes_true, wait }
import ./chance { Chance }
import ./helpers {
  Figures, FixedChance, chosen_pace, chosen_species, figures, foil_count, opacity, open_small,
  press_at, sprite_name, storm_units,
}
import ./logbook_helpers { answer, catches, caught, too_faint, try_catch }
import ./species { Species }

with test_tabs, Chance = FixedChance {}

fn open_for_two_seconds() -> BrowserTab {
  tab = open_small()
  wait(2s)
  tab
}

// Whether a sprite is named at any time in this long.
fn sprite_comes(tab: BrowserTab, within: Duration) -> Bool {
  becomes_true(within, () => sprite_name(tab) != "")
}

test "L turns the watch on and brings an ordinary stroke, and the next comes 8 to 12 s later" {
  set_time_limit(180s)
  tab = open_for_two_seconds()
  tab.press("l")
  wait(100ms)
  expect opacity(tab, ".lightning") > 0.9
  wait(500ms)
  expect tab.is_checked("Storm watch") and sprite_name(tab) == "Carrot"
  expect opacity(tab, ".lightning") > 0.5 and opacity(tab, ".sprite-carrot") == 1.0
  wait(1400ms)
  expect storm_units(tab) >= 240
  wait(2s)
  expect sprite_name(tab) == "" and storm_units(tab) == 0
  expect not sprite_comes(tab, 4s)
  expect sprite_comes(tab, 4500ms)
}

test "in Slow, Strike is as prompt, and its sprite and the wait for the next are stretched" {
  set_time_limit(300s)
  tab = open_for_two_seconds()

  // This is two minutes of frames, so it has the smallest globe.
  tab.resize(400, 200)
  tab.type("Thin the gas", "88")
  tab.click("Slow")
  tab.press("w")
  wait(2s)
  tab.click("Strike")
  wait(600ms)
  expect sprite_name(tab) == "Jellyfish" and chosen_pace(tab) == "Slow"
  wait(22_900ms)
  expect sprite_name(tab) == "Jellyfish" and opacity(tab, ".lightning") == 0.0
  wait(1500ms)
  expect sprite_name(tab) == ""
  expect not sprite_comes(tab, 39s)
  expect sprite_comes(tab, 32_500ms)
}

test "a sprite gives way to a called one, which can be caught even if it's of the same kind" {
  set_time_limit(120s)
  (km, title) = each((45, "Blue jet"), (72, "Carrot"))
  tab = open_for_two_seconds()
  tab.press("l")
  wait(1500ms)
  tab.press("c")
  wait(500ms)
  tab.type("Thin the gas", "{km}")
  tab.press("l")
  wait(600ms)
  expect sprite_name(tab) == title and catches(tab).size == 1
  expect answer(tab) == caught("Carrot")
  wait(1900ms)
  expect try_catch(tab) == caught(title)
  [newer, older] = catches(tab) else panic("the logbook should have two catches")
  expect newer.starts_with(title) and newer.contains(" at {km} km ")
  expect older.starts_with("Carrot") and older.contains(" at 72 km ")
}

test "in Still, Strike is grayed out and L does nothing, then or later" {
  set_time_limit(120s)
  tab = open_for_two_seconds()
  expect tab.is_enabled("Strike")
  tab.click("Still")
  tab.press("l")
  expect tab.is_disabled("Strike") and not tab.is_checked("Storm watch")
  tab.click("Live")
  expect not sprite_comes(tab, 5s) and not tab.is_checked("Storm watch")

  tab.press("w")
  wait(1s)
  tab.click("Still")
  tab.press("l")
  tab.click("Live")
  expect not sprite_comes(tab, 1900ms)
  expect sprite_comes(tab, 200ms)
}

test "a call outlasts a pause, but not the watch" {
  set_time_limit(120s)
  (keys, name) = each(("p", "Carrot"), ("w w p", "Carrot"), ("w p", ""), ("w p w", ""))
  tab = open_small()
  tab.click("Strike")
  tab.press("p")
  wait(1s)
  expect sprite_name(tab) == ""
  for key in keys.words() { tab.press(key) }

  wait(500ms)
  expect sprite_name(tab) == name
}

test "holding L, or Enter on Strike, is one press" {
  set_time_limit(120s)
  key = each("l", "enter")
  tab = open_small()
  tab.focus("Strike")
  tab.key_down(key)
  for _ in 0..5 {
    wait(500ms)
    expect sprite_name(tab) == "Carrot"
    tab.key_repeat(key)
  }

  tab.key_up(key)
  wait(700ms)
  expect sprite_name(tab) == ""
}

test "each kind is caught from the guide's own foil, which Strike leaves as it was" {
  set_time_limit(120s)
  species = each(Species.all)
  tab = open_for_two_seconds()
  tab.click(species.title)
  tab.press("l")
  wait(2s)
  expect storm_units(tab) >= 240 and figures(tab).total() == 360 and catches(tab) == []
  expect try_catch(tab) == caught(species.title)
  expect catches(tab)[0].contains(" at {species.altitude} km ")
  expect foil_count(tab) == "{species.foil().size} of 8 pieces of foil"
  expect chosen_species(tab) == species.title
  wait(1900ms)
  expect storm_units(tab) == 0 and figures(tab).foil >= 240
}

test "a held finger keeps all from a called sprite, and the next sprite clears that refusal" {
  set_time_limit(120s)
  tab = open_for_two_seconds()
  press_at(tab, 0.6, -0.4)
  wait(2s)
  tab.press("l")
  wait(2s)
  expect figures(tab) == Figures { fingers: 360, storm: 0 } and try_catch(tab) == too_faint
  tab.press("l")
  wait(100ms)
  expect answer(tab) == ""
}

test "Catch goes by a finger that the meter hasn't shown yet" {
  set_time_limit(120s)
  tab = open_for_two_seconds()
  tab.type("Thin the gas", "45")
  tab.press("l")
  wait(2s)
  tab.click("Still")
  press_at(tab, 0.0, 0.88)
  expect storm_units(tab) >= 240
  expect try_catch(tab) == too_faint and catches(tab) == []
}
