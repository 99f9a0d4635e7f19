import test_tabs { BrowserTab, css, role, wait }
import ./helpers {
  chosen_species, click_at, figures, foil_count, has_foil_at, open_globe, point_to, press_at,
  shown_layout, touch_at,
}

with test_tabs

test "a shape from the guide replaces the foil, sets the gas, and draws most of the current" {
  set_time_limit(120s)
  tab = open_globe()
  expect chosen_species(tab) == "None"
  tab.click("Jellyfish")
  expect foil_count(tab) == "7 of 8 pieces of foil" and tab.value("Thin the gas") == "88"
  tab.click("Carrot")
  wait(2s)
  expect foil_count(tab) == "4 of 8 pieces of foil" and tab.value("Thin the gas") == "70"
  expect has_foil_at(tab, 0.02, -0.94) and figures(tab).foil > 180
  expect chosen_species(tab) == "Carrot"
  expect tab.is_visible("A carrot sprite has a leafy red top, and tapers to a long root.")
}

test "the guide stops naming a shape once its gas or its foil is changed" {
  tab = open_globe()
  tab.click("Angel")
  tab.type("Thin the gas", "50")
  expect chosen_species(tab) == "None"
  tab.click("Angel")
  expect chosen_species(tab) == "Angel"
  tab.click(role(:button, "Foil"))
  click_at(tab, 0.0, -0.92)
  expect chosen_species(tab) == "None" and foil_count(tab) == "4 of 8 pieces of foil"
}

test "pressing the chosen shape again brings back the foil and gas from before the guide" {
  tab = open_globe()
  tab.type("Thin the gas", "60")
  tab.click(role(:button, "Foil"))
  click_at(tab, -0.5, 0.2)
  click_at(tab, 0.3, -0.6)
  for title in ["Angel", "Jellyfish"] { tab.click(title) }

  wait(100ms)
  expect not has_foil_at(tab, -0.5, 0.2) and not has_foil_at(tab, 0.3, -0.6)
  tab.click("Jellyfish")
  wait(100ms)
  expect has_foil_at(tab, -0.5, 0.2) and has_foil_at(tab, 0.3, -0.6)
  expect foil_count(tab) == "2 of 8 pieces of foil" and tab.value("Thin the gas") == "60"
  expect chosen_species(tab) == "None"
}

test "a shape whose foil has been moved is the player's own, and comes back as it was left" {
  tab = open_globe()
  tab.click("Angel")
  tab.click(role(:button, "Foil"))
  press_at(tab, 0.0, -0.92)
  point_to(tab, -0.5, -0.4)
  tab.pointer_up()
  for title in ["Carrot", "Carrot"] { tab.click(title) }

  wait(100ms)
  expect foil_count(tab) == "5 of 8 pieces of foil" and tab.value("Thin the gas") == "78"
  expect has_foil_at(tab, -0.5, -0.4) and not has_foil_at(tab, 0.02, -0.94)
  expect chosen_species(tab) == "None"
}

test "on a bare globe, the chosen shape's button takes its foil off again" {
  tab = open_globe()
  for title in ["Blue jet", "Blue jet"] { tab.click(title) }

  expect foil_count(tab) == "0 of 8 pieces of foil" and tab.value("Thin the gas") == "72"
}

fn lay_my_layout(tab: BrowserTab) {
  tab.type("Thin the gas", "60")
  tab.click(role(:button, "Foil"))
  click_at(tab, -0.5, 0.2)
  click_at(tab, 0.3, -0.6)
}

fn expect_my_layout(tab: BrowserTab) {
  wait(100ms)
  expect shown_layout(tab) == "None, 2 pieces, 60 km"
  expect has_foil_at(tab, -0.5, 0.2) and has_foil_at(tab, 0.3, -0.6)
}

test "a shape that's chosen in Still stays chosen when time goes on, and gives my layout back" {
  set_time_limit(120s)
  pace = each("Live", "Slow")
  tab = open_globe()
  lay_my_layout(tab)
  for first in Species.all {
    for second in Species.all.filter(other => other != first) {
      for label in [first.title, "Still", second.title, pace] { tab.click(label) }

      expect shown_layout(tab)
        == "{second.title}, {second.foil().size} pieces, {second.altitude} km"
      tab.click(second.title)
      expect_my_layout(tab)
    }
  }
}

test "a shape stays chosen if the glass is touched in Still" {
  tab = open_globe()
  for label in ["Angel", "Still", "Carrot"] { tab.click(label) }

  touch_at(tab, 0.6, -0.4, 1)
  tab.finger_up()
  expect shown_layout(tab) == "Carrot, 4 pieces, 70 km"
  tab.click("Live")
  expect shown_layout(tab) == "Carrot, 4 pieces, 70 km"
}

test "a shape that's mended in Still stays chosen, and gives back the foil that I'd left" {
  tab = open_globe()
  for label in ["Carrot", role(:button, "Foil")] { tab.click(label) }

  click_at(tab, 0.43, 0.81)
  for label in ["Still", "Carrot", "Live"] { tab.click(label) }

  expect shown_layout(tab) == "Carrot, 4 pieces, 70 km"
  tab.click("Carrot")
  expect shown_layout(tab) == "None, 3 pieces, 70 km"
}

test "a nudge of the gas ends a shape, but doesn't make its foil mine" {
  (title, layout) = each(("Jellyfish", "7 pieces, 88 km"), ("Angel", "5 pieces, 78 km"))
  tab = open_globe()
  lay_my_layout(tab)
  tab.click("Jellyfish")
  tab.press("[")
  expect shown_layout(tab) == "None, 7 pieces, 83 km"
  tab.click(title)
  expect shown_layout(tab) == "{title}, {layout}"
  tab.click(title)
  expect_my_layout(tab)
}

test "once I've peeled a piece off a shape, the rest are mine, with the gas that I set" {
  tab = open_globe()
  lay_my_layout(tab)
  tab.click("Jellyfish")
  click_at(tab, 0.0, 0.78)
  tab.press("[")
  for title in ["Angel", "Angel"] { tab.click(title) }

  expect shown_layout(tab) == "None, 6 pieces, 83 km"
}

test "foil that's put back just as the guide lays it is the guide's again" {
  tab = open_globe()
  lay_my_layout(tab)
  tab.click("Jellyfish")
  click_at(tab, 0.5, 0.1)
  expect shown_layout(tab) == "None, 8 pieces, 88 km"
  click_at(tab, 0.5, 0.1)
  expect shown_layout(tab) == "Jellyfish, 7 pieces, 88 km"
  tab.click("Jellyfish")
  expect_my_layout(tab)
}

// Which ninths of a drawing have any strong light in them, row by row from the top.
fn drawn_ninths(tab: BrowserTab, species: Species) -> Text {
  drawing = css(".guide [role=group] > :nth-child({Int(species) + 1}) canvas")
  cell = tab.bounding_box(drawing).width / 3.0
  marks = List.filled_by(9, i => {
    is_lit = List.filled_by(13, step => 0.2 + 0.05 * F64(step)).any(across => {
      tab.color_at(drawing, (F64(i % 3) + across) * cell, (F64(i / 3) + 0.5) * cell).a > 60
    })

    if is_lit { "#" } else { "." }
  })

  marks.join("")
}

test "the guide has a drawing of each kind" {
  tab = open_globe()
  expect Species.all.map(species => drawn_ninths(tab, species))
    == ["#########", "###.#..#.", "#.#.#..#.", ".#..#..#."]
}
