import test_tabs { css, role, wait }
import ./helpers { click_at, figures, foil_count, has_foil_at, open_globe }

with test_tabs

const chosen = css(".guide [aria-pressed=true]")

test "a shape from the guide replaces the foil, sets the gas, and draws most of the current" {
  set_time_limit(120s)
  tab = open_globe()
  expect tab.texts(chosen) == []
  tab.click("Jellyfish")
  expect foil_count(tab) == "7 of 8 pieces of foil" and tab.value("Thin the gas") == "88"
  tab.click("Carrot")
  tab.click("Carrot")
  wait(2s)
  expect foil_count(tab) == "4 of 8 pieces of foil" and tab.value("Thin the gas") == "70"
  expect has_foil_at(tab, 0.02, -0.94) and figures(tab)[1] > 180
  expect tab.texts(chosen) == ["Carrot"]
  expect tab.is_visible("A carrot sprite has a leafy red top, and tapers to a long root.")
}

test "the guide stops naming a shape once its gas or its foil is changed" {
  tab = open_globe()
  tab.click("Angel")
  tab.type("Thin the gas", "50")
  expect tab.texts(chosen) == []
  tab.click("Angel")
  expect tab.texts(chosen) == ["Angel"]
  tab.click(role(:button, "Foil"))
  click_at(tab, 0.0, -0.92)
  expect tab.texts(chosen) == [] and foil_count(tab) == "4 of 8 pieces of foil"
}
