import test_tabs { wait }
import ./glass { Contact }
import ./helpers { FixedChance, fixed_seed, open_at_ten_frames, stripes }

with test_tabs, Chance = FixedChance {}

fn run_for_a_second(
  edit twin: Globe,
  contacts: [Contact],
  thinness: F64,
  rate: F64,
  shape: Species? = none,
) {
  wait(1s)
  for _ in 0..10 { twin.advance(contacts, thinness, 0.05 * rate, shape: shape) }
}

// The proofs are about a step. A control that swapped in a new globe would get round them all.
test "the controls never move a filament, except by letting time pass" {
  set_time_limit(120s)
  tab = open_at_ten_frames()
  var twin = Globe(fixed_seed)
  run_for_a_second(edit twin, [], 0.64, 1.0)

  tab.click("Carrot")
  foil = Species.carrot.foil().map(spot => Contact { material: :foil, at: spot.on_glass() })
  run_for_a_second(edit twin, foil, 0.6, 1.0, shape: :carrot)

  tab.type("Thin the gas", "45")
  tab.click("Slow")
  run_for_a_second(edit twin, foil, 0.1, 0.125)

  tab.click("Peel all off")
  tab.click("Live")
  tab.press("f")
  run_for_a_second(edit twin, [], 0.1, 1.0)

  tab.click("Still")
  wait(1s)
  expect stripes(tab) == twin.units
}

test "the filaments form a shape that was chosen in Still" {
  set_time_limit(120s)
  resumed = each(Pace.full, Pace.slow)
  tab = open_at_ten_frames()
  var twin = Globe(fixed_seed), laid = Hands()
  tab.click("Carrot")
  laid.replace_foil(Species.carrot.foil())
  stopped = laid.glass
  run_for_a_second(edit twin, stopped.contacts(), 0.6, 1.0, shape: :carrot)

  for label in ["Still", "Angel", resumed.label] { tab.click(label) }

  laid.replace_foil(Species.angel.foil())
  laid.restore(stopped)
  for _ in 0..2 {
    run_for_a_second(edit twin, laid.glass.contacts(), 0.76, resumed.rate, shape: :angel)
  }

  tab.click("Still")
  wait(1s)
  expect stripes(tab) == twin.units
}

test "a tab that's hidden for a minute carries on where it was" {
  set_time_limit(120s)
  tab = open_at_ten_frames()
  var twin = Globe(fixed_seed)
  run_for_a_second(edit twin, [], 0.64, 1.0)
  tab.hide()
  wait(1m)

  // A frame comes as soon as the tab is shown, and it counts as 50 ms like any other long one.
  tab.show()
  twin.advance([], 0.64, 0.05)
  run_for_a_second(edit twin, [], 0.64, 1.0)
  tab.click("Still")
  wait(1s)
  expect stripes(tab) == twin.units
}
