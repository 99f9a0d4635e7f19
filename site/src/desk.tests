import test_tabs { wait }
import ./glass { Contact, Glass }
import ./helpers { FixedChance }
import ./species { Species }
import ./twins { Twins }

with test_tabs, Chance = FixedChance {}

// The proofs are about a step. A control that swapped in a new globe would get round them all.
test "the controls never move a filament, except by letting time pass" {
  set_time_limit(120s)
  var twins = Twins()
  twins.run(10)

  twins.choose(:carrot, 70)
  expect twins.glass.contacts()
    == Species.carrot.foil().map(spot => Contact { material: :foil, at: spot.on_glass() })
  twins.run(10)

  twins.set_gas(45)
  twins.tab.click("Slow")
  (twins.species, twins.rate) = (none, 0.125)
  twins.run(10)

  twins.tab.click("Peel all off")
  twins.tab.click("Live")
  twins.tab.press("f")
  (twins.glass, twins.rate) = (Glass(), 1.0)
  twins.run(10)
  twins.stop_and_compare(1s)
}

test "the filaments form a shape that was chosen in Still" {
  set_time_limit(120s)
  (label, rate) = each(("Live", 1.0), ("Slow", 0.125))
  var twins = Twins()
  twins.choose(:carrot, 70)
  twins.run(10)

  twins.tab.click("Still")
  twins.choose(:angel, 78)
  twins.tab.click(label)
  twins.rate = rate

  // Angel's last piece lies where one of Carrot's was, so it comes before those that are new.
  foils = twins.glass.foils
  twins.glass.set_foils([foils[4]] + foils[..4])
  twins.run(20)
  twins.stop_and_compare(1s)
}

test "a tab that's hidden for a minute carries on where it was" {
  set_time_limit(120s)
  var twins = Twins()
  twins.run(10)
  twins.tab.hide()
  wait(1m)

  // A frame comes as soon as the tab is shown, and it counts as 50 ms like any other long one.
  twins.tab.show()
  twins.step_twin()
  twins.run(10)
  twins.stop_and_compare(1s)
}
