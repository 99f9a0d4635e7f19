test "each outlet counts its own filaments" {
  tally = Tally {
    readings: [
      Reading { units: 200, outlet: :finger },
      Reading { units: 9, outlet: :glass },
      Reading { units: 51, outlet: :foil },
      Reading { units: 70, outlet: :finger },
      Reading { units: 30, outlet: :storm },
    ],
  }

  expect Outlet.all.map(outlet => tally.units_to(outlet)) == [270, 51, 30, 9]
}

test "with nothing on it, the bare glass takes it all" {
  expect Tally.of(Globe(1), Glass()).units_to(:glass) == 360
}
