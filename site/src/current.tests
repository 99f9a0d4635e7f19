expect share(360, [1, 2, 3]) == [60, 120, 180]
expect share(360, [7]) == [360]
expect share(0, [4, 5]) == [0, 0]

test "a tie goes to the earlier conductor, and no unit is lost to rounding" {
  expect share(10, [5, 5, 5]) == [4, 3, 3]
}

test "a far better conductor leaves the others dark" {
  expect share(360, [1, best_conductance, 1]) == [0, 360, 0]
}

test "brightening one dims the others" {
  expect share(360, [10, 10, 10]) == [120, 120, 120]
  expect share(360, [10, 40, 10]) == [60, 240, 60]
}

test "nobody gets less than the whole part of a share by Ohm's law" (
  total: Units,
  first: Conductance,
  rest: List<Conductance>,
) {
  conductances: List<Conductance> = [first] + rest
  whole = conductances.sum(conductance => Int(conductance))
  for i, units in share(total, conductances) { expect units >= total * conductances[i] / whole }
}
