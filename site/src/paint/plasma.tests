import ../space { up }

fn strength_with(units: Int) -> F64 {
  strength_of(LitBranch { ..lit_branches_of(Globe(1))[0], points: [up], units })
}

test "four times the current makes a lit branch twice as strong" {
  expect strength_with(40).is_near(2.0 * strength_with(10), 1e-9) and strength_with(1) > 0.0
}
