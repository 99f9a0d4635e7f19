// Shares whole units of current among conductors that lie side by side.

// The globe's supply. Every unit is always in exactly one filament.
pub const supply = 360

pub type Units = Int where 0 <= it <= supply

// How easily a path carries current. Even the worst path conducts a little.
pub type Conductance = Int where 1 <= it <= best_conductance
pub const best_conductance = 1_000_000_000

// Hands out the units one at a time, each to the conductor where it meets the least resistance.
// Rounding each share would be quicker, but then a filament could brighten because a rival did.
pub fn share(total: Units, conductances: [Conductance]) -> List<Int> {
  require not conductances.is_empty()
  claim result.size == conductances.size and result.sum() == total
  claim every units in result { 0 <= units <= total }
  claim is_settled(conductances, result)

  var shares = List.filled(conductances.size, 0)
  for _ in 0..total { shares[easiest(conductances, shares)] += 1 }

  shares
}

// Finds the conductor that takes the next unit. The earlier one wins a tie.
fn easiest(conductances: [Conductance], shares: [Int]) -> Int {
  var best = 0
  for i in 1..conductances.size {
    if conductances[i] * (shares[best] + 1) > conductances[best] * (shares[i] + 1) { best = i }
  }

  best
}

// No unit would be better off in another conductor.
spec fn is_settled(conductances: [Conductance], shares: [Int]) -> Bool {
  every home in 0..shares.size {
    every rival in 0..shares.size {
      shares[home] == 0 or outbids(conductances, home, shares[home], rival, shares[rival] + 1)
    }
  }
}

// Whether conductor `a` gets its unit number `a_nth` no later than `b` gets its `b_nth`.
spec fn outbids(conductances: [Conductance], a: Int, a_nth: Int, b: Int, b_nth: Int) -> Bool {
  (ours, theirs) = (conductances[a] * b_nth, conductances[b] * a_nth)
  ours > theirs or (ours == theirs and a <= b)
}

// When one conductor improves and the rest stay as they were, none of the rest gains a unit.
pub proof fn brightening_one_never_brightens_another(
  total: Units,
  before: [Conductance],
  after: [Conductance],
  improved: Int,
  other: Int,
) {
  require 0 <= improved < before.size and 0 <= other < before.size and other != improved
  require after.size == before.size and after[improved] >= before[improved]
  require every i in 0..before.size { i == improved or after[i] == before[i] }
  claim share(total, after)[other] <= share(total, before)[other]
}
