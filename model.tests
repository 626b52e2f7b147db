// A slow, plain version of the rules, which hands out the supply one drop at a time. It's written
// from the rules' descriptions, and shares no code with the package.

import ./rules { Rule }

// With up to four claimants and a supply in quarters of a unit, every exact award of the three
// rules that equalize something is a whole number of drops.
pub const drops_per_unit = 48

// Every list of up to four claims of 0, 1, 2 or 5, which covers ties, odd claims and every order.
pub fn small_worlds() -> List<List<Int>> {
  var worlds: List<List<Int>> = [[]], at = 0
  while worlds[at].size < 4 {
    for claimed in [0, 1, 2, 5] { worlds.push(worlds[at] + [claimed]) }
    at += 1
  }

  worlds
}

// Returns each award as a numerator and a denominator, for a supply that's counted in drops.
pub fn awards(claims: [Int], drops: Int, rule: Rule) -> List<(Int, Int)> {
  total = claims.sum() * drops_per_unit
  if drops >= total { return claims.map(claimed => (claimed, 1)) }
  if rule == :proportional { return claims.map(claimed => (claimed * drops, total)) }

  var got = List.filled(claims.size, 0)
  for _ in 0..drops {
    turns = List.filled_by(claims.size, i => turn(claims[i] * drops_per_unit, got[i], rule))
    got[turns.find_min_by(place => place) else panic("there's a claimant")] += 1
  }

  got.map(award => (award, drops_per_unit))
}

// The next drop goes to the claimant for whom this is least.
fn turn(claimed: Int, got: Int, rule: Rule) -> (Int, Int) {
  if got == claimed { return (2, 0) }
  by_award = rule == :equal_awards or (rule == :contested_garment and 2 * got < claimed)
  if by_award { (0, got) } else { (1, got - claimed) }
}

// Returns the awards in whole units. Each is rounded down, and then the spare units are handed out
// one at a time, in the order that NOTES.md gives.
pub fn whole_awards(claims: [Int], supply: Int, rule: Rule) -> List<Int> {
  // If any award has a remainder, they all have the same denominator.
  exact = awards(claims, supply * drops_per_unit, rule)
  var paid = exact.map(((top, bottom)) => top / bottom)
  var remainders = exact.map(((top, bottom)) => top % bottom)

  by_loss = rule == :equal_losses or (rule == :contested_garment and 2 * supply > claims.sum())
  direction = if by_loss { 1 } else { -1 }
  while paid.sum() < min(supply, claims.sum()) {
    places = List.filled_by(claims.size, i => (-remainders[i], direction * claims[i], i))
    (_, _, next) = places.min() else panic("there's a claimant")
    paid[next] += 1
    remainders[next] = 0
  }

  paid
}
