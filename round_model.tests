// A slow, plain version of paying in rounds. It follows the model's awards as the supply grows, and
// is written from the rules in README.md and NOTES.md.

import ./model
import ./rules { Rule }

// Amounts here are counted in specks. Both the model's drops and every claim divide this.
pub const specks_per_unit = 55_440

// Up to four claims of at most 12, and what each has been paid.
pub data World { claims: List<Int>, paid: List<Int> }

// Every list of up to three of the model's small claims, with every way to have paid them.
pub fn small_worlds() -> List<World> {
  var worlds: List<World> = [World { claims: [], paid: [] }], at = 0
  while worlds[at].claims.size < 3 {
    for claimed in [0, 1, 2, 5] {
      for paid in 0..=claimed {
        worlds.push(World { claims: worlds[at].claims + [claimed], paid: worlds[at].paid + [paid] })
      }
    }

    at += 1
  }

  worlds
}

// The rule's awards at one supply, and what it takes to bring each claimant up to theirs.
data Step { awards: List<Int>, top_ups: List<Int> }

// The steps are so close that every top-up moves in a straight line from one to the next.
pub type Fund { world: World, rule: Rule, steps: List<Step> }

pub fn Fund.new(world: World, rule: Rule) -> Fund {
  claims = world.claims
  divisions = if rule == :proportional {
    // These are the fractions of the claims, in specks, at which any award is a whole number.
    fractions =
      claims.flat_map(claimed => List.filled_by(claimed, i => (i + 1) * specks_per_unit / claimed))
    ([0] + fractions.sorted()).map(specks => claims.map(claimed => claimed * specks))
  } else {
    List.filled_by(2 * claims.sum() + 1, halves => {
      awards = model.awards(claims, halves * model.drops_per_unit / 2, rule)
      awards.map(((top, bottom)) => top * specks_per_unit / bottom)
    })
  }

  steps = divisions.map(awards => Step {
    awards,
    top_ups: List.filled_by(claims.size, i => max(awards[i] - world.paid[i] * specks_per_unit, 0)),
  })

  Fund { world, rule, steps }
}

// The level and the payments are in units, as numerators over `bottom`.
pub data Round { level: Int, payments: List<Int>, bottom: Int }

pub fn Fund.round(self, new_money: Int) -> Round {
  payable = min(new_money, @world.claims.sum() - @world.paid.sum()) * specks_per_unit
  enough = @steps.find_where(step => step.top_ups.sum() >= payable) else panic("the last pays all")
  if enough == 0 {
    return Round { level: 0, payments: @world.claims.map(_ => 0), bottom: 1 }
  }

  (low, high) = (@steps[enough - 1], @steps[enough])
  (short, over) = (payable - low.top_ups.sum(), high.top_ups.sum() - payable)
  Round {
    level: low.awards.sum() * over + high.awards.sum() * short,
    payments: List.filled_by(
      @world.claims.size,
      i => low.top_ups[i] * over + high.top_ups[i] * short,
    ),
    bottom: (short + over) * specks_per_unit,
  }
}

// Returns the exact round's payments, each rounded up or down.
pub fn Fund.rounded_payments(self, new_money: Int) -> List<Int> {
  round = @round(new_money)
  @hand_out(round, round.payments.sum() / round.bottom)
}

pub fn Fund.whole_payments(self, new_money: Int) -> List<Int> {
  World { claims, paid } = @world
  all_money = min(paid.sum() + new_money, claims.sum())
  awards = model.awards(claims, all_money * model.drops_per_unit, @rule)
  dues = List.filled_by(claims.size, i => max(awards[i].0 / awards[i].1 - paid[i], 0))

  if new_money < dues.sum() {
    steps = @steps.map(step => Step {
      ..step,
      top_ups: List.filled_by(claims.size, i => min(step.top_ups[i], dues[i] * specks_per_unit)),
    })

    return Fund { ..self, steps }.rounded_payments(new_money)
  }

  // The awards all have the same denominator. Whoever has theirs already is left with no remainder.
  bottom = awards.first()?.1 else 1
  lacking = List.filled_by(claims.size, i => max(awards[i].0 - paid[i] * bottom, 0))
  @hand_out(Round { level: all_money * bottom, payments: lacking, bottom }, all_money - paid.sum())
}

// Each payment is rounded down, and then spare units are handed out one at a time, up to the total.
fn Fund.hand_out(self, round: Round, total: Int) -> List<Int> {
  claims = @world.claims
  Round { level, payments, bottom } = round
  var units = payments.map(top => top / bottom)
  var remainders = payments.map(top => top % bottom)

  is_past_half = 2 * level > claims.sum() * bottom
  by_loss = @rule == :equal_losses or (@rule == :contested_garment and is_past_half)
  direction = if by_loss { 1 } else { -1 }
  while units.sum() < total {
    places = List.filled_by(claims.size, i => (-remainders[i], direction * claims[i], i))
    (_, _, next) = places.min() else panic("there's a claimant")
    units[next] += 1
    remainders[next] = 0
  }

  units
}

// Returns the most new money, in specks, that pays this claimant nothing.
pub fn Fund.wait(self, claimant: Int) -> Int? {
  if @world.paid[claimant] == @world.claims[claimant] { return none }
  @steps.filter(step => step.top_ups[claimant] == 0).map(step => step.top_ups.sum()).max()
}

// Returns the least new money, in specks, at which one division awards everyone what they need.
pub fn Fund.catch_up(self) -> Int {
  World { claims, paid } = @world
  needs = List.filled_by(claims.size, i => {
    is_rounded_half = claims[i] % 2 == 1 and paid[i] == claims[i].ceil_div(2)
    if @rule == :contested_garment and is_rounded_half {
      claims[i] * specks_per_unit / 2
    } else {
      paid[i] * specks_per_unit
    }
  })

  caught_up = @steps.first_where(step => {
    List.filled_by(needs.size, i => step.awards[i] - needs[i]).all(ahead => ahead >= 0)
  }) else panic("the last step pays everyone in full")

  max(caught_up.awards.sum() - paid.sum() * specks_per_unit, 0)
}
