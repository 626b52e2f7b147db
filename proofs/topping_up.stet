// Why the level that's found costs just what there is to pay. Stops hold back what it would take to
// top the accounts up once they had been paid that far, so each fact about accounts is used twice.

part of topping_up

// The accounts as they would stand once each had been paid its stop. It's empty if there are none.
pub spec fn after_stops(accounts: [Account], stops: [Int]) -> [Account] {
  require are_stops(accounts, stops)
  claim result.size == stops.size
  claim every i in 0..stops.size {
    result[i].claimed == accounts[i].claimed and result[i].paid == accounts[i].paid + stops[i]
  }

  if stops.size == 0 { return [] }
  last = stops.size - 1
  after_stops(accounts[..last], stops[..last])
    + [Account { ..accounts[last], paid: accounts[last].paid + stops[last] }]
}

pub spec fn floors_of(accounts: [Account], parts: Int) -> [Int] {
  accounts.map(account => min(account.paid * parts, account.claimed))
}

pub spec fn ceilings_of(accounts: [Account], stops: [Int], parts: Int) -> [Int] {
  require are_stops(accounts, stops)

  if stops.size == 0 { claims_of(accounts) } else { floors_of(after_stops(accounts, stops), parts) }
}

pub spec fn depths_of(accounts: [Account], parts: Int) -> [Int] {
  accounts.map(account => min(account.owed() * parts, account.claimed))
}

pub spec fn marks_of(accounts: [Account]) -> [Mark] {
  accounts.map(account => Mark { claimed: account.claimed, units: account.paid })
}

// What the accounts are paid if awards are capped at top / bottom, times bottom and parts.
pub spec fn gained(accounts: [Account], parts: Int, top: Int, bottom: Int) -> Int {
  accounts.sum(
    account => max(min(account.claimed * bottom, top) - account.paid * parts * bottom, 0)
  )
}

// The same, if losses are capped.
pub spec fn recovered(accounts: [Account], parts: Int, top: Int, bottom: Int) -> Int {
  accounts.sum(
    account => max(account.owed() * parts * bottom - min(account.claimed * bottom, top), 0)
  )
}

pub spec fn gains_hold(
  accounts: [Account],
  stops: [Int],
  parts: Int,
  top: Int,
  bottom: Int,
) -> Int {
  require are_stops(accounts, stops)

  held(ceilings_of(accounts, stops, parts), top, bottom)
    - held(floors_of(accounts, parts), top, bottom)
}

pub spec fn losses_hold(
  accounts: [Account],
  stops: [Int],
  parts: Int,
  top: Int,
  bottom: Int,
) -> Int {
  require are_stops(accounts, stops)

  held(depths_of(accounts, parts), top, bottom)
    - held(depths_of(after_stops(accounts, stops), parts), top, bottom)
}

proof fn stops_hold_back_room(accounts: [Account], stops: [Int]) {
  require are_stops(accounts, stops)
  claim sum_room(accounts, stops) == sum_owed(accounts) - sum_owed(after_stops(accounts, stops))
  claim room_below_half(accounts, stops)
    == short_of_half(accounts) - short_of_half(after_stops(accounts, stops))

  if stops.size > 0 {
    stops_hold_back_room(accounts[..stops.size - 1], stops[..stops.size - 1])
  }
}

proof fn stops_hold_back_cost(formula: Formula, accounts: [Account], stops: [Int]) {
  require are_stops(accounts, stops)
  claim scaled_cost_up_to(formula, accounts, stops)
    == scaled_cost(formula, accounts) - scaled_cost(formula, after_stops(accounts, stops))

  if stops.size > 0 {
    stops_hold_back_cost(formula, accounts[..stops.size - 1], stops[..stops.size - 1])
  }
}

// Each rule's structure has just the room that there is. The contested garment splits it in two.
proof fn vessels_add_up(accounts: [Account], stops: [Int]) {
  require are_stops(accounts, stops)

  after = after_stops(accounts, stops)
  (room, below_half) = (sum_room(accounts, stops), room_below_half(accounts, stops))

  claim ceilings_of(accounts, stops, 1).sum() - floors_of(accounts, 1).sum() == room
  claim ceilings_of(accounts, stops, 2).sum() - floors_of(accounts, 2).sum() == below_half
  claim depths_of(accounts, 1).sum() - depths_of(after, 1).sum() == room
  claim depths_of(accounts, 2).sum() - depths_of(after, 2).sum() == 2 * room - below_half
  claim lineup.room(marks_of(accounts), marks_of(after), 1, 1) == room

  prove stops.size == 0 or claims_of(after) == claims_of(accounts)
  stops_hold_back_room(accounts, stops)
  floors_and_depths_add_up(accounts)
  floors_and_depths_add_up(after)
}

proof fn floors_and_depths_add_up(accounts: [Account]) {
  (owed, below_half) = (sum_owed(accounts), short_of_half(accounts))

  claim claims_of(accounts).sum() - floors_of(accounts, 1).sum() == owed
  claim claims_of(accounts).sum() - floors_of(accounts, 2).sum() == below_half
  claim depths_of(accounts, 1).sum() == owed
  claim depths_of(accounts, 2).sum() == 2 * owed - below_half
  claim lack(marks_of(accounts), 1, 1) == owed

  if accounts.size > 0 { floors_and_depths_add_up(accounts[..accounts.size - 1]) }
}

// Each rule finds the level at which its own structure holds the money, or what's missing after it.
proof fn level_takes_the_money(formula: Formula, accounts: [Account], stops: [Int], money: Int) {
  require are_stops(accounts, stops)

  (top, bottom) = (formula.level.top.value(), formula.level.bottom.value())
  after = after_stops(accounts, stops)
  missing = sum_room(accounts, stops) - money

  require (formula.shape == :in_full) == (missing <= 0)
  require match formula.shape {
    :in_full => true
    :proportion => lineup.room(marks_of(accounts), marks_of(after), top, bottom) == money * bottom
    :capped_award => gains_hold(accounts, stops, 1, top, bottom) == money * bottom
    :half_capped_award => gains_hold(accounts, stops, 2, top, bottom) == 2 * money * bottom
    :capped_loss => losses_hold(accounts, stops, 1, top, bottom) == missing * bottom
    :half_capped_loss => losses_hold(accounts, stops, 2, top, bottom) == 2 * missing * bottom
  }

  claim scaled_cost_up_to(formula, accounts, stops)
    == min(money, sum_room(accounts, stops)) * formula.scale()

  parts = if formula.shape is :half_capped_award | :half_capped_loss { 2 } else { 1 }
  prove stops.size == 0 or claims_of(after) == claims_of(accounts)
  stops_hold_back_room(accounts, stops)
  stops_hold_back_cost(formula, accounts, stops)
  cost_by_shape(formula, accounts)
  cost_by_shape(formula, after)
  bands_hold(accounts, parts, top, bottom)
  bands_hold(after, parts, top, bottom)
  depths_hold(accounts, parts, top, bottom)
  depths_hold(after, parts, top, bottom)
}

spec fn bands_match(accounts: [Account], parts: Int, top: Int, bottom: Int) -> Bool {
  held(claims_of(accounts), top, bottom) - held(floors_of(accounts, parts), top, bottom)
    == gained(accounts, parts, top, bottom)
}

spec fn depths_match(accounts: [Account], parts: Int, top: Int, bottom: Int) -> Bool {
  sum_owed(accounts) * parts * bottom - held(depths_of(accounts, parts), top, bottom)
    == recovered(accounts, parts, top, bottom)
}

proof fn bands_hold(accounts: [Account], parts: Int, top: Int, bottom: Int) {
  require bottom > 0
  claim bands_match(accounts, parts, top, bottom)

  if accounts.size > 0 {
    last = accounts[accounts.size - 1]
    bands_hold(accounts[..accounts.size - 1], parts, top, bottom)
    scaled.smaller_scales(last.paid * parts, last.claimed, bottom)
  }
}

proof fn depths_hold(accounts: [Account], parts: Int, top: Int, bottom: Int) {
  require bottom > 0
  claim depths_match(accounts, parts, top, bottom)

  if accounts.size > 0 {
    rest = accounts[..accounts.size - 1]
    last = accounts[accounts.size - 1]
    depths_hold(rest, parts, top, bottom)
    prove sum_owed(accounts) == sum_owed(rest) + last.owed()
    prove held(depths_of(accounts, parts), top, bottom)
      == held(depths_of(rest, parts), top, bottom)
        + min(min(last.owed() * parts, last.claimed) * bottom, top)
  }
}

proof fn cost_by_shape(formula: Formula, accounts: [Account]) {
  top = formula.level.top.value()
  bottom = formula.level.bottom.value()

  claim scaled_cost(formula, accounts) == match formula.shape {
    :in_full => sum_owed(accounts) * bottom
    :proportion => lack(marks_of(accounts), top, bottom)
    :capped_award => gained(accounts, 1, top, bottom)
    :half_capped_award => gained(accounts, 2, top, bottom)
    :capped_loss => recovered(accounts, 1, top, bottom)
    :half_capped_loss => recovered(accounts, 2, top, bottom)
  }

  if accounts.size > 0 { cost_by_shape(formula, accounts[..accounts.size - 1]) }
}
