// Tests the moves, and how a game ends.
import ./money { pounds }

// Returns this game with some of its parts replaced, for other modules' tests.
pub fn with_parts(game: Game, sea: Sea, offers: [Offer], risks: [Risk]) -> Game {
  Game { ..game, sea, offers, risks }
}

// Returns this game with all but `left` of the purse spent.
pub fn with_purse(take game: Game, left: Pence) -> Game {
  game.ledger.post(game.today, :inspection, game.ledger.purse() - left)
  game
}

// Games can't be compared with ==, because their random generators can't.
pub fn is_same_game(take one: Game, take other: Game) -> Bool {
  (one.sea, one.today, one.has_retired) == (other.sea, other.today, other.has_retired)
    and (one.offers, one.inspections_left) == (other.offers, other.inspections_left)
    and (one.risks, one.ledger) == (other.risks, other.ledger)
    and (one.keep, one.repayments) == (other.keep, other.repayments)
    and (one.ship_names, one.captains) == (other.ship_names, other.captains)
    and one.rng.next() == other.rng.next()
}

test "an inspection costs a fee, and there's time for two a week" {
  var game = Game(1)
  expect game.inspect(1).is_inspected
  expect game.inspect(1) fails :already_inspected
  _ = game.inspect(3)
  expect game.inspect(2) fails :no_time_to_inspect
  expect game.ledger.purse() == pounds(1990)

  for _ in 0..7 { game.pass_day() }
  expect game.inspect(2) fails :not_at_table(2)
  expect game.inspect(4).is_inspected
}

test "inspections that weren't used don't carry over" {
  var game = Game(1)
  for _ in 0..7 { game.pass_day() }
  for number in [4, 5] { _ = game.inspect(number) }
  expect game.inspect(6) fails :no_time_to_inspect
}

test "signing needs an agreed price and room on the slip, and earns the premium" {
  var game = Game(1)
  value = game.offers[0].ship.passage.value
  open = game.offers[0].slip.open_share()
  expect game.sign(1, 10) fails :no_price_agreed
  expect game.quote(1, 0.5).1.is_yes()
  expect game.quote(1, 50) fails :price_is_agreed(0.5)
  expect game.sign(1, open + 1) fails Refusal.share_too_large(_)

  expect game.sign(1, 20).exposure() == value / 5
  expect game.ledger.purse() == capital + value / 1000
  expect game.sign(1, 5) fails :not_at_table(1)
}

test "a captain who has refused twice is gone" {
  var game = Game(1)
  for _ in 0..2 { expect not game.quote(2, 100).1.is_yes() }
  expect game.quote(2, 1) fails :not_at_table(2)
  expect game.inspect(2) fails :not_at_table(2)
}

test "a player who signs nothing sees 81 different ships, and keeps the capital" {
  var game = Game(1), seen = Set<Text>()
  while game.ending() is none {
    for each in game.offers { _ = seen.add(each.ship.name) }
    game.pass_day()
  }

  expect seen.size == 81 and calendar.long_text(game.today) == "1 January 1722"
  expect game.ending() == :served_the_lease and game.ledger.purse() == capital
}

test "retiring doesn't escape the ships that are at sea" {
  var game = Game(1)
  _ = game.quote(1, 0.5)
  _ = game.sign(1, 10)
  game.retire()
  expect game.ending() is none
  while game.ending() is none { game.pass_day() }
  expect game.ending() == :retired and not game.risks[0].is_at_sea() and game.offers.is_empty()
}

test "signing for everything at any price ends in ruin" {
  var game = Game(1)
  while game.ending() is none {
    for each in copy game.offers {
      _ = game.quote(each.ship.number, 0.1)
      _ = game.sign(each.ship.number, each.slip.open_share())
    }

    game.pass_day()
  }

  expect game.ending() == :ruined
}

test "only an overdue ship can be passed on, once, and at the price that's shown" {
  var game = Game(1)
  expect game.pass_on(1) fails :not_in_book(1)

  // Sign a little of everything until a ship is overdue.
  while not game.risks.any(held => held.is_overdue(game.today)) {
    for each in copy game.offers {
      _ = game.quote(each.ship.number, 0.1)
      _ = game.sign(each.ship.number, 5)
      expect game.pass_on(each.ship.number) fails :not_overdue(_)
    }

    game.pass_day()
  }

  late = game.risks.first_where(held => held.is_overdue(game.today)) else panic("one is overdue")
  number = late.ship.number
  price = game.price_to_pass(late)
  purse = game.ledger.purse()
  expect 0 < price <= late.exposure()

  var poor = with_purse(game, price - 1)
  expect poor.pass_on(number) fails Refusal.cannot_afford(_)

  expect game.pass_on(number).passed_for == price and game.ledger.purse() == purse - price
  expect game.pass_on(number) fails :already_passed
  while game.risks[game.page_of(number)].is_at_sea() { game.pass_day() }
  expect game.pass_on(number) fails :already_settled
}
