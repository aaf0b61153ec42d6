import codec
import sha256
import ./lanes
import ./money { Percent, pounds }

// Returns this game with some of its parts replaced, for other modules' tests.
pub fn with_parts(game: Game, sea: Sea, offers: [Offer], risks: [Risk]) -> Game {
  Game { ..game, sea, offers, risks }
}

// Returns this game with all but `left` of the purse spent.
pub fn with_purse(take game: Game, left: Pence) -> Game {
  game.ledger.post(game.today, :inspection, game.ledger.purse() - left)
  game
}

// Games can't be compared with ==, because their random generators can't.
pub fn is_same_game(take one: Game, take other: Game) -> Bool {
  (one.sea, one.today, one.has_retired) == (other.sea, other.today, other.has_retired)
    and (one.offers, one.inspections_left) == (other.offers, other.inspections_left)
    and (one.risks, one.ledger) == (other.risks, other.ledger)
    and (one.keep, one.repayments) == (other.keep, other.repayments)
    and (one.ship_names, one.captains) == (other.ship_names, other.captains)
    and one.rng.next() == other.rng.next()
}

test "an inspection costs a fee, and there's time for two a week" {
  var game = Game(1)
  expect game.inspect(1).is_inspected
  expect game.inspect(1) fails :already_inspected
  _ = game.inspect(3)
  expect game.inspect(2) fails :no_time_to_inspect
  expect game.ledger.purse() == pounds(1990)

  for _ in 0..7 { game.pass_day() }
  expect game.inspect(2) fails :not_at_table(2)
  expect game.inspect(4).is_inspected
}

test "inspections that weren't used don't carry over" {
  var game = Game(1)
  for _ in 0..7 { game.pass_day() }
  for number in [4, 5] { _ = game.inspect(number) }
  expect game.inspect(6) fails :no_time_to_inspect
}

test "signing needs an agreed price and room on the slip, and earns the premium" {
  var game = Game(1)
  value = game.offers[0].ship.passage.value
  open = game.offers[0].slip.open_share()
  expect game.sign(1, 10) fails :no_price_agreed
  expect game.quote(1, 0.5).1.is_yes()
  expect game.quote(1, 50) fails :price_is_agreed(0.5)
  expect game.sign(1, open + 1) fails Refusal.share_too_large(_)

  expect game.sign(1, 20).exposure() == value / 5
  expect game.ledger.purse() == capital + value / 1000
  expect game.sign(1, 5) fails :not_at_table(1)
}

test "a captain who has refused twice is gone" {
  var game = Game(1)
  for _ in 0..2 { expect not game.quote(2, 100).1.is_yes() }
  expect game.quote(2, 1) fails :not_at_table(2)
  expect game.inspect(2) fails :not_at_table(2)
}

test "a player who signs nothing sees 81 different ships, and keeps the capital" {
  var game = Game(1), seen = Set<Text>()
  while game.ending() is none {
    for each in game.offers { _ = seen.add(each.ship.name) }
    game.pass_day()
  }

  expect seen.size == 81 and calendar.long_text(game.today) == "1 January 1722"
  expect game.ending() == :served_the_lease and game.ledger.purse() == capital
}

test "retiring doesn't escape the ships that are at sea" {
  var game = Game(1)
  _ = game.quote(1, 0.5)
  _ = game.sign(1, 10)
  game.retire()
  expect game.ending() is none
  while game.ending() is none { game.pass_day() }
  expect game.ending() == :retired and not game.risks[0].is_at_sea() and game.offers.is_empty()
}

test "signing for everything at any price ends in ruin" {
  var game = Game(1)
  while game.ending() is none {
    for each in copy game.offers {
      _ = game.quote(each.ship.number, 0.1)
      _ = game.sign(each.ship.number, each.slip.open_share())
    }

    game.pass_day()
  }

  expect game.ending() == :ruined
}

test "only an overdue ship can be passed on, once, and at the price that's shown" {
  var game = Game(1)
  expect game.pass_on(1) fails :not_in_book(1)

  // Sign a little of everything until a ship is overdue.
  while not game.risks.any(held => held.is_overdue(game.today)) {
    for each in copy game.offers {
      _ = game.quote(each.ship.number, 0.1)
      _ = game.sign(each.ship.number, 5)
      expect game.pass_on(each.ship.number) fails :not_overdue(_)
    }

    game.pass_day()
  }

  late = game.risks.first_where(held => held.is_overdue(game.today)) else panic("one is overdue")
  number = late.ship.number
  price = game.price_to_pass(late)
  purse = game.ledger.purse()
  expect 0 < price <= late.exposure()

  var poor = with_purse(game, price - 1)
  expect poor.pass_on(number) fails Refusal.cannot_afford(_)

  expect game.pass_on(number).passed_for == price and game.ledger.purse() == purse - price
  expect game.pass_on(number) fails :already_passed
  while game.risks[game.page_of(number)].is_at_sea() { game.pass_day() }
  expect game.pass_on(number) fails :already_settled
}

// Ways to play a whole game. Each uses only what a player is shown.
table Style | stake: Int {
  trusting  | 400
  careful   | 400
  bold      | 1000
  greedy    | 7000
}

fn Game.bargain(edit self, number: Int, cost: Percent, markups: [Int], stake: Pence) {
  for markup in markups {
    rate = Rate.of(Percent.units(cost.units * markup / 100)) else continue
    (offer, reply) = @quote(number, rate)
    if not reply.is_yes() { continue }
    _ = @sign(
      number,
      min(stake * 100 / offer.ship.passage.value, offer.slip.open_share()),
    ) catch Refusal.cannot_afford_cover(_) {
      return
    }

    return
  }
}

fn played(seed: u64, style: Style, keep: Keep? = none) -> Game {
  var game = Game(seed)
  game.set_keep(keep)
  while game.ending() is none {
    for each in copy game.offers {
      number = each.ship.number
      if style == :trusting {
        game.bargain(number, each.usual_cost(), [100], pounds(style.stake))
      } else if game.inspections_left > 0 and game.ledger.purse() >= inspection_fee {
        hull = game.inspect(number).inspected_hull() else panic("she was just inspected")
        cost = each.cost_with(hull)
        game.bargain(number, cost, [140, 120], pounds(style.stake))
      }
    }

    game.pass_day()
  }

  game
}

fn final_purses(style: Style) -> List<Int> {
  List.filled_by(200, seed => played(u64(seed), style).ledger.purse())
}

test "a player who quotes the usual loss without inspecting mostly loses money" {
  expect final_purses(:trusting).count(purse => purse < capital) > 115
}

test "a player who inspects and signs small shares mostly gains, and is hardly ever ruined" {
  purses = final_purses(:careful)
  expect purses.count(purse => purse > capital) > 150 and purses.count(purse => purse < 0) <= 2
}

test "the same good prices often ruin a player who signs for all they can" {
  expect final_purses(:greedy).count(purse => purse < 0) > 25
}

// Games that end in ruin count too, though she pays nothing for the ships that are still at sea.
test "over many games the Widow takes 5% to 35% more than she pays back" {
  set_time_limit(240s)
  (style, keep) = each((Style.bold, 500), (Style.greedy, 2000))
  var takings = 0, repaid = 0
  for seed in u64(0)..400 {
    whole_game = played(seed, style, keep).ledger.statement(0)
    takings += whole_game.treaty_premiums
    repaid += whole_game.recoveries
  }

  expect repaid > 0 and repaid * 105 <= takings * 100 <= repaid * 135
}

test "a treaty changes no ship's voyage, and nothing that her owner is paid" (seed: u64) {
  set_time_limit(120s)
  bare = played(seed, :careful)
  covered = played(seed, :careful, 250)
  for held in covered.risks {
    twin = bare.risks.first_where(each => each.ship.number == held.ship.number) else continue
    expect held.ship == twin.ship and held.premium == twin.premium
    if not held.is_at_sea() and not twin.is_at_sea() { expect held.outcome == twin.outcome }
  }
}

test "passing on every overdue ship costs somewhat more than keeping them" {
  var prices = 0, claims = 0
  for seed in u64(0)..20 {
    game = played(seed, :careful)
    for held in game.risks {
      outcome = held.outcome else continue
      first_chance = (held.ship.passage.due() + 1).round_up(calendar.days_per_week)
      if outcome.voyage.news_day <= first_chance { continue }

      passage = held.ship.passage
      like = held.inspected_hull.map(hull => Likeness.hull(hull)) else Likeness.age(held.ship.age)
      rate = market.overdue_rate(game.sea, passage, like, held.policy.causes, first_chance)
      prices += money.price(passage.value * held.signed_share / 100, rate)
      claims += outcome.player_pays()
    }
  }

  expect claims < prices < claims * 3 / 2
}

// By age, he'd clear about 17% on sound hulls, and lose on rotten ones.
test "on each kind of inspected hull, old Quill clears 4% to 13% of the sums at risk" {
  set_time_limit(120s)
  var at_risk = [0; 4], profit = [0; 4]
  for seed in u64(0)..60 {
    game = played(seed, :careful)
    for held in game.risks {
      outcome = held.outcome else continue
      passage = held.ship.passage
      first_chance = (passage.due() + 1).round_up(calendar.days_per_week)
      if outcome.voyage.news_day <= first_chance { continue }

      like = Likeness.hull(outcome.hull)
      rate = market.overdue_rate(game.sea, passage, like, held.policy.causes, first_chance)
      sum = passage.value * held.signed_share / 100
      at_risk[Int(outcome.hull)] += sum
      profit[Int(outcome.hull)] += money.price(sum, rate) - outcome.player_pays()
    }
  }

  for at, sum in at_risk { expect sum * 4 < profit[at] * 100 < sum * 13 }
}

test "a seed gives a ship the same voyage, whatever else the player does" {
  greedy = played(3, :greedy)
  shared = played(3, :trusting).risks.filter_map(one => {
    other = try greedy.risks.first_where(each => each.ship.number == one.ship.number)
    (one.ship == other.ship, (try one.outcome).voyage == (try other.outcome).voyage)
  })

  expect shared.size > 5 and shared.all(pair => pair == (true, true))
}

test "word of a ship that's wrecked on 2 November, when she's due, comes by the 20th" {
  var game = Game(23)
  while game.today < 91 { game.pass_day() }
  salamander = game.offers[0]
  (_, voyage) = salamander.set_sail(game.sea)
  due = salamander.ship.passage.due()
  expect voyage.is_lost and voyage.log.last()?.day == due and calendar.text(due) == "2 Nov"
  expect calendar.text(voyage.news_day) == "20 Nov"
}

// Returns every offer of the season, to a player who signs nothing.
fn season_of_offers(take game: Game) -> List<Offer> {
  var seen = List<Offer>()
  while game.ending() is none {
    seen += game.offers
    game.pass_day()
  }

  seen
}

// Players note down a game's number to play it again, so the digest mustn't change.
test "a seed keeps its ships, hulls, causes, replies, weather and fates" {
  var record = ""
  for seed in u64(0)..20 {
    game = Game(seed)
    for day in 0..365 {
      for waters in lanes.Waters.all { record.add("{game.sea.weather(day, waters)}") }
    }

    for offered in season_of_offers(game) {
      ship = offered.ship
      record.add("{ship.number} {ship.name} {ship.age} {ship.passage}")
      record.add("{offered.slip.causes} {offered.slip.lines} {offered.set_sail(game.sea)}")
      for tenths in 10..600 by 20 {
        var asked = copy offered
        record.add(asked.hear(Percent.units(tenths)).name)
      }
    }
  }

  expect codec.hex(sha256.sha256(record))[..16] == "5ac5e67bcf782e53"
}

test "game 6 has one Captain Carteret and one Captain Uring, and 81 captains in all" {
  ships = season_of_offers(Game(6)).map(offered => offered.ship)
  expect ships.filter(ship => ship.captain == "Carteret").map(ship => ship.number) == [3]
  expect ships.filter(ship => ship.captain == "Uring").map(ship => ship.number) == [10]
  expect ships.size == 81 and Set.of(ships.map(ship => ship.captain)).size == 81
  expect ships[11].number == 12 and ships[11].name == "Pearl" and ships[11].passage.lane == :smyrna
}

test "in any game, every captain and every ship has a name that no other has" (seed: u64) {
  ships = season_of_offers(Game(seed)).map(offered => offered.ship)
  expect Set.of(ships.flat_map(ship => [ship.captain, ship.name])).size == 2 * 81
}

test "a seed keeps the first captain to bear each of the usual surnames" {
  var record = ""
  for seed in u64(0)..20 {
    offers = season_of_offers(Game(seed))
    for name in names.captains {
      record.add(
        "{name} {offers.first_where(each => each.ship.captain == name)?.ship.number else 0} "
      )
    }
  }

  expect codec.hex(sha256.sha256(record))[..16] == "8245ab4d1ee66410"
}
