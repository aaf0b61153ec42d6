// Measures what the Widow and old Quill make from a player over many games.
import ./calendar
import ./market
import ./money { Pence }
import ./testing/styles { Style, played }
import ./voyage { Hull }

// Games that end in ruin count too, though she pays nothing for the ships that are still at sea.
test "over many games the Widow takes 5% to 35% more than she pays back" {
  set_time_limit(240s)
  (style, keep) = each((Style.bold, 500), (Style.greedy, 2000))
  var takings = 0, repaid = 0
  for seed in u64(0)..400 {
    whole_game = played(seed, style, keep).ledger.statement(0)
    takings += whole_game.treaty_premiums
    repaid += whole_game.recoveries
  }

  expect repaid > 0 and repaid * 105 <= takings * 100 <= repaid * 135
}

// An overdue ship, with old Quill's first price for her, and the claim that the player went on to
// pay.
data Quotation { hull: Hull, at_risk: Pence, price: Pence, claim_paid: Pence }

// Returns one for each ship that a careful player could have passed on in this many games.
fn first_quotations(games: u64) -> List<Quotation> {
  var found = List<Quotation>()
  for seed in 0..games {
    game = played(seed, :careful)
    for held in game.risks {
      outcome = held.outcome else continue
      passage = held.ship.passage
      first_chance = (passage.due() + 1).round_up(calendar.days_per_week)
      if outcome.voyage.news_day <= first_chance { continue }

      hull = held.inspected_hull else panic("a careful player inspects before signing")
      rate = market.overdue_rate(game.sea, passage, :hull(hull), held.policy.causes, first_chance)
      at_risk = passage.value * held.signed_share / 100
      price = money.price(at_risk, rate)
      found.push(Quotation { hull, at_risk, price, claim_paid: outcome.player_pays() })
    }
  }

  found
}

test "passing on every overdue ship costs somewhat more than keeping them" {
  ships = first_quotations(20)
  claims = ships.sum(ship => ship.claim_paid)
  expect claims < ships.sum(ship => ship.price) < claims * 3 / 2
}

test "on each kind of inspected hull, old Quill clears 4% to 13% of the sums at risk" {
  set_time_limit(120s)
  quotations = first_quotations(60)
  for hull in Hull.all {
    ships = quotations.filter(ship => ship.hull == hull)
    at_risk = ships.sum(ship => ship.at_risk)
    profit = ships.sum(ship => ship.price - ship.claim_paid)
    expect at_risk * 4 < profit * 100 < at_risk * 13
  }
}
