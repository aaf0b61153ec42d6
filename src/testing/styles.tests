// Players who each keep to one style for a whole game, for tests that measure many games. They use
// only what a player is shown, but make their moves without typing, which is far quicker.
import ../game { Game, Refusal }
import ../money { Percent, Rate, pounds }
import ../treaty { Keep }

// `stake_limit` is the most that the player puts at risk on a ship, in pounds. With no limit, they
// sign for all that's open. Only the trusting player doesn't inspect.
pub table Style | stake_limit: Int? {
  trusting      | 400
  careful       | 400
  bold          | 1000
  greedy        | none
}

fn Game.bargain(edit self, number: Int, cost: Percent, markups: [Int], style: Style) {
  for markup in markups {
    rate = Rate.of(Percent.units(cost.units * markup / 100)) else continue
    (offer, reply) = @quote(number, rate)
    if not reply.is_yes() { continue }

    var share = offer.slip.open_share()
    if style.stake_limit is some(limit) {
      share = min(share, pounds(limit) * 100 / offer.ship.passage.value)
    }

    _ = @sign(number, share) catch Refusal.cannot_afford_cover(_) {}
    return
  }
}

// Returns the game once it has ended.
pub fn played(seed: u64, style: Style, keep: Keep? = none) -> Game {
  var state = Game(seed)
  state.set_keep(keep)
  while state.ending() is none {
    for each in copy state.offers {
      number = each.ship.number
      if style == :trusting {
        state.bargain(number, each.usual_cost(), [100], style)
      } else if state.inspections_left > 0 and state.ledger.purse() >= game.inspection_fee {
        hull = state.inspect(number).inspected_hull() else panic("she was just inspected")
        state.bargain(number, each.cost_with(hull), [140, 120], style)
      }
    }

    state.pass_day()
  }

  state
}
