// The player's treaties with the Widow Harcourt. A treaty is all the ships that have the same keep.
import ./calendar { Day }
import ./money { Pence }
import ./offer { Offer }
import ./policy { Share }
import ./risk { Risk }
import ./sea { Storm }
import ./storms
import ./widow { Venture }

// What the player will bear from any one storm, in pounds.
pub type Keep = Int where 250 <= it <= 10_000

pub fn keep_text(keep: Keep) -> Text { money.text(money.pounds(keep)) }

// The keep that a ship was signed at, and what the Widow asked for her.
pub data Cover { keep: Keep, price: Pence }

// Returns the ships of this treaty that could still cost the player anything.
fn ventures(risks: [Risk], keep: Keep) -> List<Venture> {
  risks.filter_map(held => {
    if held.cover?.keep != keep or held.exposure() == 0 { return none }
    Venture { passage: held.ship.passage, hull: try held.inspected_hull, at_risk: held.exposure() }
  })
}

// Returns the Widow's terms for a share of an offer, or none if the ship hasn't been inspected.
pub fn cover_for(offer: Offer, share: Share, keep: Keep, risks: [Risk]) -> Cover? {
  claim (result is not none) == offer.is_inspected
  claim if result is some(cover) {
    cover.keep == keep and cover.price <= offer.ship.passage.value * share / 100
  }

  passage = offer.ship.passage
  ship = Venture {
    passage,
    hull: try offer.inspected_hull(),
    at_risk: risk.part_of(passage.value, share),
  }

  Cover { keep, price: widow.price(ship, ventures(risks, keep), money.pounds(keep)) }
}

pub data Repayment { day: Day, keep: Keep, storm: Storm, amount: Pence }

// Returns what this storm is known to have cost the player, on the ships of this treaty.
pub fn known_cost(risks: [Risk], keep: Keep, storm: Storm) -> Pence {
  risks.sum(held => if held.cover?.keep == keep { storms.known_cost(storm, held) } else { 0 })
}

pub fn repaid(repayments: [Repayment], keep: Keep, storm: Storm) -> Pence {
  repayments.sum(each => if each.keep == keep and each.storm == storm { each.amount } else { 0 })
}

// Returns what the Widow owes after today's news, with one repayment for each storm and treaty.
pub fn repayments_due(risks: [Risk], earlier: [Repayment], today: Day) -> List<Repayment> {
  var due = List<Repayment>()
  for held in risks {
    keep = held.cover?.keep else continue
    outcome = held.outcome else continue
    if outcome.voyage.news_day != today { continue }
    for storm in storms.met_by(outcome) {
      excess = known_cost(risks, keep, storm) - money.pounds(keep)
      amount = excess - repaid(earlier, keep, storm) - repaid(due, keep, storm)
      if amount > 0 { due.push(Repayment { day: today, keep, storm, amount }) }
    }
  }

  due
}
