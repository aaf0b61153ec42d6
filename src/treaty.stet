// The player's treaties with the Widow Harcourt. A treaty is all the ships that have the same keep.
import ./calendar { Day }
import ./money { Pence }
import ./offer { Offer }
import ./policy { Share }
import ./risk { Risk }
import ./sea { Storm }
import ./storms
import ./widow { Venture }

// What the player will bear from any one storm, in pounds.
pub type Keep = Int where 250 <= it <= 10_000

// The keep that a ship was signed at, and what the Widow asked for her.
pub data Cover { keep: Keep, price: Pence }

spec fn crowd(risks: [Risk], keep: Keep) -> [Risk] {
  risks.filter(held => held.cover?.keep == keep and held.at_risk() > 0)
}

// Returns the ships of this treaty that could still cost the player anything.
fn ventures(risks: [Risk], keep: Keep) -> List<Venture> {
  claim result.size == crowd(risks, keep).size
  claim every at, held in crowd(risks, keep) {
    result[at].passage == held.ship.passage
      and result[at].hull == held.inspected_hull
      and result[at].at_risk == held.at_risk()
  }

  ships = risks.filter(held => held.cover?.keep == keep and held.exposure() > 0)
  prove identical(ships, crowd(risks, keep))
  ships.map(held => Venture {
    passage: held.ship.passage,
    hull: held.inspected_hull else panic("only inspected ships are covered"),
    at_risk: held.exposure(),
  })
}

// Returns the Widow's terms for a share of an offer, or none if the ship hasn't been inspected.
pub fn cover_for(offer: Offer, share: Share, keep: Keep, risks: [Risk]) -> Cover? {
  claim (result is not none) == offer.is_inspected
  claim if result is some(cover) {
    cover.keep == keep and cover.price <= offer.ship.passage.value * share / 100
  }

  passage = offer.ship.passage
  ship = Venture {
    passage,
    hull: try offer.inspected_hull(),
    at_risk: risk.part_of(passage.value, share),
  }

  Cover { keep, price: widow.price(ship, ventures(risks, keep), money.pounds(keep)) }
}

// Asks her price in two games that differ only in their secrets. This is only here to be proved.
pub fn her_price_gives_no_secret_away(
  one: Offer,
  other: Offer,
  share: Share,
  keep: Keep,
  risks: [Risk],
  twins: [Risk],
) -> Bool {
  proved require one.looks_like(other) and risk.look_alike(risks, twins)
  claim result

  proof crowds_look_alike(risks, twins, keep)
  known = ventures(risks, keep)
  known_of_twins = ventures(twins, keep)
  known == known_of_twins
    and cover_for(one, share, keep, risks) == cover_for(other, share, keep, twins)
}

proof fn crowds_look_alike(risks: [Risk], twins: [Risk], keep: Keep) {
  require risk.look_alike(risks, twins)

  claim risk.look_alike(crowd(risks, keep), crowd(twins, keep))

  if risks.size > 0 {
    crowds_look_alike(risks[..risks.size - 1], twins[..risks.size - 1], keep)
  }
}

pub data Repayment { day: Day, keep: Keep, storm: Storm, amount: Pence }

// The claims go by each `spec_` function, so it's kept apart from the code of the same name.
pub spec fn spec_cost_on_treaty(risks: [Risk], keep: Keep, storm: Storm) -> Int {
  risks.sum(held => if held.cover?.keep == keep {
    storms.spec_cost_on_ship(storm, held)
  } else {
    0
  })
}

// Leaves out the ships whose news came today.
pub spec fn spec_earlier_cost_on_treaty(
  risks: [Risk],
  keep: Keep,
  storm: Storm,
  today: Day,
) -> Int {
  risks.sum(held => {
    if held.cover?.keep == keep and held.outcome?.voyage.news_day != today {
      storms.spec_cost_on_ship(storm, held)
    } else {
      0
    }
  })
}

pub spec fn spec_repaid(repayments: [Repayment], keep: Keep, storm: Storm) -> Int {
  repayments.sum(each => if each.keep == keep and each.storm == storm { each.amount } else { 0 })
}

// Returns what this storm is known to have cost the player, on the ships of this treaty.
pub fn cost_on_treaty(risks: [Risk], keep: Keep, storm: Storm) -> Pence {
  claim result == spec_cost_on_treaty(risks, keep, storm)

  risks.sum(held => if held.cover?.keep == keep { storms.cost_on_ship(storm, held) } else { 0 })
}

pub fn repaid(repayments: [Repayment], keep: Keep, storm: Storm) -> Pence {
  claim result == spec_repaid(repayments, keep, storm)

  repayments.sum(each => if each.keep == keep and each.storm == storm { each.amount } else { 0 })
}

spec fn owed(risks: [Risk], earlier: [Repayment], keep: Keep, storm: Storm) -> Int {
  max(spec_cost_on_treaty(risks, keep, storm) - keep * 240 - spec_repaid(earlier, keep, storm), 0)
}

// Says that `due` has all that's owed for each storm, or else has nothing for it because today's
// news of the first `count` ships adds no cost.
spec fn is_done_up_to(
  count: Size,
  risks: [Risk],
  earlier: [Repayment],
  due: [Repayment],
  today: Day,
) -> Bool {
  count <= risks.size and every keep: Keep, storm: Storm {
    spec_repaid(due, keep, storm) == owed(risks, earlier, keep, storm)
      or (spec_repaid(due, keep, storm) == 0
        and spec_cost_on_treaty(risks[..count], keep, storm)
          == spec_earlier_cost_on_treaty(risks[..count], keep, storm, today))
  }
}

// Returns what the Widow owes after today's news, with one repayment for each storm and treaty.
pub fn repayments_due(risks: [Risk], earlier: [Repayment], today: Day) -> List<Repayment> {
  claim every repayment in result { repayment.day == today and repayment.amount > 0 }

  // Where she was square before today's news, she's square after it.
  claim every keep: Keep, storm: Storm {
    if spec_repaid(earlier, keep, storm)
        == max(spec_earlier_cost_on_treaty(risks, keep, storm, today) - keep * 240, 0) {
      spec_repaid(earlier, keep, storm) + spec_repaid(result, keep, storm)
        == max(spec_cost_on_treaty(risks, keep, storm) - keep * 240, 0)
    }
  }

  var due = List<Repayment>()
  for at, held in risks {
    // Only a storm in a log that came today can have a new excess, and it's paid just once.
    invariant is_done_up_to(at, risks, earlier, due, today)

    keep = held.cover?.keep else continue
    outcome = held.outcome else continue
    if outcome.voyage.news_day != today { continue }
    met = storms.met_by(outcome)
    prove every storm: Storm {
      if not met.has(storm) { storms.spec_cost_on_ship(storm, held) == 0 }
    }

    for storm in met {
      invariant is_done_up_to(at, risks, earlier, due, today)
      invariant every done: Storm {
        if met.has(done) and not _rest.has(done) {
          spec_repaid(due, keep, done) == owed(risks, earlier, keep, done)
        }
      }

      excess = cost_on_treaty(risks, keep, storm) - money.pounds(keep)
      amount = excess - repaid(earlier, keep, storm) - repaid(due, keep, storm)
      if amount > 0 { due.push(Repayment { day: today, keep, storm, amount }) }
    }
  }

  due
}

// A day's news leaves the earlier news as it was.
pub proof fn earlier_costs_stand(
  before: [Risk],
  after: [Risk],
  today: Day,
  keep: Keep,
  storm: Storm,
) {
  require today > 0, before.size == after.size
  require every at, held in after {
    held.is_later(before[at]) and held.is_up_to_date(today) and before[at].is_up_to_date(today - 1)
  }

  claim spec_earlier_cost_on_treaty(after, keep, storm, today)
    == spec_cost_on_treaty(before, keep, storm)

  count = after.size
  if count > 0 {
    earlier_costs_stand(before[..count - 1], after[..count - 1], today, keep, storm)
  }
}
