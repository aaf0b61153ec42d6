import random
import ./lanes { Lane }
import ./money { pounds }
import ./sea { Sea, Storm }

fn venture(lane: Lane, hull: Hull, sails: Day, stake: Int) -> Venture {
  Venture { passage: Passage { lane, value: pounds(7000), sails }, hull, at_risk: pounds(stake) }
}

test "a worse hull, a stormier season, a longer lane and a lower keep are each dearer" {
  keep = pounds(500)
  lane = each(Lane.all)
  by_hull = Hull.all.map(hull => price(venture(lane, hull, 1, 1000), [], keep))
  expect 0 < by_hull[0] < by_hull[1] < by_hull[2] < by_hull[3]

  july = venture(lane, :fair, 1, 1000)
  expect price(july, [], keep) < price(venture(lane, :fair, 127, 1000), [], keep)
  expect price(july, [], keep) < price(july, [], pounds(250))
  if lane != :lisbon {
    expect price(july, [], keep) > price(venture(:lisbon, :fair, 1, 1000), [], keep)
  }
}

test "a ship in the same waters makes it dearer than one elsewhere, and one at home adds nothing" {
  keep = pounds(each(500, 1500))
  lane = each(Lane.all)
  ship = venture(lane, each(Hull.all), 64, 1000)
  consort = venture(lane, :worn, 64, 1000)
  alone = price(ship, [], keep)
  expect alone < price(ship, [consort], keep) < price(ship, [consort, consort], keep)
  expect price(ship, [venture(lane, :worn, 1, 1000)], keep) == alone

  far: Lane = if lane is :riga | :newfoundland { :smyrna } else { :riga }
  expect price(ship, [venture(far, :worn, 64, 1000)], keep) < price(ship, [consort], keep)
}

test "cover is free just while the whole treaty is within the keep" {
  others = [venture(:riga, :rotten, 1, 251)]
  expect price(venture(:riga, :rotten, 1, 249), others, pounds(500)) == 0
  expect price(venture(:riga, :rotten, 1, 250), others, pounds(500)) > 0
}

type Week = Int where 0 <= it <= 26
type Stake = Int where 20 <= it <= 6300
type Pounds = Int where 250 <= it <= 10_000
data Plan { lane: Lane, hull: Hull, week: Week, stake: Stake }
type Plans = List<Plan> where it.size <= 14

fn Plan.venture(self) -> Venture { venture(@lane, @hull, @week * 7 + 1, @stake) }

test "one more ship in a treaty never makes it cheaper" (
  plan: Plan,
  more: Plan,
  plans: Plans,
  keep: Pounds,
) {
  others = plans.map(other => other.venture())
  expect price(plan.venture(), others, pounds(keep))
    <= price(plan.venture(), others + [more.venture()], pounds(keep))
}

test "the dearest cover there can be is well under the sum at risk" {
  ship = venture(:jamaica, :rotten, 127, 6300)
  expect price(ship, List.filled(20, ship), pounds(250)) < ship.at_risk / 2
}

// Returns what each of a new sea's storms costs these ships.
fn storm_costs(fleet: [Venture], edit rng: random.Rng) -> List<Int> {
  real = Sea(edit rng)
  var costs = Map<Storm, Int>()
  for ship in fleet {
    passage = Passage { ..ship.passage, value: ship.at_risk }
    for entry in voyage.sail(real, passage, ship.hull, rng.next()).log {
      if entry.loss?.cause == :storm and entry.weather.storm is some(storm) {
        costs.get_or_insert(storm, 0) += entry.amount_lost()
      }
    }
  }

  costs.values()
}

// Returns what one sea's storms cost these ships above the keep.
fn excess(fleet: [Venture], keep: Pence, edit rng: random.Rng) -> Int {
  storm_costs(fleet, edit rng).sum(cost => max(cost - keep, 0))
}

test "her prices are 5% to 35% above what a season of real voyages would cost her" {
  set_time_limit(120s)
  (stake, keep) = each((1000, 500), (2700, 2000), (400, 500), (2700, 250))
  var rng = random.new(1), fleet = List<Venture>(), prices = 0, costs = 0
  for at in 0..54 {
    ship = venture(Lane.all[rng.below(6)], Hull.all[at % 4], at / 2 * 7 + 1, stake)
    prices += price(ship, fleet, pounds(keep)) * 2000
    fleet.push(ship)
  }

  for _ in 0..2000 { costs += excess(fleet, pounds(keep), edit rng) }
  expect costs * 105 <= prices * 100 <= costs * 135
}

// Returns what she takes for these ships, if they're signed in this order.
fn takings(fleet: [Venture], keep: Pence) -> Int {
  List.filled_by(fleet.size, at => price(fleet[at], fleet[..at], keep)).sum()
}

// She seldom pays at these stakes, so it takes many seasons to measure.
test "she's within her range for up to £300 a ship at a keep of £1,000, and £200 at £500" {
  set_time_limit(240s)
  (most, keep, seasons) = each((300, 1000, 600), (200, 500, 200))
  var rng = random.new(1), prices = 0, costs = 0
  for _ in 0..40 {
    fleet = List.filled_by(54, at => {
      one_percent = rng.between(20, 70)
      stake = most / one_percent * one_percent
      venture(Lane.all[rng.below(6)], Hull.all[rng.below(4)], at / 2 * 7 + 1, stake)
    })

    prices += takings(fleet, pounds(keep)) * seasons
    for _ in 0..seasons { costs += excess(fleet, pounds(keep), edit rng) }
  }

  expect 105 <= prices * 100 / costs < 135
}

test "she's within her range for good hulls and bad, at every keep that pays in one season of ten" {
  set_time_limit(240s)
  hulls: [Hull; 2] = each([:sound, :fair], [:worn, :rotten])
  var rng = random.new(1), measured = 0
  fleets = List.filled_by(20, _ => {
    List.filled_by(54, at => venture(Lane.all[rng.below(6)], hulls[at % 2], at / 2 * 7 + 1, 1000))
  })

  seasons = 600
  costs = fleets.flat_map(fleet => List.filled_by(seasons, _ => storm_costs(fleet, edit rng)))
  for keep in pounds(250)..=pounds(10_000) by pounds(250) {
    repaid = costs.map(season => season.sum(cost => max(cost - keep, 0)))
    if repaid.count(sum => sum > 0) * 10 < repaid.size { break }

    prices = fleets.sum(fleet => takings(fleet, keep)) * seasons
    expect 105 <= prices * 100 / repaid.sum() < 135
    measured = keep
  }

  // This shows that it reached keeps that two wrecks don't pass.
  expect measured >= pounds(2000)
}
