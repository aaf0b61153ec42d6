// Which of the player's ships were in the same storm: first by reckoning, and later by their logs.
import ./calendar { Day }
import ./lanes { Waters }
import ./money { Pence }
import ./risk { Outcome, Risk }
import ./sea { Sea, Storm }

// Where a storm has been over some days, and the ships at sea that were reckoned to be there.
pub data Track { waters: List<Waters> = [], ships: List<Text> = [], exposure: Pence = 0 }

pub fn tracks(sea: Sea, risks: [Risk], first: Day, last: Day) -> Map<Storm, Track> {
  var found = Map<Storm, Track>()
  for day in first..=last {
    for waters in Waters.all {
      storm = sea.weather(day, waters).storm else continue
      edit track = found.get_or_insert(storm, Track {})
      _ = track.waters.push_unique(waters)
      for risk in risks {
        is_there = risk.exposure() > 0 and risk.ship.passage.reckoning(day) == waters
        if is_there and not track.ships.has(risk.ship.name) {
          track.ships.push(risk.ship.name)
          track.exposure += risk.exposure()
        }
      }
    }
  }

  found
}

// What the logs that have come home say of a storm. `last_news` is the day of the latest news of a
// ship that it struck.
pub data Toll { met: Size = 0, struck: List<Text> = [], cost: Pence = 0, last_news: Day = 0 }

// Returns the part of the player's payment that this storm is to blame for, or none if it did her
// no damage.
fn cost_if_struck(storm: Storm, risk: Risk, outcome: Outcome) -> Pence? {
  damage = outcome.voyage.log.sum(entry => {
    if entry.weather.storm == storm and entry.loss?.cause == :storm {
      entry.amount_lost()
    } else {
      0
    }
  })

  if damage == 0 { return none }
  if not risk.policy.causes.has(:storm) { return 0 }
  outcome.player_pays() * damage / outcome.payments.sum(payment => payment.amount)
}

// A storm is to blame for the same part of the player's payment as it did of the covered damage.
pub spec fn spec_cost_on_ship(storm: Storm, risk: Risk) -> Int {
  claim result >= 0

  outcome = risk.outcome else return 0
  covered = outcome.payments.sum(payment => payment.amount)
  damage = outcome.voyage.log.sum(entry => {
    if entry.loss is some(loss) and loss.cause == :storm and entry.weather.storm == storm {
      loss.amount
    } else {
      0
    }
  })

  if covered == 0 or not risk.policy.causes.has(:storm) { return 0 }
  risk.claim_paid() * damage / covered
}

// Returns what this storm has cost the player on one ship, which is nothing until there's news of
// her.
pub fn cost_on_ship(storm: Storm, risk: Risk) -> Pence {
  claim result == spec_cost_on_ship(storm, risk)

  outcome = risk.outcome else return 0
  cost_if_struck(storm, risk, outcome) else 0
}

// Returns the storms in her log, in the order that she met them.
pub fn met_by(outcome: Outcome) -> Set<Storm> {
  claim every entry in outcome.voyage.log {
    if entry.weather.storm is some(storm) { result.has(storm) }
  }

  Set.of(outcome.voyage.log.filter_map(entry => entry.weather.storm))
}

pub fn tolls(risks: [Risk]) -> Map<Storm, Toll> {
  var found = Map<Storm, Toll>()
  for risk in risks {
    outcome = risk.outcome else continue
    for storm in met_by(outcome) {
      edit toll = found.get_or_insert(storm, Toll {})
      toll.met += 1
      cost = cost_if_struck(storm, risk, outcome) else continue
      toll.struck.push(risk.ship.name)
      toll.cost += cost
      toll.last_news = max(toll.last_news, outcome.voyage.news_day)
    }
  }

  found
}
