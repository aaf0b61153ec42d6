// What the Widow Harcourt asks for covering a ship. She knows how storms behave, and where each
// ship is likely to be. She's never given the sea, a fate, or a hull that wasn't inspected.
import ./calendar { Day }
import ./lanes { Waters }
import ./money { Pence }
import ./odds
import ./policy { Cause }
import ./sea { Wind }
import ./voyage { Danger, Hull, Passage }

// All that she knows of a ship.
pub data Venture { passage: Passage, hull: Hull, at_risk: Pence }

// These were measured by sailing many ships, and widow.tests checks that they still fit. A voyage
// is slower by `delay_per_storm` times the daily chance of a storm.
const days_per_fair_day = 1.01
const delay_per_storm = 2.5
const holds_course = 0.85  // the chance of that for a storm, from one column to the next

const markup = 1.18

// What one storm can take of a ship, in percent: a light blow, a heavy one, several, or a wreck.
const severities = [18, 32, 46, 100]

// A kind of storm, which stays in each waters for this many days. The ships that meet it all get
// the long spell or all get the short one, so that it's likelier to wreck several of them together.
data Spell { peak: Wind, days: Int }

// Each kind of storm, with its chance.
const spells: List<(Spell, F64)> = sea.peaks.chunks_by(peak => peak).flat_map(alike => {
  chance = F64(alike.size) / F64(sea.peaks.size) / F64(sea.stays.size)
  sea.stays.map(days => (Spell { peak: alike[0], days }, chance))
})

// A ship on one day. `intact` is how much of her is likely to be left to lose.
data Position { hull: Hull, waters: Waters, intact: F64 }

// Returns the chance of each severity, from a storm whose track is in this row as it passes her.
fn Position.blows(self, spell: Spell, row: Int) -> [F64; 4] {
  wind = sea.wind_near(spell.peak, row - @waters.row) else return [0.0; 4]
  damage = Danger.storm_damage.chance(@hull, @waters, wind)
  afloat = (1.0 - Danger.storm_wreck.chance(@hull, @waters, wind)).powi(spell.days)
  once = F64(spell.days) * damage * (1.0 - damage).powi(spell.days - 1)
  oftener = 1.0 - (1.0 - damage).powi(spell.days) - once
  [afloat * once / 2.0, afloat * once / 2.0, afloat * oftener, 1.0 - afloat]
}

// Returns one for each day that she's likely to be out, which is longer in a stormy season or
// with a bad hull.
fn positions(passage: Passage, hull: Hull) -> List<Position> {
  route = passage.lane.route()
  slowness = days_per_fair_day + delay_per_storm * sea.storminess(passage.sails + route.size / 2)
  days = (F64(route.size) * slowness / hull.pace).round().to_int()
    else panic("a voyage takes some weeks")
  lost = F64(odds.hazards(passage, Cause.all).cost(hull)) / 1000.0
  List.filled_by(days, days_out => Position {
    hull,
    waters: route[days_out * route.size / days],
    intact: 1.0 - lost * F64(days_out) / F64(days),
  })
}

// Returns the chance of each severity, from a storm whose track is in this row at that column.
fn Position.blows_from(self, spell: Spell, column: Int, row: Int) -> [F64; 4] {
  kept = holds_course.powi((@waters.column - column).abs())
  var chances = [0.0; 4]
  for her_row in 0..lanes.rows {
    weight = (1.0 - kept) / F64(lanes.rows) + if her_row == row { kept } else { 0.0 }
    for at, chance in @blows(spell, her_row) { chances[at] += chance * weight * @intact }
  }

  chances
}

// The chance that a storm's costs have used up each number of twentieths of the keep.
const keep_steps = 20
type Burden = [F64; 21]

// Returns the burden with one more ship. A cost that's between two steps is shared between them.
fn with_ship(burden: Burden, at_risk: Pence, chances: [F64; 4], keep: Pence) -> Burden {
  var after = burden
  for severity, chance in chances {
    cost = at_risk * severities[severity] / 100 * keep_steps
    steps = cost / keep
    fraction = F64(cost % keep) / F64(keep)
    for used, before in burden {
      after[used] -= before * chance
      after[min(used + steps, keep_steps)] += before * chance * (1.0 - fraction)
      after[min(used + steps + 1, keep_steps)] += before * chance * fraction
    }
  }

  after
}

// Returns how often a storm can be expected to strike her with each severity, for each part of the
// keep that the other ships use up in the same storm.
fn forecast(passage: Passage, hull: Hull, others: [Venture], keep: Pence) -> [Burden; 4] {
  var fleet = Map<Day, List<(Position, Pence)>>(), expected: [Burden; 4] = [[0.0; 21]; 4]
  for other in others {
    for days_out, there in positions(other.passage, other.hull) {
      fleet.get_or_insert(other.passage.sails + days_out, []).push((there, other.at_risk))
    }
  }

  for days_out, here in positions(passage, hull) {
    day = passage.sails + days_out
    company = fleet.get_or_insert(day, [])
    storms = sea.storminess(day) * here.intact / F64(lanes.rows)
    for (spell, likelihood) in spells {
      for row in 0..lanes.rows {
        if sea.wind_near(spell.peak, row - here.waters.row) is none { continue }
        var burden: Burden = [0.0; 21]
        burden[0] = storms * likelihood
        for (there, at_risk) in company {
          chances = there.blows_from(spell, here.waters.column, row)
          burden = with_ship(burden, at_risk, chances, keep)
        }

        for severity, chance in here.blows(spell, row) {
          for used, weight in burden { expected[severity][used] += weight * chance }
        }
      }
    }
  }

  expected
}

// One way for a storm to strike her: it takes `percent` of her, when `room` is left in the keep.
// `weight` is its chance in trillionths, with the Widow's profit added.
data Strike { weight: Size, percent: Size, room: Pence }
const trillion = 1_000_000_000_000

// None of these depends on the player's share of her.
fn strikes(passage: Passage, hull: Hull, others: [Venture], keep: Pence) -> List<Strike> {
  var found = List<Strike>()
  for severity, burden in forecast(passage, hull, others, keep) {
    for used, chance in burden {
      found.push(Strike {
        weight: (chance * markup * F64(trillion)).to_int() else panic("a chance is a small number"),
        percent: severities[severity],
        room: keep * (keep_steps - used) / keep_steps,
      })
    }
  }

  found
}

fn expected_payment(ways: [Strike], at_risk: Pence) -> Int {
  claim result == exact_payment(ways, at_risk)

  ways.sum(strike => strike.weight * max(at_risk * strike.percent / 100 - strike.room, 0))
}

spec fn exact_payment(ways: [Strike], at_risk: Int) -> Int {
  ways.sum(strike => strike.weight * max(at_risk * strike.percent / 100 - strike.room, 0))
}

// `others` are the treaty's ships that are still at risk.
pub fn price(ship: Venture, others: [Venture], keep: Pence) -> Pence {
  claim result <= ship.at_risk

  // She takes nothing for cover that could never pay.
  claim if others.sum(other => other.at_risk) + ship.at_risk <= keep { result == 0 }

  added = expected_payment(strikes(ship.passage, ship.hull, others, keep), ship.at_risk)

  // She can't have to pay more than is at risk on the ship, or above the keep on the whole treaty.
  above_keep = max(others.sum(other => other.at_risk) + ship.at_risk - keep, 0)
  min(added.ceil_div(trillion), min(ship.at_risk, above_keep))
}

proof fn more_at_risk_never_pays_less(ways: [Strike], smaller: Pence, larger: Pence) {
  require smaller <= larger

  claim exact_payment(ways, smaller) <= exact_payment(ways, larger)

  last = ways.last() else return
  more_at_risk_never_pays_less(ways[..ways.size - 1], smaller, larger)
  prove smaller * last.percent <= larger * last.percent
  prove last.weight * max(smaller * last.percent / 100 - last.room, 0)
    <= last.weight * max(larger * last.percent / 100 - last.room, 0)
}

// Prices one ship for two sums at risk. This is only here to be proved.
pub fn a_larger_share_is_never_cheaper(
  ship: Venture,
  larger: Pence,
  others: [Venture],
  keep: Pence,
) -> Bool {
  require ship.at_risk <= larger

  claim result

  ways = strikes(ship.passage, ship.hull, others, keep)
  proof more_at_risk_never_pays_less(ways, ship.at_risk, larger)
  price(ship, others, keep) <= price(Venture { ..ship, at_risk: larger }, others, keep)
}
