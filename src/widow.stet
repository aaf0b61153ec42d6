// What the Widow Harcourt asks for covering a ship. She knows how storms behave, and where each
// ship is likely to be. She's never given the sea, a fate, or a hull that wasn't inspected.
import ./calendar { Day }
import ./lanes { Waters }
import ./money { Pence }
import ./odds
import ./policy { Cause }
import ./sea { Wind }
import ./voyage { Danger, Hull, Passage }

// All that she knows of a ship.
pub data Venture { passage: Passage, hull: Hull, at_risk: Pence }

// These were measured by sailing many ships, and widow.tests checks that they still fit. A voyage
// is slower by `delay_per_storm` times the daily chance of a storm.
const days_per_fair_day = 1.01
const delay_per_storm = 2.5
const holds_course = 0.85  // the chance of that for a storm, from one column to the next

const markup = 1.18

// One blow takes between voyage.least_damage and voyage.most_damage of a ship. She calls it light
// or heavy by which half of that range it's in, and takes the middle of that half, in whole
// percent.
const average_blow = (voyage.least_damage + voyage.most_damage) / 2
const quarter_of_range = (voyage.most_damage - voyage.least_damage) / 4
const light_blow = average_blow - quarter_of_range
const heavy_blow = average_blow + quarter_of_range

// A second blow takes its part of what the first has left, and now and then there's a third.
const allowance_for_third_blow = 3

const several_blows =
  average_blow + (100 - average_blow) * average_blow / 100 + allowance_for_third_blow

const wreck = 100

// What one storm can take of a ship, in percent.
const severities = [light_blow, heavy_blow, several_blows, wreck]
expect severities == [18, 32, 46, 100]

// The chance of each of the severities, for one ship in one storm.
type Chances = [F64; severities.size]
const unscathed: Chances = [0.0; severities.size]

// A kind of storm, which stays in each waters for this many days. The ships that meet it all get
// the long spell or all get the short one, so that it's likelier to wreck several of them together.
data Spell { peak: Wind, days: Int }

// Each kind of storm, with its chance.
const spells: List<(Spell, F64)> = sea.peaks.chunks_by(peak => peak).flat_map(alike => {
  chance = F64(alike.size) / F64(sea.peaks.size) / F64(sea.stays.size)
  sea.stays.map(days => (Spell { peak: alike[0], days }, chance))
})

// A ship on one day. `intact` is how much of her is likely to be left to lose.
data Position { hull: Hull, waters: Waters, intact: F64 }

// Returns the chance of each severity, from a storm whose track is in this row as it passes her.
fn Position.blows(self, spell: Spell, row: Int) -> Chances {
  wind = sea.wind_near(spell.peak, row - @waters.row) else return unscathed
  damage = Danger.storm_damage.chance(@hull, @waters, wind)
  afloat = (1.0 - Danger.storm_wreck.chance(@hull, @waters, wind)).powi(spell.days)
  once = F64(spell.days) * damage * (1.0 - damage).powi(spell.days - 1)
  oftener = 1.0 - (1.0 - damage).powi(spell.days) - once
  [afloat * once / 2.0, afloat * once / 2.0, afloat * oftener, 1.0 - afloat]
}

// Returns one for each day that she's likely to be out, which is longer in a stormy season or
// with a bad hull.
fn positions(passage: Passage, hull: Hull) -> List<Position> {
  route = passage.lane.route()
  slowness = days_per_fair_day + delay_per_storm * sea.storminess(passage.sails + route.size / 2)
  days = (F64(route.size) * slowness / hull.pace).round().to_int()
    else panic("a voyage takes some weeks")
  lost = F64(odds.hazards(passage, Cause.all).cost(hull)) / 1000.0
  List.filled_by(days, days_out => Position {
    hull,
    waters: route[days_out * route.size / days],
    intact: 1.0 - lost * F64(days_out) / F64(days),
  })
}

// Returns the chance of each severity, from a storm whose track is in this row at that column. It
// may have veered between there and her own column.
fn Position.blows_from(self, spell: Spell, column: Int, row: Int) -> Chances {
  kept = holds_course.powi((@waters.column - column).abs())
  var chances = unscathed
  for row_here in 0..lanes.rows {
    weight = (1.0 - kept) / F64(lanes.rows) + if row_here == row { kept } else { 0.0 }
    for at, chance in @blows(spell, row_here) { chances[at] += chance * weight * @intact }
  }

  chances
}

// She reckons a storm's cost in steps, and this many make up the keep.
const keep_steps = 20

// How many storms can be expected to have used up each number of steps, from none to the whole
// keep. These are counts, which needn't add up to one as chances would.
type StormCounts = [F64; keep_steps + 1]
const no_storms: StormCounts = [0.0; keep_steps + 1]

// Returns the counts once one more ship's losses are added to each storm's cost. A cost that's
// between two steps is shared between them.
fn with_ship(counts: StormCounts, at_risk: Pence, chances: Chances, keep: Pence) -> StormCounts {
  var after = counts
  for severity, chance in chances {
    cost = at_risk * severities[severity] / 100 * keep_steps
    steps = cost / keep
    fraction = F64(cost % keep) / F64(keep)
    for used, count in counts {
      after[used] -= count * chance
      after[min(used + steps, keep_steps)] += count * chance * (1.0 - fraction)
      after[min(used + steps + 1, keep_steps)] += count * chance * fraction
    }
  }

  after
}

// For each severity, counts the storms that can be expected to strike her so, by how much of the
// keep the other ships use up in the same storm.
fn forecast(
  passage: Passage,
  hull: Hull,
  others: [Venture],
  keep: Pence,
) -> [StormCounts; severities.size] {
  var fleet = Map<Day, List<(Position, Pence)>>(), expected = [no_storms; severities.size]
  for other in others {
    for days_out, there in positions(other.passage, other.hull) {
      fleet.get_or_insert(other.passage.sails + days_out, []).push((there, other.at_risk))
    }
  }

  for days_out, here in positions(passage, hull) {
    day = passage.sails + days_out
    company = fleet.get_or_insert(day, [])
    storms_per_row = sea.storminess(day) * here.intact / F64(lanes.rows)
    for (spell, likelihood) in spells {
      for row in 0..lanes.rows {
        if sea.wind_near(spell.peak, row - here.waters.row) is none { continue }
        var counts = no_storms
        counts[0] = storms_per_row * likelihood
        for (there, at_risk) in company {
          chances = there.blows_from(spell, here.waters.column, row)
          counts = with_ship(counts, at_risk, chances, keep)
        }

        for severity, chance in here.blows(spell, row) {
          for used, count in counts { expected[severity][used] += count * chance }
        }
      }
    }
  }

  expected
}

// One way for a storm to strike her: it takes `percent` of her, when `room` is left in the keep.
// `weight` is how often that can be expected, in trillionths, with the Widow's profit added.
data Strike { weight: Size, percent: Size, room: Pence }
const trillion = 1_000_000_000_000

// None of these depends on the player's share of her.
fn strikes(passage: Passage, hull: Hull, others: [Venture], keep: Pence) -> List<Strike> {
  var found = List<Strike>()
  for severity, counts in forecast(passage, hull, others, keep) {
    for used, count in counts {
      found.push(Strike {
        weight: (count * markup * F64(trillion)).to_int() else panic("a count is a small number"),
        percent: severities[severity],
        room: keep * (keep_steps - used) / keep_steps,
      })
    }
  }

  found
}

fn expected_payment(ways: [Strike], at_risk: Pence) -> Int {
  claim result == spec_expected_payment(ways, at_risk)

  ways.sum(strike => strike.weight * max(at_risk * strike.percent / 100 - strike.room, 0))
}

spec fn spec_expected_payment(ways: [Strike], at_risk: Int) -> Int {
  ways.sum(strike => strike.weight * max(at_risk * strike.percent / 100 - strike.room, 0))
}

// `others` are the treaty's ships that are still at risk.
pub fn price(ship: Venture, others: [Venture], keep: Pence) -> Pence {
  claim result <= ship.at_risk

  // She takes nothing for cover that could never pay.
  claim if others.sum(other => other.at_risk) + ship.at_risk <= keep { result == 0 }

  added = expected_payment(strikes(ship.passage, ship.hull, others, keep), ship.at_risk)

  // She can't have to pay more than is at risk on the ship, or above the keep on the whole treaty.
  above_keep = max(others.sum(other => other.at_risk) + ship.at_risk - keep, 0)
  min(added.ceil_div(trillion), min(ship.at_risk, above_keep))
}

proof fn more_at_risk_never_pays_less(ways: [Strike], smaller: Pence, larger: Pence) {
  require smaller <= larger

  claim spec_expected_payment(ways, smaller) <= spec_expected_payment(ways, larger)

  last = ways.last() else return
  more_at_risk_never_pays_less(ways[..ways.size - 1], smaller, larger)
  prove smaller * last.percent <= larger * last.percent
  prove last.weight * max(smaller * last.percent / 100 - last.room, 0)
    <= last.weight * max(larger * last.percent / 100 - last.room, 0)
}

// Prices one ship for two sums at risk. This is only here to be proved.
pub fn a_larger_share_is_never_cheaper(
  ship: Venture,
  larger: Pence,
  others: [Venture],
  keep: Pence,
) -> Bool {
  require ship.at_risk <= larger

  claim result

  ways = strikes(ship.passage, ship.hull, others, keep)
  proof more_at_risk_never_pays_less(ways, ship.at_risk, larger)
  price(ship, others, keep) <= price(Venture { ..ship, at_risk: larger }, others, keep)
}
