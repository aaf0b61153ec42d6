// What it costs to pass on an overdue ship. The market knows the weather so far, and all that the
// player knows of her. It's never given an uninspected hull or her fate.
import ./calendar { Day }
import ./money { Percent, Rate }
import ./odds
import ./policy { Cause }
import ./sea { Sea }
import ./voyage { Hull, Mishap, Passage }

// The buyer's profit, and his allowance for the weather that's still to come.
const markup_percent = 110
const surcharge_thousandths = 60

// What the ships that she's compared with have in common with her.
pub type Likeness = hull(Hull) | age(Int)

// Returns how many ships in a hundred like her have this hull.
fn Likeness.share_with(self, hull: Hull) -> Int {
  match self {
    :hull(hers) => if hull == hers { 100 } else { 0 }
    :age(years) => odds.hulls_at_age(years)[Int(hull)]
  }
}

// Some of the ships like her. `ships` is a fraction of all that sailed. What they're still `worth`,
// and have `lost` to her named causes, are fractions of the value of all that sailed.
data Fleet { ships: F64 = 0.0, worth: F64 = 0.0, lost: F64 = 0.0 }

fn Fleet.add(edit self, other: Fleet, part: F64) {
  @ships += other.ships * part
  @worth += other.worth * part
  @lost += other.lost * part
}

fn Fleet.after(self, mishap: Mishap?, causes: [Cause]) -> Fleet {
  suffered = mishap else return self
  loss = @worth * suffered.average_loss()
  covered = if causes.has(suffered.cause) { loss } else { 0.0 }
  Fleet { ships: @ships, worth: @worth - loss, lost: @lost + covered }
}

// Returns the chance that there's no word yet of a ship that was wrecked on that day.
fn chance_unheard(passage: Passage, wrecked: Day, today: Day) -> F64 {
  (first, last) = passage.word_of_wreck(wrecked)
  if today < first { 1.0 } else { F64(max(last - today, 0)) / F64(last - first + 1) }
}

// A damaged ship is slower, so each position has a Fleet for each of these conditions.
const unharmed = 0
const damaged = 1

// Returns the ships with this hull that wouldn't have been heard of yet. It follows every way that
// voyage.sail could go, since a sample of voyages has too few very late ships to go by.
fn still_missing(sea: Sea, passage: Passage, hull: Hull, causes: [Cause], today: Day) -> Fleet {
  route = passage.lane.route()
  nobody = List.filled(route.size + 1, [Fleet {}; 2])
  var afloat = copy nobody, missing = Fleet {}
  afloat[0][unharmed] = Fleet { ships: 1.0, worth: 1.0 }
  for day in passage.sails..=today {
    at_dawn = replace(edit afloat, nobody)
    unheard = chance_unheard(passage, day, today)
    for position, waters in route {
      if at_dawn[position].all(fleet => fleet.ships == 0.0) { continue }
      wind = sea.weather(day, waters).wind
      for (mishap, chance) in voyage.mishap_chances(hull, waters, wind) {
        for condition, fleet in at_dawn[position] {
          at_dusk = fleet.after(mishap, causes)
          if mishap?.is_fatal == true {
            missing.add(at_dusk, chance * unheard)
            continue
          }

          now = if mishap is none { condition } else { damaged }
          headway = voyage.headway(hull, wind, is_damaged: now == damaged)
          afloat[position + 1][now].add(at_dusk, chance * headway)
          afloat[position][now].add(at_dusk, chance * (1.0 - headway))
        }
      }
    }
  }

  // Those that make their last run today aren't heard of until tomorrow.
  for fleets in afloat {
    for fleet in fleets { missing.add(fleet, 1.0) }
  }

  missing
}

// Prices her by the ships like her that would still be missing, however few they are.
pub fn overdue_rate(
  sea: Sea,
  passage: Passage,
  like: Likeness,
  causes: [Cause],
  today: Day,
) -> Rate {
  var missing = Fleet {}
  for hull in Hull.all {
    share = like.share_with(hull)
    if share > 0 {
      missing.add(still_missing(sea, passage, hull, causes, today), F64(share) / 100.0)
    }
  }

  thousandths = (1000.0 * missing.lost / missing.ships).round().to_int()
    else panic("she's missing herself, so some like her would be")

  // He can't ask more than the whole sum insured.
  Percent.units(min(thousandths * markup_percent / 100 + surcharge_thousandths, 1000))
}
