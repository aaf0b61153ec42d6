// What it costs to pass on an overdue ship. The market knows the weather so far, and all that the
// player knows of her. It's never given an uninspected hull or her fate.
import ./calendar { Day }
import ./money { Percent, Rate }
import ./odds
import ./policy { Cause }
import ./sea { Sea }
import ./voyage { Hull, Passage }

// The buyer's profit, and his allowance for the weather that's still to come.
const markup_percent = 110
const surcharge_thousandths = 60

// What the ships that she's compared with have in common with her.
pub type Likeness = hull(Hull) | age(Int)

// Returns how many ships in a hundred like her have this hull.
fn Likeness.share_with(self, hull: Hull) -> Int {
  match self {
    :hull(hers) => if hull == hers { 100 } else { 0 }
    :age(years) => odds.hulls_at_age(years)[Int(hull)]
  }
}

// Sails a thousand ships like her, and prices her by those that wouldn't have been heard of yet.
pub fn overdue_rate(
  sea: Sea,
  passage: Passage,
  like: Likeness,
  causes: [Cause],
  today: Day,
) -> Rate {
  // An imaginary first ship, half lost, gives an answer even if none of the others is so late.
  value = 1000
  var missing = 1, lost = value / 2, luck: u64 = 0
  for hull in Hull.all {
    for _ in 0..like.share_with(hull) * 10 {
      luck += 1
      sister = voyage.sail(sea, Passage { ..passage, value }, hull, luck)
      if sister.news_day <= today { continue }
      missing += 1
      losses = sister.log.filter_map(entry => if entry.day <= today { entry.loss } else { none })
      lost += policy.covered_loss(causes, losses)
    }
  }

  // He can't ask more than the whole sum insured.
  Percent.units(min(lost / missing * markup_percent / 100 + surcharge_thousandths, 1000))
}
