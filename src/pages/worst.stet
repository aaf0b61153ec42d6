// The page for `worst`: where the player's ships will crowd together, so that one storm could
// strike them all. This goes by their reckonings alone, and is never given a hull, a fate or the
// sea.
import ../calendar { Day }
import ../game { Prospect }
import ../lanes { Waters }
import ../money { Pence }
import ../risk { Risk }
import ../treaty { Keep }
import ../voyage { Passage }
import ./prose { paragraph }
import ./wording { cover_terms }

const mark = "!!"
const words_per_row = 10

// What the player has at risk on one ship.
pub data Stake { number: Int, passage: Passage, sum: Pence }

// Leaves out the ships that are settled or passed on.
pub fn stakes(risks: [Risk]) -> List<Stake> {
  claim result.size == risk.exposed(risks).size
  claim every at, held in risk.exposed(risks) {
    result[at].number == held.ship.number
      and result[at].passage == held.ship.passage
      and result[at].sum == held.at_risk()
  }

  exposed = risks.filter(held => held.exposure() > 0)
  prove identical(exposed, risk.exposed(risks))
  exposed.map(held => Stake {
    number: held.ship.number,
    passage: held.ship.passage,
    sum: held.exposure(),
  })
}

pub proof fn stakes_give_no_secret_away(risks: [Risk], twins: [Risk]) {
  require risk.look_alike(risks, twins)

  claim stakes(risks) == stakes(twins)

  risk.exposed_look_alike(risks, twins)
}

data Gathering { waters: Waters, day: Day, numbers: List<Int>, sum: Pence }

fn gathering(stakes: [Stake], waters: Waters, day: Day) -> Gathering {
  here = stakes.filter(stake => stake.passage.reckoning(day) == waters)
  numbers = here.map(stake => stake.number)
  Gathering { waters, day, numbers, sum: here.sum(stake => stake.sum) }
}

// Returns the earliest of the largest gatherings in these waters after today, if there's any.
fn largest(stakes: [Stake], waters: Waters, today: Day) -> Gathering? {
  last_due = try stakes.map(stake => stake.passage.due()).max()
  var found: Gathering? = none
  for day in today + 1..last_due {
    next = gathering(stakes, waters, day)
    if next.sum > (found?.sum else 0) { found = next }
  }

  found
}

// A long list of ships goes on in further rows.
fn rows_for(found: Gathering, purse: Int) -> List<List<Text>> {
  ships = prose.ship_numbers(found.numbers)
  parts = ships.words().list().chunks(words_per_row).map(words => words.join(" "))
  var rows: List<List<Text>> = [
    [
      found.waters.label,
      calendar.text(found.day),
      parts[0],
      money.text(found.sum),
      if found.sum > purse { mark } else { "" },
    ],
  ]

  for part in parts[1..] { rows.push(["", "", part]) }
  rows
}

fn by_waters(stakes: [Stake], purse: Int, today: Day) -> Text {
  worst = Waters.all
    .filter_map(waters => largest(stakes, waters, today))
    .sorted_by(found => (-found.sum, found.day, found.waters.label))
  if worst.is_empty() {
    return paragraph("You have nothing at risk in any waters from tomorrow on.")
  }

  titles: List<List<Text>> = [["Waters", "Worst day", "Ships", "At risk"]]
  page = prose.columns(titles + worst.flat_map(found => rows_for(found, purse)), "lrlrl")
  if worst[0].sum <= purse { return page }
  page + paragraph("{mark} marks a sum that's greater than a purse of {money.text(purse)}.")
}

pub fn page(stakes: [Stake], purse: Int, today: Day) -> Text {
  listed = by_waters(stakes, purse, today)
  unreckoned = stakes.filter(stake => stake.passage.due() <= today + 1)
  if unreckoned.is_empty() { return listed }

  listed + paragraph(
    "With no reckoning left: {prose.ship_numbers(unreckoned.map(stake => stake.number))}, "
      + "{money.text(unreckoned.sum(stake => stake.sum))}."
  )
}

pub fn page_if_signed(prospect: Prospect, risks: [Risk], keep: Keep?, today: Day) -> Text {
  ship = prospect.ship
  stake = Stake { number: ship.number, passage: ship.passage, sum: prospect.at_risk }
  paragraph("If you signed for {prospect.share}% of the {ship.name}:")
    + page(stakes(risks) + [stake], prospect.purse, today)
    + cover_terms(prospect.cover, keep)
}
