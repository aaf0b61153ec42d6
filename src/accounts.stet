// The monthly accounts.
import ./calendar { Day }
import ./lanes { Lane }
import ./ledger { Ledger }
import ./money { Pence }
import ./prose { paragraph }
import ./risk { Risk }

const bar_width = 10

data Tally {
  arrivals: Size = 0,
  wrecks: List<Text> = [],
  claims: Pence = 0,
  at_sea: Size = 0,
  exposure: Pence = 0,
}

// A wreck counts in the month that it's heard of.
fn tally(risks: [Risk], first: Day) -> Tally {
  var total = Tally {}
  for risk in risks {
    outcome = risk.outcome else {
      total.at_sea += 1
      total.exposure += risk.exposure()
      continue
    }

    if outcome.voyage.news_day < first { continue }
    if outcome.voyage.is_lost { total.wrecks.push(risk.ship.name) } else { total.arrivals += 1 }
    total.claims += outcome.player_pays()
  }

  total
}

fn row(title: Str, total: Tally) -> List<Text> {
  [
    title,
    "{total.arrivals}",
    "{total.wrecks.size}",
    money.text(total.claims),
    "{total.at_sea}",
    money.text(total.exposure),
  ]
}

fn by_lane(risks: [Risk], first: Day) -> Text {
  whole = tally(risks, first)
  var rows: List<List<Text>> = [["Lane", "Arrivals", "Wrecks", "Claims", "At sea", "Exposure"]]
  for lane in Lane.all {
    part = tally(risks.filter(risk => risk.ship.passage.lane == lane), first)
    bar = if part.exposure == 0 {
      ""
    } else {
      "#".repeat((part.exposure * bar_width).ceil_div(whole.exposure))
    }

    rows.push(row(lane.title, part) + [bar])
  }

  rows.push(row("All lanes", whole))
  page = prose.columns(rows, "lrrrrrl")
  if whole.wrecks.is_empty() { return page }
  page + "\n" + paragraph("The bell was rung for the {prose.series(whole.wrecks)}.")
}

fn cash_row(title: Str, amount: Int) -> List<Text> { [title, money.column(amount)] }

fn cash(ledger: Ledger, first: Day) -> Text {
  statement = ledger.statement(first)
  rows = [
    cash_row("Brought forward", statement.brought_forward),
    cash_row("Premiums", statement.premiums),
    cash_row("Claims", -statement.claims),
    cash_row("Inspections", -statement.inspections),
    cash_row("Ships passed on", -statement.passings),
    cash_row("In your purse", ledger.purse()),
  ]

  prose.columns(rows, "lr")
}

// Returns the accounts from the first of the month to today.
pub fn of_month(risks: [Risk], ledger: Ledger, today: Day) -> Text {
  first = calendar.first_of_month(today)
  prose.heading("Accounts to {calendar.long_text(today)}", "-")
    + by_lane(risks, first)
    + "\n"
    + cash(ledger, first)
    + prose.rule("-")
}
