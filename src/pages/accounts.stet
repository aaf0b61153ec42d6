// The page for `accounts`, which is also printed at the end of each month.
import ../calendar { Day }
import ../lanes { Lane }
import ../ledger { Ledger }
import ../money { Pence }
import ../risk { Risk }
import ./prose { paragraph }

const bar_width = 10

data Tally {
  arrivals: Size = 0,
  wrecks: List<Text> = [],
  claims: Pence = 0,
  at_sea: Size = 0,
  exposure: Pence = 0,
}

spec fn is_heard_of(risk: Risk, first: Day) -> Bool {
  risk.outcome is some(outcome) and outcome.voyage.news_day >= first
}

spec fn is_wreck(risk: Risk) -> Bool { risk.outcome is some(outcome) and outcome.voyage.is_lost }

// Says that `total` is right for these ships, whether or not they were passed on.
spec fn is_tally_of(total: Tally, risks: [Risk], first: Day) -> Bool {
  total.arrivals == risks.count(risk => is_heard_of(risk, first) and not is_wreck(risk))
    and total.wrecks == risks
      .filter(risk => is_heard_of(risk, first) and is_wreck(risk))
      .map(risk => risk.ship.name)
    and total.claims
      == risks.sum(risk => if is_heard_of(risk, first) { risk.claim_paid() } else { 0 })
    and total.at_sea == risks.count(risk => risk.outcome is none)
    and total.exposure == risks.sum(risk => risk.at_risk())
}

// A wreck counts in the month that it's heard of.
fn tally(risks: [Risk], first: Day) -> Tally {
  claim is_tally_of(result, risks, first)

  var total = Tally {}
  for risk in risks {
    outcome = risk.outcome else {
      total.at_sea += 1
      total.exposure += risk.exposure()
      continue
    }

    if outcome.voyage.news_day < first { continue }
    if outcome.voyage.is_lost { total.wrecks.push(risk.ship.name) } else { total.arrivals += 1 }
    total.claims += outcome.player_pays()
  }

  total
}

fn row(title: Str, total: Tally) -> List<Text> {
  [
    title,
    "{total.arrivals}",
    "{total.wrecks.size}",
    money.text(total.claims),
    "{total.at_sea}",
    money.text(total.exposure),
  ]
}

fn by_lane(risks: [Risk], first: Day) -> Text {
  whole = tally(risks, first)
  var rows: List<List<Text>> = [["Lane", "Arrivals", "Wrecks", "Claims", "At sea", "Exposure"]]
  for lane in Lane.all {
    part = tally(risks.filter(risk => risk.ship.passage.lane == lane), first)
    bar = if part.exposure == 0 {
      ""
    } else {
      "#".repeat((part.exposure * bar_width).ceil_div(whole.exposure))
    }

    rows.push(row(lane.title, part) + [bar])
  }

  rows.push(row("All lanes", whole))
  page = prose.columns(rows, "lrrrrrl")
  if whole.wrecks.is_empty() { return page }
  page + "\n" + paragraph("The bell was rung for the {prose.series(whole.wrecks)}.")
}

fn cash_row(title: Str, amount: Int) -> List<Text> { [title, money.column(amount)] }

fn cash(ledger: Ledger, first: Day) -> Text {
  statement = ledger.statement(first)
  var rows: List<List<Text>> = [
    cash_row("Brought forward", statement.brought_forward),
    cash_row("Premiums", statement.premiums),
    cash_row("Claims", -statement.claims),
    cash_row("Inspections", -statement.inspections),
    cash_row("Ships passed on", -statement.passings),
  ]

  if ledger.has_treaty_money() {
    rows.push(cash_row("Treaty premiums", -statement.treaty_premiums))
    rows.push(cash_row("Treaty recoveries", statement.recoveries))
  }

  rows.push(cash_row("In your purse", ledger.purse()))
  prose.columns(rows, "lr")
}

// Returns the accounts from the first of the month to today.
pub fn of_month(risks: [Risk], ledger: Ledger, today: Day) -> Text {
  first = calendar.first_of_month(today)
  prose.heading("Accounts to {calendar.long_text(today)}", "-")
    + by_lane(risks, first)
    + "\n"
    + cash(ledger, first)
    + prose.rule("-")
}
