// The end of the game, when the player learns what they had really been insuring.
import ../game { Ending }
import ../ledger { Ledger }
import ../money { pounds }
import ../policy
import ../risk { Risk }
import ../storms
import ../voyage { Hull }
import ./prose { paragraph }

fn by_hull(risks: [Risk]) -> Text {
  var rows: List<List<Text>> = [["Hull", "Signed", "Uninspected", "Wrecked", "Premiums", "Claims"]]
  for hull in Hull.all {
    ships = risks.filter(risk => risk.outcome?.hull == hull)
    outcomes = ships.filter_map(risk => risk.outcome)
    rows.push([
      hull.name,
      "{ships.size}",
      "{ships.count(risk => risk.inspected_hull is none)}",
      "{outcomes.count(outcome => outcome.voyage.is_lost)}",
      money.text(ships.sum(risk => risk.premium)),
      money.text(outcomes.sum(outcome => outcome.player_pays())),
    ])
  }

  page = prose.columns(rows, "lrrrrr")
  to_quill = risks.sum(risk => risk.passed_for else 0)
  if to_quill == 0 { return page }

  by_quill =
    risks.filter_map(risk => risk.outcome).sum(outcome => policy.paid_by(outcome.payments, :quill))
  page
    + "\n"
    + paragraph(
      "You paid old Quill {money.text(to_quill)}, and he spared you {money.text(by_quill)} in claims."
    )
}

fn worst_storm(risks: [Risk]) -> Text {
  tolls = storms.tolls(risks).entry_list().filter(entry => entry.value.cost > 0)
  worst =
    tolls.max_by(entry => entry.value.cost) else return paragraph("No storm ever cost you a penny.")

  paragraph(
    "You'll remember {worst.key.title()}. It had {worst.value.met} of your ships in it, struck the "
      + "{prose.series(worst.value.struck)}, and cost you {money.text(worst.value.cost)}."
  )
}

fn standing(purse: Int) -> Str {
  profit = purse - game.capital
  if profit >= pounds(8000) {
    return "You buy the coffeehouse, and put your name over the door."
  }

  if profit >= pounds(3000) { return "They hang your portrait over the fireplace." }
  if profit >= pounds(1000) {
    return "The room now waits to see what you sign before it signs."
  }

  if profit > 0 { return "The waiter has learned your name." }
  if profit == 0 { return "You have at least enjoyed the coffee." }
  if profit > -pounds(1000) {
    return "The captains speak of you very warmly. It's not a good sign."
  }

  "You ask whether Tench's has need of a waiter."
}

fn treaties(ledger: Ledger) -> Text {
  whole_game = ledger.statement(0)
  paragraph(
    "You paid the Widow Harcourt {money.text(whole_game.treaty_premiums)} in treaty premiums, and "
      + "she repaid you {money.text(whole_game.recoveries)} in treaty recoveries."
  )
}

pub fn text(ending: Ending, ledger: Ledger, risks: [Risk]) -> Text {
  purse = ledger.purse()
  at_sea = risks.count(risk => risk.is_at_sea())
  var page = prose.heading(if ending == :ruined { "RUINED" } else { "THE BOOKS ARE CLOSED" }, "=")
  if at_sea < risks.size { page += by_hull(risks) + "\n" + worst_storm(risks) + "\n" }
  if ledger.has_treaty_money() { page += treaties(ledger) + "\n" }

  page + paragraph(match ending {
    :ruined => "You owe {money.text(-purse)} more than you have, with "
      + "{at_sea.with_noun("ship", "ships")} still at sea. The bailiffs let you finish your coffee."
    :retired | :served_the_lease => "You came with {money.text(game.capital)}, and you leave with "
      + "{money.text(purse)}. {standing(purse)}"
  })
}
