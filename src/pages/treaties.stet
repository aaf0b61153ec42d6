// The pages for `treaty`, with a keep or alone.
import ../game { Game }
import ../money
import ../sea { Storm }
import ../storms
import ../treaty { Keep }
import ./prose { paragraph }
import ./wording { keep_text }

pub fn keep_in_force(keep: Keep?) -> Text {
  pounds =
    keep else return paragraph("No keep is in force, so the ships that you sign aren't covered.")
  paragraph(
    "A keep of {keep_text(pounds)} is in force. The Widow Harcourt will cover the ships that "
      + "you inspect and then sign, and charge you for each."
  )
}

fn section(game: Game, keep: Keep) -> Text {
  ships = game.risks.filter(risk => risk.cover?.keep == keep)
  names = ships.map(risk => {
    "{risk.ship.name} (No. {risk.ship.number}{if risk.passed_for is none { "" } else { ", passed on" }})"
  })

  terms = paragraph(
    "Your treaty at a keep of {keep_text(keep)} has the {prose.series(names)}. You've paid "
      + "{money.text(ships.sum(risk => risk.cover?.price else 0))} for it."
  )

  var met = Set<Storm>()
  for outcome in ships.filter_map(risk => risk.outcome) { met.add_all(storms.met_by(outcome)) }

  var rows: List<List<Text>> = [["Storm", "Known cost", "Repaid"]]
  for storm in met {
    cost = treaty.cost_on_treaty(ships, keep, storm)
    repaid = treaty.repaid(game.repayments, keep, storm)
    if cost > 0 {
      rows.push([storm.title(), money.text(cost), money.text(repaid)])
    }
  }

  if rows.size == 1 {
    return terms + paragraph("No storm is known to have cost it anything.")
  }

  terms + prose.columns(rows, "lrr")
}

pub fn page(game: Game) -> Text {
  var text = keep_in_force(game.keep)
  for keep in Set.of(game.risks.filter_map(risk => risk.cover?.keep)) {
    text += "\n" + section(game, keep)
  }

  text
}
