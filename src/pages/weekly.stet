// The page that opens each week's sitting.
import ../calendar
import ../game { Game }
import ../money
import ./book
import ./chart
import ./prose { paragraph }
import ./table_talk

pub fn page(game: Game) -> Text {
  at_sea = game.risks.filter(risk => risk.is_at_sea())
  var report = prose.heading(calendar.long_text(game.today), "=")
  report += paragraph(
    "Your purse holds {money.text(game.ledger.purse())}. You have "
      + "{money.text(at_sea.sum(risk => risk.exposure()))} at risk, with "
      + "{at_sea.size.with_noun("ship", "ships")} at sea."
  )

  weather = chart.weather_report(game.sea, game.risks, game.today)
  if not weather.is_empty() { report += "\n" + weather }
  report += book.overdue_list(game)

  if game.is_open_for_business() { return report + "\n" + table_talk.offers(game) }
  report + "\n" + paragraph("Your lease is up, and all that's left is to wait for your ships.")
}
