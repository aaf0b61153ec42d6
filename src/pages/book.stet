// The page for `book`: the ships at sea, and then the overdue list, which the weekly page has too.
import ../calendar { Day }
import ../game { Game }
import ../money
import ../risk { Risk }
import ./prose { paragraph }
import ./wording { keep_text, whereabouts }

table Column | title: Str | alignment: Str {
  number     | "No."      | "r"
  ship       | "Ship"     | "l"
  lane       | "Lane"     | "l"
  hull       | "Hull"     | "l"
  due        | "Due"      | "r"
  reckoned   | "Reckoned" | "l"
  at_risk    | "At risk"  | "r"
  keep       | "Keep"     | "r"
}

fn Column.cell(self, risk: Risk, today: Day) -> Text {
  match self {
    :number => "{risk.ship.number}"
    :ship => risk.ship.name
    :lane => risk.ship.passage.lane.title
    :hull => risk.inspected_hull?.name else "?"
    :due => calendar.text(risk.ship.passage.due())
    :reckoned => whereabouts(risk, today)
    :at_risk => if risk.passed_for is none { money.text(risk.exposure()) } else { "passed" }
    :keep => if risk.cover is some(cover) { keep_text(cover.keep) } else { "none" }
  }
}

pub fn page(game: Game) -> Text {
  at_sea = game.risks.filter(risk => risk.is_at_sea())
  if at_sea.is_empty() { return paragraph("You have no ships at sea.") }

  has_keeps = at_sea.any(risk => risk.cover is not none)
  columns = Column.all.filter(column => column != :keep or has_keeps)
  var rows: List<List<Text>> = [columns.map(column => Text(column.title))]
  for risk in at_sea {
    rows.push(columns.map(column => column.cell(risk, game.today)))
  }

  prose.columns(rows, columns.map(column => column.alignment).join("")) + overdue_list(game)
}

// This is empty if none of the ships is in a treaty.
fn cover_warning(late: [Risk]) -> Text {
  covered = late.filter(risk => risk.cover is not none).map(risk => risk.ship.number)
  if covered.is_empty() { return "" }
  paragraph("Passing gives up the Widow's cover on {prose.ship_numbers(covered)}.")
}

// Lists the overdue ships that could be passed on, with their prices.
pub fn overdue_list(game: Game) -> Text {
  late = game.risks.filter(risk => risk.is_overdue(game.today) and risk.passed_for is none)
  if late.is_empty() { return "" }

  var rows: List<List<Text>> = [["No.", "Overdue", "Hull", "Late", "At risk", "\"pass\" costs"]]
  for risk in late {
    rows.push([
      "{risk.ship.number}",
      risk.ship.name,
      risk.inspected_hull?.name else "?",
      (game.today - risk.ship.passage.due()).with_noun("day", "days"),
      money.text(risk.exposure()),
      money.text(game.price_to_pass(risk)),
    ])
  }

  "\n" + prose.columns(rows, "rllrrr") + cover_warning(late)
}
