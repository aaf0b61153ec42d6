// The page for `log`, which is a ship's papers.
import ../calendar { Day }
import ../money
import ../risk { Risk }
import ../treaty { Cover }
import ../voyage { Entry }
import ./news
import ./prose { paragraph }
import ./wording { causes_text, keep_text, weather_text, whereabouts }

// Days in a row that have the same waters and weather share a line.
fn log_rows(log: [Entry]) -> List<List<Text>> {
  var rows = List<List<Text>>()
  for days in log.chunks_by(entry => (entry.waters, entry.weather)) {
    first = days[0]
    rows.push([
      calendar.text(first.day),
      days.size.with_noun("day", "days"),
      first.waters.label,
      weather_text(first),
      if days.any(entry => entry.loss is not none) { "(loss)" } else { "" },
    ])
  }

  rows
}

fn cover_text(cover: Cover?) -> Text {
  terms = cover else return ""
  " You paid the Widow Harcourt {money.text(terms.price)} to cover her, at a keep of "
    + "{keep_text(terms.keep)}."
}

// Returns a ship's policy, and her log and settlement once they're known.
pub fn papers(risk: Risk, today: Day) -> Text {
  passage = risk.ship.passage
  terms = paragraph(
    "The {risk.ship.name}, to {passage.lane.title}, worth {money.text(passage.value)} and insured "
      + "against {causes_text(risk.policy.causes)}. You signed for {risk.signed_share}%, at a "
      + "premium of {money.text(risk.premium)}.{cover_text(risk.cover)}"
  )

  var lines = List<List<Text>>()
  for line in risk.policy.lines { lines.push([line.insurer.title, "{line.share}%"]) }
  outcome = risk.outcome else return terms
    + prose.columns(lines, "lr")
    + paragraph("There's no word of her yet. By your reckoning: {whereabouts(risk, today)}.")

  for at, payment in outcome.payments { lines[at].push("paid {money.text(payment.amount)}") }
  terms
    + prose.columns(lines, "lrl")
    + paragraph("Her hull was {outcome.hull.name}, and her voyage went like this:")
    + prose.columns(log_rows(outcome.voyage.log), "rllll")
    + paragraph(news.story(risk, outcome))
}

pub proof fn papers_give_no_secret_away(one: Risk, other: Risk, today: Day) {
  require one.looks_like(other)

  claim papers(one, today) == papers(other, today)
}
