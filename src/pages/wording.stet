// Phrases that more than one page uses.
import ../calendar { Day }
import ../money
import ../policy { Cause }
import ../risk { Risk }
import ../treaty { Cover, Keep }
import ../voyage { Entry }
import ./prose { paragraph }

pub fn causes_text(causes: [Cause]) -> Text { prose.series(causes.map(cause => Text(cause.name))) }

pub fn keep_text(keep: Keep) -> Text { money.text(money.pounds(keep)) }

// Gives the Widow's price for a ship, or her reason for refusing. It's empty if no keep is in
// force.
pub fn cover_terms(cover: Cover?, keep: Keep?) -> Text {
  if keep is none { return "" }
  terms = cover
    else return paragraph("The Widow Harcourt won't cover her, since you haven't inspected her.")
  paragraph(
    "The Widow Harcourt's price for her is {money.text(terms.price)}, at a keep of "
      + "{keep_text(terms.keep)}."
  )
}

pub fn weather_text(entry: Entry) -> Text {
  storm = entry.weather.storm else return if entry.weather.wind == :calm { "calm" } else { "fair" }
  if entry.weather.wind == storm.peak { storm.title() } else { "the edge of {storm.title()}" }
}

pub fn whereabouts(risk: Risk, today: Day) -> Text {
  passage = risk.ship.passage
  if today < passage.sails { return "in port" }
  if passage.reckoning(today) is some(waters) { return Text(waters.label) }
  if today == passage.due() { "due today" } else { "overdue" }
}
