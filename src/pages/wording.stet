// Phrases that more than one page uses.
import ../calendar { Day }
import ../money
import ../policy { Cause }
import ../risk { Risk }
import ../treaty { Keep }
import ../voyage { Entry }
import ./prose

pub fn causes_text(causes: [Cause]) -> Text { prose.series(causes.map(cause => Text(cause.name))) }

pub fn keep_text(keep: Keep) -> Text { money.text(money.pounds(keep)) }

pub fn weather_text(entry: Entry) -> Text {
  storm = entry.weather.storm else return if entry.weather.wind == :calm { "calm" } else { "fair" }
  if entry.weather.wind == storm.peak { storm.title() } else { "the edge of {storm.title()}" }
}

pub fn whereabouts(risk: Risk, today: Day) -> Text {
  passage = risk.ship.passage
  if today < passage.sails { return "in port" }
  if passage.reckoning(today) is some(waters) { return Text(waters.label) }
  if today == passage.due() { "due today" } else { "overdue" }
}
