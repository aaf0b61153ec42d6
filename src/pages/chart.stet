// The page for `chart`, and the weekly report of storms. Both show the weather, and where the
// player's money is in it.
import ../calendar { Day }
import ../lanes { Lane, Waters }
import ../money
import ../risk { Risk }
import ../sea { Sea, Wind }
import ../storms
import ./prose { labeled, paragraph }

const cell_width = 17

table symbol(wind: Wind) -> Str {
  :fair    => ""
  :calm    => "... calm"
  :gale    => "/// gale"
  :storm   => "### STORM"
  :tempest => "@@@ TEMPEST @@@"
}

fn cell(waters: Waters, sea: Sea, risks: [Risk], today: Day) -> [Text; 3] {
  // A ship that's still in port is counted where she'll be tomorrow.
  here = risks.filter(risk => {
    passage = risk.ship.passage
    risk.exposure() > 0 and passage.reckoning(max(today, passage.sails)) == waters
  })

  stake = money.text(here.sum(risk => risk.exposure()))
  [
    if waters == :channel { "{waters.label} (home)" } else { Text(waters.label) },
    Text(symbol(sea.weather(today, waters).wind)),
    if here.is_empty() { "" } else { "{here.size.with_noun("ship", "ships")} {stake}" },
  ]
}

pub fn draw(sea: Sea, risks: [Risk], today: Day) -> Text {
  border = "+{"-".repeat(cell_width + 1)}".repeat(lanes.columns) + "+\n"
  land = ":".repeat(cell_width - 1)
  var page = copy border
  for row in 0..lanes.rows {
    cells = List.filled_by(lanes.columns, column => {
      waters = lanes.waters_at(column, row) else return [land, land, land]
      cell(waters, sea, risks, today)
    })

    for line in 0..3 {
      for texts in cells {
        page.add("| {texts[line]}{" ".repeat(cell_width - texts[line].char_count())}")
      }

      page.add("|\n")
    }

    page.add(border)
  }

  var routes = List<List<Text>>()
  for lane in Lane.all {
    way = lane.legs().map(((waters, _)) => waters.label).join(" > ")
    routes.push([lane.title, "{lane.days_allowed()} days", "{way}, and back"])
  }

  page
    + prose.columns(routes, "lrl")
    + paragraph(
      "Storms move east, a square every two or three days, and may veer north or south. Your ships "
        + "are shown where they'd be if they kept to their time. Overdue ones could be anywhere."
    )
}

// Reports the storms of the week that ends today.
pub fn weather_report(sea: Sea, risks: [Risk], today: Day) -> Text {
  first = max(today - calendar.days_per_week + 1, 0)
  on_chart = storms.tracks(sea, [], today, today)
  var page = ""
  for storm, track in storms.tracks(sea, risks, first, today) {
    var sentences = List<Text>()
    if on_chart.get(storm) is some(now) {
      sentences.push("{storm.title()} is blowing {places(now.waters)}.")
    } else if track.ships.is_empty() {
      continue
    } else if sea.is_blowing(storm, today) {
      sentences.push("{storm.title()} has run into another storm, and isn't over yet.")
    } else {
      sentences.push("{storm.title()} has blown itself out.")
    }

    if not track.ships.is_empty() {
      sentences.push(
        "By your reckoning it caught the {prose.series(track.ships)} this week, with "
          + "{money.text(track.exposure)} of yours aboard."
      )
    }

    page += labeled("Storm", sentences.join(" "))
  }

  page
}

fn places(all: [Waters]) -> Text { prose.series(all.map(waters => Text(waters.place))) }
