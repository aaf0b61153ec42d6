// Tells the player what has become of their ships.
import ../calendar { Day }
import ../game { Game }
import ../money
import ../policy { Loss }
import ../risk { Outcome, Risk }
import ../sea { Storm }
import ../storms
import ../treaty { Cover, Keep, Repayment }
import ../voyage { Entry }
import ./prose { labeled, paragraph }
import ./table_talk { causes_text }

fn weather_text(entry: Entry) -> Text {
  storm = entry.weather.storm else return if entry.weather.wind == :calm { "calm" } else { "fair" }
  if entry.weather.wind == storm.peak { storm.title() } else { "the edge of {storm.title()}" }
}

fn mishap_text(entry: Entry, loss: Loss, is_fatal: Bool) -> Text {
  what = match (loss.cause, is_fatal) {
    (:storm, true) => "went down in {weather_text(entry)}"
    (:storm, false) if entry.day % 2 == 0 => "lost a mast in {weather_text(entry)}"
    (:storm, false) => "threw cargo overboard in {weather_text(entry)}"
    (:pirates, _) => "was taken by pirates"
    (:fire, true) => "burned to the waterline"
    (:fire, false) => "had a fire in her hold"
    (:leak, true) => "opened her seams and sank"
    (:leak, false) => "sprang a leak that spoiled her cargo"
  }

  "On {calendar.text(entry.day)}, {entry.waters.place}, she {what}, a loss of "
    + "{money.text(loss.amount)}."
}

fn story(risk: Risk, outcome: Outcome) -> Text {
  voyage = outcome.voyage
  name = "The {risk.ship.name} (No. {risk.ship.number})"
  lane = risk.ship.passage.lane.title
  days_late = voyage.news_day - risk.ship.passage.due()
  lateness = if days_late > 0 { ", {days_late.with_noun("day", "days")} late" } else { "" }

  var sentences: List<Text> = [
    if voyage.is_lost {
      "{name} is LOST on the {lane} voyage."
    } else if voyage.losses().is_empty() {
      "{name} is safe home from {lane}{lateness}."
    } else {
      "{name} limps home from {lane}{lateness}."
    },
  ]

  for at, entry in voyage.log {
    loss = entry.loss else continue
    sentences.push(mishap_text(entry, loss, voyage.is_lost and at == voyage.log.size - 1))
    if not risk.policy.causes.has(loss.cause) {
      sentences.push("Her policy doesn't name {loss.cause.name}, so the owner bears that.")
    }
  }

  covered = outcome.payments.sum(payment => payment.amount)
  if covered > 0 {
    sentences.push(
      "Her underwriters owe {money.text(covered)}, and you pay {money.text(outcome.player_pays())}."
    )
  }

  if risk.passed_for is some(price) {
    bill = policy.paid_by(outcome.payments, :quill)
    sentences.push(
      "You passed her to old Quill for {money.text(price)}, and "
        + if bill > price {
          "he groans as he pays {money.text(bill)}."
        } else if bill > 0 {
          "he pays only {money.text(bill)}."
        } else {
          "he lifts his cup to you."
        }
    )
  }

  sentences.join(" ")
}

// Returns the news that came today, which is empty on most days.
pub fn of_day(risks: [Risk], today: Day) -> Text {
  var page = ""
  for risk in risks {
    outcome = risk.outcome else continue
    if outcome.voyage.news_day == today {
      page += labeled(calendar.text(today), story(risk, outcome))
    }
  }

  if page.is_empty() { return page }

  for storm, toll in storms.tolls(risks) {
    if toll.last_news == today and toll.struck.size > 1 {
      page += labeled(
        "!!",
        "The {prose.series(toll.struck)} were struck by the same storm. {storm.title()} has cost "
          + "you {money.text(toll.cost)} so far.",
      )
    }
  }

  page
}

// Returns what the Widow repaid today, which is empty on most days.
pub fn of_repayments(repayments: [Repayment], today: Day) -> Text {
  var page = ""
  for repayment in repayments {
    if repayment.day != today { continue }
    page += labeled(
      calendar.text(today),
      "The Widow Harcourt repays you {money.text(repayment.amount)} for {repayment.storm.title()}, "
        + "above your keep of {treaty.keep_text(repayment.keep)}.",
    )
  }

  page
}

fn whereabouts(risk: Risk, today: Day) -> Text {
  passage = risk.ship.passage
  if today < passage.sails { return "in port" }
  if passage.reckoning(today) is some(waters) { return Text(waters.label) }
  if today == passage.due() { "due today" } else { "overdue" }
}

pub fn book(game: Game) -> Text {
  at_sea = game.risks.filter(risk => risk.is_at_sea())
  if at_sea.is_empty() { return paragraph("You have no ships at sea.") }

  var rows: List<List<Text>> = [["No.", "Ship", "Lane", "Hull", "Due", "Reckoned", "At risk"]]
  for risk in at_sea {
    rows.push([
      "{risk.ship.number}",
      risk.ship.name,
      risk.ship.passage.lane.title,
      risk.inspected_hull?.name else "?",
      calendar.text(risk.ship.passage.due()),
      whereabouts(risk, game.today),
      if risk.passed_for is none { money.text(risk.exposure()) } else { "passed" },
    ])
  }

  if at_sea.any(risk => risk.cover is not none) {
    rows[0].push("Keep")
    for at, risk in at_sea {
      rows[at + 1].push(
        if risk.cover is some(cover) { treaty.keep_text(cover.keep) } else { "none" }
      )
    }
  }

  prose.columns(rows, "rlllrlrr") + overdue(game)
}

// This is empty if none of the ships is in a treaty.
fn cover_warning(late: [Risk]) -> Text {
  covered = late.filter(risk => risk.cover is not none).map(risk => risk.ship.number)
  if covered.is_empty() { return "" }
  paragraph("Passing gives up the Widow's cover on {prose.ship_numbers(covered)}.")
}

// Lists the overdue ships that could be passed on, with their prices.
pub fn overdue(game: Game) -> Text {
  late = game.risks.filter(risk => risk.is_overdue(game.today) and risk.passed_for is none)
  if late.is_empty() { return "" }

  var rows: List<List<Text>> = [["No.", "Overdue", "Hull", "Late", "At risk", "\"pass\" costs"]]
  for risk in late {
    rows.push([
      "{risk.ship.number}",
      risk.ship.name,
      risk.inspected_hull?.name else "?",
      (game.today - risk.ship.passage.due()).with_noun("day", "days"),
      money.text(risk.exposure()),
      money.text(game.price_to_pass(risk)),
    ])
  }

  "\n" + prose.columns(rows, "rllrrr") + cover_warning(late)
}

fn treaty_page(game: Game, keep: Keep) -> Text {
  ships = game.risks.filter(risk => risk.cover?.keep == keep)
  names = ships.map(risk => {
    "{risk.ship.name} (No. {risk.ship.number}{if risk.passed_for is none { "" } else { ", passed on" }})"
  })

  terms = paragraph(
    "Your treaty at a keep of {treaty.keep_text(keep)} has the {prose.series(names)}. You've paid "
      + "{money.text(ships.sum(risk => risk.cover?.price else 0))} for it."
  )

  var met = Set<Storm>()
  for outcome in ships.filter_map(risk => risk.outcome) { met.add_all(storms.met_by(outcome)) }

  var rows: List<List<Text>> = [["Storm", "Known cost", "Repaid"]]
  for storm in met {
    cost = treaty.cost_on_treaty(ships, keep, storm)
    repaid = treaty.repaid(game.repayments, keep, storm)
    if cost > 0 {
      rows.push([storm.title(), money.text(cost), money.text(repaid)])
    }
  }

  if rows.size == 1 {
    return terms + paragraph("No storm is known to have cost it anything.")
  }

  terms + prose.columns(rows, "lrr")
}

pub fn treaties(game: Game) -> Text {
  var page = table_talk.keep_in_force(game.keep)
  for keep in Set.of(game.risks.filter_map(risk => risk.cover?.keep)) {
    page += "\n" + treaty_page(game, keep)
  }

  page
}

// Days in a row that have the same waters and weather share a line.
fn log_rows(log: [Entry]) -> List<List<Text>> {
  var rows = List<List<Text>>()
  for days in log.chunks_by(entry => (entry.waters, entry.weather)) {
    first = days[0]
    rows.push([
      calendar.text(first.day),
      days.size.with_noun("day", "days"),
      first.waters.label,
      weather_text(first),
      if days.any(entry => entry.loss is not none) { "(loss)" } else { "" },
    ])
  }

  rows
}

fn cover_text(cover: Cover?) -> Text {
  terms = cover else return ""
  " You paid the Widow Harcourt {money.text(terms.price)} to cover her, at a keep of "
    + "{treaty.keep_text(terms.keep)}."
}

// Returns a ship's policy, and her log and settlement once they're known.
pub fn papers(risk: Risk, today: Day) -> Text {
  passage = risk.ship.passage
  terms = paragraph(
    "The {risk.ship.name}, to {passage.lane.title}, worth {money.text(passage.value)} and insured "
      + "against {causes_text(risk.policy.causes)}. You signed for {risk.signed_share}%, at a "
      + "premium of {money.text(risk.premium)}.{cover_text(risk.cover)}"
  )

  var lines = List<List<Text>>()
  for line in risk.policy.lines { lines.push([line.insurer.title, "{line.share}%"]) }
  outcome = risk.outcome else return terms
    + prose.columns(lines, "lr")
    + paragraph("There's no word of her yet. By your reckoning: {whereabouts(risk, today)}.")

  for at, payment in outcome.payments { lines[at].push("paid {money.text(payment.amount)}") }
  terms
    + prose.columns(lines, "lrl")
    + paragraph("Her hull was {outcome.hull.name}, and her voyage went like this:")
    + prose.columns(log_rows(outcome.voyage.log), "rllll")
    + paragraph(story(risk, outcome))
}

pub proof fn papers_give_no_secret_away(one: Risk, other: Risk, today: Day) {
  require one.looks_like(other)

  claim papers(one, today) == papers(other, today)
}
