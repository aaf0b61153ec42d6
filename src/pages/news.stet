// The news that comes between sittings: what has become of each ship, and what the Widow repays.
import ../calendar { Day }
import ../money
import ../policy { Loss }
import ../risk { Outcome, Risk }
import ../storms
import ../treaty { Repayment }
import ../voyage { Entry }
import ./prose { labeled }
import ./wording { keep_text, weather_text }

fn mishap_text(entry: Entry, loss: Loss, is_fatal: Bool) -> Text {
  what = match (loss.cause, is_fatal) {
    (:storm, true) => "went down in {weather_text(entry)}"
    (:storm, false) if entry.day % 2 == 0 => "lost a mast in {weather_text(entry)}"
    (:storm, false) => "threw cargo overboard in {weather_text(entry)}"
    (:pirates, _) => "was taken by pirates"
    (:fire, true) => "burned to the waterline"
    (:fire, false) => "had a fire in her hold"
    (:leak, true) => "opened her seams and sank"
    (:leak, false) => "sprang a leak that spoiled her cargo"
  }

  "On {calendar.text(entry.day)}, {entry.waters.place}, she {what}, a loss of "
    + "{money.text(loss.amount)}."
}

pub fn story(risk: Risk, outcome: Outcome) -> Text {
  voyage = outcome.voyage
  name = "The {risk.ship.name} (No. {risk.ship.number})"
  lane = risk.ship.passage.lane.title
  days_late = voyage.news_day - risk.ship.passage.due()
  lateness = if days_late > 0 { ", {days_late.with_noun("day", "days")} late" } else { "" }

  var sentences: List<Text> = [
    if voyage.is_lost {
      "{name} is LOST on the {lane} voyage."
    } else if voyage.losses().is_empty() {
      "{name} is safe home from {lane}{lateness}."
    } else {
      "{name} limps home from {lane}{lateness}."
    },
  ]

  for at, entry in voyage.log {
    loss = entry.loss else continue
    sentences.push(mishap_text(entry, loss, voyage.is_lost and at == voyage.log.size - 1))
    if not risk.policy.causes.has(loss.cause) {
      sentences.push("Her policy doesn't name {loss.cause.name}, so the owner bears that.")
    }
  }

  covered = outcome.payments.sum(payment => payment.amount)
  if covered > 0 {
    sentences.push(
      "Her underwriters owe {money.text(covered)}, and you pay {money.text(outcome.player_pays())}."
    )
  }

  if risk.passed_for is some(price) {
    bill = policy.paid_by(outcome.payments, :quill)
    sentences.push(
      "You passed her to old Quill for {money.text(price)}, and "
        + if bill > price {
          "he groans as he pays {money.text(bill)}."
        } else if bill > 0 {
          "he pays only {money.text(bill)}."
        } else {
          "he lifts his cup to you."
        }
    )
  }

  sentences.join(" ")
}

// Returns the news that came today, which is empty on most days.
pub fn of_day(risks: [Risk], today: Day) -> Text {
  var page = ""
  for risk in risks {
    outcome = risk.outcome else continue
    if outcome.voyage.news_day == today {
      page += labeled(calendar.text(today), story(risk, outcome))
    }
  }

  if page.is_empty() { return page }

  for storm, toll in storms.tolls(risks) {
    if toll.last_news == today and toll.struck.size > 1 {
      page += labeled(
        "!!",
        "The {prose.series(toll.struck)} were struck by the same storm. {storm.title()} has cost "
          + "you {money.text(toll.cost)} so far.",
      )
    }
  }

  page
}

// Returns what the Widow repaid today, which is empty on most days.
pub fn of_repayments(repayments: [Repayment], today: Day) -> Text {
  var page = ""
  for repayment in repayments {
    if repayment.day != today { continue }
    page += labeled(
      calendar.text(today),
      "The Widow Harcourt repays you {money.text(repayment.amount)} for {repayment.storm.title()}, "
        + "above your keep of {keep_text(repayment.keep)}.",
    )
  }

  page
}
