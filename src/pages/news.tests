import ../policy { Cause }
import ../testing/printed { flat }
import ../testing/staged { busy_game, settled }

test "the news says when two losses were the same storm" {
  first = settled(1, :lisbon, [:storm], :wrecked_by_storm)
  second = settled(2, :smyrna, [:storm], :wrecked_by_storm)
  day = second.outcome?.voyage.news_day else panic("she's settled")
  expect not flat(of_day([second], day)).contains("same storm")
  expect flat(of_day([first, second], day)).ends_with(
    "The No1 and No2 were struck by the same storm. St Swithin's tempest has cost you £500 so far."
  )
}

// How a reader would take each phrase.
table Phrase | words: Str              | cause: Cause | is_fatal: Bool {
  sunk       | "went down in"          | :storm       | true
  dismasted  | "lost a mast"           | :storm       | false
  lightened  | "threw cargo overboard" | :storm       | false
  taken      | "was taken by pirates"  | :pirates     | true
  burned     | "burned"                | :fire        | true
  scorched   | "had a fire"            | :fire        | false
  foundered  | "opened her seams"      | :leak        | true
  soaked     | "sprang a leak"         | :leak        | false
}

test "the news tells each loss by its real cause, and says which aren't covered" (seed: u64) {
  set_time_limit(120s)
  for risk in busy_game(seed, 200).risks {
    outcome = risk.outcome else continue
    mishaps = outcome.voyage.log.filter(entry => entry.loss is not none)
    page = story(risk, outcome)
    told = page.split_text(" On ").list()
    expect told.size == 1 + mishaps.size and told[0].contains("LOST") == outcome.voyage.is_lost

    var worth = risk.ship.passage.value
    for at, entry in mishaps {
      loss = entry.loss else panic("it's a mishap")
      words = told[at + 1]
      phrase = Phrase.all.first_where(each => words.contains(each.words)) else panic("a phrase")
      worth -= loss.amount
      expect phrase.cause == loss.cause and phrase.is_fatal == (worth == 0)
      expect words.starts_with("{calendar.text(entry.day)}, {entry.waters.place},")
      expect words.contains("a loss of {money.text(loss.amount)}.")
      expect words.contains("doesn't name {loss.cause.name}") != risk.policy.causes.has(loss.cause)
    }
  }
}

test "other news doesn't repeat that two losses were the same storm" {
  wrecks = [1, 2].map(number => settled(number, :lisbon, [:storm], :wrecked_by_storm))
  later = settled(3, :jamaica, [:storm], :unharmed)
  page = flat(of_day(wrecks + [later], later.outcome?.voyage.news_day else panic("she's settled")))
  expect page.contains("is safe home") and not page.contains("same storm")
}
