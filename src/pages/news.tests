import ../policy { Cause }
import ../sea { Weather }
import ../testing/printed { flat, flat_lines }
import ../testing/staged { busy_game, luck_for, settled, signed }

test "a wreck's papers have her log, and what each underwriter paid" {
  page = flat(papers(settled(1, :lisbon, [:storm], :wrecked_by_storm), 100))
  expect page.contains("You signed for 25%, at a premium of £25.")
  expect page.contains("you 25% paid £250 Mr Vandeput 75% paid £750")
  expect page.contains("2 Jul 2 days Channel fair")
  expect page.contains("in the Bay of Biscay, she went down in St Swithin's tempest")
  expect page.ends_with("Her underwriters owe £1,000, and you pay £250.")
}

test "a wreck from a cause that isn't named costs nothing, and the news says why" {
  page = flat(papers(settled(1, :lisbon, [:fire], :wrecked_by_storm), 100))
  expect page.contains("you 25% paid £0 Mr Vandeput 75% paid £0")
  expect page.ends_with("Her policy doesn't name storm, so the owner bears that.")
}

test "until there's news, a wreck's papers look like any other ship's" {
  wreck = signed(1, :lisbon, [:storm], luck_for(:lisbon, :wrecked_by_storm))
  afloat = signed(1, :lisbon, [:storm], luck_for(:lisbon, :unharmed))
  expect papers(wreck, 14) == papers(afloat, 14)
  expect not papers(wreck, 14).contains("worn")
}

test "a ship is reckoned along her lane, and is overdue the day after she's due" {
  risk = signed(1, :lisbon, [:storm], 0)
  expect [0, 1, 8, 17, 18, 19].map(day => whereabouts(risk, day))
    == ["in port", "Channel", "Biscay", "Channel", "due today", "overdue"]
}

test "the news says when two losses were the same storm" {
  first = settled(1, :lisbon, [:storm], :wrecked_by_storm)
  second = settled(2, :smyrna, [:storm], :wrecked_by_storm)
  day = second.outcome?.voyage.news_day else panic("she's settled")
  expect not flat(of_day([second], day)).contains("same storm")
  expect flat(of_day([first, second], day)).ends_with(
    "The No1 and No2 were struck by the same storm. St Swithin's tempest has cost you £500 so far."
  )
}

fn describes(words: Str, weather: Weather) -> Bool {
  storm = weather.storm else return words == weather.wind.name
  words.ends_with(storm.title()) and words.starts_with("the edge") == (weather.wind != storm.peak)
}

// Returns the cells of the printed log's rows, with each row repeated for each of its days.
fn printed_days(page: Str) -> List<List<Text>> {
  var days = List<List<Text>>()
  for line in page.lines() {
    cells = line.split_text("  ").map(cell => Text(cell.trim())).filter(cell => not cell.is_empty())
    if cells.size < 4 { continue }
    days.grow_by(cells[1].cut(' ').0.to_int() else panic("a count of days"), cells)
  }

  days
}

test "a ship's papers have her causes, and the sea's weather for each day" (seed: u64) {
  set_time_limit(120s)
  state = busy_game(seed, 150)
  for risk in state.risks {
    page = papers(risk, state.today)
    terms = flat(page).cut_text("You signed").0
    for cause in Cause.all {
      expect terms.contains(" {cause.name}") == risk.policy.causes.has(cause)
    }

    outcome = risk.outcome else continue
    days = printed_days(page)
    expect days.size == outcome.voyage.log.size
    for at, entry in outcome.voyage.log {
      if at == 0 or days[at] != days[at - 1] { expect days[at][0] == calendar.text(entry.day) }
      expect days[at][2] == entry.waters.label
      expect describes(days[at][3], state.sea.weather(entry.day, entry.waters))
    }
  }
}

// How a reader would take each phrase.
table Phrase | words: Str              | cause: Cause | is_fatal: Bool {
  sunk       | "went down in"          | :storm       | true
  dismasted  | "lost a mast"           | :storm       | false
  lightened  | "threw cargo overboard" | :storm       | false
  taken      | "was taken by pirates"  | :pirates     | true
  burned     | "burned"                | :fire        | true
  scorched   | "had a fire"            | :fire        | false
  foundered  | "opened her seams"      | :leak        | true
  soaked     | "sprang a leak"         | :leak        | false
}

test "the news tells each loss by its real cause, and says which aren't covered" (seed: u64) {
  set_time_limit(120s)
  for risk in busy_game(seed, 200).risks {
    outcome = risk.outcome else continue
    mishaps = outcome.voyage.log.filter(entry => entry.loss is not none)
    page = story(risk, outcome)
    told = page.split_text(" On ").list()
    expect told.size == 1 + mishaps.size and told[0].contains("LOST") == outcome.voyage.is_lost

    var worth = risk.ship.passage.value
    for at, entry in mishaps {
      loss = entry.loss else panic("it's a mishap")
      words = told[at + 1]
      phrase = Phrase.all.first_where(each => words.contains(each.words)) else panic("a phrase")
      worth -= loss.amount
      expect phrase.cause == loss.cause and phrase.is_fatal == (worth == 0)
      expect words.starts_with("{calendar.text(entry.day)}, {entry.waters.place},")
      expect words.contains("a loss of {money.text(loss.amount)}.")
      expect words.contains("doesn't name {loss.cause.name}") != risk.policy.causes.has(loss.cause)
    }
  }
}

test "other news doesn't repeat that two losses were the same storm" {
  wrecks = [1, 2].map(number => settled(number, :lisbon, [:storm], :wrecked_by_storm))
  later = settled(3, :jamaica, [:storm], :unharmed)
  page = flat(of_day(wrecks + [later], later.outcome?.voyage.news_day else panic("she's settled")))
  expect page.contains("is safe home") and not page.contains("same storm")
}

test "the book has each ship's lane and due day, and her hull if it was inspected" {
  expect flat_lines(book(busy_game(7, 7))) == [
    "No. Ship Lane Hull Due Reckoned At risk",
    "1 Fortune Lisbon worn 19 Jul Biscay £69",
    "2 Cormorant Newfoundland ? 3 Aug Soundings £59",
    "3 Success Jamaica ? 11 Aug Soundings £55",
  ]
}
