import ../policy { Cause }
import ../sea { Weather }
import ../testing/printed { flat }
import ../testing/staged { busy_game, luck_for, settled, signed }

test "a wreck's papers have her log, and what each underwriter paid" {
  page = flat(papers(settled(1, :lisbon, [:storm], :wrecked_by_storm), 100))
  expect page.contains("You signed for 25%, at a premium of £25.")
  expect page.contains("you 25% paid £250 Mr Vandeput 75% paid £750")
  expect page.contains("2 Jul 2 days Channel fair")
  expect page.contains("in the Bay of Biscay, she went down in St Swithin's tempest")
  expect page.ends_with("Her underwriters owe £1,000, and you pay £250.")
}

test "a wreck from a cause that isn't named costs nothing, and the news says why" {
  page = flat(papers(settled(1, :lisbon, [:fire], :wrecked_by_storm), 100))
  expect page.contains("you 25% paid £0 Mr Vandeput 75% paid £0")
  expect page.ends_with("Her policy doesn't name storm, so the owner bears that.")
}

test "until there's news, a wreck's papers look like any other ship's" {
  wreck = signed(1, :lisbon, [:storm], luck_for(:lisbon, :wrecked_by_storm))
  afloat = signed(1, :lisbon, [:storm], luck_for(:lisbon, :unharmed))
  expect papers(wreck, 14) == papers(afloat, 14)
  expect not papers(wreck, 14).contains("worn")
}

fn describes(words: Str, weather: Weather) -> Bool {
  storm = weather.storm else return words == weather.wind.name
  words.ends_with(storm.title()) and words.starts_with("the edge") == (weather.wind != storm.peak)
}

// Returns the cells of the printed log's rows, with each row repeated for each of its days.
fn printed_days(page: Str) -> List<List<Text>> {
  var days = List<List<Text>>()
  for line in page.lines() {
    cells = line.split_text("  ").map(cell => Text(cell.trim())).filter(cell => not cell.is_empty())
    if cells.size < 4 { continue }
    days.grow_by(cells[1].cut(' ').0.to_int() else panic("a count of days"), cells)
  }

  days
}

test "a ship's papers have her causes, and the sea's weather for each day" (seed: u64) {
  set_time_limit(120s)
  state = busy_game(seed, 150)
  for risk in state.risks {
    page = papers(risk, state.today)
    terms = flat(page).cut_text("You signed").0
    for cause in Cause.all {
      expect terms.contains(" {cause.name}") == risk.policy.causes.has(cause)
    }

    outcome = risk.outcome else continue
    days = printed_days(page)
    expect days.size == outcome.voyage.log.size
    for at, entry in outcome.voyage.log {
      if at == 0 or days[at] != days[at - 1] { expect days[at][0] == calendar.text(entry.day) }
      expect days[at][2] == entry.waters.label
      expect describes(days[at][3], state.sea.weather(entry.day, entry.waters))
    }
  }
}
