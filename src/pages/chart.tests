import ../game { Game }
import ../sea { Storm, Weather }
import ../testing/printed { flat }
import ../testing/staged { busy_game, passed, signed, tempest_in_biscay }

fn three_ships() -> List<Risk> {
  [signed(1, :lisbon, [:storm], 0), signed(2, :smyrna, [:storm], 0), signed(3, :riga, [:storm], 0)]
}

test "the chart shows the storm, and the money that's in it" {
  rows = draw(tempest_in_biscay(), three_ships(), 7).lines()
  expect rows[3].contains("| 1 ship £250      |")
  expect rows[9..12] == [
    "| Caribbean        | Azores           | Biscay           | Levant           |",
    "|                  |                  | @@@ TEMPEST @@@  |                  |",
    "|                  |                  | 2 ships £500     |                  |",
  ]
}

test "the weekly report names the ships that a storm caught" {
  caught = "By your reckoning it caught the No1 and No2 this week, with £500 of yours aboard."
  expect flat(weather_report(tempest_in_biscay(), three_ships(), 7))
    == "Storm St Swithin's tempest is blowing in the Bay of Biscay. {caught}"
  expect flat(weather_report(tempest_in_biscay(), three_ships(), 10))
    == "Storm St Swithin's tempest has blown itself out. {caught}"
  expect weather_report(tempest_in_biscay(), three_ships(), each(0, 4, 14)) == ""
}

test "a ship that was passed on is neither on the chart nor in the weekly report" {
  risks = three_ships() + [passed(4, :lisbon, :unharmed, today: 0)]
  expect draw(tempest_in_biscay(), risks, 7) == draw(tempest_in_biscay(), three_ships(), 7)
  expect weather_report(tempest_in_biscay(), risks, 7)
    == weather_report(tempest_in_biscay(), three_ships(), 7)
}

fn report_in(state: Game) -> Text { flat(weather_report(state.sea, state.risks, state.today)) }

test "a gale that's still blowing on 30 December wasn't reported as over on the 23rd" {
  expect report_in(busy_game(2, 182)).contains("St Luke's gale is blowing")
  earlier = report_in(busy_game(2, 175))
  expect not earlier.contains("St Luke's gale has blown itself out")
  expect earlier.contains("St Luke's gale has run into another storm")
}

test "the two gales on the first day of game 768 have different names" {
  report = report_in(Game(768))
  expect report.count("gale is blowing") == 2
  expect report.count("St Swithin's gale") == 1
}

type DayOfWeek = Int where 1 <= it <= 7
type Force = Int where 0 <= it <= 2

// A storm that begins in the first week, in one of the two squares that a Lisbon ship crosses.
data Spell { force: Force, is_in_biscay: Bool, from: DayOfWeek, days: DayOfWeek }
type Spells = List<Spell> where it.size <= 6

fn Spell.storm(self, number: Size) -> Storm {
  Storm { number, peak: [Wind.gale, Wind.storm, Wind.tempest][@force] }
}

test "a storm is reported as over just when it is, however storms overlap" (spells: Spells) {
  var sea = Sea.fair()
  for number, spell in spells {
    storm = spell.storm(number)
    waters: Waters = if spell.is_in_biscay { :biscay } else { :channel }
    sea = sea.with_spell(Weather { wind: storm.peak, storm }, waters, spell.from, spell.days)
  }

  page = flat(weather_report(sea, three_ships(), 7))
  for number, spell in spells {
    title = spell.storm(number).title()
    is_over = spell.from + spell.days <= 7
    expect page.contains("{title} has blown itself out") == (page.contains(title) and is_over)
  }
}

test "each day's storm is in just one weekly report" {
  day = each(5..=14)
  gale = Weather { wind: :gale, storm: Storm { number: 0, peak: :gale } }
  sea = Sea.fair().with_spell(gale, :biscay, day, 1)
  for sitting in [7, 14, 21] {
    expect weather_report(sea, three_ships(), sitting).is_empty() == (sitting != day.round_up(7))
  }
}
