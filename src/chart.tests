import ./game { Game }
import ./staged { flat, passed, signed, tempest_in_biscay }

fn three_ships() -> List<Risk> {
  [signed(1, :lisbon, [:storm], 0), signed(2, :smyrna, [:storm], 0), signed(3, :riga, [:storm], 0)]
}

test "the chart shows the storm, and the money that's in it" {
  rows = draw(tempest_in_biscay(), three_ships(), 7).lines()
  expect rows[3].contains("| 1 ship £250      |")
  expect rows[9..12] == [
    "| Caribbean        | Azores           | Biscay           | Levant           |",
    "|                  |                  | @@@ TEMPEST @@@  |                  |",
    "|                  |                  | 2 ships £500     |                  |",
  ]
}

test "the weekly report names the ships that a storm caught" {
  caught = "By your reckoning it caught the No1 and No2 this week, with £500 of yours aboard."
  expect flat(weather_report(tempest_in_biscay(), three_ships(), 7))
    == "Storm St Swithin's tempest is blowing in the Bay of Biscay. {caught}"
  expect flat(weather_report(tempest_in_biscay(), three_ships(), 10))
    == "Storm St Swithin's tempest has blown itself out. {caught}"
  expect weather_report(tempest_in_biscay(), three_ships(), each(0, 4, 14)) == ""
}

test "a ship that was passed on is neither on the chart nor in the weekly report" {
  risks = three_ships() + [passed(4, :lisbon, :unharmed, today: 0)]
  expect draw(tempest_in_biscay(), risks, 7) == draw(tempest_in_biscay(), three_ships(), 7)
  expect weather_report(tempest_in_biscay(), risks, 7)
    == weather_report(tempest_in_biscay(), three_ships(), 7)
}

test "a gale that's still blowing on 30 December wasn't reported as over on the 23rd" {
  var state = Game(2), reports = Map<Text, Text>()
  while state.is_open_for_business() {
    reports[calendar.text(state.today)] = flat(weather_report(state.sea, state.risks, state.today))
    for each in copy state.offers {
      _ = state.quote(each.ship.number, 1)
      _ = state.sign(each.ship.number, 1)
    }

    state.pass_day()
  }

  expect reports["30 Dec"].contains("St Luke's gale is blowing")
  expect not reports["23 Dec"].contains("St Luke's gale has blown itself out")
}
