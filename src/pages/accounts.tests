import ../money { pounds }
import ../testing/printed { flat_lines }
import ../testing/staged { passed, settled, signed }

fn fleet() -> List<Risk> {
  [
    settled(1, :lisbon, [:storm], :wrecked_by_storm),
    settled(2, :lisbon, [:storm], :unharmed),
    signed(3, :jamaica, [:storm], 0),
    signed(4, :jamaica, [:storm], 0),
    signed(5, :riga, [:storm], 0),
  ]
}

test "the accounts show arrivals, wrecks and exposure by lane" {
  expect flat_lines(by_lane(fleet(), 0)) == [
    "Lane Arrivals Wrecks Claims At sea Exposure",
    "Lisbon 1 1 £250 0 £0",
    "Riga 0 0 £0 1 £250 ####",
    "Smyrna 0 0 £0 0 £0",
    "Newfoundland 0 0 £0 0 £0",
    "Carolina 0 0 £0 0 £0",
    "Jamaica 0 0 £0 2 £500 #######",
    "All lanes 1 1 £250 3 £750",
    "",
    "The bell was rung for the No1.",
  ]
}

test "an earlier month's news isn't counted again, but its ships at sea still are" {
  expect tally(fleet(), 62) == Tally { at_sea: 3, exposure: pounds(750) }
}

test "a ship that was passed on is still at sea, an arrival or a wreck, but costs nothing" {
  risks = [
    passed(1, :lisbon, :wrecked_by_storm, today: 100),
    passed(2, :smyrna, :unharmed, today: 100),
    passed(3, :smyrna, :wrecked_by_storm, today: 34),
    signed(4, :smyrna, [:storm], 0),
    passed(5, :riga, :unharmed, today: 0),
  ]

  expect flat_lines(by_lane(risks, 0)) == [
    "Lane Arrivals Wrecks Claims At sea Exposure",
    "Lisbon 0 1 £0 0 £0",
    "Riga 0 0 £0 1 £0",
    "Smyrna 1 0 £0 2 £250 ##########",
    "Newfoundland 0 0 £0 0 £0",
    "Carolina 0 0 £0 0 £0",
    "Jamaica 0 0 £0 0 £0",
    "All lanes 1 1 £0 3 £250",
    "",
    "The bell was rung for the No1.",
  ]
}
