// Measures how each style of play fares over many games.
import ./game { capital }
import ./testing/styles { Style, played }

fn final_purses(style: Style) -> List<Int> {
  List.filled_by(200, seed => played(u64(seed), style).ledger.purse())
}

test "a player who quotes the usual loss without inspecting mostly loses money" {
  expect final_purses(:trusting).count(purse => purse < capital) > 115
}

test "a player who inspects and signs small shares mostly gains, and is hardly ever ruined" {
  purses = final_purses(:careful)
  expect purses.count(purse => purse > capital) > 150 and purses.count(purse => purse < 0) <= 2
}

test "the same good prices often ruin a player who signs for all they can" {
  expect final_purses(:greedy).count(purse => purse < 0) > 25
}
