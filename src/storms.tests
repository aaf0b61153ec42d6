import ./money { pounds }
import ./testing/staged { busy_game, settled, signed, tempest_in_biscay }

const swithin = Storm { number: 0, peak: :tempest }

test "ships on different lanes are reckoned to be in the same storm, each once" {
  risks = [
    signed(1, :lisbon, [:storm], 0),
    signed(2, :smyrna, [:storm], 0),
    signed(3, :riga, [:storm], 0),
  ]

  expect tracks(tempest_in_biscay(), risks, 1, 7).values()
    == [Track { waters: [:biscay], ships: ["No1", "No2"], exposure: pounds(500) }]
  expect tracks(tempest_in_biscay(), risks, 8, 14).is_empty()
}

test "a storm's toll counts the ships that met it, those it struck, and what the player paid" {
  toll = tolls([
    settled(1, :lisbon, [:storm], :wrecked_by_storm),
    settled(2, :smyrna, [:storm], :wrecked_by_storm),
    settled(3, :smyrna, [:fire], :wrecked_by_storm),
    settled(4, :lisbon, [:storm], :unharmed),
    settled(5, :riga, [:storm], :unharmed),
  ])[swithin]

  expect toll.met == 4 and toll.struck == ["No1", "No2", "No3"] and toll.cost == pounds(500)
}

test "a toll says nothing of a ship that there's no news of" {
  expect tolls([signed(1, :lisbon, [:storm], staged.luck_for(:lisbon, :wrecked_by_storm))])
    .is_empty()
}

test "a storm is blamed for its own damage, and for no other loss" (seed: u64) {
  set_time_limit(120s)
  risks = busy_game(seed, 200).risks
  for storm, toll in tolls(risks) {
    var struck = List<Text>(), damage = 0
    for risk in risks {
      outcome = risk.outcome else continue
      for entry in outcome.voyage.log {
        if entry.weather.storm == storm and entry.loss is some(loss) and loss.cause == :storm {
          _ = struck.push_unique(risk.ship.name)
          damage += loss.amount
        }
      }
    }

    // The player has 1% of each ship. Her bill is rounded to a penny, and so is the storm's part.
    expect toll.struck == struck and (toll.cost * 100 - damage).abs() <= 200 * struck.size
  }
}
