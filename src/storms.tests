import ./money { pounds }
import ./staged { settled, signed, tempest_in_biscay }

const swithin = Storm { number: 0, peak: :tempest }

test "ships on different lanes are reckoned to be in the same storm, each once" {
  risks = [
    signed(1, :lisbon, [:storm], 0),
    signed(2, :smyrna, [:storm], 0),
    signed(3, :riga, [:storm], 0),
  ]

  expect tracks(tempest_in_biscay(), risks, 1, 7).values()
    == [Track { waters: [:biscay], ships: ["No1", "No2"], exposure: pounds(500) }]
  expect tracks(tempest_in_biscay(), risks, 8, 14).is_empty()
}

test "a storm's toll counts the ships that met it, those it struck, and what the player paid" {
  toll = tolls([
    settled(1, :lisbon, [:storm], :wrecked_by_storm),
    settled(2, :smyrna, [:storm], :wrecked_by_storm),
    settled(3, :smyrna, [:fire], :wrecked_by_storm),
    settled(4, :lisbon, [:storm], :unharmed),
    settled(5, :riga, [:storm], :unharmed),
  ])[swithin]

  expect toll.met == 4 and toll.struck == ["No1", "No2", "No3"] and toll.cost == pounds(500)
}

test "a toll says nothing of a ship that there's no news of" {
  expect tolls([signed(1, :lisbon, [:storm], staged.luck_for(:lisbon, :wrecked_by_storm))])
    .is_empty()
}
