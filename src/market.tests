import ./sea { Storm, Weather }
import ./staged { tempest_in_biscay }

const to_lisbon = Passage { lane: :lisbon, value: 240_000, sails: 1 }

test "the price climbs as a ship stays missing after a storm" {
  rates = [19, 23, 26].map(day => overdue_rate(tempest_in_biscay(), to_lisbon, 10, [:storm], day))
  expect rates[0] < rates[1] < rates[2]
}

test "a ship that was only becalmed is cheaper than one that met a tempest" {
  becalmed = Sea.fair().with_spell(Weather { wind: :calm }, :biscay, 3, 9)
  expect overdue_rate(becalmed, to_lisbon, 10, [:storm], 19) < 10
  expect overdue_rate(tempest_in_biscay(), to_lisbon, 10, [:storm], 19) > 25
}

test "a storm adds nothing to the price of a policy that doesn't name it" {
  expect overdue_rate(tempest_in_biscay(), to_lisbon, 10, [:fire], 19) < 10
}

test "the market can't foresee tomorrow's storm" {
  tempest = Weather { wind: :tempest, storm: Storm { number: 1, peak: :tempest } }
  worse = tempest_in_biscay().with_spell(tempest, :channel, 20, 5)
  expect overdue_rate(worse, to_lisbon, 10, [:storm], 19)
    == overdue_rate(tempest_in_biscay(), to_lisbon, 10, [:storm], 19)
}

expect overdue_rate(Sea.fair(), to_lisbon, 10, [:storm], 300) == 61
