import ../testing/staged { signed }

test "a ship is reckoned along her lane, and is overdue the day after she's due" {
  risk = signed(1, :lisbon, [:storm], 0)
  expect [0, 1, 8, 17, 18, 19].map(day => whereabouts(risk, day))
    == ["in port", "Channel", "Biscay", "Channel", "due today", "overdue"]
}
