import ./staged { flat, luck_for, settled, signed }

test "a wreck's papers have her log, and what each underwriter paid" {
  page = flat(papers(settled(1, :lisbon, [:storm], :wrecked_by_storm), 100))
  expect page.contains("You signed for 25%, at a premium of £25.")
  expect page.contains("you 25% paid £250 Mr Vandeput 75% paid £750")
  expect page.contains("2 Jul 2 days Channel fair")
  expect page.contains("in the Bay of Biscay, she went down in St Swithin's tempest")
  expect page.ends_with("Her underwriters owe £1,000, and you pay £250.")
}

test "a wreck from a cause that isn't named costs nothing, and the news says why" {
  page = flat(papers(settled(1, :lisbon, [:fire], :wrecked_by_storm), 100))
  expect page.contains("you 25% paid £0 Mr Vandeput 75% paid £0")
  expect page.ends_with("Her policy doesn't name storm, so the owner bears that.")
}

test "until there's news, a wreck's papers look like any other ship's" {
  wreck = signed(1, :lisbon, [:storm], luck_for(:lisbon, :wrecked_by_storm))
  afloat = signed(1, :lisbon, [:storm], luck_for(:lisbon, :unharmed))
  expect papers(wreck, 14) == papers(afloat, 14)
  expect not papers(wreck, 14).contains("worn")
}

test "a ship is reckoned along her lane, and is overdue the day after she's due" {
  risk = signed(1, :lisbon, [:storm], 0)
  expect [0, 1, 8, 17, 18, 19].map(day => whereabouts(risk, day))
    == ["in port", "Channel", "Biscay", "Channel", "due today", "overdue"]
}

test "the news says when two losses were the same storm" {
  first = settled(1, :lisbon, [:storm], :wrecked_by_storm)
  second = settled(2, :smyrna, [:storm], :wrecked_by_storm)
  day = second.outcome?.voyage.news_day else panic("she's settled")
  expect not flat(of_day([second], day)).contains("same storm")
  expect flat(of_day([first, second], day)).ends_with(
    "The No1 and No2 were struck by the same storm. St Swithin's tempest has cost you £500 so far."
  )
}
