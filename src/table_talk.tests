import ./staged { flat }

test "an offer shows the usual loss for her age, until an inspection shows her own" {
  var state = Game(7)
  expect flat(offers(state)).contains("Ships of her age, 18 years, lose 7.4% on this voyage.")
  expect flat(inspection(state.inspect(1)))
    .ends_with("She's worn, and such hulls lose 6.9% on this voyage.")
  expect flat(offers(state)).contains("35%. Her hull is worn, and such hulls lose 6.9%. No. 2")
}

test "the offers show how the talks stand, and leave out a captain who has gone" {
  var state = Game(7)
  _ = state.quote(1, 9.5)
  _ = state.quote(2, 100)
  for _ in 0..2 { _ = state.quote(3, 100) }
  page = flat(offers(state))
  expect page.contains("He has agreed to 9.5%. No. 2") and page.ends_with("He has refused 100%.")
}

test "the opening and the help mention worst and treaty" {
  page = each(welcome(7), help())
  expect page.contains("worst") and page.contains("treaty")
  expect page.lines().all(line => line.char_count() <= 80)
}
