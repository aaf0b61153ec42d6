import ../money { Percent }
import ../testing/printed { flat }

test "an offer shows the usual loss for her age, until an inspection shows her own" {
  var state = Game(7)
  expect flat(offers(state)).contains("Ships of her age, 18 years, lose 6.6% on this voyage.")
  expect flat(inspection(state.inspect(1)))
    .ends_with("She's worn, and such hulls lose 6.9% on this voyage.")
  expect flat(offers(state)).contains("35%. Her hull is worn, and such hulls lose 6.9%. No. 2")
}

test "the offers show how the talks stand, and leave out a captain who has gone" {
  var state = Game(7)
  _ = state.quote(1, 9.5)
  _ = state.quote(2, 100)
  for _ in 0..2 { _ = state.quote(3, 100) }
  page = flat(offers(state))
  expect page.contains("He has agreed to 9.5%. No. 2") and page.ends_with("He has refused 100%.")
}

test "the opening and the help mention worst and treaty" {
  page = each(welcome(7), help())
  expect page.contains("worst") and page.contains("treaty")
  expect page.lines().all(line => line.char_count() <= 80)
}

// Reads the figure that's shown for an uninspected ship on 1 July.
fn odds_shown(seed: u64, number: Int) -> Percent {
  page = flat(describe(Game(seed).offers[number - 1]))
  (_, some(rest)) = page.cut_text(" years, lose ") else panic("she's uninspected")
  Percent.read(rest.cut('%').0) else panic("that's a percentage")
}

test "the odds on an offer allow for whether her captain asks for cover against leaks" {
  expect 10.8 <= odds_shown(157, 3) <= 11.8
  expect 13.1 <= odds_shown(157, 1) <= 14.1
  expect 6.3 <= odds_shown(7, 1) <= 6.9
}

test "Captain Abbot goes by his own hull, and not by the odds that are shown" {
  var state = Game(7)
  (offer, answer) = state.quote(1, 9.5)
  expect flat(reply(offer, 9.5, answer))
    .starts_with("Captain Abbot calls 9.5% robbery, walks to the door, comes back and agrees.")
}

expect flat(help()).contains("Passing a ship gives up the Widow's cover on her, with no refund.")
