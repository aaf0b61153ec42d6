import ../testing/printed { flat }
import ../testing/staged { settled, signed }

fn holding(purse: Int) -> Ledger {
  var books = Ledger(game.capital)
  books.post(0, :claim_paid, game.capital - purse)
  books
}

test "the verdict reveals the hulls and the worst storm" {
  risks = [
    settled(1, :lisbon, [:storm], :wrecked_by_storm),
    settled(2, :smyrna, [:storm], :wrecked_by_storm),
    settled(3, :lisbon, [:storm], :unharmed),
  ]

  page = flat(text(:served_the_lease, holding(pounds(1575)), risks))
  expect page.contains("worn 3 3 2 £75 £500")
  expect page.contains("It had 3 of your ships in it, struck the No1 and No2, and cost you £500.")
  expect page.contains("You came with £2,000, and you leave with £1,575.")
}

test "the verdict says whether passing ships on was worth it" {
  var passed = signed(1, :lisbon, [:storm], staged.luck_for(:lisbon, :wrecked_by_storm))
  passed.pass_on(pounds(90))
  _ = passed.settle(100)
  expect flat(text(:retired, holding(pounds(1935)), [passed]))
    .contains("You paid old Quill £90, and he spared you £250 in claims.")
}

test "ruin says what's owed" {
  page = flat(text(:ruined, holding(-pounds(12)), [signed(1, :riga, [:storm], 0)]))
  expect page.contains("You owe £12 more than you have, with 1 ship still at sea.")
}

expect flat(text(:retired, holding(game.capital), []))
  .ends_with("You have at least enjoyed the coffee.")

test "the verdict doesn't count an inspected ship as uninspected" {
  fortune = staged.busy_game(7, 50).risks[0]
  expect flat(by_hull([fortune])).contains("worn 1 0 ")
}
