import ./game
import ./money { Percent, pounds }
import ./session { Session, resume }
import ./testing/play { enter, sign_for, sign_inspected, wait_until }
import ./testing/printed { flat, flat_lines }
import ./testing/styles { played }

fn Session.paid_for(self, number: Int) -> Int {
  @game.risks[@game.page_of(number)].cover?.price else panic("she's covered")
}

test "a keep covers the inspected ships that are signed while it's in force" {
  var playing = Session(28)
  _ = enter(edit playing, "inspect 1, inspect 2, treaty 500, treaty off")
  expect playing.game.ledger.purse() == pounds(1990)
  expect not enter(edit playing, "worst 1 15").contains("Widow")
  expect not sign_for(edit playing, 1, 15, rate: 3).contains("Widow")

  expect enter(edit playing, "treaty 10000").contains("keep of £10,000")
  _ = enter(edit playing, "treaty 250")
  _ = sign_for(edit playing, 2, 15, rate: 3)
  reason = "The Widow Harcourt won't cover her, since you haven't inspected her."
  expect enter(edit playing, "worst 3 15").contains(reason)
  expect sign_for(edit playing, 3, 15, rate: 3).contains(reason)

  _ = enter(edit playing, "treaty 300")
  expect playing.game.risks.map(held => held.cover?.keep else 0) == [0, 250, 0]
}

test "a wrong keep is refused, and the old one stays in force" {
  var playing = Session(7)
  _ = enter(edit playing, "treaty 300")
  expect enter(edit playing, "treaty {each("249", "10001", "500.5", "-500", "on")}")
    .starts_with("A keep is")
  expect playing.game.keep == 300
}

test "worst and the receipt give the price that's paid, whatever rate was agreed" {
  var playing = Session(28)
  _ = enter(edit playing, "treaty 500, inspect 1, inspect 2")
  _ = sign_for(edit playing, 1, 15, rate: 3)
  foreseen = enter(edit playing, "worst 2 15")
  purse = playing.game.ledger.purse()
  rate = each(1, 3)
  receipt = sign_for(edit playing, 2, 15, Percent(rate))

  price = playing.paid_for(2)
  words = "The Widow Harcourt's price for her is {money.text(price)}, at a keep of £500."
  expect price > 0 and foreseen.contains(words) and receipt.contains(words)
  expect playing.game.ledger.purse() == purse + pounds(6 * rate) - price
}

fn price_after(commands: Str) -> Int {
  var playing = Session(28)
  _ = enter(edit playing, "inspect 1, inspect 2, quote 1 3, {commands}, treaty 500")
  _ = sign_for(edit playing, 2, 15, rate: 3)
  playing.paid_for(2)
}

test "her price rises with the share, up to all that's open" {
  var playing = Session(28)
  _ = enter(edit playing, "treaty 500, inspect 1, inspect 2")
  _ = sign_for(edit playing, 1, 15, rate: 3)
  prices = List.filled_by(60, at => playing.game.prospect(2, at + 1).cover?.price else 0)
  for at in 1..60 { expect 0 < prices[at - 1] < prices[at] < pounds(40 * at) }
}

test "only the ships of the same treaty make her dearer" {
  alone = price_after("treaty off")
  expect price_after("treaty 500, sign 1 15, treaty off") > alone
  expect price_after(each("sign 1 15", "treaty 501, sign 1 15")) == alone
}

test "a ship that's settled or passed on no longer crowds her treaty" {
  var playing = Session(28)
  _ = enter(edit playing, "treaty 250")
  _ = sign_inspected(edit playing, 2, 15, rate: 3)
  _ = wait_until(edit playing, "5 Aug")
  expect ventures(playing.game.risks, 250).size == 1
  _ = enter(edit playing, each("pass 2", "next, next"))
  expect ventures(playing.game.risks, 250).is_empty()
}

test "signing is refused just when the purse and the premium can't meet her price" {
  var rich = Session(28)
  _ = enter(edit rich, "treaty 250, inspect 2, quote 2 0.1")
  ready = copy rich.game
  _ = enter(edit rich, "sign 2 60")
  shortfall = rich.paid_for(2) - rich.game.risks[0].premium

  before = game.with_purse(ready, shortfall - 1)
  var poor = resume(before)
  expect enter(edit poor, "sign 2 60")
    .starts_with("The Widow Harcourt asks {money.text(rich.paid_for(2))}")
  expect poor.game.ledger == before.ledger and poor.game.offers == before.offers
  expect poor.game.risks.is_empty()

  var just = resume(game.with_purse(ready, shortfall))
  expect enter(edit just, "sign 2 60").starts_with("You sign")
  expect just.game.ledger.purse() == 0 and not just.is_over()
}

test "the marks in worst allow for her price" {
  var playing = Session(28)
  _ = enter(edit playing, "treaty 250, inspect 2, quote 2 3")
  foreseen = enter(edit playing, "worst 2 60")
  _ = enter(edit playing, "sign 2 60")
  expect foreseen.contains("!!") and foreseen.contains(enter(edit playing, "worst"))
}

test "the accounts have her rows once she has been paid, and in every later month" {
  var playing = Session(28)
  _ = enter(edit playing, "treaty 500, inspect 1, inspect 2")
  _ = sign_for(edit playing, 1, 1, rate: 3)
  expect playing.paid_for(1) == 0 and not enter(edit playing, "accounts").contains("Treaty")

  _ = sign_for(edit playing, 2, 15, rate: 3)
  paid = flat(money.column(-playing.paid_for(2)))
  expect enter(edit playing, "accounts")
    .contains("Treaty premiums {paid} Treaty recoveries £0 0s 0d")
  _ = wait_until(edit playing, "5 Aug")
  expect enter(edit playing, "accounts")
    .contains("Treaty premiums £0 0s 0d Treaty recoveries £0 0s 0d")
}

fn repays(date: Str, sum: Str, saint: Str, keep: Str = "£500") -> Text {
  "{date} The Widow Harcourt repays you {sum} for St {saint}'s tempest, above your keep of {keep}."
}

test "she repays what a storm costs above the keep, but not for pirates or an uncovered ship" {
  var playing = Session(28)
  _ = enter(edit playing, "treaty 500, inspect 1, inspect 2")
  for number in 1..=3 { _ = sign_for(edit playing, number, 15, rate: 3) }
  page = enter(edit playing, "retire")
  expect page.contains("you pay £600. {repays("13 Aug", "£100", "Swithin")}")
  expect page.contains("you pay £495.") and page.contains(repays("23 Aug", "£114 9s 6d", "Swithin"))
  expect page.contains("you pay £480.") and page.count("repays") == 2
  expect page.contains("Claims -£1,575 0s 0d") and page.contains("Treaty recoveries £214 9s 6d")

  paid = money.text(playing.paid_for(1) + playing.paid_for(2))
  expect page.contains("Harcourt {paid} in treaty premiums, and she repaid you £214 9s 6d in")
}

test "each treaty is counted alone, and she pays after I retire" {
  (keep, second) = each(("250", "£230"), ("500", "£480"))
  var playing = Session(28)
  _ = enter(edit playing, "treaty 500")
  _ = sign_inspected(edit playing, 2, 15, rate: 3)
  _ = enter(edit playing, "treaty {keep}")
  _ = sign_inspected(edit playing, 3, 15, rate: 3)
  page = enter(edit playing, "treaty off, retire")
  expect page.contains(repays("13 Aug", "£100", "Swithin")) and page.count("repays") == 2
  expect page.contains(repays("24 Aug", second, "Swithin", "£{keep}"))
}

test "a ship that's passed on adds no cost, and brings no refund" {
  var playing = Session(28)
  _ = enter(edit playing, "treaty 250")
  for number in [2, 3] { _ = sign_inspected(edit playing, number, 15, rate: 3) }
  _ = wait_until(edit playing, "5 Aug")
  purse = playing.game.ledger.purse()
  expect enter(edit playing, "pass 2").contains("your £488 8s twice")
  expect playing.game.ledger.purse() == purse - (pounds(488) + 8 * 12)

  page = enter(edit playing, "retire")
  expect page.contains(repays("24 Aug", "£230", "Swithin", "£250")) and page.count("repays") == 1
}

test "two storms that strike one ship each have their own keep" {
  var playing = Session(752)
  _ = enter(edit playing, "treaty 250")
  for number in [1, 2] { _ = sign_inspected(edit playing, number, 30, rate: 3) }
  page = enter(edit playing, "retire")
  expect page.contains(
    "you pay £884 15s 2d. {repays("14 Aug", "£58 8s 7d", "Stephen", "£250")} "
      + repays("14 Aug", "£326 6s 6d", "Swithin", "£250")
  )

  expect page.contains("you pay £385 4s 7d.") and page.count("repays") == 3
  expect page.contains("20 Aug The Widow Harcourt repays you £385 4s 7d for")
}

test "she pays before ruin is judged, but only for a ship that was signed under the treaty" {
  var covered = Session(1157)
  _ = enter(edit covered, "treaty 500")
  _ = sign_inspected(edit covered, 1, 35, rate: 3)
  page = flat(wait_until(edit covered, "19 Aug"))
  expect page.contains("you pay £2,450. 13 Aug The Widow Harcourt repays you £1,950 for")
  expect not covered.is_over()

  // The debt is the claim and the £5 inspection, less the £2,000 and the premium of £73 10s.
  var bare = Session(1157)
  var ruin =
    sign_inspected(edit bare, 1, 35, rate: 3) + enter(edit bare, each("book", "treaty 500"))
  ruin += wait_until(edit bare, "12 Aug") + enter(edit bare, "next")
  expect ruin.contains("You owe £381 10s more than you have") and not ruin.contains("repa")
  expect bare.game.ending() == :ruined and calendar.text(bare.game.today) == "13 Aug"
}

test "treaty shows the keep, and each treaty's ships, payments, storms and repayments" {
  var playing = Session(28)
  expect enter(edit playing, "treaty")
    == "No keep is in force, so the ships that you sign aren't covered."
  _ = enter(edit playing, "treaty 250")
  _ = sign_inspected(edit playing, 2, 15, rate: 3)
  _ = sign_for(edit playing, 1, 15, rate: 3)
  _ = enter(edit playing, "treaty 500")
  _ = sign_inspected(edit playing, 3, 15, rate: 3)
  _ = enter(edit playing, "treaty 700")
  first = "Your treaty at a keep of £250 has the Blessing (No. 2). You've paid "
    + "{money.text(playing.paid_for(2))} for it."
  second = "Your treaty at a keep of £500 has the Unicorn (No. 3). You've paid £0 for it."
  nothing = "No storm is known to have cost it anything."
  expect enter(edit playing, "treaty").starts_with("A keep of £700 is in force.")
  expect enter(edit playing, "treaty").ends_with("{first} {nothing} {second} {nothing}")

  _ = wait_until(edit playing, "26 Aug")
  swithin = "Storm Known cost Repaid St Swithin's tempest"
  expect enter(edit playing, "treaty")
    .ends_with("{first} {swithin} £600 £350 {second} {swithin} £480 £0")
}

test "treaty adds up a treaty's ships, and says which were passed on" {
  var playing = Session(28)
  _ = enter(edit playing, "treaty 250")
  for number in [2, 3] { _ = sign_inspected(edit playing, number, 15, rate: 3) }
  _ = wait_until(edit playing, "5 Aug")
  _ = enter(edit playing, "pass 2")
  _ = wait_until(edit playing, "26 Aug")
  expect enter(edit playing, "treaty").ends_with(
    "the Blessing (No. 2, passed on) and Unicorn (No. 3). You've paid "
      + "{money.text(playing.paid_for(2) + playing.paid_for(3))} for it. "
      + "Storm Known cost Repaid St Swithin's tempest £480 £230"
  )
}

test "book and log show a ship's keep" {
  var playing = Session(28)
  _ = enter(edit playing, "treaty 500, inspect 2")
  for number in [1, 2] { _ = sign_for(edit playing, number, 15, rate: 3) }
  _ = enter(edit playing, "treaty 900")
  expect flat_lines(playing.answer("book")) == [
    "No. Ship Lane Hull Due Reckoned At risk Keep",
    "1 Swallow Jamaica ? 11 Aug in port £495 none",
    "2 Blessing Smyrna worn 3 Aug in port £600 £500",
  ]

  expect not enter(edit playing, "log 1").contains("keep")
  expect enter(edit playing, "log 2")
    .contains("Harcourt {money.text(playing.paid_for(2))} to cover her, at a keep of £500.")
}

test "I'm warned that passing a ship gives up her cover, and the receipt says that it has" {
  var playing = Session(28)
  _ = enter(edit playing, "treaty 250")
  for number in [2, 3] { _ = sign_inspected(edit playing, number, 15) }
  warning = "Passing gives up the Widow's cover on No. 2."
  expect flat(wait_until(edit playing, "5 Aug")).count(warning) == 1
  expect enter(edit playing, "book").ends_with(warning)
  expect enter(edit playing, "pass 2")
    .ends_with("The Widow's cover on her ends, with no refund. He rates her hull as worn.")
  expect not enter(edit playing, "book").contains("Widow")
  expect enter(edit playing, "next").contains("Passing gives up the Widow's cover on No. 3.")

  page = enter(edit playing, "retire")
  expect page.contains(repays("24 Aug", "£230", "Swithin", "£250")) and page.count("repays") == 1
}

test "the warning names every covered ship that's overdue, and she pays if I keep them" {
  var playing = Session(28)
  _ = enter(edit playing, "treaty 250")
  for number in each([2, 3], [3, 2]) { _ = sign_inspected(edit playing, number, 15) }
  _ = wait_until(edit playing, "5 Aug")
  expect enter(edit playing, "next").contains("Passing gives up the Widow's cover on Nos. 2 and 3.")

  page = enter(edit playing, "retire")
  expect page.contains(repays("13 Aug", "£350", "Swithin", "£250"))
  expect page.contains(repays("24 Aug", "£480", "Swithin", "£250"))
}

test "there's no warning for an overdue ship that's in no treaty" {
  var playing = Session(28)
  _ = enter(edit playing, "treaty 250")
  _ = sign_inspected(edit playing, 2, 15)
  _ = enter(edit playing, "treaty off")
  _ = sign_inspected(edit playing, 3, 15)
  _ = wait_until(edit playing, "5 Aug")
  expect enter(edit playing, "next").contains("Passing gives up the Widow's cover on No. 2.")
  receipt = enter(edit playing, "pass 3")
  expect receipt.starts_with("Old Quill counts") and not receipt.contains("Widow")
}

test "a treaty changes no ship's voyage, and nothing that her owner is paid" (seed: u64) {
  set_time_limit(120s)
  bare = played(seed, :careful)
  covered = played(seed, :careful, 250)
  for held in covered.risks {
    twin = bare.risks.first_where(each => each.ship.number == held.ship.number) else continue
    expect held.ship == twin.ship and held.premium == twin.premium
    if not held.is_at_sea() and not twin.is_at_sea() { expect held.outcome == twin.outcome }
  }
}
