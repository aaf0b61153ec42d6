import ../lanes { Lane }
import ../money { pounds }
import ../session { Session }
import ../testing/play { sign_for, wait_until }
import ../testing/printed { flat, flat_lines }
import ../testing/staged { passed, settled, signed }

fn two_ships() -> Session {
  var playing = Session(7)
  _ = sign_for(edit playing, 1, 15, rate: 3)
  _ = sign_for(edit playing, 2, 10, rate: 3)
  playing
}

test "worst has each waters' largest gathering, and then the ships with no reckoning left" {
  var playing = two_ships()
  expect flat_lines(playing.answer("worst")) == [
    "Waters Worst day Ships At risk",
    "Channel 2 Jul Nos. 1 and 2 £1,625",
    "Biscay 5 Jul No. 1 £1,035",
    "Soundings 5 Jul No. 2 £590",
    "Rockall 9 Jul No. 2 £590",
    "Grand Banks 14 Jul No. 2 £590",
  ]

  _ = wait_until(edit playing, "5 Aug")
  expect flat_lines(playing.answer("worst")) == [
    "You have nothing at risk in any waters from tomorrow on.",
    "With no reckoning left: No. 2, £590.",
  ]
}

test "worst can count a share that isn't signed for, and changes nothing" {
  var playing = two_ships()
  expect flat_lines(playing.answer("worst 3 20")) == [
    "If you signed for 20% of the Success:",
    "Waters Worst day Ships At risk",
    "Channel 2 Jul Nos. 1, 2 and 3 £2,725 !!",
    "Soundings 5 Jul Nos. 2 and 3 £1,690",
    "Azores 9 Jul No. 3 £1,100",
    "Caribbean 15 Jul No. 3 £1,100",
    "Biscay 5 Jul No. 1 £1,035",
    "Rockall 9 Jul No. 2 £590",
    "Grand Banks 14 Jul No. 2 £590",
    "!! marks a sum that's greater than a purse of £2,048 15s.",
  ]

  untouched = two_ships().game
  expect playing.game.offers == untouched.offers and playing.game.risks == untouched.risks
  expect playing.game.ledger == untouched.ledger
}

test "worst refuses a wrong ship or share as sign does" {
  var playing = two_ships()
  _ = playing.answer("quote 3 3")
  operands = each("3 61", "9 10", "1 10", "3 0", "3 101", "x 10")
  expect playing.answer("worst {operands}") == playing.answer("sign {operands}")
  expect playing.game.risks.size == 2
}

test "once a price is agreed, worst shows beforehand just what it does after signing" {
  var playing = two_ships()
  _ = playing.answer("quote 3 3")
  share = each(7, 8, 60)
  foreseen = playing.answer("worst 3 {share}").cut('\n').1
  _ = playing.answer("sign 3 {share}")
  expect foreseen == playing.answer("worst")
}

test "ships that are settled or passed on have no stake" {
  risks = [
    settled(1, :lisbon, [:storm], :unharmed),
    passed(2, :lisbon, :unharmed, today: 0),
    signed(3, :lisbon, [:storm], 0),
  ]

  expect stakes(risks).map(stake => (stake.number, stake.sum)) == [(3, pounds(250))]
}

fn stake_on(number: Int, lane: Lane, sails: Day, sum: Pence) -> Stake {
  Stake { number, passage: Passage { lane, value: pounds(7000), sails }, sum }
}

test "only a sum that's greater than the purse is marked" {
  one = [stake_on(1, :lisbon, 1, pounds(100))]
  expect not page(one, pounds(100), 0).contains("!!")
  expect flat_lines(page(one, pounds(100) - 1, 0))[1..] == [
    "Channel 2 Jul No. 1 £100 !!",
    "Biscay 5 Jul No. 1 £100 !!",
    "!! marks a sum that's greater than a purse of £99 19s 11d.",
  ]
}

test "a crowd of ships fits the terminal" {
  crowd = List.filled_by(18, at => stake_on(64 + at, :newfoundland, 1, pounds(6300)))
  text = page(crowd, 0, 0)
  expect text.lines().all(line => line.char_count() <= 80)
  for stake in crowd { expect text.count(" {stake.number}") == 4 }
}

// Few sums and sailing days, so that there are ties.
data Venture { lane: Lane, week: Week, hundreds: Hundreds }
type Week = Int where 0 <= it <= 3
type Hundreds = Int where 1 <= it <= 3
type Ventures = List<Venture> where it.size <= 8
type DaysOn = Int where 0 <= it <= 45

test "worst agrees with a list of every gathering" (ventures: Ventures, days_on: DaysOn) {
  today = 21 + days_on
  purse = pounds(300)
  var fleet = List<Stake>(), crowds = Map<(Waters, Day), List<Stake>>(), lost = List<Stake>()
  for at, venture in ventures {
    stake = stake_on(9 - at, venture.lane, venture.week * 7 + 1, pounds(100 * venture.hundreds))
    fleet.push(stake)
    var is_reckoned = false
    for day in today + 1..today + 60 {
      waters = stake.passage.reckoning(day) else continue
      crowds.get_or_insert((waters, day), []).push(stake)
      is_reckoned = true
    }

    if not is_reckoned { lost.push(stake) }
  }

  var expected = List<Text>(), seen = Set<Waters>()
  for crowd in crowds.entry_list().sorted_by(crowd => {
    (-crowd.value.sum(stake => stake.sum), crowd.key.1, crowd.key.0.label)
  }) {
    (waters, day) = crowd.key
    if not seen.add(waters) { continue }
    sum = crowd.value.sum(stake => stake.sum)
    ships = prose.ship_numbers(crowd.value.map(stake => stake.number))
    expected.push(
      "{waters.label} {calendar.text(day)} {ships} {money.text(sum)}"
        + if sum > purse { " !!" } else { "" }
    )
  }

  text = page(fleet, purse, today)
  expect text.lines().filter(line => line.starts_with("  ") and line.contains("£")).map(flat)
    == expected
  expect text.contains("no reckoning") == (lost.size > 0)
  if lost.size > 0 {
    expect text.ends_with(", {money.text(lost.sum(stake => stake.sum))}.\n")
  }
}
