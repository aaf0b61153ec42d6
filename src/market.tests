import random
import ./lanes { Lane }
import ./money { pounds }
import ./sea { Storm, Weather }
import ./session { Session }
import ./testing/play { sign_for, sign_inspected, wait_until }
import ./testing/printed { flat, price_listed }
import ./testing/staged { tempest_in_biscay }

const to_lisbon = Passage { lane: :lisbon, value: 240_000, sails: 1 }

const likenesses: List<Likeness> = [
  :age(10),
  :hull(:sound),
  :hull(:fair),
  :hull(:worn),
  :hull(:rotten),
]

test "the price climbs as a ship stays missing after a storm" {
  rates =
    [19, 23, 26].map(day => overdue_rate(tempest_in_biscay(), to_lisbon, :age(10), [:storm], day))
  expect rates[0] < rates[1] < rates[2]
}

test "it climbs for each hull too, until it's the whole sum insured" {
  like: Likeness = :hull(each(Hull.all))
  rates = [19, 21, 23].map(day => overdue_rate(tempest_in_biscay(), to_lisbon, like, [:storm], day))
  expect rates[0] < rates[1] < rates[2]

  // Pirates have some of the missing, so only a policy that names every cause is sure to get there.
  expect overdue_rate(tempest_in_biscay(), to_lisbon, like, Cause.all, 30) == 100
}

test "a ship that was only becalmed is cheaper than one that met a tempest" {
  like = each(likenesses)
  becalmed = Sea.fair().with_spell(Weather { wind: :calm }, :biscay, 3, 9)
  expect overdue_rate(becalmed, to_lisbon, like, [:storm], 19) < 10
  expect overdue_rate(tempest_in_biscay(), to_lisbon, like, [:storm], 19) > 25
}

test "a storm adds nothing to the price of a policy that doesn't name it" {
  like = each(likenesses)
  expect overdue_rate(tempest_in_biscay(), to_lisbon, like, [:fire], 19) < 10
}

test "the market can't foresee tomorrow's storm" {
  like = each(likenesses)
  tempest = Weather { wind: :tempest, storm: Storm { number: 1, peak: :tempest } }
  worse = tempest_in_biscay().with_spell(tempest, :channel, 20, 5)
  expect overdue_rate(worse, to_lisbon, like, [:storm], 19)
    == overdue_rate(tempest_in_biscay(), to_lisbon, like, [:storm], 19)
}

// With no storm and no calm, what keeps a ship so late is a heavy loss to some other cause.
test "he keeps to his rule even if hardly any ship like her would be so late" {
  like = each(likenesses)
  day = each(35, 36, 37, 60, 300)
  expect overdue_rate(Sea.fair(), to_lisbon, like, [:storm], day) == 6
  expect overdue_rate(Sea.fair(), to_lisbon, like, Cause.all, day) == 100
}

test "he asks a tenth more than missing ships with her hull have lost, and 6% besides" {
  hull = each(Hull.all)
  causes: List<Cause> = each([:storm], [:pirates, :fire, :leak])
  storm = Weather { wind: :storm, storm: Storm { number: 0, peak: :storm } }
  sea = Sea.fair().with_spell(storm, :biscay, 5, 5)
  today = 19

  // He works out the chances and these ships are a sample, so the two only agree roughly.
  var rng = random.new(1), insured = 0, lost = 0
  for _ in 0..10_000 {
    sailed = voyage.sail(sea, to_lisbon, hull, rng.next())
    if sailed.news_day <= today { continue }
    insured += to_lisbon.value
    for entry in sailed.log {
      if entry.day <= today and entry.loss is some(loss) and causes.has(loss.cause) {
        lost += loss.amount
      }
    }
  }

  asked = overdue_rate(sea, to_lisbon, :hull(hull), causes, today)
  expect (asked.units - (lost * 1100 / insured + 60)).abs() <= 25
}

// The ships that are still missing on one day, and what they've lost to the named causes by then.
data Tally { missing: Int = 0, lost: Int = 0 }

test "on every day that one in a thousand like her would be missing, he asks what his rule gives" {
  set_time_limit(120s)
  var rng = random.new(each(0..30))
  sea = Sea(edit rng)
  passage = Passage { lane: Lane.all[rng.below(6)], value: 100_000, sails: rng.between(1, 183) }
  like: Likeness = if rng.chance(0.3) {
    :age(rng.between(2, 22))
  } else {
    :hull(Hull.all[rng.below(4)])
  }

  causes = Cause.all.filter(_ => rng.chance(0.6))

  ships = 100_000
  weights = Hull.all.map(hull => F64(like.share_with(hull)))
  var tallies = Map<Day, Tally>()
  for _ in 0..ships {
    hull = Hull.all[rng.weighted(weights) else panic("she has some hull")]
    sailed = voyage.sail(sea, passage, hull, rng.next())
    var lost = 0
    for day in passage.sails..sailed.news_day {
      if sailed.log.get(day - passage.sails)?.loss is some(loss) and causes.has(loss.cause) {
        lost += loss.amount
      }

      if day <= passage.due() { continue }
      edit tally = tallies.get_or_insert(day, Tally {})
      tally.missing += 1
      tally.lost += lost
    }
  }

  tallies.retain((_, tally) => tally.missing * 1000 >= ships)
  expect tallies.size > 7
  for day, tally in tallies {
    by_rule = tally.lost * 1100 / (tally.missing * passage.value) + 60

    // This allows for rounding, and for three times the most that the tally's standard error can
    // be.
    allowed = 2 + 3 * 550 / tally.missing.isqrt()
    expect (overdue_rate(sea, passage, like, causes, day).units - min(by_rule, 1000)).abs()
      <= allowed
  }
}

// Passes a ship on that day, and returns the price, which the weekly list, the book, the receipt
// and the purse all agree on. `rating` is the receipt's last sentence.
fn Session.pass_on(edit self, date: Str, number: Int, rating: Str) -> Int {
  price = price_listed(wait_until(edit self, date), number)
  expect price_listed(@answer("book"), number) == price

  purse = @game.ledger.purse()
  receipt = flat(@answer("pass {number}"))
  expect receipt.contains("your {money.text(price)} twice") and receipt.ends_with(rating)
  expect @game.ledger.purse() == purse - price
  price
}

test "a sound hull is priced as sound, and once passed on costs the player nothing" {
  var playing = Session(6)
  _ = sign_inspected(edit playing, 3, 10)
  _ = wait_until(edit playing, "5 Aug")
  expect playing.answer("pass 3").starts_with("Old Quill deals only in overdue ships")
  expect pounds(220) <= playing.pass_on("12 Aug", 3, "He rates her hull as sound.") <= pounds(280)

  page = flat(wait_until(edit playing, "26 Aug"))
  expect page.contains("24 Aug The Diligence (No. 3)")
  expect page.contains("Her underwriters owe £1,011 16s 11d, and you pay £0.")
}

test "a young ship with a rotten hull is priced as rotten" {
  var playing = Session(2)
  _ = sign_inspected(edit playing, 1, 10)
  expect pounds(205) <= playing.pass_on("12 Aug", 1, "He rates her hull as rotten.") <= pounds(255)
}

test "an old ship with a fair hull is priced as fair" {
  var playing = Session(5)
  _ = sign_inspected(edit playing, 2, 10)
  expect pounds(150) <= playing.pass_on("12 Aug", 2, "He rates her hull as fair.") <= pounds(200)
}

test "a sound hull with no excuse for being late is dear to pass on" {
  var playing = Session(31)
  _ = sign_inspected(edit playing, 3, 10)
  expect pounds(380) <= playing.pass_on("5 Aug", 3, "He rates her hull as sound.") <= pounds(400)
}

test "a ship in a treaty is priced by her hull, and then adds nothing to the Widow's payments" {
  var playing = Session(28)
  _ = playing.answer("treaty 250")
  for number in [2, 3] { _ = sign_inspected(edit playing, number, 15) }
  expect pounds(465) <= playing.pass_on("5 Aug", 2, "He rates her hull as worn.") <= pounds(520)

  page = flat(playing.answer("retire"))
  expect page.contains("24 Aug The Widow Harcourt repays you £230 for")
    and page.count("repays") == 1
}

// Pricing these by their hulls would tell the player what only an inspection should.
test "the same ships are priced by their ages if they weren't inspected" {
  (seed, number, date, price) = each(
    (6, 3, "12 Aug", "£429 16s"),
    (2, 1, "12 Aug", "£135 4s"),
    (5, 2, "12 Aug", "£290 9s 2d"),
    (31, 3, "5 Aug", "£269 4s"),
  )

  var playing = Session(u64(seed))
  _ = sign_for(edit playing, number, 10)
  rating = "He rates her by her age, since you haven't inspected her."
  expect money.text(playing.pass_on(date, number, rating)) == price
}

test "a very late ship's price is still close to his rule's" {
  (seed, signed_on, number, date, low, high) = each(
    (280, "29 Jul", 13, "23 Sep", 43, 110),
    (1188, "16 Dec", 75, "20 Jan", 72, 170),
    (1109, "22 Jul", 11, "7 Oct", 620, 680),
  )

  var playing = Session(u64(seed))
  _ = wait_until(edit playing, signed_on)
  _ = sign_inspected(edit playing, number, 20)
  expect pounds(low) <= price_listed(wait_until(edit playing, date), number) <= pounds(high)
}
