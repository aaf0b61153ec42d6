import ./money { pounds }
import ./testing/staged { luck_for, signed }

// Returns this risk with other secrets, if there's no news of her yet.
pub fn with_secrets(held: Risk, hull: Hull, fate: Voyage) -> Risk {
  if held.outcome is not none { return held }
  Risk { ..held, hull: held.inspected_hull else hull, voyage: fate }
}

fn wreck() -> Risk {
  signed(1, :lisbon, [:storm], luck_for(:lisbon, :wrecked_by_storm))
}

test "a wreck is paid for when the news comes, and only once" {
  var held = wreck()
  day = held.voyage.news_day
  expect held.settle(day - 1) is none and held.exposure() == pounds(250)
  expect held.settle(day) == pounds(250) and held.exposure() == 0
  expect held.settle(day + 1) is none
}

test "a wreck that was passed on costs the player nothing, and the owner is paid in full" {
  var held = wreck()
  held.pass_on(pounds(100))
  expect held.exposure() == 0 and held.settle(100) == 0
  outcome = held.outcome else panic("she's settled")
  expect outcome.payments == [
    Payment { insurer: :quill, amount: pounds(250) },
    Payment { insurer: :vandeput, amount: pounds(750) },
  ]
}
