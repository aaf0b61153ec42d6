// Makes an offer to order, for other modules' tests.
pub fn staged(ship: Ship, causes: [Cause], hull: Hull, luck: u64) -> Offer {
  Offer { ship, slip: Slip(causes), hull, worry: 150, luck }
}

// Returns this offer with other secrets. A hull that was inspected is no secret, and stays.
pub fn with_secrets(offer: Offer, hull: Hull) -> Offer {
  Offer {
    ..offer,
    hull: offer.inspected_hull() else hull,
    worry: 110 + 10 * Int(hull),
    luck: u64(Int(hull)),
  }
}

fn offers() -> List<Offer> {
  var rng = random.new(1)
  List.filled_by(1000, number => draw(number, "Amity", number % 180, edit rng))
}

test "a captain's answer depends on how near the price is to his limit" {
  hazards = Hazards { storm: 0, leak: 0, other: 100_000 }
  rates: List<Rate> = [10.4, 10.5, 13.6, 13.7, 16, 16.1, 20, 20.1]
  expect rates.map(rate => reply_to(rate, hazards, :fair, 160)) == [
    :agrees_eagerly,
    :agrees,
    :agrees,
    :agrees_grudgingly,
    :agrees_grudgingly,
    :hesitates,
    :hesitates,
    :scoffs,
  ]
}

test "a captain hears two prices, and no more" {
  var patient = copy offers()[0], impatient = copy offers()[0]
  expect patient.hear(100) == :scoffs and patient.talks == :refused(100)
  expect patient.hear(0.1) == :agrees_eagerly and patient.talks == :agreed(0.1)
  expect impatient.hear(100) == :scoffs and impatient.hear(99) == :scoffs
  expect impatient.talks == :left
}

test "a price that's fair for the average ship is taken mostly by bad ones, at a loss" {
  var takers = Map<Hull, Int>(), premiums = 0, claims = 0
  var all = offers()
  for edit offer in all {
    rate = Rate.of(offer.usual_cost()) else panic("the usual cost is a rate")
    if not offer.hear(rate).is_yes() { continue }
    takers.increment(offer.hull)
    premiums += rate.units
    claims += offer.cost_with(offer.hull).units
  }

  expect takers[:rotten] == all.count(offer => offer.hull == :rotten)
  expect takers[:sound] * 3 < all.count(offer => offer.hull == :sound)
  expect claims > premiums * 11 / 10
}

test "every slip names storms, and has room for the player" {
  for offer in offers() {
    expect offer.slip.causes.has(:storm) and offer.slip.open_share() >= 30
  }
}

test "only an inspection shows her hull" {
  var offer = copy offers()[each(0..8)]
  _ = offer.hear(5)
  expect offer.inspected_hull() is none
  offer.inspect()
  expect offer.inspected_hull() == offer.hull
}
