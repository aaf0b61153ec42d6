// Makes an offer to order, for other modules' tests.
pub fn staged(ship: Ship, causes: [Cause], hull: Hull, luck: u64) -> Offer {
  Offer { ship, slip: Slip(causes), hull, worry: 150, luck }
}

// Returns this offer with other secrets. A hull that was inspected is no secret, and stays.
pub fn with_secrets(offer: Offer, hull: Hull) -> Offer {
  Offer {
    ..offer,
    hull: offer.inspected_hull() else hull,
    worry: 110 + 10 * Int(hull),
    luck: u64(Int(hull)),
  }
}

fn offers(count: Size = 1000) -> List<Offer> {
  var rng = random.new(1)
  List.filled_by(count, number => draw(number, "Amity", [], number % 180, edit rng))
}

test "a captain's answer depends on how near the price is to his limit" {
  hazards = Hazards { storm: 0, leak: 0, other: 100_000 }
  rates: List<Rate> = [10.4, 10.5, 13.6, 13.7, 16, 16.1, 20, 20.1]
  expect rates.map(rate => reply_to(rate, hazards, :fair, 160)) == [
    :agrees_eagerly,
    :agrees,
    :agrees,
    :agrees_grudgingly,
    :agrees_grudgingly,
    :hesitates,
    :hesitates,
    :scoffs,
  ]
}

test "a captain hears two prices, and no more" {
  var patient = copy offers()[0], impatient = copy offers()[0]
  expect patient.hear(100) == :scoffs and patient.talks == :refused(100)
  expect patient.hear(0.1) == :agrees_eagerly and patient.talks == :agreed(0.1)
  expect impatient.hear(100) == :scoffs and impatient.hear(99) == :scoffs
  expect impatient.talks == :left
}

test "a price that's fair for the average ship is taken mostly by bad ones, at a loss" {
  var takers = Map<Hull, Int>(), premiums = 0, claims = 0
  var all = offers()
  for edit offer in all {
    rate = Rate.of(offer.usual_cost()) else panic("the usual cost is a rate")
    if not offer.hear(rate).is_yes() { continue }
    takers.increment(offer.hull)
    premiums += rate.units
    claims += offer.cost_with(offer.hull).units
  }

  expect takers[:rotten] == all.count(offer => offer.hull == :rotten)
  expect takers[:sound] * 3 < all.count(offer => offer.hull == :sound)
  expect claims > premiums * 11 / 10
}

test "every slip names storms, and has room for the player" {
  for offer in offers() {
    expect offer.slip.causes.has(:storm) and offer.slip.open_share() >= 30
  }
}

test "only an inspection shows her hull" {
  var offer = copy offers()[each(0..8)]
  _ = offer.hear(5)
  expect offer.inspected_hull() is none
  offer.inspect()
  expect offer.inspected_hull() == offer.hull
}

type AgeGroup = young | middling | elderly

table age_group(years: Int) -> AgeGroup {
  2..=6  => :young
  7..=14 => :middling
  else   => :elderly
}

test "for each age and set of causes, the odds average what an inspection would show" {
  groups = offers(150_000).group_by(offer => (age_group(offer.ship.age), offer.slip.causes))
  expect groups.size == 3 * 8
  for _, alike in groups {
    shown = alike.sum(offer => offer.usual_cost().units)
    found = alike.sum(offer => offer.cost_with(offer.hull).units)
    expect (shown - found).abs() * 100 <= found * 4
  }
}

test "for each age, with leaks named or not, the odds are within 15% of the real losses" {
  set_time_limit(120s)
  var rng = random.new(2)
  seas = List.filled_by(997, _ => Sea(edit rng))
  groups =
    offers(100_000).group_by(offer => (age_group(offer.ship.age), offer.slip.causes.has(:leak)))
  expect groups.size == 3 * 2
  for _, alike in groups {
    shown = alike.sum(offer => offer.usual_cost().units)
    lost = alike.sum(offer => {
      (_, sailed) = offer.set_sail(seas[offer.ship.number % seas.size])
      policy.covered_loss(offer.slip.causes, sailed.losses()) * 1000 / offer.ship.passage.value
    })

    expect (shown - lost).abs() * 100 <= lost * 15
  }
}
