import ./game { Game }
import ./testing/staged { tempest_in_biscay }

const to_lisbon = Passage { lane: :lisbon, value: 240_000, sails: 1 }

fn fleet(sea: Sea, passage: Passage, hull: Hull) -> List<Voyage> {
  List.filled_by(500, index => sail(sea, passage, hull, u64(index)))
}

fn storm_losses(voyages: [Voyage]) -> Int {
  voyages.count(voyage => voyage.losses().any(loss => loss.cause == :storm))
}

test "with a fair wind, an unharmed ship sails her route and is home early" {
  voyages = fleet(Sea.fair(), to_lisbon, :sound).filter(voyage => voyage.losses().is_empty())
  expect voyages.size > 450
  for voyage in voyages {
    expect voyage.log.map(entry => entry.waters) == Lane.lisbon.route()
    expect voyage.news_day == 15 and not voyage.is_lost
  }
}

test "a storm strikes the ships that are in it, and no others" {
  expect storm_losses(fleet(tempest_in_biscay(), to_lisbon, :fair)) > 150
  expect storm_losses(fleet(tempest_in_biscay(), Passage { ..to_lisbon, lane: :riga }, :fair)) == 0
  expect storm_losses(fleet(tempest_in_biscay(), Passage { ..to_lisbon, sails: 8 }, :fair)) == 0
}

test "a worse hull suffers more in the same storm" {
  counts = Hull.all.map(hull => storm_losses(fleet(tempest_in_biscay(), to_lisbon, hull)))
  expect counts[0] < counts[1] < counts[2] < counts[3]
}

test "a wreck is overdue for a week before it's known, and so are some ships that come home" {
  voyages = fleet(tempest_in_biscay(), to_lisbon, :worn)
  is_late = voyages.filter(voyage => voyage.news_day > to_lisbon.due() + 7)
  expect is_late.count(voyage => voyage.is_lost) == voyages.count(voyage => voyage.is_lost)
  expect is_late.any(voyage => voyage.is_lost) and is_late.any(voyage => not voyage.is_lost)
}

test "word of a ship that's wrecked on 2 November, when she's due, comes by the 20th" {
  var game = Game(23)
  while game.today < 91 { game.pass_day() }
  salamander = game.offers[0]
  (_, voyage) = salamander.set_sail(game.sea)
  due = salamander.ship.passage.due()
  expect voyage.is_lost and voyage.log.last()?.day == due and calendar.text(due) == "2 Nov"
  expect calendar.text(voyage.news_day) == "20 Nov"
}

test "ships that meet have the same weather in their logs" (seed: u16, ships: List<(Lane, Hull)>) {
  var rng = random.new(seed), seen = Map<(Day, Waters), Weather>()
  sea = Sea(edit rng)
  for index, (lane, hull) in ships {
    passage = Passage { lane, value: 240_000, sails: 120 + index % 9 }
    for entry in sail(sea, passage, hull, rng.next()).log {
      expect seen.get_or_insert((entry.day, entry.waters), entry.weather) == entry.weather
    }
  }
}

// The proofs say that logs agree. This says that the weather in a log is the weather that she met.
test "only the weather in her log harms or delays a ship" (
  seed: u16,
  lane: Lane,
  hull: Hull,
  sails: u8,
  luck: u64,
) {
  var rng = random.new(seed), as_logged = Sea.fair()
  passage = Passage { lane, value: 240_000, sails }
  sailed = sail(Sea(edit rng), passage, hull, luck)
  for entry in sailed.log {
    as_logged = as_logged.with_spell(entry.weather, entry.waters, entry.day, 1)
  }

  expect sail(as_logged, passage, hull, luck) == sailed
}
