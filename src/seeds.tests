// Tests what a seed brings: its ships, its captains, its weather and their fates.
import codec
import sha256
import ./game { Game }
import ./lanes
import ./money { Percent }
import ./names
import ./offer { Offer }
import ./testing/styles { played }

test "a seed gives a ship the same voyage, whatever else the player does" {
  greedy = played(3, :greedy)
  shared = played(3, :trusting).risks.filter_map(one => {
    other = try greedy.risks.first_where(each => each.ship.number == one.ship.number)
    (one.ship == other.ship, (try one.outcome).voyage == (try other.outcome).voyage)
  })

  expect shared.size > 5 and shared.all(pair => pair == (true, true))
}

// Returns every offer of the season, to a player who signs nothing.
fn season_of_offers(take game: Game) -> List<Offer> {
  var seen = List<Offer>()
  while game.ending() is none {
    seen += game.offers
    game.pass_day()
  }

  seen
}

// Players note down a game's number to play it again, so the digest mustn't change.
test "a seed keeps its ships, hulls, causes, replies, weather and fates" {
  var record = ""
  for seed in u64(0)..20 {
    game = Game(seed)
    for day in 0..365 {
      for waters in lanes.Waters.all { record.add("{game.sea.weather(day, waters)}") }
    }

    for offered in season_of_offers(game) {
      ship = offered.ship
      record.add("{ship.number} {ship.name} {ship.age} {ship.passage}")
      record.add("{offered.slip.causes} {offered.slip.lines} {offered.set_sail(game.sea)}")
      for tenths in 10..600 by 20 {
        var asked = copy offered
        record.add(asked.hear(Percent.units(tenths)).name)
      }
    }
  }

  expect codec.hex(sha256.sha256(record))[..16] == "5ac5e67bcf782e53"
}

test "game 6 has one Captain Carteret and one Captain Uring, and 81 captains in all" {
  ships = season_of_offers(Game(6)).map(offered => offered.ship)
  expect ships.filter(ship => ship.captain == "Carteret").map(ship => ship.number) == [3]
  expect ships.filter(ship => ship.captain == "Uring").map(ship => ship.number) == [10]
  expect ships.size == 81 and Set.of(ships.map(ship => ship.captain)).size == 81
  expect ships[11].number == 12 and ships[11].name == "Pearl" and ships[11].passage.lane == :smyrna
}

test "in any game, every captain and every ship has a name that no other has" (seed: u64) {
  ships = season_of_offers(Game(seed)).map(offered => offered.ship)
  expect Set.of(ships.flat_map(ship => [ship.captain, ship.name])).size == 2 * 81
}

test "a seed keeps the first captain to bear each of the usual surnames" {
  var record = ""
  for seed in u64(0)..20 {
    offers = season_of_offers(Game(seed))
    for name in names.captains {
      record.add(
        "{name} {offers.first_where(each => each.ship.captain == name)?.ship.number else 0} "
      )
    }
  }

  expect codec.hex(sha256.sha256(record))[..16] == "8245ab4d1ee66410"
}
