// Ships and seas that are made to order, for other modules' tests.
import ../game { Game }
import ../lanes { Lane }
import ../money
import ../offer { Ship }
import ../policy { Cause }
import ../risk { Risk }
import ../sea { Sea, Storm, Weather }
import ../voyage { Passage }

// St Swithin's tempest blows in the Bay of Biscay on 6, 7 and 8 July.
pub fn tempest_in_biscay() -> Sea {
  tempest = Weather { wind: :tempest, storm: Storm { number: 0, peak: :tempest } }
  Sea.fair().with_spell(tempest, :biscay, 5, 3)
}

// Signs for 25% of a worn ship that's worth £1,000, at 10%. She sails on 2 July, into the tempest
// if her lane crosses Biscay.
pub fn signed(number: Int, lane: Lane, causes: [Cause], luck: u64) -> Risk {
  passage = Passage { lane, value: money.pounds(1000), sails: 1 }
  ship = Ship { number, name: "No{number}", captain: "Vane", age: 10, passage }
  proposal = offer.staged(ship, causes, :worn, luck)
  risk.underwrite(proposal, 10, 25, tempest_in_biscay(), none)
}

pub type Fate = unharmed | wrecked_by_storm

// Returns a luck that gives such a ship this fate.
pub fn luck_for(lane: Lane, fate: Fate) -> u64 {
  sea = tempest_in_biscay()
  passage = Passage { lane, value: money.pounds(1000), sails: 1 }
  for luck in u64(0)..1000 {
    sailed = voyage.sail(sea, passage, :worn, luck)
    causes = sailed.losses().map(loss => loss.cause)
    if fate == :unharmed and causes.is_empty() { return luck }
    if fate == :wrecked_by_storm and sailed.is_lost and causes == [:storm] { return luck }
  }

  panic("no luck gives that fate")
}

pub fn settled(number: Int, lane: Lane, causes: [Cause], fate: Fate) -> Risk {
  var held = signed(number, lane, causes, luck_for(lane, fate))
  _ = held.settle(100)
  held
}

// Returns a ship that was passed on for £90, as she stands on this day.
pub fn passed(number: Int, lane: Lane, fate: Fate, today: Int) -> Risk {
  var held = signed(number, lane, [:storm], luck_for(lane, fate))
  held.pass_on(money.pounds(90))
  _ = held.settle(today)
  held
}

// Returns a game in which the player has signed for 1% of every ship, and inspected one a week, as
// it stands on this day.
pub fn busy_game(seed: u64, today: Int) -> Game {
  var state = Game(seed)
  while state.today < today and state.ending() is none {
    for seat, each in copy state.offers {
      if seat == 0 and state.ledger.purse() >= game.inspection_fee {
        _ = state.inspect(each.ship.number)
      }

      _ = state.quote(each.ship.number, 1)
      _ = state.sign(each.ship.number, 1)
    }

    state.pass_day()
  }

  state
}
