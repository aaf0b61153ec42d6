// Measures the Widow's takings for README.md's table, and exits with 1 if any is outside her range.
// It takes a quarter of an hour: `stet build slow/widow.stet -o tmp/widow && tmp/widow`.
import cores
import /src/money { Percent, pounds }
import /src/offer { Offer }
import /src/session { Session }

// `stake_limit` is the most that the player puts at risk on a ship. With no limit, they sign for
// all that's open. It and `keep` are in pounds.
data Trial { stake_limit: Int?, keep: Int, games: Size }

// The less often she pays, the more games it takes to measure.
const trials: List<Trial> = [
  Trial { stake_limit: 300, keep: 1000, games: 40_000 },
  Trial { stake_limit: 200, keep: 500, games: 40_000 },
  Trial { stake_limit: 500, keep: 1000, games: 8000 },
  Trial { stake_limit: 250, keep: 250, games: 4000 },
  Trial { stake_limit: 1000, keep: 500, games: 4000 },
  Trial { stake_limit: 1000, keep: 250, games: 4000 },
  Trial { stake_limit: none, keep: 2000, games: 4000 },
]

const first_seed = 10_001

fn bargain(edit playing: Session, offered: Offer, stake_limit: Int?) {
  number = offered.ship.number
  _ = playing.answer("inspect {number}")
  hull = playing.game.offers.first_where(each => each.ship.number == number)?.inspected_hull()
    else return  // The purse couldn't meet the fee.

  // The second price isn't heard if he has agreed to the first.
  for markup in [135, 110] {
    _ = playing.answer(
      "quote {number} {Percent.units(offered.cost_with(hull).units * markup / 100)}"
    )
  }

  var share = offered.slip.open_share()
  if stake_limit is some(limit) {
    share = min(share, pounds(limit) * 100 / offered.ship.passage.value)
  }

  _ = playing.answer("sign {number} {share}")
}

// Returns what she took and what she repaid.
fn play(seed: u64, trial: Trial) -> (Int, Int) {
  var playing = Session(seed)
  _ = playing.answer("treaty {trial.keep}")
  while not playing.is_over() {
    for offered in copy playing.game.offers.first_items(2) {
      bargain(edit playing, offered, trial.stake_limit)
    }

    _ = playing.answer("next")
  }

  whole_game = playing.game.ledger.statement(0)
  (whole_game.treaty_premiums, whole_game.recoveries)
}

fn main() -> u8 {
  var exit_code: u8 = 0
  for trial in trials {
    seeds = List.filled_by(trial.games, at => u64(first_seed + at))
    games = cores.map(seeds, seed => play(seed, trial))
    took = games.sum(game => game.0)
    repaid = games.sum(game => game.1)
    gain = F64(took - repaid) / F64(repaid) * 100.0
    stake = if trial.stake_limit is some(limit) { "£{limit} a ship" } else { "All that's open" }
    Console.print(
      "{stake} at a keep of £{trial.keep}: she took {money.text(took)} and repaid "
        + "{money.text(repaid)}, a gain of {gain.to_fixed(1)}%"
    )

    if not (5.0 <= gain <= 35.0) { exit_code = 1 }
  }

  exit_code
}
