// Checks that nothing printed depends on an uninspected hull, on a ship's fate before there's news
// of her, or on weather that's still to come. A game is compared with twins that differ in those.
import ./game { Game }
import ./lanes { Waters }
import ./offer
import ./pages/verdict
import ./pages/weekly
import ./policy { Loss }
import ./risk { Risk }
import ./sea { Sea, Storm, Weather }
import ./session { Session, resume }
import ./testing/play { sign_for, sign_inspected, wait_until }
import ./testing/printed { flat }
import ./voyage { Entry, Hull, Voyage }

// Whatever a secret really is, it differs from the one in at least one of these.
type Twin = blessed | doomed

fn twin_of(real: Game, twin: Twin, sea: Sea, days_to_news: Int) -> Game {
  hull: Hull = if twin == :blessed { :sound } else { :rotten }
  offers = real.offers.map(each => offer.with_secrets(each, hull))
  risks = real.risks.map(held => {
    risk.with_secrets(held, hull, fate(held, twin, sea, real.today + days_to_news))
  })

  game.with_parts(real, sea, offers, risks)
}

// A doomed ship is lost on her first day, to a cause that every policy names.
fn fate(held: Risk, twin: Twin, sea: Sea, news_day: Int) -> Voyage {
  passage = held.ship.passage
  loss: Loss? = if twin == :doomed { Loss { cause: :storm, amount: passage.value } } else { none }
  weather = sea.weather(passage.sails, :channel)
  log: List<Entry> = [Entry { day: passage.sails, waters: :channel, weather, loss }]
  Voyage { log, is_lost: twin == :doomed, news_day }
}

fn with_tempest_tomorrow(real: Game) -> Sea {
  tempest = Weather { wind: :tempest, storm: Storm { number: 99, peak: :tempest } }
  var sea = copy real.sea
  for waters in Waters.all { sea = sea.with_spell(tempest, waters, real.today + 1, 30) }
  sea
}

// Returns the answers to these lines, which are typed in a copy of the game.
fn answers(state: Game, lines: [Text]) -> List<Text> {
  var playing = resume(state)
  lines.map(line => playing.answer(line))
}

// Returns all that the player can learn today, short of an inspection or a captain's reply.
fn observe(state: Game) -> List<Text> {
  numbers = state.offers.map(each => each.ship.number)
    + state.risks.filter(held => held.is_at_sea()).map(held => held.ship.number)
    + state.risks.filter(held => not held.is_at_sea()).last_items(1).map(held => held.ship.number)
    + [99]

  var seen: List<Text> = [weekly.page(state), verdict.text(:ruined, state.ledger, state.risks)]
  for number in numbers {
    lines: List<Text> = ["log {number}", "sign {number} 100", "sign {number} 1", "pass {number}"]
    seen += answers(state, ["worst {number} 30", "worst {number} 100"] + lines + ["log {number}"])
    seen += answers(state, ["treaty 250", "worst {number} 30", "sign {number} 30", "treaty"])
    seen += answers(state, ["inspect {number}"]).filter(page => not page.starts_with("You row out"))
    seen += answers(state, ["quote {number} 5"]).filter(page => not page.starts_with("Captain"))
  }

  seen + answers(state, ["offers", "book", "chart", "worst", "treaty", "accounts"])
}

// Returns what was seen, which is the same in the game and its twins.
fn check_secrets(real: Game) -> Text {
  seen = observe(real)
  blessed = observe(twin_of(real, :blessed, real.sea, 1))
  doomed = observe(twin_of(real, :doomed, with_tempest_tomorrow(real), 30))
  for at, page in seen { expect blessed[at] == page and doomed[at] == page }
  expect blessed.size == seen.size and doomed.size == seen.size

  // A week that brings no news tells nothing either.
  week = answers(twin_of(real, :blessed, real.sea, 8), ["next"])
  expect answers(twin_of(real, :doomed, real.sea, 30), ["next"]) == week

  flat((seen + week).join(""))
}

// What the player does about one captain.
data Dealing { inspects: Bool, quote: Quote, signs: Bool }
type Quote = nothing | low | high

fn Session.deal(edit self, dealings: [Dealing; 3]) {
  for seat, dealing in dealings {
    number = @game.today / 7 * 3 + 1 + seat
    if dealing.inspects { _ = @answer("inspect {number}") }
    if dealing.quote != :nothing {
      _ = @answer("quote {number} {if dealing.quote == :low { 1 } else { 100 }}")
    }

    if dealing.signs { _ = @answer("sign {number} 2") }
  }
}

type Weeks = Int where 0 <= it <= 30

test "secrets are kept in any game" (
  seed: u64,
  dealings: [Dealing; 3],
  weeks: Weeks,
  has_treaty: Bool,
) {
  set_time_limit(120s)
  var playing = Session(seed)
  if has_treaty { _ = playing.answer("treaty 250") }
  for _ in 0..weeks {
    playing.deal(dealings)
    _ = playing.answer("next")
  }

  playing.deal(dealings)
  _ = check_secrets(playing.game)
}

test "old Quill names the hull of an overdue ship only if she was inspected" {
  inspects = each(true, false)
  var playing = Session(6)
  _ = if inspects { sign_inspected(edit playing, 3, 2) } else { sign_for(edit playing, 3, 2) }
  _ = wait_until(edit playing, "12 Aug")

  seen = check_secrets(playing.game)
  expect seen.contains("Old Quill counts") and seen.contains("He rates her hull as") == inspects
}

test "secrets are kept on every page and in every refusal" {
  set_time_limit(120s)
  blind = Dealing { inspects: false, quote: :low, signs: true }
  wary = Dealing { inspects: true, quote: :low, signs: false }
  careful = Dealing { ..wary, signs: true }
  dear = Dealing { inspects: false, quote: :high, signs: false }

  var playing = Session(1), seen = ""
  for week in 0..14 {
    _ = playing.answer(if week % 4 == 3 { "treaty off" } else { "treaty 250" })
    playing.deal(if week % 2 == 0 { [dear, wary, careful] } else { [blind, blind, wary] })
    seen += check_secrets(playing.game) + check_secrets(game.with_purse(playing.game, 0))
    if playing.game.risks.first_where(held => held.is_overdue(playing.game.today)) is some(late) {
      _ = playing.answer("pass {late.ship.number}")
      seen += check_secrets(playing.game)
    }

    _ = playing.answer("next")
  }

  // These show that the comparison reached each refusal, and each page with something on it.
  for words in [
    "isn't at your table",
    "haven't signed for",
    "been over her already",
    "no time for another",
    "more than you have.",
    "your word stands",
    "Agree on a price first",
    "is still open",
    "deals only in overdue",
    "worry already",
    "her policy is settled",
    "He has refused",
    "You sign for 1%",
    "Old Quill counts",
    "He rates her by her age",
    "\"pass\" costs",
    "By your reckoning it caught",
    "no word of her yet",
    "Worst day",
    "If you signed for 30%",
    "price for her is",
    "won't cover her",
    "The Widow Harcourt asks",
    "Your treaty at a keep",
    "no reckoning left",
    "Accounts to 31 July",
    "== RUINED",
  ] {
    expect seen.contains(words)
  }
}
