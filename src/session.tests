// Plays whole games by typed lines, and checks the rules against the ships' logs and the printed
// page.
import ./lanes { Waters }
import ./money
import ./risk { Risk }
import ./sea { Weather }
import ./storms
import ./testing/clerk { Clerk }
import ./testing/printed { account_rows, flat }

// Takes up a game part of the way through, for other modules' tests.
pub fn resume(take game: Game) -> Session { Session { game } }

type Seat = Int where 0 <= it <= 2
type Tenths = Int where 1 <= it <= 300
type Part = Int where 1 <= it <= 100

// A changing keep is one of three by turns, so that a treaty is left and taken up again.
type KeepChoice = low | high | changing | off

type Move =
  | inspect(Seat)
  | quote(Seat, Tenths)
  | sign(Seat, Part)
  | buy(Seat, Part)
  | buy_inspected(Seat, Part)
  | treaty(KeepChoice)
  | pass_overdue
  | pass(u8)
  | log(u8)
  | look
  | nonsense(Text)

fn lines_for(move: Move, game: Game) -> List<Text> {
  first = game.today / 7 * 3 + 1
  match move {
    :inspect(seat) => ["inspect {first + seat}"]
    :quote(seat, tenths) => ["quote {first + seat} {tenths / 10}.{tenths % 10}"]
    :sign(seat, share) => ["sign {first + seat} {share}"]
    :buy(seat, share) => ["quote {first + seat} 3", "sign {first + seat} {share / 5 + 1}"]
    :buy_inspected(seat, share) => [
      "inspect {first + seat}",
      "quote {first + seat} 3",
      "sign {first + seat} {share / 5 + 1}",
    ]
    :treaty(:low) => ["treaty 250"]
    :treaty(:high) => ["treaty 10000"]
    :treaty(:changing) => ["treaty {250 + game.today / 14 % 3 * 50}"]
    :treaty(:off) => ["treaty off"]
    :pass_overdue => game.risks
      .filter(risk => risk.is_overdue(game.today))
      .first_items(1)
      .map(risk => "pass {risk.ship.number}")
    :pass(number) => ["pass {number}"]
    :log(number) => ["log {number}"]
    :look => ["offers", "chart", "worst", "worst {first} 30", "treaty", "help"]
    :nonsense(text) => ["x{text}"]
  }
}

// Makes the same moves every week, retires after `weeks` if the game lasts, and returns all that's
// printed. A clerk checks every line against his own books.
fn Session.play(edit self, moves: [Move], weeks: Int) -> Text {
  var page = weekly.page(@game), auditor = Clerk()
  for _ in 0..weeks {
    for move in moves {
      for line in lines_for(move, @game) { page += auditor.type_line(edit self, line) }
    }

    // The accounts so far are left off the page, where they'd count the month's money twice.
    expect auditor.type_line(edit self, "accounts").contains("Accounts to")
    page += auditor.type_line(edit self, "book") + auditor.type_line(edit self, "next")
    if @is_over() { return page }
  }

  page + auditor.type_line(edit self, "retire")
}

// Checks a settlement from the spec's words, and returns what the player paid.
fn check_settlement(risk: Risk) -> Int {
  outcome = risk.outcome else return 0
  var covered = 0, paid = 0, by_player = 0
  for entry in outcome.voyage.log {
    if entry.loss is some(loss) and risk.policy.causes.has(loss.cause) { covered += loss.amount }
  }

  for payment in outcome.payments {
    paid += payment.amount
    if payment.insurer == :player { by_player += payment.amount }
  }

  share = if risk.passed_for is none { risk.signed_share } else { 0 }
  expect paid == covered and covered <= risk.ship.passage.value
  expect (by_player * 100 - covered * share).abs() < 100
  by_player
}

fn check_game(game: Game, page: Str) {
  var skies = Map<(Int, Waters), Weather>(), claims = 0
  for risk in game.risks {
    expect risk.policy.lines.sum(line => line.share) == 100
    claims += check_settlement(risk)
    outcome = risk.outcome else {
      expect game.ending() == :ruined
      continue
    }

    // Her news is told once, and her log agrees with every other.
    expect flat(page).count("{calendar.text(outcome.voyage.news_day)} The {risk.ship.name} (") == 1
    for entry in outcome.voyage.log {
      expect skies.get_or_insert((entry.day, entry.waters), entry.weather) == entry.weather
    }
  }

  // The printed accounts have every penny once, and each month starts where the last one ended.
  expect account_rows(page, "Premiums").sum() == game.risks.sum(risk => risk.premium)
  expect account_rows(page, "Claims").sum() == -claims
  expect account_rows(page, "Inspections").sum() == -page.count("You row out") * money.pounds(5)
  expect account_rows(page, "Ships passed on").sum()
    == -game.risks.sum(risk => risk.passed_for else 0)
  paid = game.risks.sum(risk => risk.cover?.price else 0)
  repaid = game.repayments.sum(repayment => repayment.amount)
  expect repaid
    <= game.risks.sum(risk => if risk.cover is none { 0 } else { check_settlement(risk) })
  expect account_rows(page, "Treaty premiums").sum() == -paid
  expect account_rows(page, "Treaty recoveries").sum() == repaid
  expect flat(page)
      .contains("{money.text(paid)} in treaty premiums, and she repaid you {money.text(repaid)} in")
    == (paid + repaid > 0)
  expect [money.pounds(2000)] + account_rows(page, "In your purse")
    == account_rows(page, "Brought forward") + [game.ledger.purse()]

  for line in page.lines() { expect line.char_count() <= 80 }
}

type Moves = List<Move> where it.size <= 8
type Weeks = Int where 0 <= it <= 40

test "the rules hold in any game" (seed: u64, moves: Moves, weeks: Weeks) {
  set_time_limit(120s)
  var session = Session(seed)
  page = session.play(moves, weeks)
  expect session.is_over()
  check_game(session.game, page)
}

test "the rules hold in a busy game, which has accounts for every month" {
  var session = Session(each(1, 2, 3))
  moves: List<Move> = [:inspect(0), :buy(0, 4), :buy(1, 7), :buy(2, 12), :pass_overdue]
  page = session.play(moves, 40)
  check_game(session.game, page)

  expect session.game.ending() == :served_the_lease and session.game.risks.size > 70
  expect page.contains("is LOST") and page.contains("Old Quill counts")
  passed = session.game.risks.filter(risk => risk.passed_for is not none)
  expect passed.any(risk => risk.outcome?.voyage.is_lost == true)
  expect passed.any(risk => risk.outcome?.voyage.is_lost == false)
  for month in [
    "31 July", "31 August", "30 September", "31 October", "30 November", "31 December",
  ] {
    expect page.count("Accounts to {month} 1721") == 1
  }
}

test "the rules hold in a game that ends in ruin" {
  var session = Session(1)
  page = session.play([:buy(0, 100), :buy(1, 100), :buy(2, 100)], 40)
  check_game(session.game, page)
  expect page.contains("== RUINED")
}

test "the rules hold in games with several treaties, to the end of the lease and to ruin" {
  set_time_limit(120s)
  var games = List<Game>()
  for seed in u64(1)..=8 {
    var session = Session(seed)
    part = if seed % 2 == 0 { 25 } else { 70 }
    keep: KeepChoice = if seed <= 4 { :low } else { :changing }
    moves: List<Move> = [
      :treaty(keep),
      :buy_inspected(0, part),
      :buy(1, 4),
      :buy_inspected(2, part),
      :look,
    ]
    page = session.play(if seed % 3 == 0 { moves + [:pass_overdue] } else { moves }, 40)
    check_game(session.game, page)
    games.push(session.game)
  }

  // These show that the games reached the cases that matter.
  for ending in [Ending.ruined, Ending.served_the_lease] {
    expect games.any(game => game.ending() == ending and game.repayments.size > 1)
  }

  expect games.any(game => game.repayments.any(one => {
    game.repayments.any(other => other.storm == one.storm and other.keep != one.keep)
  }))
}

test "one repayment covers two ships whose news comes on the same day" {
  var session = Session(104)
  page = session.play([:treaty(:low), :buy_inspected(0, 70), :buy_inspected(1, 70)], 1)
  check_game(session.game, page)
  expect session.game.repayments.any(
    repayment => 2 <= session.game.risks.count(risk => {
      risk.outcome?.voyage.news_day == repayment.day
        and storms.cost_on_ship(repayment.storm, risk) > 0
    })
  )
}
