// A clerk who sits at the player's elbow and keeps a second set of books. He works from the offers,
// the typed lines and the rules, and takes nothing from the game's policies, payments or ledger.
import ../calendar { Day }
import ../game { Game }
import ../lanes { Lane }
import ../ledger { Item, Posting }
import ../money
import ../offer { Offer }
import ../pages/book
import ../pages/prose
import ../pages/table_talk
import ../policy { Line }
import ../sea { Storm }
import ../session { Session, resume }
import ../voyage { Voyage }
import ./play { enter }
import ./printed { flat, flat_lines, pence, price_listed }

// The first days of the months from July 1721 to June 1722.
const month_starts: List<Day> = [0, 31, 62, 92, 123, 153, 184, 215, 243, 274, 304, 335]

// `keep` is in pounds, and is none for a ship that the Widow doesn't cover.
data Deal { offer: Offer, share: Int, voyage: Voyage, keep: Int?, is_passed: Bool = false }

fn Deal.covered_loss(self) -> Int {
  @voyage.log
    .filter_map(entry => entry.loss)
    .filter(loss => @offer.slip.causes.has(loss.cause))
    .sum(loss => loss.amount)
}

// The player's line comes after those on the slip, and takes up their odd fraction of a penny.
fn Deal.bill(self) -> Int {
  if @is_passed { return 0 }
  earlier = @offer.slip.lines.sum(line => line.share)
  @covered_loss() * (earlier + @share) / 100 - @covered_loss() * earlier / 100
}

// A storm is blamed for as much of the bill as it did of the covered damage.
fn Deal.cost_on_ship(self, storm: Storm) -> Int {
  var damage = 0
  for entry in @voyage.log {
    if entry.loss is some(loss) and loss.cause == :storm and entry.weather.storm == storm {
      damage += loss.amount
    }
  }

  if damage == 0 { 0 } else { @bill() * damage / @covered_loss() }
}

fn Deal.at_risk(self, day: Day) -> Int {
  if @is_passed or @voyage.news_day <= day { 0 } else { @offer.ship.passage.value * @share / 100 }
}

fn Deal.can_be_passed(self, day: Day) -> Bool {
  not @is_passed and @offer.ship.passage.due() < day < @voyage.news_day
}

// Returns the terms as the player should have read them before signing.
fn Deal.terms(self) -> Text {
  passage = @offer.ship.passage
  causes = prose.series(@offer.slip.causes.map(cause => Text(cause.name)))
  "Worth {money.text(passage.value)}, due home {calendar.text(passage.due())}. Against {causes}. "
    + "{100 - @offer.slip.lines.sum(line => line.share)}% is open"
}

fn Deal.lines(self) -> List<Line> {
  signed =
    @offer.slip.lines + [Line { insurer: if @is_passed { :quill } else { :player }, share: @share }]
  rest = 100 - signed.sum(line => line.share)
  if rest == 0 { signed } else { signed + [Line { insurer: :vandeput, share: rest }] }
}

// `last_quotes` is in tenths of a percent, by ship.
pub type Clerk {
  deals: List<Deal> = [],
  postings: List<Posting> = [],
  last_quotes: Map<Int, Int> = Map(),
  inspected: Set<Int> = Set(),
  keep: Int? = none,
}

pub fn Clerk.new() -> Clerk { Clerk {} }

// Types a line, checks the game and its answer against the clerk's books, and returns the answer.
pub fn Clerk.type_line(edit self, edit playing: Session, line: Str) -> Text {
  before = copy playing.game
  page = playing.answer(line)
  @note_move(before, line.words().list(), flat(page))
  for day in before.today + 1..=playing.game.today {
    @note_news(day, flat(page))
    @note_recoveries(day, flat(page))
  }

  if line == "book" { @check_book(page, playing.game.today) }
  if line == "treaty" { @check_treaties(flat(page), playing.game.today) }

  @check_warning(flat(page), playing.game.today)
  @check_game(playing.game)
  for day in before.today..=playing.game.today {
    @check_page(flat(page.replace("#", "")), day)
    if day < playing.game.today and month_starts.has(day + 1) {
      expect page.count("Accounts to {calendar.long_text(day)} ") == 1
    }
  }

  page
}

fn number(word: Str) -> Int { word.to_int() else panic("a number") }

// Asks what the Widow wants, in a copy of the game.
fn price_foreseen(game: Game, ship: Int, share: Int) -> Int {
  var asking = resume(game)
  page = enter(edit asking, "worst {ship} {share}")
  (_, some(rest)) = page.cut_text("price for her is £") else panic("she has a price")
  pence(rest.cut_text(", at a keep").0)
}

// A move that was refused leaves nothing to note.
fn Clerk.note_move(edit self, before: Game, words: [Str], answer: Str) {
  match words {
    ["inspect", ship] if answer.starts_with("You row out") => @note_inspection(before, number(ship))
    ["treaty", keep] => @keep = keep.to_int()
    ["quote", ship, rate] if answer.contains("You may sign") => @note_quote(number(ship), rate)
    ["sign", ship, share] if answer.starts_with("You sign") => {
      @note_signature(before, number(ship), number(share), answer)
    }
    ["pass", ship] if answer.starts_with("Old Quill counts") => {
      @note_passing(before, number(ship), answer)
    }
    else => {}
  }
}

fn Clerk.note_inspection(edit self, before: Game, ship: Int) {
  _ = @inspected.add(ship)
  @postings.push(Posting { day: before.today, item: :inspection, amount: 1200 })
}

fn Clerk.note_quote(edit self, ship: Int, rate: Str) {
  tenths = if rate.contains(".") { number(rate.replace(".", "")) } else { number(rate) * 10 }
  @last_quotes[ship] = tenths
}

fn Clerk.note_signature(edit self, before: Game, ship: Int, share: Int, receipt: Str) {
  day = before.today
  offer =
    before.offers.first_where(each => each.ship.number == ship) else panic("she was at the table")
  keep = if @inspected.has(ship) { @keep } else { none }
  deal = Deal { offer, share, voyage: offer.set_sail(before.sea).1, keep }
  expect flat(table_talk.offers(before)).contains(deal.terms())
  amount = deal.at_risk(day) * @last_quotes[ship] / 1000
  expect receipt.contains(
    "pocket {money.text(amount)}. If she's lost to a named cause, you owe "
      + "{money.text(deal.at_risk(day))}."
  )

  @deals.push(deal)
  @postings.push(Posting { day, item: :premium, amount })
  expect receipt.contains("won't cover her") == (@keep is not none and keep is none)
  if keep is none { return }

  price = price_foreseen(before, ship, share)
  expect receipt.contains("price for her is {money.text(price)},") and price <= deal.at_risk(day)
  @postings.push(Posting { day, item: :treaty_premium, amount: price })
  expect @purse(day) >= 0
}

fn Clerk.note_passing(edit self, before: Game, ship: Int, receipt: Str) {
  day = before.today
  amount = price_listed(book.page(before), ship)
  edit deal =
    @deals.first_where(each => each.offer.ship.number == ship) else panic("she was signed for")
  expect day > deal.offer.ship.passage.due() and 0 < amount <= deal.at_risk(day)
  expect receipt.contains("your {money.text(amount)} twice")
  expect receipt.contains("The Widow's cover on her ends, with no refund. He rates her")
    == (deal.keep is not none)
  expect receipt.ends_with(
    if @inspected.has(ship) {
      "He rates her hull as {deal.offer.set_sail(before.sea).0.name}."
    } else {
      "He rates her by her age, since you haven't inspected her."
    }
  )

  deal.is_passed = true
  @postings.push(Posting { day, item: :passing, amount })
}

fn Clerk.note_news(edit self, day: Day, page: Str) {
  for deal in @deals {
    if deal.voyage.news_day != day { continue }
    @postings.push(Posting { day, item: :claim_paid, amount: deal.bill() })
    if deal.covered_loss() > 0 {
      expect page.contains(
        "owe {money.text(deal.covered_loss())}, and you pay {money.text(deal.bill())}."
      )
    }
  }
}

fn Clerk.cost_on_treaty(self, keep: Int, storm: Storm, day: Int) -> Int {
  @deals
    .filter(deal => deal.keep == keep and deal.voyage.news_day <= day)
    .sum(deal => deal.cost_on_ship(storm))
}

fn Clerk.excess(self, keep: Int, storm: Storm, day: Int) -> Int {
  max(@cost_on_treaty(keep, storm, day) - keep * 240, 0)
}

// Returns each keep with each storm that its ships met, for the ships heard of in these days.
fn Clerk.treaty_storms(self, first: Day, last: Day) -> Set<(Int, Storm)> {
  Set.of(@deals.filter(deal => first <= deal.voyage.news_day <= last).flat_map(deal => {
    deal.voyage.log.filter_map(entry => (try deal.keep, try entry.weather.storm))
  }))
}

// The Widow pays whatever a day's news has added to an excess.
fn Clerk.note_recoveries(edit self, day: Day, page: Str) {
  var count = 0
  for (keep, storm) in @treaty_storms(day, day) {
    amount = @excess(keep, storm, day) - @excess(keep, storm, day - 1)
    if amount == 0 { continue }
    count += 1
    @postings.push(Posting { day, item: :recovery, amount })
    expect page.contains(
      " {calendar.text(day)} The Widow Harcourt repays you {money.text(amount)} for "
        + "{storm.title()}, above your keep of £{keep.with_commas()}."
    )
  }

  expect page.count(" {calendar.text(day)} The Widow Harcourt repays") == count
}

fn Clerk.check_treaties(self, page: Str, day: Day) {
  in_force = if @keep is some(keep) { "A keep of £{keep.with_commas()} " } else { "No keep " }
  parts = page.split_text("Your treaty at a keep of £").list()
  keeps = Set.of(@deals.filter_map(deal => deal.keep)).keys()
  expect parts[0].starts_with(in_force) and parts.size == 1 + keeps.size
  for at, keep in keeps {
    part = parts[at + 1]
    expect part.starts_with("{keep.with_commas()} ")
    for deal in @deals {
      expect part.contains(" {deal.offer.ship.name} (No. {deal.offer.ship.number}")
        == (deal.keep == keep)
    }

    for (_, storm) in @treaty_storms(0, day) {
      cost = @cost_on_treaty(keep, storm, day)
      row = "{storm.title()} {money.text(cost)} {money.text(@excess(keep, storm, day))}"
      expect if cost > 0 { part.contains(row) } else { not part.contains(storm.title()) }
    }
  }
}

const warning = "Passing gives up the Widow's cover on"

// Any page that lists old Quill's prices names just the covered ships among them, and no other page
// has the warning.
fn Clerk.check_warning(self, page: Str, day: Day) {
  covered = @deals.filter(deal => deal.keep is not none and deal.can_be_passed(day))
  if page.cut_text("\"pass\" costs").1 is some(listed) and not covered.is_empty() {
    numbers = prose.ship_numbers(covered.map(deal => deal.offer.ship.number))
    expect listed.contains("{warning} {numbers}.") and page.count(warning) == 1
  } else {
    expect not page.contains(warning)
  }
}

fn ship_rows(page: Str) -> List<Text> {
  flat_lines(page).filter(row => row.words().first()?.to_int() is not none)
}

// The book has every ship at sea, and then those that could be passed on.
fn Clerk.check_book(self, page: Str, day: Day) {
  at_sea = @deals.filter(deal => deal.voyage.news_day > day)
  late = at_sea.filter(deal => deal.can_be_passed(day))
  rows = ship_rows(page.cut_text(warning).0)
  expect rows.size == at_sea.size + late.size
  for at, deal in at_sea + late {
    expect rows[at].starts_with("{deal.offer.ship.number} {deal.offer.ship.name} ")
    stake = if deal.is_passed { "passed" } else { money.text(deal.at_risk(day)) }
    keep = match deal.keep {
      some(pounds) => " £{pounds.with_commas()}"
      none => if at_sea.any(other => other.keep is not none) { " none" } else { "" }
    }

    expect if at < at_sea.size {
      rows[at].ends_with(" {stake}{keep}")
    } else {
      rows[at].contains(" {stake} £")
    }
  }
}

fn Clerk.check_game(self, game: Game) {
  expect game.ledger.postings == @postings and game.risks.size == @deals.size
  for at, deal in @deals {
    held = game.risks[at]
    expect held.ship == deal.offer.ship and held.policy.causes == deal.offer.slip.causes
    expect held.policy.lines == deal.lines()
    expect held.is_at_sea() == (game.today < deal.voyage.news_day)

    outcome = held.outcome else continue
    expect outcome.voyage == deal.voyage
    expect outcome.payments.sum(payment => payment.amount) == deal.covered_loss()
  }
}

// Returns what this item added to the purse, from one day to another.
fn Clerk.gain(self, item: Item, first: Day, last: Int) -> Int {
  total = @postings
    .filter(posting => posting.item == item and first <= posting.day <= last)
    .sum(posting => posting.amount)
  if item is :premium | :recovery { total } else { -total }
}

fn Clerk.purse(self, day: Int) -> Int { 2000 * 240 + Item.all.sum(item => @gain(item, 0, day)) }

fn lane_row(title: Str, deals: [Deal], first: Day, last: Day) -> Text {
  heard = deals.filter(deal => first <= deal.voyage.news_day <= last)
  arrivals = heard.count(deal => not deal.voyage.is_lost)
  wrecks = heard.count(deal => deal.voyage.is_lost)
  claims = money.text(heard.sum(deal => deal.bill()))
  at_sea = deals.count(deal => deal.voyage.news_day > last)
  "{title} {arrivals} {wrecks} {claims} {at_sea} {money.text(deals.sum(deal => deal.at_risk(last)))}"
}

// Returns the accounts that should be printed on this day, without their padding and bars.
fn Clerk.accounts(self, day: Day) -> Text {
  first = month_starts.last_where(start => start <= day) else panic("July begins on day 0")
  var rows: List<Text> = ["Lane Arrivals Wrecks Claims At sea Exposure"]
  for lane in Lane.all {
    on_lane = @deals.filter(deal => deal.offer.ship.passage.lane == lane)
    rows.push(lane_row(lane.title, on_lane, first, day))
  }

  rows.push(lane_row("All lanes", @deals, first, day))
  wrecks = @deals
    .filter(deal => deal.voyage.is_lost and first <= deal.voyage.news_day <= day)
    .map(deal => deal.offer.ship.name)
  if not wrecks.is_empty() {
    rows.push("The bell was rung for the {prose.series(wrecks)}.")
  }

  rows += [
    "Brought forward {money.column(@purse(first - 1))}",
    "Premiums {money.column(@gain(:premium, first, day))}",
    "Claims {money.column(@gain(:claim_paid, first, day))}",
    "Inspections {money.column(@gain(:inspection, first, day))}",
    "Ships passed on {money.column(@gain(:passing, first, day))}",
  ]

  if @gain(:treaty_premium, 0, day) != 0 or @gain(:recovery, 0, day) != 0 {
    rows.push("Treaty premiums {money.column(@gain(:treaty_premium, first, day))}")
    rows.push("Treaty recoveries {money.column(@gain(:recovery, first, day))}")
  }

  rows.push("In your purse {money.column(@purse(day))}")
  flat(rows.join(" "))
}

// Returns the text that's under a heading, up to the next rule.
fn section(page: Str, title: Str) -> Str? {
  (_, rest) = page.cut_text("{title} ")
  (_, body) = (try rest).cut(' ')
  (try body).cut_text(" --").0
}

// Checks any accounts and any weekly report that the page has for this day.
fn Clerk.check_page(self, page: Str, day: Day) {
  date = calendar.long_text(day)
  if section(page, "Accounts to {date}") is some(printed) { expect printed == @accounts(day) }
  if section(page, "== {date}") is some(printed) {
    at_sea = @deals.count(deal => deal.voyage.news_day > day)
    expect printed.starts_with(
      "Your purse holds {money.text(@purse(day))}. You have "
        + "{money.text(@deals.sum(deal => deal.at_risk(day)))} at risk, with "
        + "{at_sea.with_noun("ship", "ships")} at sea."
    )
  }
}
