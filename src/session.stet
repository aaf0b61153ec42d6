// Turns each line that the player types into the lines that answer it.
import ./calendar
import ./command { Command, Mistake }
import ./game { Ending, Game, Refusal }
import ./money
import ./pages/accounts
import ./pages/book
import ./pages/chart
import ./pages/log
import ./pages/news
import ./pages/prose { paragraph }
import ./pages/table_talk
import ./pages/treaties
import ./pages/verdict
import ./pages/worst { Stake }
import ./policy { Share }

pub type Session { pub readonly game: Game, has_quit: Bool = false }

pub fn Session.new(seed: u64) -> Session { Session { game: Game(seed) } }

pub fn Session.is_over(self) -> Bool { @has_quit or @game.ending() is not none }

pub fn Session.answer(edit self, line: Str) -> Text {
  order = (command.parse(line) catch e { return table_talk.mistake(e) }) else return ""
  @obey(order) catch e { table_talk.refusal(e) }
}

fn Session.obey(edit self, order: Command) -> Text {
  match order {
    :inspect(number) => table_talk.inspection(@game.inspect(number))
    :quote(number, rate) => {
      (offer, reply) = @game.quote(number, rate)
      table_talk.reply(offer, rate, reply)
    }
    :sign(number, share) => table_talk.signature(@game.sign(number, share), @game.keep)
    :pass(number) => table_talk.passing(@game.pass_on(number))
    :treaties => treaties.page(@game)
    :set_keep(keep) => {
      @game.set_keep(keep)
      treaties.keep_in_force(keep)
    }
    :next => @wait()
    :offers => table_talk.offers(@game)
    :book => book.page(@game)
    :chart => chart.draw(@game.sea, @game.risks, @game.today)
    :worst => worst.page(worst.stakes(@game.risks), @game.ledger.purse(), @game.today)
    :worst_if_signed(number, share) => @worst_if_signed(number, share)
    :log(number) => log.papers(@game.risks[@game.page_of(number)], @game.today)
    :accounts => @accounts()
    :help => table_talk.help()
    :retire => {
      @game.retire()
      paragraph("You give up your table, and wait for the last of your ships.") + @wait()
    }
    :quit => {
      @has_quit = true
      paragraph("You pay for your coffee and slip out.")
    }
  }
}

fn Session.worst_if_signed(self, number: Int, share: Share) -> Text {
  prospect = @game.prospect(number, share)
  stake = Stake { number, passage: prospect.ship.passage, sum: prospect.at_risk }
  paragraph("If you signed for {share}% of the {prospect.ship.name}:")
    + worst.page(worst.stakes(@game.risks) + [stake], prospect.purse, @game.today)
    + table_talk.cover_terms(prospect.cover, @game.keep)
}

fn Session.accounts(self) -> Text { accounts.of_month(@game.risks, @game.ledger, @game.today) }

// Lets the days go by until the next sitting, or the end of the game.
fn Session.wait(edit self) -> Text {
  var page = ""
  loop {
    if @game.ending() is some(ending) { return page + @close_books(ending) }
    if calendar.is_last_of_month(@game.today) { page += @accounts() }
    @game.pass_day()
    page += news.of_day(@game.risks, @game.today)
    page += news.of_repayments(@game.repayments, @game.today)
    if @game.is_sitting() and @game.ending() is none { return page + @sitting() }
  }
}

fn Session.close_books(self, ending: Ending) -> Text {
  // The last month is cut short, and only needs accounts if something happened in it.
  first = calendar.first_of_month(@game.today)
  was_busy = @game.ledger.postings.any(posting => posting.day >= first)
  last_accounts = if was_busy { @accounts() } else { "" }
  last_accounts + verdict.text(ending, @game.ledger, @game.risks)
}

pub fn Session.sitting(self) -> Text {
  at_sea = @game.risks.filter(risk => risk.is_at_sea())
  var page = prose.heading(calendar.long_text(@game.today), "=")
  page += paragraph(
    "Your purse holds {money.text(@game.ledger.purse())}. You have "
      + "{money.text(at_sea.sum(risk => risk.exposure()))} at risk, with "
      + "{at_sea.size.with_noun("ship", "ships")} at sea."
  )

  weather = chart.weather_report(@game.sea, @game.risks, @game.today)
  if not weather.is_empty() { page += "\n" + weather }
  page += book.overdue_list(@game)

  if @game.is_open_for_business() { return page + "\n" + table_talk.offers(@game) }
  page + "\n" + paragraph("Your lease is up, and all that's left is to wait for your ships.")
}
