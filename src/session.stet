// Turns each line that the player types into the lines that answer it.
import ./calendar
import ./command { Command, Mistake }
import ./game { Ending, Game, Refusal }
import ./pages/accounts
import ./pages/book
import ./pages/chart
import ./pages/log
import ./pages/news
import ./pages/prose { paragraph }
import ./pages/table_talk
import ./pages/treaties
import ./pages/verdict
import ./pages/weekly
import ./pages/worst

pub type Session { pub readonly game: Game, has_quit: Bool = false }

pub fn Session.new(seed: u64) -> Session { Session { game: Game(seed) } }

pub fn Session.is_over(self) -> Bool { @has_quit or @game.ending() is not none }

pub fn Session.answer(edit self, line: Str) -> Text {
  order = (command.parse(line) catch e { return table_talk.mistake(e) }) else return ""
  @obey(order) catch e { table_talk.refusal(e) }
}

fn Session.obey(edit self, order: Command) -> Text {
  match order {
    :inspect(number) => table_talk.inspection(@game.inspect(number))
    :quote(number, rate) => {
      (offer, reply) = @game.quote(number, rate)
      table_talk.reply(offer, rate, reply)
    }
    :sign(number, share) => table_talk.signature(@game.sign(number, share), @game.keep)
    :pass(number) => table_talk.passing(@game.pass_on(number))
    :treaties => treaties.page(@game)
    :set_keep(keep) => {
      @game.set_keep(keep)
      treaties.keep_in_force(keep)
    }
    :next => @wait()
    :offers => table_talk.offers(@game)
    :book => book.page(@game)
    :chart => chart.draw(@game.sea, @game.risks, @game.today)
    :worst => worst.page(worst.stakes(@game.risks), @game.ledger.purse(), @game.today)
    :worst_if_signed(number, share) => {
      worst.page_if_signed(@game.prospect(number, share), @game.risks, @game.keep, @game.today)
    }
    :log(number) => log.papers(@game.risks[@game.page_of(number)], @game.today)
    :accounts => @accounts()
    :help => table_talk.help()
    :retire => {
      @game.retire()
      paragraph("You give up your table, and wait for the last of your ships.") + @wait()
    }
    :quit => {
      @has_quit = true
      paragraph("You pay for your coffee and slip out.")
    }
  }
}

fn Session.accounts(self) -> Text { accounts.of_month(@game.risks, @game.ledger, @game.today) }

// Lets the days go by until the next sitting, or the end of the game.
fn Session.wait(edit self) -> Text {
  var page = ""
  loop {
    if @game.ending() is some(ending) { return page + @close_books(ending) }
    if calendar.is_last_of_month(@game.today) { page += @accounts() }
    @game.pass_day()
    page += news.of_day(@game.risks, @game.today)
    page += news.of_repayments(@game.repayments, @game.today)
    if @game.is_sitting() and @game.ending() is none { return page + weekly.page(@game) }
  }
}

fn Session.close_books(self, ending: Ending) -> Text {
  // The last month is cut short, and only needs accounts if something happened in it.
  first = calendar.first_of_month(@game.today)
  was_busy = @game.ledger.postings.any(posting => posting.day >= first)
  last_accounts = if was_busy { @accounts() } else { "" }
  last_accounts + verdict.text(ending, @game.ledger, @game.risks)
}
