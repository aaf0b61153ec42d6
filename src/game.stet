// The state of a game, and all that the player can do to it. Nothing here reads or prints.
import random
import ./calendar { Day }
import ./ledger { Item, Ledger, Posting }
import ./market { Likeness }
import ./money { Pence, Rate }
import ./names
import ./offer { Offer, Reply, Ship }
import ./policy { Share }
import ./risk { Risk }
import ./sea { Sea, Storm }
import ./treaty { Cover, Keep, Repayment }

pub const capital = money.pounds(2000)
pub const inspection_fee = money.pounds(5)
pub const inspections_per_week = 2
const captains_per_week = 3

// The lease on the table runs out on New Year's Day.
pub const lease_end = 184

pub type Refusal =
  | not_at_table(Int)
  | not_in_book(Int)
  | already_inspected
  | no_time_to_inspect
  | cannot_afford(Pence)
  | cannot_afford_cover(Pence)
  | price_is_agreed(Rate)
  | no_price_agreed
  | share_too_large(open: Int)
  | not_overdue(due: Day)
  | already_passed
  | already_settled

pub type Ending = ruined | retired | served_the_lease

// `rng` is only for the captains, so a seed brings the same ones whatever the player does.
pub type Game {
  pub readonly sea: Sea,
  pub readonly today: Day = 0,
  pub readonly offers: List<Offer> = [],
  pub readonly inspections_left: Size = 0,
  pub readonly risks: List<Risk> = [],
  pub readonly ledger: Ledger,
  pub readonly keep: Keep? = none,
  pub readonly repayments: List<Repayment> = [],
  has_retired: Bool = false,
  rng: random.Rng,
  ship_names: List<Text>,
  captains: List<Text> = [],
}
  // `captains` has the surname of each ship's captain so far, and no two are the same.
  claim every each in @offers { @captains.get(each.ship.number - 1) == each.ship.captain }
  claim every name in @captains { @captains.count(other => other == name) == 1 }
  claim every method { (old @captains).is_prefix_of(@captains) }

  // Every ship sails the game's one sea, and is settled on the day that her news comes.
  claim every held in @risks { held.is_on(@sea) and held.is_up_to_date(@today) }
  claim every each in @offers { each.ship.passage.sails == @today + 1 }

  claim every held in @risks {
    if held.cover is not none { held.inspected_hull is not none }
  }

  // Ships are valued in hundreds, so the sum at risk is exact, and no claim can be more.
  claim every each in @offers { each.ship.passage.value % 100 == 0 }
  claim every held in @risks { held.ship.passage.value % 100 == 0 }

  // The ledger and the book agree, whichever method made the postings.
  claim @ledger.total(:premium) == @risks.sum(held => held.premium)
  claim @ledger.total(:passing) == @risks.sum(held => held.passed_for else 0)
  claim @ledger.total(:claim_paid) == @risks.sum(held => held.claim_paid())
  claim @ledger.total(:treaty_premium) == @risks.sum(held => held.cover?.price else 0)
  claim @ledger.total(:recovery) == @repayments.sum(repayment => repayment.amount)

  // For each storm and treaty, the Widow has repaid just its known cost above the keep.
  claim every keep: Keep, storm: Storm {
    treaty.spec_repaid(@repayments, keep, storm)
      == max(treaty.spec_cost_on_treaty(@risks, keep, storm) - keep * 240, 0)
  }

  // Nothing changes the weather or rewrites the ledger, and each posting is dated as it's made.
  claim every method {
    identical(@sea, old @sea)
      and @ledger.capital == old @ledger.capital
      and (old @ledger.postings).is_prefix_of(@ledger.postings)
      and every posting in @ledger.postings[(old @ledger.postings).size..] { posting.day == @today }
  }

pub fn Game.new(seed: u64) -> Game {
  var rng = random.new(seed), ship_names = copy names.ships
  sea = Sea(edit rng)
  rng.shuffle(edit ship_names)

  var game = Game { sea, ledger: Ledger(capital), rng, ship_names }
  game.seat_captains()
  game
}

pub fn Game.is_open_for_business(self) -> Bool { @today < lease_end and not @has_retired }

// Returns how the game ended, or none while it goes on.
pub fn Game.ending(self) -> Ending? {
  // Only ruin ends a game while a claim could still come in.
  claim (result == :ruined) == (@ledger.purse() < 0)
  claim if result is some(ending) and ending != :ruined {
    every held in @risks { held.outcome is not none }
  }

  if @ledger.purse() < 0 { return :ruined }
  if @is_open_for_business() or @risks.any(risk => risk.is_at_sea()) { return none }
  if @has_retired { :retired } else { :served_the_lease }
}

// The player is at the table once a week.
pub fn Game.is_sitting(self) -> Bool { @today % calendar.days_per_week == 0 and not @has_retired }

fn Game.seat_captains(edit self) {
  @inspections_left = inspections_per_week
  for _ in 0..captains_per_week {
    name = @ship_names[@captains.size]
    offered = offer.draw(@captains.size + 1, name, @captains, @today + 1, edit @rng)
    @captains.push(offered.ship.captain)
    @offers.push(offered)
  }
}

// Returns the position in `offers` of the captain whose ship has this number.
fn Game.seat_of(self, number: Int) -> Int {
  @offers.find_where(each => each.ship.number == number and each.talks != :left)
    else fail Refusal.not_at_table(number)
}

// Returns the position in `risks` of the ship that has this number.
pub fn Game.page_of(self, number: Int) -> Int {
  @risks.find_where(each => each.ship.number == number) else fail Refusal.not_in_book(number)
}

fn Game.check_purse(self, cost: Pence) {
  if cost > @ledger.purse() { fail Refusal.cannot_afford(cost) }
}

// Says that the ledger has one posting more than it had `before`, which is this one, dated today.
spec fn Game.has_posted(self, before: Game, item: Item, amount: Pence) -> Bool {
  @ledger.postings == before.ledger.postings + [Posting { day: @today, item, amount }]
}

spec fn Game.seat(self, number: Int) -> Int? {
  @offers.find_where(each => each.ship.number == number and each.talks is not :left)
}

pub fn Game.inspect(edit self, number: Int) -> Offer {
  spec before = old self
  claim if fails { identical(self, before) }
  claim succeeds
    == (before.seat(number) is some(at)
      and not before.offers[at].is_inspected
      and before.inspections_left > 0
      and before.ledger.purse() >= inspection_fee)

  // It costs £5 and one of the week's inspections, and shows that ship's hull and no other.
  claim if succeeds and before.seat(number) is some(at) {
    @has_posted(before, :inspection, 5 * 240)
      and @inspections_left == before.inspections_left - 1
      and @offers == before.offers.with_item_at(at, result)
      and result.is_same_venture(before.offers[at])
      and result.is_inspected
      and result.talks == before.offers[at].talks
  }

  claim identical(self, Game {
    ..before,
    offers: @offers,
    inspections_left: @inspections_left,
    ledger: @ledger,
  })

  seat = @seat_of(number)
  if @offers[seat].is_inspected { fail Refusal.already_inspected }
  if @inspections_left == 0 { fail Refusal.no_time_to_inspect }
  @check_purse(inspection_fee)

  @inspections_left -= 1
  @ledger.post(@today, :inspection, inspection_fee)
  @offers[seat].inspect()
  @offers[seat]
}

pub fn Game.quote(edit self, number: Int, rate: Rate) -> (Offer, Reply) {
  spec before = old self
  claim if fails { identical(self, before) }
  claim succeeds == (before.seat(number) is some(at) and before.offers[at].talks is not :agreed(_))

  // That captain answers that price, and it's agreed only if he says yes.
  claim if succeeds and before.seat(number) is some(at) {
    before.offers[at].would_reply(rate, result.1)
      and (result.0.talks is :agreed(_)) == result.1.is_yes()
      and (result.0.talks == :agreed(rate)) == result.1.is_yes()
      and @offers == before.offers.with_item_at(at, result.0)
      and result.0.is_same_venture(before.offers[at])
      and result.0.is_inspected == before.offers[at].is_inspected
  }

  claim identical(self, Game { ..before, offers: @offers })

  seat = @seat_of(number)
  if @offers[seat].talks is :agreed(agreed) { fail Refusal.price_is_agreed(agreed) }
  reply = @offers[seat].hear(rate)
  (@offers[seat], reply)
}

// Sets the keep for the ships that are signed from now on. With none, they aren't covered.
pub fn Game.set_keep(edit self, keep: Keep?) {
  claim identical(self, Game { ..old self, keep })

  @keep = keep
}

fn Game.cover_for(self, offered: Offer, share: Share) -> Cover? {
  treaty.cover_for(offered, share, try @keep, @risks)
}

// How things would stand if the player signed for a share of a ship.
pub data Prospect { ship: Ship, share: Share, at_risk: Pence, cover: Cover?, purse: Int }

// `worst` shows this and `sign` goes by it, so that they can't disagree. The purse has the premium
// only if a price has been agreed.
pub fn Game.prospect(self, number: Int, share: Share) -> Prospect {
  claim succeeds == (@seat(number) is some(at) and share <= @offers[at].slip.open_share())
  claim if succeeds and @seat(number) is some(at) { result.cover == @cover_for(@offers[at], share) }

  offered = @offers[@seat_of(number)]
  if not offered.slip.has_room_for(share) {
    fail Refusal.share_too_large(offered.slip.open_share())
  }

  at_risk = risk.part_of(offered.ship.passage.value, share)
  premium = if offered.talks is :agreed(rate) { risk.premium_for(offered, rate, share) } else { 0 }
  cover = @cover_for(offered, share)
  purse = @ledger.purse() + premium - (cover?.price else 0)
  Prospect { ship: offered.ship, share, at_risk, cover, purse }
}

spec fn postings_for(signed: Risk, day: Day) -> [Posting] {
  premium = Posting { day, item: :premium, amount: signed.premium }
  cover = signed.cover else return [premium]
  [premium, Posting { day, item: :treaty_premium, amount: cover.price }]
}

pub fn Game.sign(edit self, number: Int, share: Share) -> Risk {
  spec before = old self
  claim if fails { identical(self, before) }
  claim succeeds
    == (before.seat(number) is some(at)
      and before.offers[at].talks is :agreed(rate)
      and share <= before.offers[at].slip.open_share()
      and (if before.cover_for(before.offers[at], share) is some(cover) {
        cover.price
          <= before.ledger.purse()
            + before.offers[at].ship.passage.value * share / 100 * rate.units / 1000
      } else {
        true
      }))

  // She goes from the table into the book, on the agreed terms and the game's own sea.
  claim if succeeds
      and before.seat(number) is some(at)
      and before.offers[at].talks is :agreed(rate) {
    result.is_as_agreed(before.offers[at], rate, share, @sea)
      and result.cover == before.cover_for(before.offers[at], share)
      and @ledger.postings == before.ledger.postings + postings_for(result, @today)
      and @offers == before.offers.without(at)
      and @risks == before.risks + [result]
  }

  // She's under the keep that's in force, if she was inspected, and otherwise under none.
  claim if succeeds {
    result.cover?.keep == (if result.inspected_hull is not none { @keep } else { none })
  }

  // The deal is the one that was forecast.
  claim if succeeds
      and before.prospect(number, share) returns forecast
      and @ledger.purse() returns purse {
    result.at_risk() == forecast.at_risk and purse == forecast.purse
  }

  // Paying the Widow never ruins the player.
  claim if succeeds and before.ledger.purse() >= 0 { @ledger.purse() >= 0 }
  claim identical(self, Game { ..before, offers: @offers, risks: @risks, ledger: @ledger })

  seat = @seat_of(number)
  :agreed(rate) = @offers[seat].talks else fail Refusal.no_price_agreed
  forecast = @prospect(number, share)
  if forecast.cover is some(cover) and forecast.purse < 0 {
    fail Refusal.cannot_afford_cover(cover.price)
  }

  signed = risk.underwrite(@offers[seat], rate, share, @sea, forecast.cover)
  _ = @offers.remove(seat)
  @ledger.post(@today, :premium, signed.premium)
  if signed.cover is some(cover) { @ledger.post(@today, :treaty_premium, cover.price) }
  @risks.push(signed)
  signed
}

pub fn Game.price_to_pass(self, held: Risk) -> Pence {
  claim result <= held.exposure()

  // It's today's rate on the sum at risk, for her hull if she was inspected, or else for her age.
  spec ship = held.ship
  spec asked = match held.inspected_hull {
    some(found) => market.overdue_rate(@sea, ship.passage, :hull(found), held.policy.causes, @today)
    none => market.overdue_rate(@sea, ship.passage, :age(ship.age), held.policy.causes, @today)
  }

  claim result == held.exposure() * asked.units / 1000

  like: Likeness = if held.inspected_hull is some(hull) { :hull(hull) } else { :age(held.ship.age) }
  rate = market.overdue_rate(@sea, held.ship.passage, like, held.policy.causes, @today)
  money.price(held.exposure(), rate)
}

pub proof fn a_price_gives_no_secret_away(game: Game, one: Risk, other: Risk) {
  require one.looks_like(other)

  claim game.price_to_pass(one) == game.price_to_pass(other)
}

pub fn Game.pass_on(edit self, number: Int) -> Risk {
  spec before = old self
  spec found = before.risks.find_where(each => each.ship.number == number)
  claim if fails { identical(self, before) }
  claim succeeds
    == (found is some(at)
      and before.risks[at].outcome is none
      and before.risks[at].passed_for is none
      and @today > before.risks[at].ship.passage.due()
      and before.ledger.purse() >= before.price_to_pass(before.risks[at]))

  // The player pays the price that the book shows, and no other ship is touched.
  claim if succeeds and found is some(at) {
    result.is_passed_on(before.risks[at], before.price_to_pass(before.risks[at]))
      and @has_posted(before, :passing, before.price_to_pass(before.risks[at]))
      and @risks == before.risks.with_item_at(at, result)
  }

  claim identical(self, Game { ..before, risks: @risks, ledger: @ledger })

  page = @page_of(number)
  held = @risks[page]
  if not held.is_at_sea() { fail Refusal.already_settled }
  if held.passed_for is not none { fail Refusal.already_passed }
  if not held.is_overdue(@today) { fail Refusal.not_overdue(held.ship.passage.due()) }
  price = @price_to_pass(held)
  @check_purse(price)

  @risks[page].pass_on(price)
  @ledger.post(@today, :passing, price)
  @risks[page]
}

// Gives up the table. The ships that are at sea still have to be waited for.
pub fn Game.retire(edit self) {
  claim identical(self, Game { ..old self, has_retired: true, offers: [] })

  @has_retired = true
  @offers.clear()
}

spec fn claims_due(risks: [Risk], day: Day) -> [Posting] {
  risks.flat_map(held => {
    if held.outcome is some(outcome) and outcome.voyage.news_day == day {
      [Posting { day, item: :claim_paid, amount: outcome.player_pays() }]
    } else {
      []
    }
  })
}

spec fn recoveries(repayments: [Repayment]) -> [Posting] {
  repayments.map(each => Posting { day: each.day, item: :recovery, amount: each.amount })
}

// Moves on a day, pays the claims for any ships that there's news of, and collects from the Widow.
pub fn Game.pass_day(edit self) {
  claim @today == old @today + 1
  claim @risks.size == (old @risks).size
  claim every at, held in @risks { held.is_later((old @risks)[at]) }

  // There's one posting for each ship whose news came today, then one for each new repayment, and
  // no other.
  claim (old @repayments).is_prefix_of(@repayments)
  claim @ledger.postings
    == old @ledger.postings
      + claims_due(@risks, @today)
      + recoveries(@repayments[(old @repayments).size..])

  @today += 1
  @offers.clear()
  for at, edit held in @risks {
    invariant @ledger.postings == old @ledger.postings + claims_due(@risks[..at], @today)
    invariant @ledger.total(:claim_paid) == @risks.sum(each => each.claim_paid())
    invariant @ledger.total(:recovery) == @repayments.sum(each => each.amount)

    if held.settle(@today) is some(amount) { @ledger.post(@today, :claim_paid, amount) }
  }

  prove every keep: Keep, storm: Storm {
    treaty.spec_earlier_cost_on_treaty(@risks, keep, storm, @today)
      == treaty.spec_cost_on_treaty(old @risks, keep, storm)
  } by {
    treaty.earlier_costs_stand(old @risks, @risks, @today, keep, storm)
  }

  due = treaty.repayments_due(@risks, @repayments, @today)
  spec after_claims = @ledger.postings
  for at, repayment in due {
    invariant @ledger.postings == after_claims + recoveries(due[..at])
    invariant @ledger.total(:recovery)
      == @repayments.sum(each => each.amount) + due[..at].sum(each => each.amount)

    @ledger.post(@today, :recovery, repayment.amount)
  }

  @repayments += due

  if @is_sitting() and @is_open_for_business() { @seat_captains() }
}
