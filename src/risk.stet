// A ship that the player has signed for. Her fate is private to this module until news of her
// comes.
import ./calendar { Day }
import ./money { Pence, Rate }
import ./offer { Offer, Ship }
import ./policy { Line, Payment, Policy, Share }
import ./sea { Sea }
import ./treaty { Cover }
import ./voyage { Hull, Voyage }

// What's known once she's home or lost.
pub data Outcome { hull: Hull, voyage: Voyage, payments: List<Payment> }

pub fn Outcome.player_pays(self) -> Pence { policy.paid_by(@payments, :player) }

pub type Risk {
  pub readonly ship: Ship,
  pub readonly policy: Policy,
  pub readonly signed_share: Share,
  pub readonly premium: Pence,
  pub readonly inspected_hull: Hull?,
  pub readonly cover: Cover?,
  pub readonly passed_for: Pence?,
  pub readonly outcome: Outcome?,
  hull: Hull,
  voyage: Voyage,
}
  claim if @passed_for is not none {
    every line in @policy.lines { line.insurer != :player }
  }

  // Until then, the player's one line is for the share that they signed for.
  claim if @passed_for is none {
    @policy.line_count(:player) == 1 and @policy.share_of(:player) == @signed_share
  }

  claim @voyage.log.sum(entry => entry.amount_lost()) <= @ship.passage.value

  // The hull that an inspection found, which old Quill prices her by, is the one that she has.
  claim if @inspected_hull is some(found) { found == @hull }

  // The news is of her real hull and voyage, and her policy was settled on that voyage's losses.
  claim if @outcome is some(outcome) {
    outcome.hull == @hull
      and outcome.voyage == @voyage
      and outcome.payments == @policy.settle(@voyage.losses())
  }

pub fn part_of(value: Pence, share: Int) -> Pence { value * share / 100 }

pub fn premium_for(offer: Offer, rate: Rate, share: Share) -> Pence {
  money.price(part_of(offer.ship.passage.value, share), rate)
}

// Says that this is the Risk that the player gets by signing for a share of an offer.
pub spec fn Risk.is_as_agreed(self, offer: Offer, rate: Rate, share: Share, sea: Sea) -> Bool {
  // The policy has the captain's causes, and the player's line comes after those on his slip.
  has_terms = @ship == offer.ship
    and @policy.causes == offer.slip.causes
    and (offer.slip.lines + [Line { insurer: :player, share }]).is_prefix_of(@policy.lines)
    and @policy.share_of(:player) == share
    and @signed_share == share
    and @premium == offer.ship.passage.value * share / 100 * rate.units / 1000

  // She sails this sea with the hull that she has, and the player knows no more than before.
  has_sailed = (@hull, @voyage) == offer.set_sail(sea)
    and @inspected_hull == (if offer.is_inspected { @hull } else { none })
    and @passed_for is none
    and @outcome is none

  has_terms and has_sailed
}

// Signs for a share and sends her to sea.
pub fn underwrite(offer: Offer, rate: Rate, share: Share, sea: Sea, cover: Cover?) -> Risk {
  proved require share <= offer.slip.open_share()
  claim result.is_as_agreed(offer, rate, share, sea) and result.cover == cover

  var slip = copy offer.slip
  _ = slip.sign(Line { insurer: :player, share })

  (hull, voyage) = offer.set_sail(sea)
  Risk {
    ship: offer.ship,
    policy: slip.close(:vandeput),
    signed_share: share,
    premium: premium_for(offer, rate, share),
    inspected_hull: offer.inspected_hull(),
    cover,
    passed_for: none,
    outcome: none,
    hull,
    voyage,
  }
}

pub fn Risk.is_at_sea(self) -> Bool { @outcome is none }

pub fn Risk.is_overdue(self, today: Day) -> Bool { @is_at_sea() and today > @ship.passage.due() }

// A ship that's settled or passed on puts nothing at risk.
pub spec fn Risk.at_risk(self) -> Int {
  if @outcome is none and @passed_for is none {
    @ship.passage.value * @signed_share / 100
  } else {
    0
  }
}

// Returns the most that the player could still have to pay for her.
pub fn Risk.exposure(self) -> Pence {
  claim result == @at_risk()

  if @is_at_sea() { part_of(@ship.passage.value, @policy.share_of(:player)) } else { 0 }
}

// Apart from its public fields, these are all that a page can ask of a risk.
pub proof fn a_risk_keeps_its_secrets(one: Risk, other: Risk, today: Day) {
  require one.looks_like(other)

  claim one.is_at_sea() == other.is_at_sea() and one.is_overdue(today) == other.is_overdue(today)
  claim one.exposure() == other.exposure()
}

// Says that this is `before`, with Quill's name on the player's line and no other change of terms.
pub spec fn Risk.is_passed_on(self, before: Risk, price: Pence) -> Bool {
  @passed_for == price
    and identical(self, Risk { ..before, policy: @policy, passed_for: @passed_for })
    and @policy.causes == before.policy.causes
    and @policy.lines.size == before.policy.lines.size
    and every at, line in before.policy.lines {
      @policy.lines[at].share == line.share
        and @policy.lines[at].insurer == if line.insurer == :player { :quill } else { line.insurer }
    }
}

// Hands the player's whole share to the dealer in overdue ships.
pub fn Risk.pass_on(edit self, price: Pence) {
  proved require @outcome is none and @passed_for is none
  claim @is_passed_on(old self, price)

  @policy.transfer(:player, :quill)
  @passed_for = price
}

spec fn Risk.covered_loss(self) -> Int {
  @voyage.log.sum(entry => {
    if entry.loss is some(loss) and @policy.causes.has(loss.cause) { loss.amount } else { 0 }
  })
}

// Returns what her settlement asked of the player, which is nothing until there's news.
pub spec fn Risk.claim_paid(self) -> Int {
  outcome = @outcome else return 0
  outcome.payments.sum(payment => if payment.insurer == :player { payment.amount } else { 0 })
}

// Says that two risks differ in nothing but the private hull and voyage.
pub spec fn Risk.looks_like(self, other: Risk) -> Bool {
  identical(self, Risk { ..other, hull: @hull, voyage: @voyage })
}

pub spec fn look_alike(risks: [Risk], twins: [Risk]) -> Bool {
  risks.size == twins.size and every at, held in risks { held.looks_like(twins[at]) }
}

// Returns the ships that put anything at risk.
pub spec fn exposed(risks: [Risk]) -> [Risk] { risks.filter(held => held.at_risk() > 0) }

pub proof fn exposed_look_alike(risks: [Risk], twins: [Risk]) {
  require look_alike(risks, twins)

  claim look_alike(exposed(risks), exposed(twins))

  if risks.size > 0 {
    exposed_look_alike(risks[..risks.size - 1], twins[..risks.size - 1])
  }
}

// Says that her log has this sea's weather.
pub spec fn Risk.is_on(self, sea: Sea) -> Bool {
  every entry in @voyage.log { entry.weather == sea.weather(entry.day, entry.waters) }
}

// Says that she's settled if her news was due by this day, and not otherwise.
pub spec fn Risk.is_up_to_date(self, today: Day) -> Bool {
  (@outcome is not none) == (@voyage.news_day <= today)
}

// Says that this is `before`, with no change but that news of her may have come.
pub spec fn Risk.is_later(self, before: Risk) -> Bool {
  identical(self, Risk { ..before, outcome: @outcome })
}

// Settles the policy if news of her has come, and then returns what the player has to pay.
pub fn Risk.settle(edit self, today: Day) -> Pence? {
  // A policy is settled when the news comes, and only once.
  claim (result is not none) == (old @outcome is none and today >= @voyage.news_day)
  claim if result is none { identical(self, old self) }
  claim @is_later(old self)
  claim @claim_paid() == (old self).claim_paid() + (result else 0)

  // The player pays their part of the settlement for this voyage's losses.
  claim if result is some(amount) {
    @outcome is some(outcome)
      and outcome.payments == @policy.settle(@voyage.losses())
      and amount == policy.paid_by(outcome.payments, :player)
  }

  // Whoever holds the shares, the owner gets all that his log shows was lost to a named cause.
  claim if @outcome is some(outcome) and result is not none {
    outcome.payments.sum(payment => payment.amount) == @covered_loss()
  }

  // The player's part is less than a penny from the share that they signed for.
  claim if @passed_for is none and result is some(amount) {
    -100 < amount * 100 - @covered_loss() * @signed_share < 100
  }

  // It's never more than they were told was at risk, for a ship that's valued in hundreds.
  claim if @ship.passage.value % 100 == 0 and result is some(amount) {
    amount <= (old self).exposure()
  }

  // A risk that was passed on costs the player nothing.
  claim if @passed_for is not none and result is some(amount) { amount == 0 }

  if not @is_at_sea() or today < @voyage.news_day { return none }

  prove @covered_loss() <= @ship.passage.value
  prove @covered_loss() * @signed_share <= @ship.passage.value * @signed_share
  outcome = Outcome { hull: @hull, voyage: @voyage, payments: @policy.settle(@voyage.losses()) }
  amount = outcome.player_pays()
  @outcome = outcome
  amount
}
