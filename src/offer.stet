// A captain at the table. He knows his own hull, and so what the cover is worth to him.
import random
import ./calendar { Day }
import ./lanes { Lane }
import ./money { Percent, Rate }
import ./names
import ./odds { Hazards }
import ./policy { Cause, Insurer, Line, Slip }
import ./sea { Sea }
import ./voyage { Hull, Passage, Voyage }

pub data Ship { number: Int, name: Text, captain: Text, age: Int, passage: Passage }

// How much a captain will pay, as a percentage of what he expects to claim.
pub type Worry = Int where 110 <= it <= 160

// The cases run from least to most eager.
pub type Reply = scoffs | hesitates | agrees_grudgingly | agrees | agrees_eagerly

pub fn Reply.is_yes(self) -> Bool {
  claim result == (self is not :scoffs | :hesitates)

  self is :agrees_grudgingly | :agrees | :agrees_eagerly
}

fn reply_to(rate: Rate, hazards: Hazards, hull: Hull, worry: Worry) -> Reply {
  // He takes a price that only covers his expected claims, and never pays more than twice those.
  claim if rate.units <= hazards.cost(hull) { result.is_yes() }
  claim if rate.units > 2 * hazards.cost(hull) { not result.is_yes() }

  asked = rate.units * 100
  limit = hazards.cost(hull) * worry
  if asked * 4 > limit * 5 { return :scoffs }
  if asked > limit { return :hesitates }
  if asked * 20 > limit * 17 { return :agrees_grudgingly }
  if asked * 20 > limit * 13 { return :agrees }
  :agrees_eagerly
}

pub proof fn a_worse_hull_is_never_less_eager(
  rate: Rate,
  hazards: Hazards,
  better: Hull,
  worse: Hull,
  worry: Worry,
) {
  require Int(better) <= Int(worse)

  claim Int(reply_to(rate, hazards, better, worry)) <= Int(reply_to(rate, hazards, worse, worry))
  claim if reply_to(rate, hazards, better, worry).is_yes() {
    reply_to(rate, hazards, worse, worry).is_yes()
  }
}

// A captain hears two prices, and leaves if he likes neither.
pub type Talks = open | refused(Rate) | agreed(Rate) | left

// What the player isn't meant to know is private, so that no page can print it.
pub type Offer {
  pub readonly ship: Ship,
  pub readonly slip: Slip,
  pub readonly is_inspected: Bool = false,
  pub readonly talks: Talks = :open,
  hull: Hull,
  worry: Worry,
  luck: u64,
}
  // The player has no line on a slip that they haven't signed.
  claim every line in @slip.lines { line.insurer != :player }

// Says that two offers differ in nothing but the inspection and the talks.
pub spec fn Offer.is_same_venture(self, other: Offer) -> Bool {
  identical(self, Offer { ..other, is_inspected: @is_inspected, talks: @talks })
}

// Says that two offers differ in nothing but their secrets. An inspected hull is no secret.
pub spec fn Offer.looks_like(self, other: Offer) -> Bool {
  identical(self, Offer { ..other, hull: @hull, worry: @worry, luck: @luck })
    and (not @is_inspected or @hull == other.hull)
}

// Says that this is how the captain answers that price.
pub spec fn Offer.would_reply(self, rate: Rate, reply: Reply) -> Bool {
  reply == reply_to(rate, odds.hazards(@ship.passage, @slip.causes), @hull, @worry)
}

fn Offer.hazards(self) -> Hazards { odds.hazards(@ship.passage, @slip.causes) }

// Returns the expected claims for an average ship of her age whose captain asks for her causes.
pub fn Offer.usual_cost(self) -> Percent {
  Percent.units(@hazards().average_cost(@ship.age, @slip.causes))
}

// Returns the expected claims for a ship like her that has this hull.
pub fn Offer.cost_with(self, hull: Hull) -> Percent { Percent.units(@hazards().cost(hull)) }

pub fn Offer.inspect(edit self) {
  claim identical(self, Offer { ..old self, is_inspected: true })

  @is_inspected = true
}

pub fn Offer.inspected_hull(self) -> Hull? {
  if @is_inspected { @hull } else { none }
}

// Apart from its public fields, these are all that a page can ask of an offer.
pub proof fn an_offer_keeps_its_secrets(one: Offer, other: Offer, hull: Hull) {
  require one.looks_like(other)

  claim one.inspected_hull() == other.inspected_hull()
  claim one.usual_cost() == other.usual_cost() and one.cost_with(hull) == other.cost_with(hull)
}

// Returns her real hull and her fate. package.stet lets only a Risk ask, which keeps them private.
pub fn Offer.set_sail(self, sea: Sea) -> (Hull, Voyage) {
  claim result.0 == @hull and result.1 == voyage.sail(sea, @ship.passage, @hull, @luck)

  (@hull, voyage.sail(sea, @ship.passage, @hull, @luck))
}

pub fn Offer.hear(edit self, rate: Rate) -> Reply {
  require @talks is :open | :refused(_)

  // He answers by his own hull, voyage and causes.
  claim (old self).would_reply(rate, result)

  // A yes binds him to the price that he heard, and a second no ends the talks.
  claim @talks == match (result.is_yes(), old @talks) {
    (true, _) => :agreed(rate)
    (false, :open) => :refused(rate)
    (false, _) => :left
  }

  claim identical(self, Offer { ..old self, talks: @talks })

  reply = reply_to(rate, @hazards(), @hull, @worry)
  @talks = if reply.is_yes() {
    :agreed(rate)
  } else if @talks is :open {
    :refused(rate)
  } else {
    :left
  }

  reply
}

// Puts one price to a captain, and to his twin who has a worse hull. This is only here to be
// proved.
pub fn a_worse_hull_takes_the_same_price(offer: Offer, worse: Hull, rate: Rate) -> Bool {
  require offer.talks is :open | :refused(_), Int(offer.hull) <= Int(worse)

  claim result

  var captain = copy offer, twin = Offer { ..offer, hull: worse }
  proof a_worse_hull_is_never_less_eager(rate, offer.hazards(), offer.hull, worse, offer.worry)
  reply = captain.hear(rate)
  twin_reply = twin.hear(rate)
  Int(reply) <= Int(twin_reply) and (captain.talks != :agreed(rate) or twin.talks == :agreed(rate))
}

fn pick<T: Copy>(items: [T], edit rng: random.Rng) -> T { items[rng.below(items.size)] }

fn draw_hull(age: Int, edit rng: random.Rng) -> Hull {
  weights = odds.hulls_at_age(age).map(count => F64(count))
  Hull.all[rng.weighted(weights) else panic("the weights are positive")]
}

fn draw_causes(hull: Hull, edit rng: random.Rng) -> List<Cause> {
  var causes: List<Cause> = [:storm]
  if rng.chance(0.6) { causes.push(:pirates) }
  if rng.chance(0.6) { causes.push(:fire) }
  if rng.chance(odds.chance_of_naming_leaks(hull)) { causes.push(:leak) }
  causes
}

const leaders: List<Insurer> = [:angerstein, :da_costa, :pell]

// `captains` are the surnames of those who came before.
pub fn draw(number: Int, name: Str, captains: [Text], sails: Day, edit rng: random.Rng) -> Offer {
  claim result.ship.number == number and result.ship.passage.sails == sails
  claim result.ship.passage.value % 100 == 0
  claim not result.is_inspected and result.talks == :open
  claim not captains.has(result.ship.captain)

  value = money.pounds(100 * rng.between(20, 70))
  passage = Passage { lane: pick(Lane.all, edit rng), value, sails }
  age = rng.between(2, 22)
  hull = draw_hull(age, edit rng)

  var slip = Slip(draw_causes(hull, edit rng))
  for insurer in rng.sample(leaders, rng.between(1, 2)) {
    if not slip.sign(Line { insurer, share: 5 * rng.between(2, 7) }) {
      panic("two small lines fit on a slip")
    }
  }

  ship = Ship { number, name, captain: names.draw_captain(captains, edit rng), age, passage }
  Offer { ship, slip, hull, worry: rng.between(110, 160), luck: rng.next() }
}
