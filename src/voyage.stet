// What happens to one ship on the shared sea. The whole voyage is worked out when she sails, and
// the game keeps it from the player until news of her comes.
import random
import ./calendar { Day }
import ./lanes { Lane, Waters }
import ./money { Pence }
import ./policy { Cause, Loss }
import ./sea { Sea, Weather, Wind }

// The cases run from best to worst. `frailty` is a percentage of the ordinary danger from storms,
// and `leaks` is the chance of a leak on each day, in ten-thousandths.
pub table Hull | frailty: Int | leaks: Int | pace: F64 {
  sound        | 40           | 0          | 1.0
  fair         | 80           | 3          | 1.0
  worn         | 150          | 15         | 0.96
  rotten       | 280          | 50         | 0.92
}

fn Hull.storm_factor(self) -> F64 { F64(@frailty) / 100.0 }

pub const fire_chance = 0.0005

// A mishap that she survives takes this much of what she's still worth, in percent. Any part
// between the two is equally likely.
pub const least_damage = 10
pub const most_damage = 40

// The chances on each day, for a hull of ordinary frailty.
pub data Effect { wreck: F64 = 0.0, damage: F64 = 0.0, headway: F64 }

pub table effect(wind: Wind) -> Effect {
  :fair    => Effect { headway: 1.0 }
  :calm    => Effect { headway: 0.25 }
  :gale    => Effect { wreck: 0.001, damage: 0.015, headway: 0.5 }
  :storm   => Effect { wreck: 0.008, damage: 0.06, headway: 0.1 }
  :tempest => Effect { wreck: 0.11, damage: 0.2, headway: 0.0 }
}

// All that can befall a ship, in the order that she risks them each day. Her voyage is drawn from
// these, and old Quill and the Widow work out their prices from them. The odds on an offer use
// measured figures, so odds.stet may need measuring again after a change here.
pub table Danger | cause: Cause | fatal_chance: F64 {
  storm_wreck    | :storm       | 1.0
  storm_damage   | :storm       | 0.0
  pirates        | :pirates     | 1.0
  fire           | :fire        | 0.5
  leak           | :leak        | 0.6
}

// Returns the chance that it strikes on one day, if she's spared the dangers before it.
pub fn Danger.chance(self, hull: Hull, waters: Waters, wind: Wind) -> F64 {
  match self {
    :storm_wreck => effect(wind).wreck * hull.storm_factor()
    :storm_damage => effect(wind).damage * hull.storm_factor()
    :pirates => waters.piracy
    :fire => fire_chance
    :leak => F64(hull.leaks) / 10_000.0
  }
}

// Returns the chance that she makes a day's run.
pub fn headway(hull: Hull, wind: Wind, is_damaged: Bool) -> F64 {
  pace = if is_damaged { hull.pace * 0.7 } else { hull.pace }
  effect(wind).headway * pace
}

// All that the public knows of a voyage.
pub data Passage { lane: Lane, value: Pence, sails: Day }

pub fn Passage.due(self) -> Day { @sails + @lane.days_allowed() }

// Returns where she'd be on this day if she kept to her time.
pub fn Passage.reckoning(self, day: Day) -> Waters? { @lane.reckoning(day - @sails) }

// One day of a ship's log.
pub data Entry { day: Day, waters: Waters, weather: Weather, loss: Loss? }

pub fn Entry.amount_lost(self) -> Pence { @loss?.amount else 0 }

// `news_day` is when she comes home, or when word comes that she never will.
pub data Voyage { log: List<Entry>, is_lost: Bool, news_day: Day }

pub fn Voyage.losses(self) -> List<Loss> { @log.filter_map(entry => entry.loss) }

pub data Mishap { cause: Cause, is_fatal: Bool }

// One draw more or fewer would change every seed's fates. So none is made for a storm's dangers in
// other weather, or for whether a danger is fatal when that's certain.
fn draw_mishap(hull: Hull, waters: Waters, wind: Wind, edit rng: random.Rng) -> Mishap? {
  claim if result is some(mishap) and mishap.cause == :storm { wind.is_stormy() }

  for danger in Danger.all {
    if danger.cause == :storm and not wind.is_stormy() { continue }
    if not rng.chance(danger.chance(hull, waters, wind)) { continue }

    fatal = danger.fatal_chance
    is_fatal = if 0.0 < fatal < 1.0 { rng.chance(fatal) } else { fatal == 1.0 }
    return Mishap { cause: danger.cause, is_fatal }
  }

  none
}

// Returns all that draw_mishap can give, with the chance of each.
pub fn mishap_chances(hull: Hull, waters: Waters, wind: Wind) -> List<(Mishap?, F64)> {
  var chances = List<(Mishap?, F64)>(), spared = 1.0
  chances.reserve(2 * Danger.all.size + 1)
  for danger in Danger.all {
    cause = danger.cause
    fatal = danger.fatal_chance
    struck = spared * danger.chance(hull, waters, wind)
    if struck * fatal > 0.0 {
      chances.push((Mishap { cause, is_fatal: true }, struck * fatal))
    }

    if struck * (1.0 - fatal) > 0.0 {
      chances.push((Mishap { cause, is_fatal: false }, struck * (1.0 - fatal)))
    }

    spared -= struck
  }

  chances.push((none, spared))
  chances
}

// Returns the part of her worth that draw_loss takes on average.
pub fn Mishap.average_loss(self) -> F64 {
  if @is_fatal { 1.0 } else { F64(least_damage + most_damage) / 2.0 / 100.0 }
}

// `worth` is what's left of the ship's value.
fn draw_loss(mishap: Mishap, worth: Pence, edit rng: random.Rng) -> Loss {
  claim result.cause == mishap.cause and result.amount <= worth
  claim if mishap.is_fatal { result.amount == worth }

  if mishap.is_fatal { return Loss { cause: mishap.cause, amount: worth } }
  amount = rng.between(worth * least_damage / 100, worth * most_damage / 100)
  Loss { cause: mishap.cause, amount }
}

// Word of a wreck is slow, so at first she looks like any other late ship. Returns the first and
// last days that it may come.
pub fn Passage.word_of_wreck(self, wrecked: Day) -> (Day, Day) {
  missed = max(wrecked, @due())
  (missed + 8, missed + 18)
}

// `luck` seeds the ship's own chances. It has no say in the weather.
pub fn sail(sea: Sea, passage: Passage, hull: Hull, luck: u64) -> Voyage {
  // The log has every day, with the sea's own weather for it.
  claim every at, entry in result.log {
    entry.day == passage.sails + at and entry.weather == sea.weather(entry.day, entry.waters)
  }

  // No storm is blamed on a day that had none.
  claim every entry in result.log {
    if entry.loss is some(loss) and loss.cause == :storm { entry.weather.wind.is_stormy() }
  }

  // A ship never loses more than she's worth, and a wreck loses all of it.
  claim result.log.sum(entry => entry.amount_lost()) <= passage.value
  claim if result.is_lost {
    result.log.sum(entry => entry.amount_lost()) == passage.value
  }

  // News comes after the log's last day, and word of a wreck 8 to 18 days after she was due or
  // lost.
  claim if result.is_lost {
    result.log.last() is some(wreck)
      and wreck.loss is not none
      and 8 <= result.news_day - max(wreck.day, passage.due()) <= 18
  } else {
    result.news_day == passage.sails + result.log.size
  }

  route = passage.lane.route()
  var rng = random.new(luck)
  var log = List<Entry>(), day: Day = passage.sails, position = 0, worth: Pence = passage.value
  log.reserve(route.size)
  while position < route.size {
    // Each turn logs one day, and what she has lost and what's left make up her value.
    invariant day == passage.sails + log.size
    invariant log.sum(entry => entry.amount_lost()) + worth == passage.value

    waters = route[position]
    weather = sea.weather(day, waters)
    mishap = draw_mishap(hull, waters, weather.wind, edit rng)
    var loss: Loss? = none
    if mishap is some(suffered) { loss = draw_loss(suffered, worth, edit rng) }

    entry = Entry { day, waters, weather, loss }
    worth -= entry.amount_lost()
    log.push(entry)
    day += 1

    if mishap is some(suffered) and suffered.is_fatal {
      (first, last) = passage.word_of_wreck(entry.day)
      return Voyage { log, is_lost: true, news_day: rng.between(first, last) }
    }

    if rng.chance(headway(hull, weather.wind, worth < passage.value)) { position += 1 }
  }

  Voyage { log, is_lost: false, news_day: day }
}

pub proof fn ships_together_meet_the_same_weather(
  sea: Sea,
  one: (Passage, Hull, u64),
  other: (Passage, Hull, u64),
  at: Int,
  other_at: Int,
) {
  spec log = sail(sea, one.0, one.1, one.2).log
  spec other_log = sail(sea, other.0, other.1, other.2).log
  claim if log.get(at) is some(first) and other_log.get(other_at) is some(second) {
    if first.day == second.day and first.waters == second.waters { first.weather == second.weather }
  }
}
