// The one sea that every ship sails on. Its weather is made before the game begins, and nothing can
// change it afterward.
import random
import ./calendar { Day }
import ./lanes { Waters }

// The cases are in order of force.
pub type Wind = fair | calm | gale | storm | tempest

pub fn Wind.is_stormy(self) -> Bool { self is :gale | :storm | :tempest }

// The sea holds a year of weather, which then repeats, so that no voyage can outlast it.
const days_per_year = 365

// At most one storm rises each day.
pub type StormNumber = Int where 0 <= it < days_per_year
pub data Storm { number: StormNumber, peak: Wind }
pub data Weather { wind: Wind, storm: Storm? = none }

const saints: List<Text> = [
  "Swithin", "Margaret", "James", "Anne", "Oswald", "Lawrence", "Clare", "Giles", "Matthew",
  "Michael", "Jerome", "Faith", "Denis", "Luke", "Ursula", "Crispin", "Jude", "Leonard", "Martin",
  "Hugh", "Edmund", "Cecilia", "Clement", "Catherine", "Andrew", "Barbara", "Nicholas", "Lucy",
  "Thomas", "Stephen", "Hilary", "Agnes", "Vincent", "Bride", "Blaise", "Agatha", "David", "Chad",
]

// A stormy year runs out of saints, and goes on to their namesakes from each of these towns.
const towns: List<Text> = [
  "York", "Ely", "Bath", "Wells", "Ripon", "Tours", "Siena", "Padua", "Rome",
]

pub fn Storm.title(self) -> Text {
  round = @number / saints.size
  of_town = if round == 0 { "" } else { " of {towns[round - 1]}" }
  "St {saints[@number % saints.size]}{of_town}'s {@peak.name}"
}

// `skies` has only the wind that prevails, so a storm that another hides is only in `storm_days`.
pub type Sea { skies: List<Weather>, storm_days: Set<(Storm, Day)> = Set() }
  claim @skies.size == days_per_year * Waters.all.size

fn index(day: Day, waters: Waters) -> Int { day % days_per_year * Waters.all.size + Int(waters) }

pub fn Sea.weather(self, day: Day, waters: Waters) -> Weather { @skies[index(day, waters)] }

pub fn Sea.is_blowing(self, storm: Storm, day: Day) -> Bool {
  @storm_days.has((storm, day % days_per_year))
}

// Returns the chance that a storm rises in the west on this day.
pub fn storminess(day: Day) -> F64 {
  match calendar.month(day) {
    5..=7 => 0.05
    3 | 4 | 8 => 0.07
    2 | 9 => 0.10
    else => 0.13
  }
}

// Each of these is equally likely for a new storm.
pub const peaks: List<Wind> = [
  :gale,
  :gale,
  :gale,
  :gale,
  :storm,
  :storm,
  :storm,
  :storm,
  :tempest,
  :tempest,
]

// The days that a storm may stay in a column of the map. Each is equally likely.
pub const stays: List<Int> = [2, 3]

// Returns a sea with a fair wind everywhere.
pub fn Sea.fair() -> Sea {
  Sea { skies: List.filled(days_per_year * Waters.all.size, Weather { wind: :fair }) }
}

pub fn Sea.new(edit rng: random.Rng) -> Sea {
  var sea = Sea.fair(), storm_count = 0
  for day in 0..days_per_year {
    for waters in Waters.all {
      if rng.chance(0.03) {
        sea.blow(Weather { wind: :calm }, waters, day, rng.between(2, 6))
      }
    }

    if rng.chance(storminess(day)) {
      peak = peaks[rng.below(peaks.size)]
      sea.add_storm(Storm { number: storm_count, peak }, day, edit rng)
      storm_count += 1
    }
  }

  sea
}

// The waters on either side of a storm's track get a wind that's one step weaker.
pub fn wind_near(peak: Wind, rows_away: Int) -> Wind? {
  match (rows_away.abs(), peak) {
    (0, _) => peak
    (1, :tempest) => :storm
    (1, :storm) => :gale
    else => none
  }
}

// A storm crosses the map from west to east, wandering north and south.
fn Sea.add_storm(edit self, storm: Storm, first_day: Day, edit rng: random.Rng) {
  var day = first_day, row = rng.below(lanes.rows)
  for column in 0..lanes.columns {
    days = stays[rng.below(stays.size)]
    for offset in -1..=1 {
      waters = lanes.waters_at(column, row + offset) else continue
      wind = wind_near(storm.peak, offset) else continue
      @blow(Weather { wind, storm }, waters, day, days)
    }

    day += days
    row = (row + rng.between(-1, 1)).clamp(0, lanes.rows - 1)
  }
}

// Where two winds meet, the stronger prevails.
fn Sea.blow(edit self, weather: Weather, waters: Waters, first_day: Day, days: Int) {
  for day in first_day..first_day + days {
    if weather.storm is some(storm) { _ = @storm_days.add((storm, day % days_per_year)) }
    edit sky = @skies[index(day, waters)]
    if Int(weather.wind) > Int(sky.wind) { sky = weather }
  }
}

// Returns this sea with one more spell of weather, to stage a scene.
pub fn Sea.with_spell(take self, weather: Weather, waters: Waters, from: Day, days: Int) -> Sea {
  @blow(weather, waters, from, days)
  self
}
