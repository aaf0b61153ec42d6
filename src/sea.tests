fn sea_of(seed: Int) -> Sea {
  var rng = random.new(seed)
  Sea(edit rng)
}

expect sea_of(7) == sea_of(7)
expect sea_of(7) != sea_of(8)

test "a storm crosses from west to east without a gap" (seed: u16) {
  var sea = Sea.fair(), rng = random.new(seed)
  sea.add_storm(Storm { number: 0, peak: :tempest }, 10, edit rng)

  var track = List<Waters>()
  for day in 0..40 {
    eyes = Waters.all.filter(waters => sea.weather(day, waters).wind == :tempest)
    expect eyes.size <= 1
    if 10 <= day < 16 { expect eyes.size == 1 }
    track.extend(eyes)
  }

  expect track[0].column == 0 and track[track.size - 1].column >= 2
  for at in 1..track.size {
    expect 0 <= track[at].column - track[at - 1].column <= 1
    expect (track[at].row - track[at - 1].row).abs() <= 1
  }
}

test "every stormy wind belongs to a storm, and no other does" {
  sea = sea_of(each(0..5))
  expect sea.skies.all(sky => sky.wind.is_stormy() == (sky.storm is not none))
}

test "autumn is stormier than summer" {
  var summer = 0, autumn = 0
  for seed in 0..20 {
    sea = sea_of(seed)
    for day in 0..60 {
      if sea.weather(day, :channel).wind.is_stormy() { summer += 1 }
      if sea.weather(day + 110, :channel).wind.is_stormy() { autumn += 1 }
    }
  }

  expect autumn > summer * 3 / 2
}

test "a calm doesn't blow out a storm" {
  gale = Weather { wind: :gale, storm: Storm { number: 0, peak: :gale } }
  sea = Sea.fair()
    .with_spell(gale, :biscay, 5, 1)
    .with_spell(Weather { wind: :calm }, :biscay, 4, 3)
  expect [3, 4, 5, 6, 7].map(day => sea.weather(day, :biscay).wind)
    == [:fair, :calm, :gale, :calm, :fair]
}

test "every storm has its own name, even if one rises on each day of the year" {
  peak = each(Wind.gale, Wind.storm, Wind.tempest)
  titles = List.filled_by(days_per_year, number => Storm { number, peak }.title())
  expect Set.of(titles).size == days_per_year
}
