// The map: named waters on a grid, and the sea lanes that cross them.

pub const columns = 4
pub const rows = 3

// Columns run from west to east, and rows from north to south. `piracy` is a ship's chance of being
// taken on each day there.
pub table Waters | label: Str    | place: Str             | column: Int | row: Int | piracy: F64 {
  banks          | "Grand Banks" | "on the Grand Banks"   | 0           | 0        | 0.0
  rockall        | "Rockall"     | "off Rockall"          | 1           | 0        | 0.0
  north_sea      | "North Sea"   | "in the North Sea"     | 2           | 0        | 0.0005
  baltic         | "Baltic"      | "in the Baltic"        | 3           | 0        | 0.0005
  sargasso       | "Sargasso"    | "in the Sargasso"      | 0           | 1        | 0.0005
  soundings      | "Soundings"   | "in the Soundings"     | 1           | 1        | 0.0
  channel        | "Channel"     | "in the Channel"       | 2           | 1        | 0.0
  caribbean      | "Caribbean"   | "in the Caribbean"     | 0           | 2        | 0.0035
  azores         | "Azores"      | "off the Azores"       | 1           | 2        | 0.001
  biscay         | "Biscay"      | "in the Bay of Biscay" | 2           | 2        | 0.001
  levant         | "Levant"      | "in the Levant"        | 3           | 2        | 0.003
}

pub fn waters_at(column: Int, row: Int) -> Waters? {
  Waters.all.first_where(waters => waters.column == column and waters.row == row)
}

pub table Lane | title: Str     | cargo: Str {
  lisbon       | "Lisbon"       | "wine"
  riga         | "Riga"         | "hemp"
  smyrna       | "Smyrna"       | "coffee"
  newfoundland | "Newfoundland" | "cod"
  carolina     | "Carolina"     | "tar"
  jamaica      | "Jamaica"      | "indigo"
}

// Returns the waters on the way out, with the days that each takes in a fair wind.
pub fn Lane.legs(self) -> List<(Waters, Size)> {
  match self {
    :lisbon => [(:channel, 2), (:biscay, 5)]
    :riga => [(:channel, 2), (:north_sea, 4), (:baltic, 4)]
    :smyrna => [(:channel, 2), (:biscay, 5), (:levant, 6)]
    :newfoundland => [(:channel, 2), (:soundings, 3), (:rockall, 4), (:banks, 4)]
    :carolina => [(:channel, 2), (:soundings, 4), (:sargasso, 8)]
    :jamaica => [(:channel, 2), (:soundings, 3), (:azores, 5), (:caribbean, 6)]
  }
}

// Returns the waters for each day's run, out and home again.
pub fn Lane.route(self) -> List<Waters> {
  outward = @legs().flat_map(((waters, days)) => List.filled(days, waters))
  outward + outward.reversed()
}

// Returns the days that the coffeehouse allows for the voyage, after which a ship is overdue.
pub fn Lane.days_allowed(self) -> Size { @route().size * 5 / 4 }

// Returns where a ship would be after this many days, if she kept to her time.
pub fn Lane.reckoning(self, days_out: Int) -> Waters? {
  if days_out < 0 { return none }
  route = @route()
  route.get(days_out * route.size / @days_allowed())
}

test "a route runs from home to home, through waters that touch" {
  route = each(Lane.all).route()
  expect route.first() == :channel and route.last() == :channel
  for at in 1..route.size {
    expect (route[at].column - route[at - 1].column).abs() <= 1
    expect (route[at].row - route[at - 1].row).abs() <= 1
  }
}

test "the reckoning covers just the days allowed" {
  lane = each(Lane.all)
  expect lane.reckoning(-1) is none and lane.reckoning(lane.days_allowed()) is none
  expect lane.reckoning(0) == :channel and lane.reckoning(lane.days_allowed() - 1) == :channel
}

expect Waters.all.all(waters => waters_at(waters.column, waters.row) == waters)
