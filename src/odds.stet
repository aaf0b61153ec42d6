// What a voyage can be expected to cost its underwriters, before anyone knows the weather.
import ./policy { Cause }
import ./sea
import ./voyage { Hull, Passage }

// The dangers that a policy covers, in millionths of the ship's value. `storm` is for a hull of
// ordinary frailty, and `leak` for one that has a chance in 10,000 of leaking each day.
pub data Hazards { storm: u32, leak: u32, other: u32 }

// These were measured by sailing many ships, and odds.tests checks that they still fit.
const cost_of_a_storm = 0.052
const cost_of_a_leak = 0.8
const cost_of_a_fire = 0.7

fn millionths(fraction: F64) -> u32 {
  u32((fraction * 1_000_000.0).to_int() else panic("a hazard is a small fraction"))
}

pub fn hazards(passage: Passage, causes: [Cause]) -> Hazards {
  var storm = 0.0, leak = 0.0, other = 0.0
  for days_out, waters in passage.lane.route() {
    if causes.has(:storm) {
      storm += sea.storminess(passage.sails + days_out) * cost_of_a_storm
    }

    if causes.has(:leak) { leak += cost_of_a_leak / 10_000.0 }
    if causes.has(:fire) { other += voyage.fire_chance * cost_of_a_fire }
    if causes.has(:pirates) { other += waters.piracy }
  }

  Hazards { storm: millionths(storm), leak: millionths(leak), other: millionths(other) }
}

// Returns the expected claims, in thousandths of the sum insured.
pub fn Hazards.cost(self, hull: Hull) -> Int {
  claim result >= 0

  total = (Int(@storm) * hull.frailty / 100 + Int(@leak) * hull.leaks + Int(@other)) / 1000

  // A ship can only be lost once, so great dangers count for less than their sum.
  if total <= 200 { total } else { 200 + (total - 200) * 2 / 3 }
}

// Returns how many ships in a hundred of this age have each kind of hull, from best to worst.
pub fn hulls_at_age(years: Int) -> [Int; 4] {
  if years <= 6 {
    [50, 30, 14, 6]
  } else if years <= 14 {
    [25, 35, 25, 15]
  } else {
    [10, 22, 36, 32]
  }
}

// A captain who has been at the pumps is likelier to ask for cover against a leak.
pub fn chance_of_naming_leaks(hull: Hull) -> F64 { 0.2 + 0.15 * F64(Int(hull)) }

// Returns the average cost among ships of this age whose captains ask for these causes.
pub fn Hazards.average_cost(self, years: Int, causes: [Cause]) -> Int {
  var ships = 0.0, total = 0.0
  for hull in Hull.all {
    naming = chance_of_naming_leaks(hull)
    asking_the_same = if causes.has(:leak) { naming } else { 1.0 - naming }
    alike = F64(hulls_at_age(years)[Int(hull)]) * asking_the_same
    ships += alike
    total += alike * F64(@cost(hull))
  }

  (total / ships).round().to_int() else panic("some captains name leaks, and some don't")
}
