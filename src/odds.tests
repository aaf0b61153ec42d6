import random
import ./lanes { Lane }
import ./policy
import ./sea { Sea }

test "the odds are within a fifth of what ships really lose" {
  var rng = random.new(1)
  seas = List.filled_by(150, _ => Sea(edit rng))
  for lane in Lane.all {
    for hull in Hull.all {
      var expected = 0, lost = 0
      for sails in 0..180 by 6 {
        passage = Passage { lane, value: 1000, sails }
        expected += hazards(passage, Cause.all).cost(hull) * seas.size
        for one_sea in seas {
          losses = voyage.sail(one_sea, passage, hull, rng.next()).losses()
          lost += policy.covered_loss(Cause.all, losses)
        }
      }

      expect (expected - lost).abs() <= lost / 5
    }
  }
}

test "a cause that isn't named costs nothing" {
  passage = Passage { lane: :jamaica, value: 1000, sails: 0 }
  expect hazards(passage, []).cost(:rotten) == 0
  expect hazards(passage, [:pirates]).cost(:rotten) == hazards(passage, [:pirates]).cost(:sound)
  expect hazards(passage, [:leak]).cost(:sound) == 0
}
