fn policy_of(causes: [Cause], lines: [Line]) -> Policy {
  var slip = Slip(causes)
  for line in lines { _ = slip.sign(line) }
  slip.close(:vandeput)
}

test "a slip takes signatures up to the whole, and no more" {
  var slip = Slip([:storm])
  expect slip.sign(Line { insurer: :pell, share: 60 })
  expect not slip.sign(Line { insurer: :player, share: 41 })
  expect slip.sign(Line { insurer: :player, share: 40 })
  expect slip.open_share() == 0
  expect slip.close(:vandeput).lines == slip.lines
}

test "the last insurer takes up what's left" {
  policy = policy_of([:storm], [Line { insurer: :player, share: 25 }])
  expect policy.share_of(:player) == 25 and policy.share_of(:vandeput) == 75
}

test "an odd penny is paid by somebody" {
  lines = [Line { insurer: :player, share: 33 }, Line { insurer: :pell, share: 33 }]
  payments = policy_of([:fire], lines).settle([Loss { cause: :fire, amount: 10 }])
  expect payments.map(payment => payment.amount) == [3, 3, 4]
}

test "of two losses, only the one with a named cause is paid" {
  policy = policy_of([:storm, :fire], [Line { insurer: :player, share: 25 }])
  losses = [Loss { cause: :storm, amount: 400 }, Loss { cause: :leak, amount: 600 }]
  expect paid_by(policy.settle(losses), :player) == 100
  expect paid_by(policy.settle(losses), :vandeput) == 300
}

test "the payments add up to the covered loss" (
  causes: List<Cause>,
  lines: List<Line>,
  damage: List<(Cause, u32)>,
) {
  var losses = List<Loss>(), covered = 0
  for (cause, amount) in damage {
    losses.push(Loss { cause, amount })
    if causes.has(cause) { covered += amount }
  }

  expect policy_of(causes, lines).settle(losses).sum(payment => payment.amount) == covered
}
