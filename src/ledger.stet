// The player's money. The purse is always worked out from the postings, so the two can't disagree.
import ./calendar { Day }
import ./money { Pence }

pub type Item = premium | claim_paid | inspection | passing | treaty_premium | recovery
pub data Posting { day: Day, item: Item, amount: Pence }

fn Posting.gain(self) -> Int {
  if @item is :premium | :recovery { @amount } else { -@amount }
}

pub type Ledger { pub readonly capital: Pence, pub readonly postings: List<Posting> }

pub fn Ledger.new(capital: Pence) -> Ledger { Ledger { capital, postings: [] } }

// The purse is negative if the player owes more than they have.
pub fn Ledger.purse(self) -> Int { @capital + @postings.sum(posting => posting.gain()) }

pub fn Ledger.post(edit self, day: Day, item: Item, amount: Pence) {
  claim @purse() == (old self).purse() + if item is :premium | :recovery { amount } else { -amount }
  claim @postings == old @postings + [Posting { day, item, amount }] and @capital == old @capital

  @postings.push(Posting { day, item, amount })
}

spec fn total_of(postings: [Posting], item: Item) -> Int {
  postings.sum(posting => if posting.item == item { posting.amount } else { 0 })
}

pub spec fn Ledger.total(self, item: Item) -> Int { total_of(@postings, item) }

pub fn Ledger.has_treaty_money(self) -> Bool {
  claim result == (@total(:treaty_premium) > 0 or @total(:recovery) > 0)

  @total_since(0, :treaty_premium) > 0 or @total_since(0, :recovery) > 0
}

pub data Statement {
  brought_forward: Int,
  premiums: Pence,
  claims: Pence,
  inspections: Pence,
  passings: Pence,
  treaty_premiums: Pence,
  recoveries: Pence,
}

fn Ledger.total_since(self, first: Day, item: Item) -> Pence {
  @postings.sum(posting => if posting.day >= first and posting.item == item {
    posting.amount
  } else {
    0
  })
}

// Sums up the postings from this day on.
pub fn Ledger.statement(self, first: Day) -> Statement {
  // The accounts balance: they lead to just what's in the purse.
  claim result.brought_forward
      + result.premiums
      - result.claims
      - result.inspections
      - result.passings
      - result.treaty_premiums
      + result.recoveries
    == @purse()

  // Each posting from that day on is under its own heading.
  spec recent = @postings.filter(posting => posting.day >= first)
  claim result.premiums == total_of(recent, :premium)
  claim result.claims == total_of(recent, :claim_paid)
  claim result.inspections == total_of(recent, :inspection)
  claim result.passings == total_of(recent, :passing)
  claim result.treaty_premiums == total_of(recent, :treaty_premium)
  claim result.recoveries == total_of(recent, :recovery)

  earlier = @postings.sum(posting => if posting.day < first { posting.gain() } else { 0 })
  Statement {
    brought_forward: @capital + earlier,
    premiums: @total_since(first, :premium),
    claims: @total_since(first, :claim_paid),
    inspections: @total_since(first, :inspection),
    passings: @total_since(first, :passing),
    treaty_premiums: @total_since(first, :treaty_premium),
    recoveries: @total_since(first, :recovery),
  }
}

test "a statement has each posting from its first day on, under its own heading" {
  var ledger = Ledger(1000)
  ledger.post(30, :premium, 100)
  ledger.post(31, :premium, 1)
  ledger.post(31, :claim_paid, 2)
  ledger.post(40, :inspection, 3)
  ledger.post(41, :passing, 4)
  ledger.post(41, :treaty_premium, 5)
  ledger.post(42, :recovery, 6)
  expect ledger.statement(31) == Statement {
    brought_forward: 1100,
    premiums: 1,
    claims: 2,
    inspections: 3,
    passings: 4,
    treaty_premiums: 5,
    recoveries: 6,
  }
}
