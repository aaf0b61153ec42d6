// The player's money. The purse is always worked out from the postings, so the two can't disagree.
import ./calendar { Day }
import ./money { Pence }

pub type Item = premium | claim_paid | inspection | passing
pub data Posting { day: Day, item: Item, amount: Pence }

fn Posting.gain(self) -> Int {
  if @item == :premium { @amount } else { -@amount }
}

pub type Ledger { pub readonly capital: Pence, pub readonly postings: List<Posting> }

pub fn Ledger.new(capital: Pence) -> Ledger { Ledger { capital, postings: [] } }

// The purse is negative if the player owes more than they have.
pub fn Ledger.purse(self) -> Int { @capital + @postings.sum(posting => posting.gain()) }

pub fn Ledger.post(edit self, day: Day, item: Item, amount: Pence) {
  claim @purse() == (old self).purse() + if item == :premium { amount } else { -amount }

  @postings.push(Posting { day, item, amount })
}
