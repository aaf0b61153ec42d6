// Who has signed for what, and who pays what. A Slip collects signatures, and becomes a Policy once
// the whole risk is taken.
import ./money { Pence }

pub type Cause = storm | pirates | fire | leak
pub data Loss { cause: Cause, amount: Pence }

pub table Insurer | title: Str {
  player          | "you"
  angerstein      | "Mr Angerstein"
  da_costa        | "Mrs da Costa"
  pell            | "Alderman Pell"
  vandeput        | "Mr Vandeput"
  quill           | "old Quill"
}

// A share of a risk, in hundredths.
pub type Share = Int where 1 <= it <= 100
pub data Line { insurer: Insurer, share: Share }

pub type Slip { pub readonly causes: List<Cause>, pub readonly lines: List<Line> }
  claim @lines.sum(line => line.share) <= 100

pub fn Slip.new(take causes: List<Cause>) -> Slip { Slip { causes, lines: [] } }

// Returns the share that nobody has signed for yet.
pub fn Slip.open_share(self) -> Int {
  claim 0 <= result <= 100
  claim @lines.sum(line => line.share) + result == 100

  100 - @lines.sum(line => line.share)
}

pub fn Slip.has_room_for(self, share: Share) -> Bool { share <= @open_share() }

// Adds a line, or returns false if there isn't room for it.
pub fn Slip.sign(edit self, line: Line) -> Bool {
  claim result == (old @lines.sum(each => each.share) + line.share <= 100)
  claim @lines == if result { old @lines + [line] } else { old @lines }
  claim @causes == old @causes

  if not @has_room_for(line.share) { return false }
  @lines.push(line)
  true
}

// Makes the policy. `last` takes whatever share is still open.
pub fn Slip.close(self, last: Insurer) -> Policy {
  claim result.causes == @causes
  claim @lines.is_prefix_of(result.lines)
  claim every line in result.lines[@lines.size..] { line.insurer == last }
  claim every insurer: Insurer {
    if insurer != last { result.share_of(insurer) == total_share(@lines, insurer) }
  }

  var lines = copy @lines
  if Share.of(@open_share()) is some(share) { lines.push(Line { insurer: last, share }) }
  Policy { causes: @causes, lines }
}

pub type Policy { pub readonly causes: List<Cause>, pub readonly lines: List<Line> }
  claim @lines.sum(line => line.share) == 100

fn total_share(lines: [Line], insurer: Insurer) -> Int {
  lines.sum(line => if line.insurer == insurer { line.share } else { 0 })
}

pub fn Policy.share_of(self, insurer: Insurer) -> Int { total_share(@lines, insurer) }

pub spec fn Policy.line_count(self, insurer: Insurer) -> Int {
  @lines.count(line => line.insurer == insurer)
}

// Hands all of one insurer's lines to another.
pub fn Policy.transfer(edit self, from: Insurer, to: Insurer) {
  claim @causes == old @causes
  claim if from != to {
    every line in @lines { line.insurer != from }
  }

  claim @lines.size == (old @lines).size
  claim every at, line in old @lines {
    @lines[at].share == line.share
      and @lines[at].insurer == if line.insurer == from { to } else { line.insurer }
  }

  @lines =
    @lines.map(line => if line.insurer == from { Line { ..line, insurer: to } } else { line })
}

pub fn covered_loss(causes: [Cause], losses: [Loss]) -> Pence {
  losses.sum(loss => if causes.has(loss.cause) { loss.amount } else { 0 })
}

pub data Payment { insurer: Insurer, amount: Pence }

// Says that an insurer's whole bill is less than a penny a line from their exact share of `amount`.
pub spec fn pays_fairly(payments: [Payment], amount: Int, lines: [Line], insurer: Insurer) -> Bool {
  paid = payments.sum(payment => if payment.insurer == insurer { payment.amount } else { 0 })
  share = lines.sum(line => if line.insurer == insurer { line.share } else { 0 })
  slack = 99 * lines.count(line => line.insurer == insurer)
  -slack <= paid * 100 - amount * share <= slack
}

// Returns what each line pays for these losses.
pub fn Policy.settle(self, losses: [Loss]) -> List<Payment> {
  spec covered = losses.filter(loss => @causes.has(loss.cause)).sum(loss => loss.amount)
  claim result.sum(payment => payment.amount) == covered

  // Nobody pays for a cause that isn't named.
  claim if losses.all(loss => not @causes.has(loss.cause)) {
    every payment in result { payment.amount == 0 }
  }

  // Only those who signed pay, and each is less than a penny from their exact share.
  claim result.size == @lines.size
  claim every at, payment in result {
    payment.insurer == @lines[at].insurer
      and -100 < payment.amount * 100 - covered * @lines[at].share < 100
  }

  claim every insurer: Insurer { pays_fairly(result, covered, @lines, insurer) }

  split(covered_loss(@causes, losses), @lines)
}

// Each line's fraction of a penny is carried to the next, so that none is lost.
fn split(amount: Pence, lines: [Line]) -> List<Payment> {
  proved require lines.sum(line => line.share) == 100
  claim result.sum(payment => payment.amount) == amount
  claim result.size == lines.size
  claim every at, payment in result {
    payment.insurer == lines[at].insurer
      and -100 < payment.amount * 100 - amount * lines[at].share < 100
  }

  claim every insurer: Insurer { pays_fairly(result, amount, lines, insurer) }

  var payments = List<Payment>(), carry = 0
  for at, line in lines {
    invariant 0 <= carry < 100
    invariant payments.sum(payment => payment.amount) * 100 + carry
      == amount * lines[..at].sum(each => each.share)
    invariant every insurer: Insurer { pays_fairly(payments, amount, lines[..at], insurer) }

    due = amount * line.share + carry
    payments.push(Payment { insurer: line.insurer, amount: due / 100 })
    carry = due % 100
  }

  payments
}

pub fn paid_by(payments: [Payment], insurer: Insurer) -> Pence {
  payments.sum(payment => if payment.insurer == insurer { payment.amount } else { 0 })
}
