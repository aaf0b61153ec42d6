// Money is counted in pence, with 12 to the shilling and 20 shillings to the pound.

pub type Pence = Int where 0 <= it

// A price, as a percentage of the sum insured.
pub type Percent = Decimal(1)
pub type Rate = Percent where 0 < it <= 100

const pence_per_shilling = 12
const pence_per_pound = 240

pub fn pounds(count: Int) -> Int { count * pence_per_pound }

// Returns the price of insuring `sum` at this rate, rounded down to a penny.
pub fn price(sum: Pence, rate: Rate) -> Pence {
  claim result <= sum
  claim 0 <= sum * rate.units - result * 1000 < 1000

  sum * rate.units / 1000
}

// Returns the pounds as text, with any sign, and then the shillings and the pence.
fn parts(amount: Int) -> (Text, Int, Int) {
  whole = amount.abs()
  sign = if amount < 0 { "-" } else { "" }
  (
    "{sign}£{(whole / pence_per_pound).with_commas()}",
    whole % pence_per_pound / pence_per_shilling,
    whole % pence_per_shilling,
  )
}

// Writes an amount such as "£1,250 3s 6d", and leaves off any zeros at the end.
pub fn text(amount: Int) -> Text {
  (head, shillings, pence) = parts(amount)
  if pence > 0 { return "{head} {shillings}s {pence}d" }
  if shillings > 0 { "{head} {shillings}s" } else { head }
}

// Writes an amount so that it lines up with others in a column that's aligned to the right.
pub fn column(amount: Int) -> Text {
  (head, shillings, pence) = parts(amount)
  "{head} {"{shillings}".pad_start(2)}s {"{pence}".pad_start(2)}d"
}

pub fn percent(rate: Percent) -> Text { "{rate.text().without_trailing_zeros()}%" }

expect text(0) == "£0"
expect text(pounds(1250) + 42) == "£1,250 3s 6d"
expect text(-239) == "-£0 19s 11d"
expect text(241) == "£1 0s 1d"
expect column(251) == "£1  0s 11d"
expect price(pounds(200), 7.5) == pounds(15)
expect price(999, 0.1) == 0
expect percent(7.5) == "7.5%" and percent(10) == "10%"
