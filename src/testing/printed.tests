// Reads back what the game has printed, for other modules' tests.

// Undoes line breaks and padding, so that a test can look for a sentence.
pub fn flat(page: Str) -> Text { page.words().list().join(" ") }

// Undoes only the padding, so that a test can compare a table's rows.
pub fn flat_lines(page: Str) -> List<Text> { page.lines().map(flat) }

// Reads an amount such as "-£1,250 3s 6d", which may stop after the pounds or the shillings.
pub fn pence(amount: Str) -> Int {
  parts = amount.replace(",", "").replace("£", "").words().map(word => {
    word.trim_prefix("-").trim_suffix("s").trim_suffix("d").to_int() else panic("that's an amount")
  })

  whole = parts[0] * 240 + (parts.get(1) else 0) * 12 + (parts.get(2) else 0)
  if amount.starts_with("-") { -whole } else { whole }
}

// Returns the amount on each row of the accounts that has this title.
pub fn account_rows(page: Str, title: Str) -> List<Int> {
  page.lines().filter_map(line => {
    amount = (try line.strip_prefix("  {title} ")).trim()
    expect amount.words().count() == 3
    pence(amount)
  })
}

// Reads a ship's price from the list of overdue ships. Of several weeks' pages, it reads the last.
pub fn price_listed(pages: Str, number: Int) -> Int {
  page = pages.split_text("\n== ").last() else panic("there's a page")
  (_, some(overdue)) = page.cut_text("\"pass\" costs") else panic("she's overdue")
  row = flat_lines(overdue).first_where(line => line.starts_with("{number} "))
    else panic("she's listed")
  pence(row.split_text("£").last() else panic("the price is last"))
}

expect pence("-£1,250  3s  6d") == -300_042 and pence("-£0 1s") == -12 and pence("£2") == 480
