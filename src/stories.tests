// Short games from their first line to their last, with the exact words that the player reads.
import ./game { Game, is_same_game }
import ./session { Session }
import ./testing/play { enter, sign_for, sign_inspected, wait_until }
import ./testing/printed { flat }

// Returns one day's news, which ends at the first line that isn't indented under its date.
fn news_on(pages: Str, date: Str) -> Text {
  (_, some(rest)) = "\n{pages}".cut_text("\n{date.pad_start(6)}  ") else panic("there's news")
  flat(rest.replace("\n        ", " ").cut('\n').0)
}

fn last_page(pages: Str) -> Text {
  flat(pages.cut_text("THE BOOKS ARE CLOSED").1 else panic("the game is over"))
}

test "README.md's example brings the Fortune safe home" {
  var playing = Session(7)
  expect sign_inspected(edit playing, 1, 15, rate: 9.5)
    == "You sign for 15% of the Fortune, and pocket £98 6s 6d. If she's lost to a named cause, you "
      + "owe £1,035. She sails tomorrow."

  pages = playing.answer("retire")
  expect news_on(pages, "21 Jul") == "The Fortune (No. 1) is safe home from Lisbon, 2 days late."
  expect last_page(pages).ends_with(
    "No storm ever cost you a penny. You came with £2,000, and you leave with £2,093 6s 6d. The "
      + "waiter has learned your name."
  )
}

test "every captain leaves a table whose price is 100%" {
  var playing = Session(7)
  for at, captain in ["Abbot", "Blackett", "Hatch"] {
    expect enter(edit playing, "quote {at + 1} 100")
      == "Captain {captain} laughs out loud at 100%. He'll hear one more price."
    expect enter(edit playing, "quote {at + 1} 100").ends_with("He takes his hat and goes.")
  }

  expect enter(edit playing, "offers") == `Nobody is at your table. "next" lets a week go by.`
  expect enter(edit playing, "book") == "You have no ships at sea."
}

test "a mistake is explained, and changes nothing" {
  (line, advice) = each(
    ("sign 1", `Type "sign N SHARE" to take that percentage of her risk, at the agreed price.`),
    (
      "worst 1",
      `Type "worst [N SHARE]" to see where your ships will crowd, or would if you signed.`,
    ),
    ("inspect x", `Call a ship by her number, as in "inspect 2".`),
    ("quote 1 7.55", "A rate is a percentage from 0.1 to 100, such as 12 or 7.5."),
    ("sign 1 101", "A share is a whole percentage from 1 to 100, such as 25."),
  )

  var playing = Session(7)
  expect enter(edit playing, line) == advice
  expect is_same_game(playing.game, Game(7)) and not playing.is_over()
}

test "cover that cost nothing is warned of, but leaves no mark on the accounts or the last page" {
  var playing = Session(28)
  _ = enter(edit playing, "treaty 500")
  expect sign_inspected(edit playing, 3, 15).contains("The Widow Harcourt's price for her is £0,")
  july = wait_until(edit playing, "12 Aug")
  expect enter(edit playing, "book").ends_with("Passing gives up the Widow's cover on No. 3.")
  expect enter(edit playing, "pass 3").contains("The Widow's cover on her ends")

  august = playing.answer("retire")
  expect news_on(august, "24 Aug")
    .ends_with("You passed her to old Quill for £374 17s 7d, and he groans as he pays £480.")
  for pages in [july, august] {
    expect pages.contains("Accounts to") and not pages.contains("Treaty")
  }

  expect not last_page(august).contains("Widow")
  expect last_page(august).ends_with(
    "you leave with £1,624 18s 5d. The captains speak of you very warmly. It's not a good sign."
  )
}

test "old Quill pays less than his price for a ship that limps home" {
  var playing = Session(6)
  _ = sign_inspected(edit playing, 3, 10)
  _ = wait_until(edit playing, "12 Aug")
  _ = enter(edit playing, "pass 3")

  news = news_on(playing.answer("retire"), "24 Aug")
  expect news.starts_with("The Diligence (No. 3) limps home from Carolina, 18 days late.")
  expect news.ends_with("You passed her to old Quill for £250 12s, and he pays only £101 3s 8d.")
}

test "after New Year no captains come, but a late ship can still be passed on" {
  var playing = Session(1188)
  _ = wait_until(edit playing, "16 Dec")
  _ = sign_inspected(edit playing, 75, 20)
  _ = wait_until(edit playing, "30 Dec")
  for date in ["6 Jan", "13 Jan", "20 Jan"] {
    page = flat(wait_until(edit playing, date))
    expect not page.contains("Captain")
    expect page.ends_with("Your lease is up, and all that's left is to wait for your ships.")
  }

  _ = enter(edit playing, "pass 75")
  pages = playing.answer("next")
  expect news_on(pages, "21 Jan").ends_with(
    "Her policy doesn't name pirates, so the owner bears that. You passed her to old Quill for £72, "
      + "and he lifts his cup to you."
  )

  expect last_page(pages).contains("you leave with £1,935.")
}

test "three ships that are signed blind at 1% take most of the purse" {
  var playing = Session(28)
  for number in 1..=3 { _ = sign_for(edit playing, number, 15) }
  expect enter(edit playing, "retire").ends_with(
    "You came with £2,000, and you leave with £440 15s. You ask whether Tench's has need of a waiter."
  )
}
