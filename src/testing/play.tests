// Plays a game by typed lines, for other modules' tests.
import ../calendar
import ../money { Rate }
import ../policy { Share }
import ../session { Session }
import ./printed { flat }

// Types these commands, which have commas between them, and returns all of the answers, flattened.
pub fn enter(edit playing: Session, commands: Str) -> Text {
  var page = ""
  for line in commands.split(',') { page += playing.answer(line) }
  flat(page)
}

// Quotes a rate, signs, and returns the receipt, flattened. The test fails if that's refused.
pub fn sign_for(edit playing: Session, number: Int, share: Share, rate: Rate = 1) -> Text {
  _ = enter(edit playing, "quote {number} {rate}")
  receipt = enter(edit playing, "sign {number} {share}")
  expect receipt.starts_with("You sign")
  receipt
}

pub fn sign_inspected(edit playing: Session, number: Int, share: Share, rate: Rate = 1) -> Text {
  expect enter(edit playing, "inspect {number}").starts_with("You row out")
  sign_for(edit playing, number, share, rate)
}

// Lets the weeks go by until a date such as "5 Aug", and returns their pages as they're printed.
// The test fails if the game ends first.
pub fn wait_until(edit playing: Session, date: Str) -> Text {
  var pages = ""
  while calendar.text(playing.game.today) != date {
    pages += playing.answer("next")
    expect not playing.is_over()
  }

  pages
}
