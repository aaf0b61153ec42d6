import ../testing/printed { flat_lines }
import ../testing/staged { busy_game }

test "the book has each ship's lane and due day, and her hull if it was inspected" {
  expect flat_lines(page(busy_game(7, 7))) == [
    "No. Ship Lane Hull Due Reckoned At risk",
    "1 Fortune Lisbon worn 19 Jul Biscay £69",
    "2 Cormorant Newfoundland ? 3 Aug Soundings £59",
    "3 Success Jamaica ? 11 Aug Soundings £55",
  ]
}
