#!/bin/sh
# Plays the built program, $PROGRAM, through a pipe.
set -eu

expect_text() {
  grep -qF -- "$1" out || { echo "expected '$1', but got: $(tail -40 out)"; exit 1; }
}

printf 'inspect 1\nquote 1 1\nsign 1 20\nretire\n' | "$PROGRAM" --seed 1 > out
expect_text 'You row out'
expect_text 'You sign for 20%'
expect_text 'You give up your table'

"$PROGRAM" --help > out
expect_text --seed

# The fullest game: a share of all 81 ships, every view each week, and every log at the end.
awk 'BEGIN {
  for (week = 0; week < 60; week++) {
    for (n = 3 * week + 1; n <= 3 * week + 3 && n <= 81; n++) print "quote " n " 1\nsign " n " 1"
    print "book\nchart\naccounts"
    if (week == 27) for (n = 1; n <= 81; n++) print "log " n
    print "next"
  }
}' | "$PROGRAM" --seed 2 > out
[ "$(grep -c '^You sign for 1%' out)" = 81 ] || { echo "not every ship was signed"; exit 1; }
expect_text 'Accounts to 31 December 1721'
expect_text 'THE BOOKS ARE CLOSED'

# The fullest treaty: all 54 ships that there's time to inspect, with the price of every share.
awk 'BEGIN {
  print "treaty 250"
  for (week = 0; week < 60; week++) {
    for (n = 3 * week + 1; n <= 3 * week + 2 && n <= 81; n++) {
      print "inspect " n
      for (share = 1; share <= 100; share++) print "worst " n " " share
      print "quote " n " 1\nsign " n " 3"
    }
    print "worst\ntreaty\nbook\nnext"
  }
}' | "$PROGRAM" --seed 6 > out
[ "$(grep -c '^You sign for 3%' out)" = 54 ] || { echo "not every ship was covered"; exit 1; }
expect_text 'The Widow Harcourt repays you'
expect_text 'Treaty recoveries'
expect_text 'THE BOOKS ARE CLOSED'

# Old Quill's busiest game: all 81 ships, 54 of them inspected, and each offered to him every week.
awk 'BEGIN {
  for (week = 0; week < 60; week++) {
    for (n = 3 * week + 1; n <= 3 * week + 3 && n <= 81; n++) {
      print "inspect " n "\nquote " n " 1\nsign " n " 1"
    }
    print "book"
    for (n = 1; n <= 81; n++) print "pass " n
    print "next"
  }
}' | "$PROGRAM" --seed 2 | tr '\n' ' ' > out
for hull in sound fair worn rotten; do expect_text "He rates her hull as $hull."; done
expect_text 'He rates her by her age'
expect_text 'THE BOOKS ARE CLOSED'

# A line of 20 MB, and then 100,000 short ones, don't stop the game.
{
  head -c 20000000 /dev/zero | tr '\0' x
  echo
  awk 'BEGIN { for (n = 0; n < 100000; n++) print "inspect 99" }'
  echo quit
} | "$PROGRAM" --seed 18446744073709551615 > out
expect_text 'The waiter looks puzzled'
expect_text 'slip out'
