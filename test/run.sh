#!/bin/sh
# Plays the built program, $PROGRAM, through a pipe.
set -eu

expect_text() {
  grep -qF -- "$1" out || { echo "expected '$1', but got: $(cat out)"; exit 1; }
}

printf 'inspect 1\nquote 1 1\nsign 1 20\nretire\n' | "$PROGRAM" --seed 1 > out
expect_text 'You row out'
expect_text 'You sign for 20%'
expect_text 'You give up your table'

"$PROGRAM" --help > out
expect_text --seed
