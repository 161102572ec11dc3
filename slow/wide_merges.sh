#!/bin/sh
# Times the built demo on twenty million short lines that make about 10,000 runs. Merging them at a
# width of 10,000 may take twice as long as at 64, which is about what it took when a merge was
# narrowed to under 1,000. Run it by hand, from the project's top.
. test/helpers.sh
build_demo

# Takes the values that the lines are drawn from, on its input, and a name for them.
expect_quick() {
  shuf -r -n 20000000 > lines
  narrow=$(time_taken lines --sort --capacity 16384 --width 64 --temp .)
  wide=$(time_taken lines --sort --capacity 16384 --width 10000 --temp .)
  echo "$1: $wide ms, against $narrow at a width of 64"
  sort lines | cmp - printed
  test "$wide" -le $((2 * narrow))
}

seq 10 99 | expect_quick "two digits"
seq 0 9 | expect_quick "one digit"

# Each of these is in many runs, but seldom twice in one.
awk 'BEGIN { for (i = 0; i < 94 * 94; i++) printf "%c%c\n", 33 + int(i / 94), 33 + i % 94 }' |
  expect_quick "any two characters"
seq 100000 999999 | expect_quick "six digits"
