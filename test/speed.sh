#!/bin/sh
# Times the built demo on pairs of sorts that should take about as long as each other.
. test/helpers.sh
build_demo

# Takes two sets of arguments for `time_taken`. The second may take three times as long as the first.
# A busy machine can spoil any one timing.
expect_like() {
  for try in 1 2 3; do
    usual=$(time_taken $1)
    tested=$(time_taken $2)
    echo "$2: $tested ms, against $usual for $1"
    test "$tested" -gt $((3 * usual)) || return 0
  done

  exit 1
}

# Takes the long lines' length, the number that follows the second, and the capacity.
expect_equal_giants_to_be_quick() {
  for letter in a b; do
    {
      long_line '#a' "$1"
      seq -w 2000000 -1 $(($2 + 1))
      long_line "#$letter" "$1"
      seq -w "$2" -1 1
    } > "giants_$letter"
  done

  expect_like "giants_b --capacity $3" "giants_a --capacity $3"
  expect_like "giants_b --sort --capacity $3" "giants_a --sort --capacity $3"
  { long_line '#a' "$1"; long_line '#a' "$1"; seq -w 1 2000000; } | cmp - printed
}

expect_equal_giants_to_be_quick 3000000 1730000 16777216
expect_equal_giants_to_be_quick 6000000 1450000 67108864

# These make about 8,000 runs, and their ties mustn't slow down a merge that takes them all.
# slow/wide_merges.sh has larger cases.
shuf -r -i 0-9 -n 7000000 > digits
narrow="digits --sort --capacity 8192 --temp ."
expect_like "$narrow" "$narrow --width 10000"
sort digits | cmp - printed
