#!/bin/sh
# Sorts large inputs with the built demo, and sets limits on its peak memory.
. test/helpers.sh
build_demo
need_gnu_time

# Takes the capacity and the limit on peak memory, in MiB, and an input.
expect_sorted_within() {
  expect_exit_within "$2" 0 ./presort --sort --capacity $(($1 << 20)) --temp runs < "$3" > printed
  sort "$3" | cmp - printed
}

two_million_lines > uneven
expect_sorted_within 1 12 uneven
expect_sorted_within 64 80 uneven
rm uneven

# Giants don't make each of the other runs take as much room for its own long lines.
awk 'BEGIN {
  srand(1)
  for (filler = "x"; length(filler) < 4000000; ) filler = filler filler
  for (i = 0; i < 9000; i++) {
    size = i % 3000 == 300 ? 4000000 : 66000 + rand() * 34000
    printf "%09d%s\n", rand() * 1e9, substr(filler, 1, int(size) - 9)
  }
}' > long_and_giant
expect_sorted_within 16 34 long_and_giant
