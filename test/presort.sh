#!/bin/sh
# Runs the built demo without --sort, and has the system's sort judge what it prints.
. test/helpers.sh
build_demo

printf '%s\n' pear fig plum apple quince kiwi | expect_exit 0 ./presort --capacity 96 > printed
printf '%s\t%s\n' 0 fig 0 pear 0 plum 0 quince 1 apple 1 kiwi | cmp - printed
cmp - message <<'END'
6 lines in 2 runs
the region was 100% full when room had to be made
26 bytes were accepted, and 0 moved
END

expect_exit 0 ./presort --capacity 96 < /dev/null > printed
test ! -s printed
cmp - message <<'END'
0 lines in 0 runs
0 bytes were accepted, and 0 moved
END

# These lines are up to 8 KiB long, and many of the short ones repeat.
awk 'BEGIN {
  srand(1)
  for (filler = "x"; length(filler) < 8192; ) filler = filler rand()
  for (i = 0; i < 50000; i++) print substr(int(rand() * 1e6) filler, 1, int(2 ^ (rand() * 13)) - 1)
}' > lines
./presort --capacity 262144 < lines > printed
sort -c -t "$(printf '\t')" -k1,1n -k2 printed
sort lines > expected
cut -f2 printed | sort | cmp - expected

# These are nearly sorted, and the few that are cut short wait for a whole run. They're too many for
# the heap, so their chains are merged, and they sit through many compactions.
awk 'BEGIN {
  srand(2)
  for (filler = "x"; length(filler) < 32768; ) filler = filler filler
  for (i = 0; i < 200000; i++) {
    kind = rand()
    size = kind < 0.01 ? 2048 + rand() * 30000 : kind < 0.06 ? 2 + rand() * 7 : 24 + rand() * 380
    print substr(sprintf("2027-01-08T%012d", 1000 * i + rand() * 1e5) filler, 1, int(size))
  }
}' > lines
./presort --capacity 1048576 < lines > printed
sort -c -t "$(printf '\t')" -k1,1n -k2 printed
sort lines > expected
cut -f2 printed | sort | cmp - expected
