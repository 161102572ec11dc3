#!/bin/sh
# Runs the built benchmark, which checks every record that comes out, and sets limits on what it
# measures. Its streams are seeded, so only the timings vary.
. test/helpers.sh
build bench/main.stet bench

# Takes the least occupancy in percent, the least length of a run in regions, and the benchmark's
# arguments.
expect_at_least() {
  occupancy=$1 run_length=$2
  shift 2
  ./bench "$@" > table
  cat table
  awk -v occupancy="$occupancy" -v run_length="$run_length" '
    NR > 1 && ($5 + 0 < occupancy || $7 > 0.5 || $8 < run_length) { missed = 1 }
    END { exit missed || NR < 2 }
  ' table
}

expect_at_least 77 1.4 65536 1000 uniform uneven rare_giants shifting
expect_at_least 83 1.4 1048576 100 uniform uneven rare_giants shifting log_lines

# Half of each tiny record's block is overhead, so their runs are shorter.
expect_at_least 99 0.9 1048576 30 tiny

# This is the largest region, filled twice.
expect_at_least 98 1 2147483648 2 uneven
