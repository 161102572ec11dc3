#!/bin/sh
# Runs the load that the workspace was tuned for, which checks that what went in came out, and sets
# limits on what it measures. Its streams are seeded, so only the timings vary.
. test/helpers.sh
build bench/load.stet load

# Takes a pattern for the keys, the least occupancy in percent, the most bytes moved for each that's
# accepted, and the most runs.
expect_within() {
  awk -v keys="$1" -v occupancy="$2" -v moved="$3" -v runs="$4" '
    $2 ~ keys { rows += 1 }
    $2 ~ keys && ($6 + 0 < occupancy || $8 > moved || $5 > runs) { print "missed:", $0; missed = 1 }
    END { exit missed || rows < 2 }
  ' table
}

./load 2000000 1048576 > table
cat table
expect_within random 83 1 450
expect_within customers 83 1 450
expect_within timestamps 85 0.35 5

# Less moves in a larger region, where a long record more often finds a hole.
./load 4000000 16777216 > table
cat table
expect_within random 83 0.8 58
expect_within customers 83 0.8 58
expect_within timestamps 89 0.2 2
