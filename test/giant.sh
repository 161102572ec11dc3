#!/bin/sh
# Sorts two million lines with a giant in the middle. The last merge still has to read all the
# workspace's runs, so that no line is written twice.
. test/helpers.sh
build_demo

two_million_lines > uneven
{ head -n 1000000 uneven; long_line 5 5999999; tail -n +1000001 uneven; } > with_giant
rm uneven

# The runs' files are listed while the demo waits for its output to be read.
mkfifo pipe
{ dd bs=1 count=1 2> /dev/null; ls runs > listed; cat; } < pipe > printed &
expect_exit 0 ./presort --sort --capacity 16777216 --temp runs < with_giant > pipe
wait
sort with_giant | cmp - printed

cut -d - -f 2 listed | sort -n > numbers
test "$(wc -l < numbers)" -gt 20
seq 0 "$(tail -n 1 numbers)" | cmp - numbers
