#!/bin/sh
# Runs the built demo with --sort, and has the system's sort judge what it prints.
. test/helpers.sh
build_demo

expect_exit 0 ./presort --sort --capacity 96 < /dev/null > printed
test ! -s printed
test ! -s message

printf 'b\r\n\n\377\n\000\nb\na' > odd_bytes
expect_exit 0 ./presort --sort --capacity 96 --width 2 --temp runs < odd_bytes > printed
sort odd_bytes | cmp - printed
test ! -s message

# These make about 200 runs, which are all read at once, though few files may be open.
seq -w 99999 -1 0 > countdown
(ulimit -n 20; expect_exit 0 ./presort --sort --capacity 8192 --width 1000) < countdown > printed
sort countdown | cmp - printed
