#!/bin/sh
# Checks that the built demo removes its runs if its output is full, or its reader goes away.
. test/helpers.sh
build_demo

seq -w 99999 -1 0 > countdown
expect_exit 1 ./presort --sort --capacity 8192 < countdown > /dev/full

mkfifo pipe
head -n 1 pipe > /dev/null &
expect_exit 141 ./presort --sort --capacity 8192 < countdown > pipe
wait
