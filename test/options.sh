#!/bin/sh
# Gives the built demo options that it can't use.
. test/helpers.sh
build_demo

printf 'b\r\n\n\377\n\000\nb\na' > lines
expect_exit 2 ./presort --sort --width 1 < lines
expect_exit 2 ./presort --width 2 < lines

# The folder is only needed for lines that don't all fit.
expect_exit 0 ./presort --sort --temp missing < lines > printed
expect_exit 1 ./presort --sort --capacity 96 --temp missing < lines
