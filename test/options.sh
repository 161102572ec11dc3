#!/bin/sh
# Gives the built demo options that it can't use.
. test/helpers.sh
build_demo

printf 'b\r\n\n\377\n\000\nb\na' > lines

# Takes what the demo has to say, and its options.
expect_usage_error() {
  complaint=$1
  shift
  expect_exit 2 ./presort "$@" < lines > printed
  test ! -s printed
  grep -qF -e "$complaint" message
}

expect_usage_error "--capacity must be 64 to 2147483648" --capacity 63
expect_usage_error "--capacity must be 64 to 2147483648" --capacity 2147483649
expect_usage_error "--width must be at least 2" --sort --width 1
expect_usage_error "--width and --temp need --sort" --width 2
expect_usage_error "--width and --temp need --sort" --temp runs

# The folder is only needed for lines that don't all fit.
expect_exit 0 ./presort --sort --temp missing < lines > printed
expect_exit 1 ./presort --sort --capacity 96 --temp missing < lines
