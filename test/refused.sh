#!/bin/sh
# Gives the built demo lines that are too long. Its memory mustn't depend on their length.
. test/helpers.sh
build_demo

# Takes the refused line's length, and the limit on lines.
expect_message() {
  grep -q "a record of $1 bytes is too large for this workspace, whose limit is $2$" message
}

echo "nine long" | expect_exit 1 ./presort --capacity 64
expect_message 9 8

# The lines that were accepted before a refusal still come out.
printf '%s\n' b a c d "$(xs 41)" e | expect_exit 1 ./presort --capacity 96 > printed
printf '0\t%s\n' a b c d | cmp - printed
printf '%s\n' d c b a "$(xs 41)" e | expect_exit 1 ./presort --sort --capacity 96 > printed
printf '%s\n' a b c d | cmp - printed
expect_message 41 40

need_gnu_time

# Takes the refused line's length, the limit on lines, the limit on peak memory in MiB, and the
# demo's options. It has to print just what it does for the lines in `accepted`.
expect_refusal() {
  length=$1 limit=$2 most=$3
  shift 3
  expect_exit_within "$most" 1 ./presort "$@" > printed
  expect_message "$length" "$limit"
  ./presort "$@" < accepted 2> /dev/null | cmp - printed
}

seq -w 300000 -1 1 > accepted
for option in "" --sort; do
  for rest in '\nlater\n' ''; do
    { cat accepted; xs 200000000; printf "$rest"; } | expect_refusal 200000000 1042424 16 $option
  done
done

seq -w 1 300000 | cmp - printed

# Takes a capacity, its limit on lines, and the limit on peak memory in MiB. The lines are on both
# sides of that limit and of the reader's buffer, and come from a file and from a pipe.
expect_at_capacity() {
  for option in "" --sort; do
    for rest in '\nlater\n' '\n' ''; do
      { echo first; xs "$2"; printf "$rest"; } > lines
      ./presort --capacity "$1" $option < lines > printed 2> /dev/null
      sort lines > expected
      cut -f 2 printed | sort | cmp - expected

      { echo first; xs "$2"; echo; } > accepted
      for excess in 1 2 65530 65536 40000000; do
        { cat accepted; xs $(($2 + excess)); printf "$rest"; } > lines
        expect_refusal $(($2 + excess)) "$2" "$3" --capacity "$1" $option < lines
        cat lines 2> /dev/null | expect_refusal $(($2 + excess)) "$2" "$3" --capacity "$1" $option
      done
    done
  done
}

expect_at_capacity 64 8 8
expect_at_capacity 1048576 1042424 16
