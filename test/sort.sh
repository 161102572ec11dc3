#!/bin/sh
# Runs the built demo with --sort, and has the system's sort judge what it prints.
. test/helpers.sh
build_demo

printf '%s\n' d c b a "$(xs 41)" e > lines
expect_exit 1 ./presort --sort --capacity 96 < lines > sorted
printf '%s\n' a b c d | cmp - sorted
grep -q "a record of 41 bytes is too large for this workspace, whose limit is 40" message

printf 'b\r\n\n\377\n\000\nb\na' > lines
expect_exit 0 ./presort --sort --capacity 96 --width 2 --temp runs < lines > sorted
sort lines | cmp - sorted
test ! -s message

# The folder is only needed for lines that don't all fit.
expect_exit 0 ./presort --sort --temp missing < lines > sorted
expect_exit 1 ./presort --sort --capacity 96 --temp missing < lines
expect_exit 2 ./presort --sort --width 1 < lines
expect_exit 2 ./presort --width 2 < lines

# These make about 200 runs, which are all read at once.
seq -w 99999 -1 0 > lines
(ulimit -n 20; expect_exit 0 ./presort --sort --capacity 8192 --width 1000) < lines > sorted
sort lines | cmp - sorted

# The files are removed if the output is full, or its reader goes away.
expect_exit 1 ./presort --sort --capacity 8192 < lines > /dev/full
mkfifo pipe
head -n 1 pipe > sorted &
expect_exit 141 ./presort --sort --capacity 8192 < lines > pipe
wait

need_gnu_time
awk 'BEGIN {
  srand(1)
  for (filler = "x"; length(filler) < 32768; ) filler = filler rand()
  for (i = 0; i < 2000000; i++) {
    size = rand() < 0.01 ? 2048 + rand() * 30721 : 20 + rand() * 381
    printf "%09d%s\n", rand() * 1e9, substr(filler, 1, int(size) - 9)
  }
}' > lines
sort lines > expected

# Takes the capacity and the limit on peak memory, in MiB.
expect_within() {
  expect_exit_within "$2" 0 ./presort --sort --capacity $(($1 << 20)) --temp runs < lines > sorted
  cmp expected sorted
}

expect_within 1 12
expect_within 64 80

# With a giant in the middle, the last merge still reads all the workspace's runs, so no line is
# written twice. Their files are listed while the demo waits for its output to be read.
long_line 5 5999999 > giant
{ head -n 1000000 lines; cat giant; tail -n +1000001 lines; } > with_giant
mv with_giant lines
sort lines > expected
{ dd bs=1 count=1 2> /dev/null; ls runs > listed; cat; } < pipe > sorted &
expect_exit 0 ./presort --sort --capacity 16777216 --temp runs < lines > pipe
wait
cmp expected sorted
cut -d - -f 2 listed | sort -n > numbers
test "$(wc -l < numbers)" -gt 20
seq 0 "$(tail -n 1 numbers)" | cmp - numbers

# Giants don't make each of the other runs take as much room for its own long lines.
awk 'BEGIN {
  srand(1)
  for (filler = "x"; length(filler) < 4000000; ) filler = filler filler
  for (i = 0; i < 9000; i++) {
    size = i % 3000 == 300 ? 4000000 : 66000 + rand() * 34000
    printf "%09d%s\n", rand() * 1e9, substr(filler, 1, int(size) - 9)
  }
}' > lines
sort lines > expected
expect_within 16 34
