#!/bin/sh
# Follows README.md's examples, as a new user would.
. test/helpers.sh

# Takes a language and a number, and prints that block of README.md's code.
example() {
  awk -v fence="\`\`\`$1" -v wanted="$2" '
    /^```/ { is_inside = $0 == fence && ++seen == wanted; next }
    is_inside
  ' "$package/README.md"
}

# The demo's commands run in the package's folder, but their files go here.
example sh 1 | sed "s|tmp/|$work/|g" > demo_commands
(cd "$package" && . "$work/demo_commands")
seq 100000 | sort > expected
cut -f 2 runs.tsv | sort | cmp - expected
cmp sorted.txt expected

example sh 2 | sed "s|PATH/TO/THIS/FOLDER|$package|" > setup_commands
. ./setup_commands

example stet 1 > src/main.stet
stet run > printed
printf '%s %s\n' 0 fig 0 pear 0 plum 0 quince 1 apple 1 kiwi | cmp - printed

example stet 2 > src/main.stet
example sh 3 > sort_commands
. ./sort_commands > printed
tail -n 6 printed > words
printf '%s\n' apple fig kiwi pear plum quince | cmp - words
test -z "$(ls -A runs)"
