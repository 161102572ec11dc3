# What the shell scripts in test/ and slow/ share. Each reads this in from the project's top, and
# is then in an empty folder that's removed when it exits. This file has no #! line, so it isn't run
# as a test itself.
set -e
export LC_ALL=C
package=$(pwd)
work=$(mktemp -d)
trap 'rm -rf "$work"' EXIT
cd "$work"

# Takes a source file of the package, and a name for the program that's built from it.
build() { (cd "$package" && stet build "$1" -o "$work/$2"); }

# Builds ./presort. It keeps its runs in default_runs/, unless it's given `--temp runs`.
build_demo() {
  build demo/main.stet presort
  mkdir runs default_runs
  export TMPDIR="$work/default_runs"
}

# Takes the exit code that's expected, and a command, which must leave no run behind. The command's
# standard error goes to the file `message`.
expect_exit() {
  expected_status=$1
  shift
  status=0
  "$@" 2> message || status=$?
  test "$status" = "$expected_status" && test -z "$(ls -A runs)$(ls -A default_runs)" && return
  echo "$* exited with $status, and left $(ls -A runs default_runs)" >&2
  exit 1
}

# Prints so many x's, and no newline.
xs() { head -c "$1" /dev/zero | tr '\0' x; }

# Takes the start of a line, and the number of x's that follow it.
long_line() { printf %s "$1"; xs "$2"; echo; }

# Prints them in no order. Most have 20 to 400 bytes, and 1% have 2 to 32 KiB.
two_million_lines() {
  awk 'BEGIN {
    srand(1)
    for (filler = "x"; length(filler) < 32768; ) filler = filler rand()
    for (i = 0; i < 2000000; i++) {
      size = rand() < 0.01 ? 2048 + rand() * 30721 : 20 + rand() * 381
      printf "%09d%s\n", rand() * 1e9, substr(filler, 1, int(size) - 9)
    }
  }'
}

# Takes an input and the demo's options, and prints how many ms it took. The demo's output goes to
# the file `printed`.
time_taken() {
  input=$1
  shift
  start=$(date +%s%N)
  ./presort "$@" < "$input" > printed 2> message || return
  echo $((($(date +%s%N) - start) / 1000000))
}

# Skips the rest of the script, unless this machine can measure a program's memory.
need_gnu_time() {
  env time -f %M -o peak true && return
  echo "measuring the memory needs GNU time" > "$SKIP_FILE"
  exit 0
}

# Takes a limit on peak memory in MiB, and then the arguments for `expect_exit`.
expect_exit_within() {
  most_mib=$1 expected_status=$2
  shift 2
  expect_exit "$expected_status" env time -q -f %M -o peak "$@"
  echo "$* took $(cat peak) KiB" >&2
  test "$(cat peak)" -lt $((most_mib << 10))
}
