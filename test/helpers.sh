# What the scripts in this folder share. Each starts in an empty folder, with the built program in
# $PROGRAM.
set -eu

# Gives the program a temporary folder that nothing else uses, to see what it leaves there.
use_own_tmp() {
  mkdir -p tmp
  export TMPDIR="$PWD/tmp"
}

use_own_tmp

fail() {
  echo "$1"
  cut -c 1-200 out err
  exit 1
}

expect_no_builds() { [ -z "$(ls -A "$TMPDIR")" ] || fail "a build was left behind"; }

# Takes the exit code, and then options. Runs the program, within $time_limit if that's set, and
# saves what it prints in the files out and err.
expect_exit() {
  expected_code=$1
  shift
  code=0
  ${time_limit:+timeout $time_limit} "$PROGRAM" "$@" > out 2> err || code=$?
  [ "$code" = "$expected_code" ] || fail "expected exit code $expected_code, but got $code"
  expect_no_builds
}

# Takes the report's first lines, joined by "|".
expect_opening() {
  case $(tr '\n' '|' < out) in "$1|"*) ;; *) fail "expected the report to begin '$1'" ;; esac
}

expect_line() { grep -qxF -- "$1" out || fail "expected the line '$1'"; }
expect_logged() { grep -qF -- "$1" err || fail "expected '$1' on standard error"; }

# Takes the exit code, the report's opening, and then options. The benchmark is bench.sh.
expect_report() {
  expected_code=$1 opening=$2
  shift 2
  expect_exit "$expected_code" --repeat 3 --bench 'sh bench.sh "$@"' "$@"
  expect_opening "$opening"
}

no_slowdown="No culprit: the build with all flags wasn't measurably slower than the baseline."

# Takes a file name, and saves its input there as a script that can ask whether it `has` a flag.
write_script() {
  echo 'all=" $* "; has() { case $all in *" $1 "*) ;; *) return 1 ;; esac; }' > "$1"
  cat >> "$1"
}

# Takes a condition, and writes build.sh. Every build makes the file "built".
write_build_that_fails_if() {
  printf '%s\n' 'touch built' "if $1; then exit 1; fi" | write_script build.sh
}

# Takes lines that set $ms, and writes a bench.sh that then sleeps for so many milliseconds.
write_bench() {
  rm -f later
  printf '%s\n' "$@" 'sleep ${ms}e-3' | write_script bench.sh
}

# Prints a first line for write_bench that makes the baseline the slower, so that noise can't lift
# innocent flags above it. Takes how many flags the baseline has, if it has any.
slower_baseline() { echo "ms=5; [ \$# = ${1-0} ] && ms=20"; }

# A line for write_bench. The file "later" appears at the first run that is neither the baseline nor
# all four flags.
mark_later='case $# in 0|4) ;; *) touch later ;; esac'
