#!/bin/sh
# Runs the built program, $PROGRAM, on benchmarks whose time depends on the runs before them.
set -eu

# Takes the exit code, the report's first lines joined by "|", and then options.
expect_report() {
  expected_code=$1 opening=$2
  shift 2
  code=0
  "$PROGRAM" --build true --bench 'sh bench.sh "$@"' "$@" > out 2> err || code=$?
  case $(tr '\n' '|' < out) in "$opening|"*) ;; *) fail "expected '$opening'" ;; esac
  [ "$code" = "$expected_code" ] || fail "expected exit code $expected_code, but got $code"
}

fail() {
  echo "$1"
  cat out err
  exit 1
}

echo "The benchmark ignores its flags, and its runs are quick and slow in turn."
echo 'if rm odd; then sleep 0.03; else touch odd; sleep 0.02; fi' > bench.sh
expect_report 1 "No culprit: the build with all flags wasn't measurably slower than the baseline." -- -a
