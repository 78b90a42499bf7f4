#!/bin/sh
# Runs the built program, $PROGRAM, with a reference that fails.
. "$(dirname "$0")/helpers.sh"

# The commands that it mustn't wait for take 20 s.
time_limit=10

# Takes the baseline's failure, and then options.
expect_failure_at_once() {
  failure=$1
  shift
  expect_exit 4 --bench 'sh bench.sh "$@"' "$@" -- -a -b
  expect_logged "set 1 verdict=\"failed\" failure=\"$failure\""
  expect_line "  set 1, test: failed, $failure"
}

echo "The baseline doesn't build."
echo 'sleep 20' > bench.sh
expect_failure_at_once 'the build exited with code 1' --build '[ $# != 0 ]'

echo "The baseline fails in its very first run, and in no other."
cat > bench.sh <<'END'
if [ $# = 0 ]; then
  [ -e ran ] && exit 0
  touch ran
  exit 7
fi
sleep 20
END
expect_failure_at_once 'the benchmark exited with code 7' --build true

# Takes options, and has the whole report as its input.
expect_whole_report() {
  expect_exit 4 --bench true "$@"
  diff - out || fail "expected another report"
}

echo "The build with all flags times out."
expect_whole_report --build-timeout 1s --build '[ $# = 0 ] || sleep 20' -- -a -b <<'END'
No culprit: the baseline or the build with all flags failed.

Undecided:
  set  verdict  interval             median  retests  flags
  2    failed   the build timed out  -       0        -a -b

Measurements:
  set  verdict  interval             median  retests  flags
  2    failed   the build timed out  -       0        -a -b

Run log:
  set 2, test: failed, the build timed out
END

echo "It fails, and prints more lines than are shown."
expect_whole_report --build '[ $# = 0 ] || { seq 10; exit 3; }' -- -a '-D X' <<'END'
No culprit: the baseline or the build with all flags failed.

Undecided:
  set  verdict  interval                      median  retests  flags
  2    failed   the build exited with code 3  -       0        -a '-D X'

Measurements:
  set  verdict  interval                      median  retests  flags
  2    failed   the build exited with code 3  -       0        -a '-D X'

Run log:
  set 2, test: failed, the build exited with code 3
    | 3
    | 4
    | 5
    | 6
    | 7
    | 8
    | 9
    | 10
END

echo "With --all and --always, the baseline doesn't build in the first round."
expect_whole_report --all --always=-Iinc --build '[ $# != 1 ]' -- -a -Iinc -b <<'END'
No culprit: the baseline or the build with all flags failed.
Not cleared: -a -Iinc -b
It stopped in round 1: the baseline or the build with all flags failed.
In every build: -Iinc

Round 1: -a -b
No culprit: the baseline or the build with all flags failed.

Undecided:
  set  verdict  interval                      median  retests  flags
  1    failed   the build exited with code 1  -       0        (none)

Measurements:
  set  verdict  interval                      median  retests  flags
  1    failed   the build exited with code 1  -       0        (none)

Run log:
  set 1, test: failed, the build exited with code 1
END
