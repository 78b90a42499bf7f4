#!/bin/sh
# Runs the built program, $PROGRAM, with --all, on benchmarks that several flags slow down.
. "$(dirname "$0")/helpers.sh"

# Takes what expect_report does.
expect_survey() {
  expected_code=$1 opening=$2
  shift 2
  expect_report "$expected_code" "$opening" --all "$@"
  if grep -qvE '^(info|warn): (round [0-9]+|last check): ' err; then fail "a line has no step"; fi
}

# Takes lines that add to $ms.
write_costs() { write_bench "$(slower_baseline)" "$@"; }

echo "-b costs 100 ms, and -d and -e together 50 ms."
write_costs 'has -b && ms=$((ms + 100))' 'has -d && has -e && ms=$((ms + 50))'
expect_survey 0 'Culprit: -b|Culprit: -d -e|Keep: -a -c' --build true -- -a -b -c -d -e
expect_logged 'keep flags="-a -c"'

echo "Every flag costs time."
write_costs 'has -a && ms=$((ms + 120))' 'has -b && ms=$((ms + 50))'
expect_survey 0 'Culprit: -a|Culprit: -b|Keep: (none)' --build true -- -a -b
expect_logged 'keep flags=""'

echo "The slow flag is given twice."
write_costs 'has -a && ms=$((ms + 60))'
expect_survey 0 'Culprit: -a|Culprit: -a|Keep: -b -c' --side-by-side --build true -- -a -b -a -c
expect_logged 'keep flags="-b -c"'

echo "One round isn't enough for two causes."
write_costs 'has -a && ms=$((ms + 140))' 'has -d && ms=$((ms + 50))'
expect_survey 6 'Culprit: -a|Not cleared: -b -c -d' --rounds 1 --build true -- -a -b -c -d
expect_logged 'last check'

echo "The rest doesn't build without the culprit."
write_costs 'has -b && ms=$((ms + 70))'
write_build_that_fails_if 'has -c && ! has -b'
expect_survey 6 'Culprit: -b|Not cleared: -a -c -d' --build 'sh build.sh "$@"' -- -a -b -c -d
expect_logged 'culprit flags="-b"'

echo "A part of the culprit doesn't build."
write_costs 'has -a && has -b && ms=$((ms + 70))'
write_build_that_fails_if 'has -a && ! has -b'
expect_survey 3 'Culprit: -a -b|Keep: -c -d' --build 'sh build.sh "$@"' -- -a -b -c -d
expect_logged 'keep flags="-c -d"'

echo "The machine slows down, and the lesser of two causes is confirmed in a round of its own."
write_costs "$mark_later" 'has -a && ms=$((ms + 55))' 'has -d && ms=$((ms + 85))' \
  '[ -e later ] && ms=$((ms + 45))'
expect_survey 6 'Culprit: -a|Not cleared: -b -c -d' --rounds 2 --build true -- -a -b -c -d
expect_logged 'round 2: culprit flags="-a"'

echo "The machine speeds up, and the rest is searched again."
write_costs "$mark_later" 'has -d && ms=$((ms + 60))' '[ -e later ] || ms=$((ms + 80))'
expect_survey 0 'Culprit: -d|Keep: -a -b -c' --build true -- -a -b -c -d
expect_logged 'round 2: culprit flags="-d"'
expect_logged 'keep flags="-a -b -c"'

echo "One round isn't enough, and the baseline's second run in the last check stalls."
write_bench ms=5 'has -a && ms=$((ms + 80))' 'has -b && ms=$((ms + 25))' \
  'if [ $# = 0 ]; then' \
  '  [ -e "$BUILD_DIR/runs" ] || echo >> builds' \
  '  echo >> "$BUILD_DIR/runs"' \
  '  [ $(wc -l < builds) = 3 ] && [ $(wc -l < "$BUILD_DIR/runs") = 2 ] && ms=55' \
  fi
expect_survey 6 'Culprit: -a|Not cleared: -b -c' --rounds 1 --build true -- -a -b -c
expect_logged 'culprit flags="-a"'
