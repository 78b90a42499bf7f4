#!/bin/sh
# Runs the built program, $PROGRAM, with --always.
. "$(dirname "$0")/helpers.sh"

# Takes the exit code, all of the report's lines up to its first blank one, and then options.
expect_answer() {
  expected_code=$1 answer=$2
  shift 2
  expect_report "$expected_code" "$answer|" --build 'sh build.sh "$@"' "$@"
}

# Takes a part of the message, and then options.
expect_refusal() {
  message=$1
  shift
  rm -f built
  expect_exit 2 --build 'sh build.sh "$@"' --bench true "$@"
  expect_logged "$message"
  [ ! -s out ] || fail "expected no report"
  [ ! -e built ] || fail "a build ran"
}

minimal='Every set with one flag fewer was measured fast.'

echo "Nothing builds or runs without -Iinc."
write_build_that_fails_if '! has -Iinc || [ "$FLAGS" != "$*" ]'
write_bench "$(slower_baseline 1)" 'has -Iinc || exit 1' 'has -b && ms=100'
expect_answer 0 "Culprit: -b|$minimal|In every build: -Iinc" --always=-Iinc -- -Iinc -a -b -c
expect_logged 'flags="-b"'

echo "The baseline has the slowdown too."
write_build_that_fails_if false
write_bench "$(slower_baseline 1)" 'has -a && ms=$((ms + 60))'
expect_answer 1 "$no_slowdown|In every build: -a" --always=-a -- -a -b -c

echo "-d is only slow with -a, which isn't blamed."
write_bench "$(slower_baseline 1)" 'has -a && has -d && ms=100'
expect_answer 0 'Culprit: -d|Keep: -a -b -c|In every build: -a' --all --always=-a -- -a -b -c -d
expect_logged 'culprit flags="-d"'

echo "Every other flag costs time."
write_build_that_fails_if '! has -Iinc || ! has -std=c11'
write_bench "$(slower_baseline 2)" 'has -a && ms=$((ms + 120))' 'has -b && ms=$((ms + 50))'
expect_answer 0 'Culprit: -a|Culprit: -b|Keep: -Iinc -std=c11|In every build: -Iinc -std=c11' \
  --all --always=-Iinc --always=-std=c11 -- -Iinc -std=c11 -a -b
expect_logged 'keep flags="-Iinc -std=c11"'

echo "A flag is given twice and named twice, and the fillers get both copies too."
write_build_that_fails_if false
write_bench "$(slower_baseline 2)" 'n=0' 'for flag; do [ "$flag" = -v ] && n=$((n + 1)); done' \
  '[ $n = 2 ] || exit 1' 'has -b && ms=100'
expect_answer 0 'Culprit: -b|Keep: -v -v -a -c|In every build: -v -v' \
  --all --side-by-side --jobs 3 --always=-v --always=-v -- -v -v -a -b -c
expect_logged 'keep flags="-v -v -a -c"'
if grep -q 'filler failed' err; then fail "a filler failed"; fi

echo "The baseline needs a flag that wasn't named."
write_build_that_fails_if '! has -Iinc || ! has -Ilib'
write_bench "$(slower_baseline 1)" ms=5
failed='No culprit: the baseline or the build with all flags failed.'
expect_answer 4 "$failed|In every build: -Iinc" --always=-Iinc -- -Iinc -Ilib -a

echo "It names a flag that wasn't given, or leaves none to search."
expect_refusal -Iother --always=-Iother -- -Iinc -a
expect_refusal --always --always=-a --always=-b -- -a -b -b
