#!/bin/sh
# Runs the built program, $PROGRAM, with --always.
set -eu
mkdir tmp
export TMPDIR="$PWD/tmp"

# Takes the exit code, the report's lines up to its first blank one joined by "|", and then options.
expect_report() {
  expected_code=$1 opening=$2
  shift 2
  code=0
  rm -f built
  "$PROGRAM" --repeat 3 --build 'sh build.sh "$@"' --bench 'sh bench.sh "$@"' "$@" > out 2> err ||
    code=$?
  [ "$(sed '/^$/,$d' out | paste -sd '|')" = "$opening" ] || fail "expected '$opening'"
  [ "$code" = "$expected_code" ] || fail "expected exit code $expected_code, but got $code"
  [ -z "$(ls -A tmp)" ] || fail "a build was left behind"
}

expect_logged() { grep -qF -- "$1" err || fail "expected '$1' on standard error"; }

fail() {
  echo "$1"
  cat out err
  exit 1
}

has='all=" $* "; has() { case $all in *" $1 "*) ;; *) return 1 ;; esac; }'

# Takes how many flags the baseline has, and lines that set $ms. The baseline is the slower, so that
# noise can't lift innocent flags above it.
write_bench() {
  baseline="[ \$# = $1 ] && ms=20"
  shift
  printf '%s\n' "$has" ms=5 "$baseline" "$@" 'sleep ${ms}e-3' > bench.sh
}

# Takes the condition under which the build succeeds.
write_build() { printf '%s\n' "$has" 'touch built' "$1" > build.sh; }

minimal='Every set with one flag fewer was measured fast.'

echo "Nothing builds or runs without -Iinc."
write_build 'has -Iinc && [ "$FLAGS" = "$*" ]'
write_bench 1 'has -Iinc || exit 1' 'has -b && ms=100'
expect_report 0 "Culprit: -b|$minimal|In every build: -Iinc" --always=-Iinc -- -Iinc -a -b -c
expect_logged 'flags="-b"'

echo "The baseline has the slowdown too."
write_build true
write_bench 1 'has -a && ms=$((ms + 60))'
no_slowdown="No culprit: the build with all flags wasn't measurably slower than the baseline."
expect_report 1 "$no_slowdown|In every build: -a" --always=-a -- -a -b -c

echo "-d is only slow with -a, which isn't blamed."
write_bench 1 'has -a && has -d && ms=100'
expect_report 0 'Culprit: -d|Keep: -a -b -c|In every build: -a' --all --always=-a -- -a -b -c -d
expect_logged 'culprit flags="-d"'

echo "Every other flag costs time."
write_build 'has -Iinc && has -std=c11'
write_bench 2 'has -a && ms=$((ms + 120))' 'has -b && ms=$((ms + 50))'
expect_report 0 'Culprit: -a|Culprit: -b|Keep: -Iinc -std=c11|In every build: -Iinc -std=c11' \
  --all --always=-Iinc --always=-std=c11 -- -Iinc -std=c11 -a -b
expect_logged 'keep flags="-Iinc -std=c11"'

echo "A flag is given twice and named twice, and the fillers get both copies too."
write_build true
write_bench 2 'n=0' 'for flag; do [ "$flag" = -v ] && n=$((n + 1)); done' '[ $n = 2 ] || exit 1' \
  'has -b && ms=100'
expect_report 0 'Culprit: -b|Keep: -v -v -a -c|In every build: -v -v' \
  --all --side-by-side --jobs 3 --always=-v --always=-v -- -v -v -a -b -c
expect_logged 'keep flags="-v -v -a -c"'
if grep -q 'filler failed' err; then fail "a filler failed"; fi

echo "The baseline needs a flag that wasn't named."
write_build 'has -Iinc && has -Ilib'
write_bench 1 ms=5
failed='No culprit: the baseline or the build with all flags failed.'
expect_report 4 "$failed|In every build: -Iinc" --always=-Iinc -- -Iinc -Ilib -a

echo "It names a flag that wasn't given, or leaves none to search."
expect_report 2 '' --always=-Iother -- -Iinc -a
expect_logged -Iother
[ ! -e built ] || fail "a build ran"
expect_report 2 '' --always=-a --always=-b -- -a -b -b
expect_logged --always
[ ! -e built ] || fail "a build ran"
