#!/bin/sh
# Runs the built program, $PROGRAM, with --all, on benchmarks that several flags slow down.
set -eu
mkdir tmp
export TMPDIR="$PWD/tmp"

# Takes the exit code, the report's first lines joined by "|", and then options.
expect_report() {
  expected_code=$1 opening=$2
  shift 2
  code=0
  "$PROGRAM" --all --repeat 3 --bench 'sh bench.sh "$@"' "$@" > out 2> err || code=$?
  case $(tr '\n' '|' < out) in "$opening|"*) ;; *) fail "expected '$opening'" ;; esac
  [ "$code" = "$expected_code" ] || fail "expected exit code $expected_code, but got $code"
  if grep -qvE '^(info|warn): (round [0-9]+|last check): ' err; then fail "a line has no step"; fi
  [ -z "$(ls -A tmp)" ] || fail "a build was left behind"
}

expect_logged() { grep -qF -- "$1" err || fail "expected '$1' in the progress log"; }

fail() {
  echo "$1"
  cat out err
  exit 1
}

has='all=" $* "; has() { case $all in *" $1 "*) ;; *) return 1 ;; esac; }'

# Takes lines that add to $ms. The baseline is the slower for having no flags, so that noise can't
# lift innocent ones above it.
write_bench() {
  rm -f later
  printf '%s\n' "$has" ms=5 '[ $# = 0 ] && ms=20' "$@" 'sleep ${ms}e-3' > bench.sh
}

# Takes the condition under which the build fails.
write_build() { printf '%s\n' "$has" "$1 && exit 1" 'exit 0' > build.sh; }

# The file "later" appears at the first run that is neither the baseline nor all four flags.
mark_later='case $# in 0|4) ;; *) touch later ;; esac'

echo "-b costs 100 ms, and -d and -e together 50 ms."
write_bench 'has -b && ms=$((ms + 100))' 'has -d && has -e && ms=$((ms + 50))'
expect_report 0 'Culprit: -b|Culprit: -d -e|Keep: -a -c' --build true -- -a -b -c -d -e
expect_logged 'keep flags="-a -c"'

echo "Every flag costs time."
write_bench 'has -a && ms=$((ms + 120))' 'has -b && ms=$((ms + 50))'
expect_report 0 'Culprit: -a|Culprit: -b|Keep: (none)' --build true -- -a -b
expect_logged 'keep flags=""'

echo "The slow flag is given twice."
write_bench 'has -a && ms=$((ms + 60))'
expect_report 0 'Culprit: -a|Culprit: -a|Keep: -b -c' --side-by-side --build true -- -a -b -a -c
expect_logged 'keep flags="-b -c"'

echo "One round isn't enough for two causes."
write_bench 'has -a && ms=$((ms + 140))' 'has -d && ms=$((ms + 50))'
expect_report 6 'Culprit: -a|Not cleared: -b -c -d' --rounds 1 --build true -- -a -b -c -d
expect_logged 'last check'

echo "The rest doesn't build without the culprit."
write_bench 'has -b && ms=$((ms + 70))'
write_build 'has -c && ! has -b'
expect_report 6 'Culprit: -b|Not cleared: -a -c -d' --build 'sh build.sh "$@"' -- -a -b -c -d
expect_logged 'culprit flags="-b"'

echo "A part of the culprit doesn't build."
write_bench 'has -a && has -b && ms=$((ms + 70))'
write_build 'has -a && ! has -b'
expect_report 3 'Culprit: -a -b|Keep: -c -d' --build 'sh build.sh "$@"' -- -a -b -c -d
expect_logged 'keep flags="-c -d"'

echo "The machine slows down, and the lesser of two causes is confirmed in a round of its own."
write_bench "$mark_later" 'has -a && ms=$((ms + 55))' 'has -d && ms=$((ms + 85))' \
  '[ -e later ] && ms=$((ms + 45))'
expect_report 6 'Culprit: -a|Not cleared: -b -c -d' --rounds 2 --build true -- -a -b -c -d
expect_logged 'round 2: culprit flags="-a"'

echo "The machine speeds up, and the rest is searched again."
write_bench "$mark_later" 'has -d && ms=$((ms + 60))' '[ -e later ] || ms=$((ms + 80))'
expect_report 0 'Culprit: -d|Keep: -a -b -c' --build true -- -a -b -c -d
expect_logged 'round 2: culprit flags="-d"'
expect_logged 'keep flags="-a -b -c"'

echo "One round isn't enough, and the baseline's second run in the last check stalls."
write_bench ms=5 'has -a && ms=$((ms + 80))' 'has -b && ms=$((ms + 25))' \
  'if [ $# = 0 ]; then' \
  '  [ -e "$BUILD_DIR/runs" ] || echo >> builds' \
  '  echo >> "$BUILD_DIR/runs"' \
  '  [ $(wc -l < builds) = 3 ] && [ $(wc -l < "$BUILD_DIR/runs") = 2 ] && ms=55' \
  fi
expect_report 6 'Culprit: -a|Not cleared: -b -c' --rounds 1 --build true -- -a -b -c
expect_logged 'culprit flags="-a"'
