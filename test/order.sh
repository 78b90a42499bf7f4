#!/bin/sh
# Runs the built program, $PROGRAM, on benchmarks whose time depends on the runs before them.
set -eu

# Takes the exit code, the report's first lines joined by "|", and then options.
expect_report() {
  expected_code=$1 opening=$2
  shift 2
  code=0
  "$PROGRAM" --build true --bench 'sh bench.sh "$@"' "$@" > out 2> err || code=$?
  case $(tr '\n' '|' < out) in "$opening|"*) ;; *) fail "expected '$opening'" ;; esac
  [ "$code" = "$expected_code" ] || fail "expected exit code $expected_code, but got $code"
}

fail() {
  echo "$1"
  cat out err
  exit 1
}

echo "The benchmark ignores its flags, and its runs are quick and slow in turn."
echo 'if rm odd; then sleep 0.03; else touch odd; sleep 0.02; fi' > bench.sh
expect_report 1 "No culprit: the build with all flags wasn't measurably slower than the baseline." -- -a

has='all=" $* "; has() { case $all in *" $1 "*) ;; *) return 1 ;; esac; }'

# Takes lines that set $ms.
write_bench() {
  rm -f dirty
  printf '%s\n' "$has" "$@" 'sleep ${ms}e-3' > bench.sh
}

# Takes what a run of -b costs the next one. The baseline is the slower for having no flags, so that
# noise can't lift innocent ones above it.
write_dirty_bench() {
  write_bench ms=5 '[ $# = 0 ] && ms=20' "[ -e dirty ] && rm dirty && ms=\$((ms + $1))" \
    'has -b && touch dirty && ms=$((ms + 50))'
}

echo "-b costs 50 ms, and costs the next run 30 ms."
write_dirty_bench 30
expect_report 0 'Culprit: -b|Keep: -a -c' --all --repeat 3 -- -a -b -c

echo "-b costs 50 ms, and costs the next run 70 ms."
write_dirty_bench 70
expect_report 0 'Culprit: -b' --repeat 3 -- -a -b

echo "-d costs 80 ms. A run costs 60 ms more if another build ran last."
write_bench ms=10 'has -d && ms=90' \
  '[ "$(cat last 2> /dev/null)" = "$BUILD_DIR" ] || ms=$((ms + 60))' 'echo "$BUILD_DIR" > last'
for jobs in 1 2; do expect_report 0 'Culprit: -d' --jobs $jobs --repeat 3 -- -a -b -c -d; done
