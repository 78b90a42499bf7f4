#!/bin/sh
# Runs the built program, $PROGRAM, on benchmarks whose time depends on the runs before them.
. "$(dirname "$0")/helpers.sh"

echo "The benchmark ignores its flags, and its runs are quick and slow in turn."
echo 'if rm odd; then sleep 0.03; else touch odd; sleep 0.02; fi' > bench.sh
expect_exit 1 --build true --bench 'sh bench.sh' -- -a
expect_opening "$no_slowdown"

# Takes what a run of -b costs the next one.
write_dirty_bench() {
  rm -f dirty
  write_bench "$(slower_baseline)" "[ -e dirty ] && rm dirty && ms=\$((ms + $1))" \
    'has -b && touch dirty && ms=$((ms + 50))'
}

echo "-b costs 50 ms, and costs the next run 30 ms."
write_dirty_bench 30
expect_report 0 'Culprit: -b|Keep: -a -c' --all --build true -- -a -b -c

echo "-b costs 50 ms, and costs the next run 70 ms."
write_dirty_bench 70
expect_report 0 'Culprit: -b' --build true -- -a -b

echo "-d costs 80 ms. A run costs 60 ms more if another build ran last."
write_bench ms=10 'has -d && ms=90' \
  '[ "$(cat last 2> /dev/null)" = "$BUILD_DIR" ] || ms=$((ms + 60))' 'echo "$BUILD_DIR" > last'
for jobs in 1 2; do expect_report 0 'Culprit: -d' --jobs $jobs --build true -- -a -b -c -d; done
