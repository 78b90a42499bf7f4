#!/bin/sh
# Runs the built program, $PROGRAM, with real child processes.
. "$(dirname "$0")/helpers.sh"

echo "Two flags of forty are slow together."
expect_exit 0 -j 4 -n 3 --retests 8 \
  --build 'echo " $FLAGS " > "$BUILD_DIR/flags"' \
  --bench 'if grep -q " -f7 .*-f31 " "$BUILD_DIR/flags"; then sleep 0.25; fi' \
  -- $(seq -f '-f%g' 40)
expect_line 'Culprit: -f7 -f31'

echo "Flags reach the build unchanged and in order, and the shell doesn't run them."
expect_exit 4 --build '[ $# = 0 ] || printf "<%s>" "$@" > seen' --bench false \
  -- -z '-D A="b  c"' '$(touch ran)' '' -- '*' "$(printf '\377')" -z
printf '<-z><-D A="b  c"><$(touch ran)><><--><*><\377><-z>' | cmp - seen
[ ! -e ran ]

echo "A flag of two words reaches the build as two, through an unquoted FLAGS."
cat > build.sh <<'END'
while [ $# -ge 2 ]; do
  [ "$1" = --param ] && [ "$2" = n=1 ] && touch "$BUILD_DIR/slow"
  shift
done
END
expect_exit 0 -n 3 --build 'sh build.sh $FLAGS' \
  --bench 'if [ -e "$BUILD_DIR/slow" ]; then sleep 0.09; else sleep 0.01; fi' \
  -- -a '--param n=1' -c
expect_line "Culprit: '--param n=1'"
expect_logged 'flags="--param n=1"'

echo "A failed build is reported with its output."
expect_exit 4 --build '[ $# = 0 ] || { seq 100000; echo "no such flag" >&2; exit 7; }' --bench true -- -x
expect_line '  set 2, test: failed, the build exited with code 7'
expect_line '    | no such flag'

echo "BUILD_DIR works from any folder, even if TMPDIR is relative."
(
  TMPDIR=tmp
  expect_exit 4 --build 'cd / && touch "$BUILD_DIR/out"' --bench 'exit 9' -- -x
  expect_line '  set 1, test: failed, the benchmark exited with code 9'
)

# This command ignores SIGTERM, and so does a process that it starts in a session of its own.
stubborn='trap "" TERM; setsid sleep 60 & echo $! $$ >> pids; touch "$BUILD_DIR/out"; wait'

expect_no_survivors() {
  for pid in $(cat pids); do
    if kill -0 "$pid" 2> /dev/null; then fail "process $pid is still running"; fi
  done
  rm pids
}

echo "A timeout ends the whole command."
expect_exit 4 --build true --bench "$stubborn" --bench-timeout 2s -- -x
expect_line '  set 1, test: failed, the benchmark timed out'
expect_no_survivors

echo "Whatever a command leaves running is gone before the next benchmark starts, in the check too."
litter='trap "" TERM; setsid sleep 60 > /dev/null 2>&1 & echo $! >> pids'
alone='for pid in $(cat pids); do if kill -0 $pid 2> /dev/null; then exit 9; fi; done'
expect_exit 0 -j 3 -n 3 --retests 8 --build "$litter" \
  --bench "$alone; $litter; case \"\$*\" in *-y*) sleep 0.2 ;; esac" -- -x -y -z
expect_line 'Culprit: -y'
if grep -q failed out; then fail "a benchmark ran beside what an earlier command left"; fi
expect_no_survivors

# Takes a signal, how many commands to wait for before it's sent, the exit code, and then options.
expect_clean_stop() {
  signal=$1 running=$2 expected_code=$3
  shift 3
  touch pids
  # A shell has its background commands ignore SIGINT.
  env --default-signal=INT "$PROGRAM" --jobs 3 "$@" -- -x -y -z > out 2> err &
  program=$!
  for _ in $(seq 300); do [ "$(wc -l < pids)" = "$running" ] || sleep 0.1; done
  kill -"$signal" $program
  code=0
  wait $program || code=$?
  [ "$code" = "$expected_code" ] || fail "expected to end by SIG$signal, but got $code"
  expect_no_builds
  expect_line 'No culprit: the search was interrupted.'
  expect_no_survivors
}

echo "A signal ends the commands and removes the builds."
expect_clean_stop TERM 2 143 --build "$stubborn" --bench true

echo "So does one that comes while a benchmark is running, alone or with another and a filler."
expect_clean_stop INT 1 130 --build true --bench "$stubborn"
expect_clean_stop INT 3 130 --side-by-side --build true --bench "$stubborn"
expect_clean_stop HUP 3 129 --side-by-side --build true --bench "$stubborn"

echo "If nobody reads the output, the exit code is 4, and no build is left."
{
  code=0
  "$PROGRAM" -n 2 --retests 0 --build 'until [ -e closed ]; do sleep 0.05; done' --bench true \
    -- -x 2>&1 || code=$?
  echo $code > code
} | { exec <&-; touch closed; }
[ "$(cat code)" = 4 ] || fail "expected exit code 4, but got $(cat code)"
expect_no_builds
