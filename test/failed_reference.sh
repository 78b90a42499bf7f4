#!/bin/sh
# Runs the built program, $PROGRAM, with a baseline that fails, and a benchmark that takes long.
set -eu

# Takes the baseline's failure, and then options.
expect_failure_at_once() {
  failure=$1
  shift
  code=0
  timeout 10 "$PROGRAM" --bench 'sh bench.sh "$@"' "$@" -- -a -b > out 2> err || code=$?
  [ "$code" = 4 ] || fail "expected exit code 4, but got $code"
  grep -qF "set 1 verdict=\"failed\" failure=\"$failure\"" err || fail "expected it in the log"
  grep -qxF "  set 1, test: failed, $failure" out || fail "expected it in the report"
}

fail() {
  echo "$1"
  cat out err
  exit 1
}

echo "The baseline doesn't build."
echo 'sleep 20' > bench.sh
expect_failure_at_once 'the build exited with code 1' --build '[ $# != 0 ]'

echo "The baseline fails in its very first run, and in no other."
cat > bench.sh <<'END'
if [ $# = 0 ]; then
  [ -e ran ] && exit 0
  touch ran
  exit 7
fi
sleep 20
END
expect_failure_at_once 'the benchmark exited with code 7' --build true
