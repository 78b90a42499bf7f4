#!/bin/sh
# Runs the built program, $PROGRAM, with real child processes. It starts in an empty folder.
set -eu
mkdir tmp
export TMPDIR="$PWD/tmp"

# Runs the program, saves what it prints in the files out and err, and checks its exit code.
expect_exit() {
  expected_code=$1
  shift
  code=0
  "$PROGRAM" "$@" > out 2> err || code=$?
  [ "$code" = "$expected_code" ] || fail "expected exit code $expected_code, but got $code"
  [ -z "$(ls -A tmp)" ] || fail "a build was left behind"
}

expect_line() { grep -qxF -- "$1" out || fail "expected the line '$1'"; }

fail() {
  echo "$1"
  cat out err
  exit 1
}

echo "Two flags of forty are slow together."
expect_exit 0 -j 4 -n 3 --retests 8 \
  --build 'echo " $FLAGS " > "$BUILD_DIR/flags"' \
  --bench 'if grep -q " -f7 .*-f31 " "$BUILD_DIR/flags"; then sleep 0.5; fi' \
  -- $(seq -f '-f%g' 40)
expect_line 'Culprit: -f7 -f31'

echo "Flags reach the build unchanged and in order, and the shell doesn't run them."
expect_exit 4 --build '[ $# = 0 ] || printf "<%s>" "$@" > seen' --bench false \
  -- -z '-D A="b  c"' '$(touch ran)' '' -- '*' "$(printf '\377')" -z
printf '<-z><-D A="b  c"><$(touch ran)><><--><*><\377><-z>' | cmp - seen
[ ! -e ran ]

echo "A failed build is reported with its output."
expect_exit 4 --build '[ $# = 0 ] || { seq 100000; echo "no such flag" >&2; exit 7; }' --bench true -- -x
expect_line '  set 2, test: failed, the build exited with code 7'
expect_line '    | no such flag'
