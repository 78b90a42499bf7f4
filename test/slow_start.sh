#!/bin/sh
# Runs the built program, $PROGRAM, as if a shell took 30 ms to start for each argument. It really
# takes under a microsecond for each, which is enough to show with a thousand flags.
. "$(dirname "$0")/helpers.sh"

# The benchmark fails unless it gets just the flags that it was built with.
expect_exit 0 --repeat 3 --retests 8 \
  --build 'printf "<%s>" $# "$@" > "$BUILD_DIR/flags"' \
  --bench '
    sleep $((30 * $(tr -cd "\0" < /proc/$$/cmdline | wc -c)))e-3
    [ "$(printf "<%s>" $# "$@")" = "$(cat "$BUILD_DIR/flags")" ] || exit 9
    case "$*" in *-guilty*) sleep 0.12 ;; esac' \
  -- -a '' '-D  B' -a -guilty _ -c -d

expect_opening 'Culprit: -guilty'
