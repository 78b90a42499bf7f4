#!/bin/sh
# Checks that bash reads the Keep: line of the built program, $PROGRAM, as the flags that were built.
set -eu

# Takes the flags to keep. The baseline is the slower for having no flags, so that noise can't lift
# innocent ones above it.
keep() {
  "$PROGRAM" --all --repeat 3 \
    --build 'case $BUILD_DIR in */last-check/c00003) printf "%s\0" "$@" > built ;; esac' \
    --bench 'case ${1-none} in --slow) sleep 0.08 ;; none) sleep 0.02 ;; esac' \
    -- --slow "$@" > out 2> err || fail "expected exit code 0"
  printf '%s\0' "$@" | cmp - built || fail "the rest was built with other flags"
}

expect_line() { [ "$(sed -n 2p out)" = "$(cat)" ] || fail "expected another Keep: line"; }

fail() {
  echo "$1"
  cat out err
  exit 1
}

echo "Flags have a tab, a newline, a quote and a backslash."
keep "$(printf -- '-DSEP="\t"')" "$(printf -- "-DQ='\\\\\n'")"
expect_line <<'END'
Keep: $'-DSEP="\011"' $'-DQ=\'\\\012\''
END

echo "A flag is in Latin-1."
keep "$(printf -- '-Icaf\351')"
expect_line <<'END'
Keep: $'-Icaf\351'
END
