#!/bin/sh
# Checks that bash reads the Keep: line of the built program, $PROGRAM, as the flags that were built.
. "$(dirname "$0")/helpers.sh"

slow=$(printf -- '--slow\t\351')

# Takes the flags to keep. The baseline is the slower for having no flags, so that noise can't lift
# innocent ones above it.
keep() {
  expect_exit 0 --all --repeat 3 \
    --build 'case $BUILD_DIR in */last-check/c00003) printf "%s\0" "$@" > built ;; esac' \
    --bench 'case ${1-none} in --slow*) sleep 0.08 ;; none) sleep 0.02 ;; esac' \
    -- "$slow" "$@"
  printf '%s\0' "$@" | cmp - built || fail "the rest was built with other flags"
  line=$(sed -n 's/^Keep: //p' out)
  for locale in C C.UTF-8; do
    LC_ALL=$locale bash -c "printf '%s\\0' $line" | cmp - built || fail "bash read other flags"
  done
}

expect_keep_line() { [ "$(sed -n 2p out)" = "$(cat)" ] || fail "expected another Keep: line"; }

echo "Flags have a tab, a newline, a quote and a backslash."
keep "$(printf -- '-DSEP="\t"')" "$(printf -- "-DQ='\\\\\n'")"
expect_keep_line <<'END'
Keep: $'-DSEP="\011"' $'-DQ=\'\\\012\''
END

echo "A flag is in Latin-1."
keep "$(printf -- '-Icaf\351')"
expect_keep_line <<'END'
Keep: $'-Icaf\351'
END

echo "Every byte is alone, before a digit, and between a backslash and a quote."
set --
for byte in $(seq 255); do
  char=$(printf "\\$(printf %03o $byte).")
  char=${char%.}
  set -- "$@" "$char" "-a=${char}7" "\\$char'" "$(printf '\t')$char"
done
keep "$@"
if grep -q "$(printf '\357\277\275')" out; then fail "a part of the report changed a flag"; fi

# The last two are U+FFFD itself, and a character that the runtime uses to stand for a stray byte.
echo "Flags are empty, or have shell syntax, a cut-off character or an invisible one."
set -- '' '~' 'a=~' '{a,b}' '*' '$(exit)' "\$'\\n'" '(none)' 'café'
for char in '\342\200' '\302\205' '\302\240' '\330\234' '\342\200\216' '\342\200\250' \
  '\342\200\256' '\355\240\200' '\357\277\275' '\364\217\272\200'; do
  set -- "$@" "$(printf "$char")" "$(printf "é\001$char")"
done
keep "$@"
