#!/bin/sh
# Has the built program, $PROGRAM, search 5,000 flags of which every other one is named by --always.
. "$(dirname "$0")/helpers.sh"
seq -f '-f%g' 1 2 5000 > needed

# A build fails unless it has all of those, and its flags are in order. The baseline is a little
# slower than innocent flags, so that noise can't lift those above it.
expect_exit 0 --all --jobs 3 --repeat 3 --retests 8 $(sed 's/^/--always=/' needed) \
  --build '
    printf "%s\n" "$@" | grep "[13579]$" | cmp - needed || exit 1
    printf "%s\n" "$@" | sort -cV || exit 1
    for flag; do case $flag in -f4000) touch "$BUILD_DIR/slow" ;; esac; done' \
  --bench 'if [ -e "$BUILD_DIR/slow" ]; then sleep 0.2; elif [ $# = 2500 ]; then sleep 0.03; fi' \
  -- $(seq -f '-f%g' 5000)

echo 'Culprit: -f4000' > expected
echo Keep: $(seq -f '-f%g' 5000 | grep -vxe -f4000) >> expected
echo In every build: $(cat needed) >> expected
head -n 3 out | cmp - expected || fail "expected another answer"
if grep -q failed err; then fail "a command failed"; fi
