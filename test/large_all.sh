#!/bin/sh
# Has the built program, $PROGRAM, find two separate causes among 5,000 flags, and keep the others.
. "$(dirname "$0")/helpers.sh"

# The baseline is a little slower than innocent flags, so that noise can't lift those above it.
expect_exit 0 --all --jobs 3 --repeat 3 --retests 8 \
  --build 'for flag; do case $flag in -f77 | -f4000) touch "$BUILD_DIR/$flag" ;; esac; done' \
  --bench '
    cd "$BUILD_DIR"
    if [ $# = 0 ]; then sleep 0.03; fi
    if [ -e ./-f77 ]; then sleep 0.4; elif [ -e ./-f4000 ]; then sleep 0.2; fi' \
  -- $(seq -f '-f%g' 5000)

printf '%s\n' 'Culprit: -f77' 'Culprit: -f4000' > expected
echo Keep: $(seq -f '-f%g' 5000 | grep -vxe -f77 -e -f4000) >> expected
head -n 3 out | cmp - expected || fail "expected another answer"
