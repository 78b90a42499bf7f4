#!/bin/sh
# Searches 5,000 flags with the built program, $PROGRAM, and watches how many commands run at once.
. "$(dirname "$0")/helpers.sh"
mkdir running

# Each build notes how many are running. The baseline's benchmark takes a few milliseconds.
expect_exit 0 --jobs 3 --repeat 3 --retests 8 \
  --build '
    touch running/$$
    sleep 0.1
    ls running | wc -l >> at_once
    rm running/$$
    for flag; do case $flag in -f77 | -f4000) touch "$BUILD_DIR/$flag" ;; esac; done' \
  --bench 'cd "$BUILD_DIR"; if [ -e ./-f77 ] && [ -e ./-f4000 ]; then sleep 0.25; fi' \
  -- $(seq -f '-f%g' 5000)

expect_opening 'Culprit: -f77 -f4000'
most=$(sort -n at_once | tail -n 1)
[ "$most" = 3 ] || fail "expected at most 3 builds at once, and sometimes 3, but saw $most"
