#!/bin/sh
# Runs the built program, $PROGRAM, on a benchmark that its own copies slow down.
. "$(dirname "$0")/helpers.sh"

cat > bench.sh <<'END'
# Takes 40 ms more for each other copy that is running, and 60 ms more if it has every flag in $BAD.
mkdir -p running
touch running/$$
sleep 0.02
ms=$((40 * ($(ls running | wc -l) - 1)))
sleep 0.02
rm running/$$
extra=60
for flag in $BAD; do
  case " $* " in *" $flag "*) ;; *) extra=0 ;; esac
done
sleep $((ms + extra))e-3
END

# Searches with the arguments after the first, which has the guilty flags, in both modes at once.
expect_culprit() {
  export BAD="$1"
  shift
  search_in together --side-by-side "$@" &
  together=$!
  search_in alone "$@" || { echo "That was without --side-by-side."; wait; exit 1; }
  wait $together || { echo "That was with --side-by-side."; exit 1; }
}

# Takes a folder of its own, and then options.
search_in() (
  mode=$1
  shift
  mkdir -p $mode
  cd $mode
  use_own_tmp
  expect_exit 0 --repeat 3 "$@"
  expect_opening "Culprit: $BAD"
  expect_logged "flags=\"$BAD\""
)

bench='sh ../bench.sh "$@"'

echo "There are more jobs than sets to measure."
expect_culprit '-b -c' --jobs 4 --build true --bench "$bench" -- -a -b -c -d
expect_culprit '-a -d' --jobs 3 --build true --bench "$bench" -- -a -b -c -d
expect_culprit '-b -d' --jobs 8 --build true --bench "$bench" -- -a -b -c -d

echo "The guilty set is retested after its neighbor is settled."
# Its second run is a timed one in both modes.
stray='echo >> "$BUILD_DIR/runs"; [ "$*" = -b ] && [ $(wc -l < "$BUILD_DIR/runs") = 2 ] && exit 0'
expect_culprit -b --jobs 2 --build true --bench "$stray; $bench" -- -a -b
for mode in together alone; do
  (cd $mode; grep -q '^  set 4, retest 1: ' out || fail "expected a retest $mode")
done

echo "The guilty set's neighbor doesn't build."
expect_culprit -b --jobs 2 --build '[ "$*" != -a ]' --bench "$bench" -- -a -b

echo "The benchmark fails if another is using its BUILD_DIR."
lock='mkdir "$BUILD_DIR/busy" || exit 9; trap '\''rmdir "$BUILD_DIR/busy"'\'' EXIT'
expect_culprit '-b -c' --jobs 4 --build true --bench "$lock; $bench" -- -a -b -c
