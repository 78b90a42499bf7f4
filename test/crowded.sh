#!/bin/sh
# Runs the built program, $PROGRAM, on a benchmark that its own copies slow down.
set -eu

cat > bench.sh <<'END'
# Takes 40 ms more for each other copy that is running, and 60 ms more if it has every flag in $BAD.
mkdir -p running
touch running/$$
sleep 0.02
ms=$((40 * ($(ls running | wc -l) - 1)))
sleep 0.02
rm running/$$
extra=60
for flag in $BAD; do
  case " $* " in *" $flag "*) ;; *) extra=0 ;; esac
done
sleep $((ms + extra))e-3
END

# Searches with the arguments after the first, which has the guilty flags, in both modes at once.
expect_culprit() {
  export BAD="$1"
  shift
  search_in together --side-by-side "$@" &
  together=$!
  search_in alone "$@" || { wait; exit 1; }
  wait $together
}

# Takes a folder of its own, and then options.
search_in() (
  mode=$1
  shift
  mkdir -p $mode
  cd $mode
  code=0
  "$PROGRAM" --repeat 3 "$@" > out 2> err || code=$?
  [ "$(head -n 1 out)" = "Culprit: $BAD" ] || fail "expected the culprit $BAD $mode"
  [ "$code" = 0 ] || fail "expected exit code 0 $mode, but got $code"
  grep -qF "flags=\"$BAD\"" err || fail "expected the culprit in the progress log $mode"
)

fail() {
  echo "$1"
  cat out err
  exit 1
}

bench='sh ../bench.sh "$@"'

echo "There are more jobs than sets to measure."
expect_culprit '-b -c' --jobs 4 --build true --bench "$bench" -- -a -b -c -d
expect_culprit '-a -d' --jobs 3 --build true --bench "$bench" -- -a -b -c -d
expect_culprit '-b -d' --jobs 8 --build true --bench "$bench" -- -a -b -c -d

echo "The guilty set is retested after its neighbor is settled."
# Its second run is a timed one in both modes.
stray='echo >> "$BUILD_DIR/runs"; [ "$*" = -b ] && [ $(wc -l < "$BUILD_DIR/runs") = 2 ] && exit 0'
expect_culprit -b --jobs 2 --build true --bench "$stray; $bench" -- -a -b
for mode in together alone; do
  (cd $mode; grep -q '^  set 4, retest 1: ' out || fail "expected a retest $mode")
done

echo "The guilty set's neighbor doesn't build."
expect_culprit -b --jobs 2 --build '[ "$*" != -a ]' --bench "$bench" -- -a -b

echo "The benchmark fails if another is using its BUILD_DIR."
lock='mkdir "$BUILD_DIR/busy" || exit 9; trap '\''rmdir "$BUILD_DIR/busy"'\'' EXIT'
expect_culprit '-b -c' --jobs 4 --build true --bench "$lock; $bench" -- -a -b -c
