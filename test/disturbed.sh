#!/bin/sh
# Runs the built program, $PROGRAM, on benchmarks that their neighbors or the machine disturb.
set -eu

# Takes the exit code, the report's first line, and then options.
expect_report() {
  expected_code=$1 headline=$2
  shift 2
  code=0
  "$PROGRAM" --repeat 3 --bench 'sh bench.sh "$@"' "$@" > out 2> err || code=$?
  [ "$(head -n 1 out)" = "$headline" ] || fail "expected '$headline'"
  [ "$code" = "$expected_code" ] || fail "expected exit code $expected_code, but got $code"
  grep -qF "flags=\"${headline#*: }\"" err || fail "expected those flags in the progress log"
}

fail() {
  echo "$1"
  cat out err
  exit 1
}

# Saves its input as bench.sh, which can ask whether it `has` a flag.
write_bench() {
  rm -f later
  echo 'all=" $* "; has() { case $all in *" $1 "*) ;; *) return 1 ;; esac; }' > bench.sh
  cat >> bench.sh
}

echo "-d costs 80 ms, to its own run and to any that is beside it."
write_bench <<'END'
mkdir -p hogs
has -d && touch hogs/$$
sleep 0.03
[ -n "$(ls hogs)" ] && sleep 0.08
rm -f hogs/$$
END
expect_report 0 'Culprit: -d' --build true -- -a -b -c -d

echo "The benchmark fails beside another copy, as if it needed a port. Builds still overlap."
write_bench <<'END'
mkdir port || exit 9
ms=10
has -b && has -c && ms=70
sleep ${ms}e-3
rmdir port
END
cat > build.sh <<'END'
# The first build fails unless a second one starts within 2 s.
echo >> builds
for i in $(seq 40); do
  [ $(wc -l < builds) -ge 2 ] && exit 0
  sleep 0.05
done
exit 9
END
expect_report 0 'Culprit: -b -c' --jobs 4 --build 'sh build.sh' -- -a -b -c -d

echo "-b costs 80 ms. Without -a, it also costs that to any run that is beside it."
write_bench <<'END'
mkdir -p hogs
has -b && ! has -a && touch hogs/$$
sleep 0.03
if has -b || [ -n "$(ls hogs)" ]; then sleep 0.08; fi
rm -f hogs/$$
END
expect_report 5 'Unconfirmed: -a' --side-by-side --jobs 2 --build true -- -a -b

# Takes lines that add to $ms. The file "later" appears at the first run that is neither the
# baseline nor all four flags.
write_drifting_bench() {
  printf '%s\n' 'case $# in 0|4) ;; *) touch later ;; esac' ms=10 "$@" 'sleep ${ms}e-3' | write_bench
}

echo "-d costs 80 ms. Later, the machine costs every run 60 ms more."
write_drifting_bench 'has -d && ms=$((ms + 80))' '[ -e later ] && ms=$((ms + 60))'
expect_report 5 'Unconfirmed: -a' --jobs 1 --build true -- -a -b -c -d

echo "-d costs 80 ms. Later, the machine is 60 ms faster."
write_drifting_bench 'has -d && ms=$((ms + 80))' '[ -e later ] || ms=$((ms + 60))'
expect_report 5 'Unconfirmed: -a -b -c -d' --jobs 2 --build true -- -a -b -c -d

echo "-a costs 80 ms. Later, the machine costs every run 60 ms more."
write_drifting_bench 'has -a && ms=$((ms + 80))' '[ -e later ] && ms=$((ms + 60))'
expect_report 0 'Culprit: -a' --jobs 3 --build true -- -a -b -c -d

echo "-d costs 60 ms. Later, each run takes 50 ms more, and 15 ms more than the run before."
write_drifting_bench 'has -d && ms=$((ms + 60))' \
  'if [ -e later ]; then echo >> later; ms=$((ms + 50 + 15 * $(wc -l < later))); fi'
expect_report 5 'Unconfirmed: -a' --jobs 1 --retests 0 --build true -- -a -b -c -d

echo "-a and -b together cost 80 ms. In the check, the first timed run of -a alone stalls."
write_bench <<'END'
ms=10
has -a && has -b && ms=$((ms + 80))
if [ "$*" = -a ]; then
  [ -e "$BUILD_DIR/runs" ] || echo >> built
  echo >> "$BUILD_DIR/runs"
  [ $(wc -l < built) = 2 ] && [ $(wc -l < "$BUILD_DIR/runs") = 2 ] && ms=200
fi
sleep ${ms}e-3
END
expect_report 3 'Culprit: -a -b' --jobs 1 --retests 0 --build true -- -a -b
