#!/bin/sh
# Runs the built program, $PROGRAM, on benchmarks that disturb whatever runs beside them.
set -eu

# Takes the exit code, the report's first line, and then options.
expect_report() {
  expected_code=$1 headline=$2
  shift 2
  code=0
  "$PROGRAM" --repeat 3 --bench 'sh bench.sh "$@"' "$@" > out 2> err || code=$?
  [ "$(head -n 1 out)" = "$headline" ] || fail "expected '$headline'"
  [ "$code" = "$expected_code" ] || fail "expected exit code $expected_code, but got $code"
  grep -qF "flags=\"${headline#*: }\"" err || fail "expected those flags in the progress log"
}

fail() {
  echo "$1"
  cat out err
  exit 1
}

# Saves its input as bench.sh, which can ask whether it `has` a flag.
write_bench() {
  echo 'all=" $* "; has() { case $all in *" $1 "*) ;; *) return 1 ;; esac; }' > bench.sh
  cat >> bench.sh
}

echo "-d costs 80 ms, to its own run and to any that is beside it."
write_bench <<'END'
mkdir -p hogs
has -d && touch hogs/$$
sleep 0.03
[ -n "$(ls hogs)" ] && sleep 0.08
rm -f hogs/$$
END
expect_report 0 'Culprit: -d' --build true -- -a -b -c -d

echo "The benchmark fails beside another copy, as if it needed a port. Builds still overlap."
write_bench <<'END'
mkdir port || exit 9
ms=10
has -b && has -c && ms=70
sleep ${ms}e-3
rmdir port
END
cat > build.sh <<'END'
# The first build fails unless a second one starts within 2 s.
echo >> builds
for i in $(seq 40); do
  [ $(wc -l < builds) -ge 2 ] && exit 0
  sleep 0.05
done
exit 9
END
expect_report 0 'Culprit: -b -c' --jobs 4 --build 'sh build.sh' -- -a -b -c -d
