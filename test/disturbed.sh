#!/bin/sh
# Runs the built program, $PROGRAM, on benchmarks that their neighbors or the machine disturb.
. "$(dirname "$0")/helpers.sh"

# Takes what expect_report does, whose opening is one line. Its flags have to be in the log too.
expect_blamed() {
  expect_report "$@"
  expect_logged "flags=\"${2#*: }\""
}

echo "-d costs 80 ms, to its own run and to any that is beside it."
write_script bench.sh <<'END'
mkdir -p hogs
has -d && touch hogs/$$
sleep 0.03
[ -n "$(ls hogs)" ] && sleep 0.08
rm -f hogs/$$
END
expect_blamed 0 'Culprit: -d' --build true -- -a -b -c -d

echo "The benchmark fails beside another copy, as if it needed a port. Builds still overlap."
write_script bench.sh <<'END'
mkdir port || exit 9
ms=10
has -b && has -c && ms=70
sleep ${ms}e-3
rmdir port
END
cat > build.sh <<'END'
# The first build fails unless a second one starts within 2 s.
echo >> builds
for i in $(seq 40); do
  [ $(wc -l < builds) -ge 2 ] && exit 0
  sleep 0.05
done
exit 9
END
expect_blamed 0 'Culprit: -b -c' --jobs 4 --build 'sh build.sh' -- -a -b -c -d

echo "-b costs 80 ms. Without -a, it also costs that to any run that is beside it."
write_script bench.sh <<'END'
mkdir -p hogs
has -b && ! has -a && touch hogs/$$
sleep 0.03
if has -b || [ -n "$(ls hogs)" ]; then sleep 0.08; fi
rm -f hogs/$$
END
expect_blamed 5 'Unconfirmed: -a' --side-by-side --jobs 2 --build true -- -a -b

# Takes lines that add to $ms.
write_drifting_bench() { write_bench "$mark_later" ms=10 "$@"; }

echo "-d costs 80 ms. Later, the machine costs every run 60 ms more."
write_drifting_bench 'has -d && ms=$((ms + 80))' '[ -e later ] && ms=$((ms + 60))'
expect_blamed 5 'Unconfirmed: -a' --jobs 1 --build true -- -a -b -c -d

echo "-d costs 80 ms. Later, the machine is 60 ms faster."
write_drifting_bench 'has -d && ms=$((ms + 80))' '[ -e later ] || ms=$((ms + 60))'
expect_blamed 5 'Unconfirmed: -a -b -c -d' --jobs 2 --build true -- -a -b -c -d

echo "-a costs 80 ms. Later, the machine costs every run 60 ms more."
write_drifting_bench 'has -a && ms=$((ms + 80))' '[ -e later ] && ms=$((ms + 60))'
expect_blamed 0 'Culprit: -a' --jobs 3 --build true -- -a -b -c -d

echo "-d costs 60 ms. Later, each run takes 50 ms more, and 15 ms more than the run before."
write_drifting_bench 'has -d && ms=$((ms + 60))' \
  'if [ -e later ]; then echo >> later; ms=$((ms + 50 + 15 * $(wc -l < later))); fi'
expect_blamed 5 'Unconfirmed: -a' --jobs 1 --retests 0 --build true -- -a -b -c -d

echo "-a and -b together cost 80 ms. In the check, the first timed run of -a alone stalls."
write_script bench.sh <<'END'
ms=10
has -a && has -b && ms=$((ms + 80))
if [ "$*" = -a ]; then
  [ -e "$BUILD_DIR/runs" ] || echo >> built
  echo >> "$BUILD_DIR/runs"
  [ $(wc -l < built) = 2 ] && [ $(wc -l < "$BUILD_DIR/runs") = 2 ] && ms=200
fi
sleep ${ms}e-3
END
expect_blamed 3 'Culprit: -a -b' --jobs 1 --retests 0 --build true -- -a -b
