# Reviews

## 2027-01-07, after `--always`

### What I tried
All of it was in the built program, with real processes.
- 600 random runs, with repeated flags, flags that only matter together, stalls, failing builds and benchmarks, `--always`, `--all`, `--side-by-side`, and SIGTERM at a random time. A script checked each verdict against the printed bounds, the order of the flags in every build, that `--always` flags were in every build and no culprit, that `--all` shared out each flag once, and that no build was left. None broke a rule.
- Real gcc on example/loop.c. Up to 4,000 flags, and very large `--jobs`, `--retests` and timeouts. Causes that tie, and twenty small ones. A machine that slows at different points of the search.
- Flags that are empty, `--`, `--help`, or have commas, quotes, shell syntax, control characters or bytes that aren't UTF-8.
- Commands that flood their output, stop themselves, exit with 0 at a timeout, read the terminal, start a server, or replace `$BUILD_DIR` with a link or a file. A `$TMPDIR` that's a link, missing or not UTF-8.
- Ctrl-C and a hangup at a terminal, `nohup`, a long pause, output that's full or closed, and a progress log that nobody reads.

I found no wrong culprit, no panic and one small bug.

### Bug: `Keep:` changes a flag that has a control character or a byte that isn't UTF-8
Input, with a folder whose name is in Latin-1, and a tab:

    slowflags --all --build true --bench 'case "$*" in *-b*) sleep 0.1 ;; esac' \
      -- "$(printf -- '-Icaf\351')" "$(printf -- '-DSEP="\t"')" -b

The right answer is a `Keep:` line that gives back those two flags, in some spelling, or else a warning that it doesn't. The builds get them unchanged, the ticket calls this "the line that I ship", and rule 13 of NOTES.md says that I'm only told to keep flags that were built.

The program exits with 0, gives no warning, and prints U+FFFD in place of both bytes:

    Culprit: -b
    Keep: '-Icaf�' '-DSEP="�"'

With gcc and a header in such a folder, the search ended with code 0, and the flags pasted from its `Keep:` line didn't compile. A newline or a carriage return goes the same way, and so does `In every build:`. src/report.tests expects the replacement in `Culprit:` and the tables, but neither README.md nor NOTES.md mentions it.

### For the owner to decide
These keep to the written rules, but could hurt a user. The worst is first.
1. **One stall can get a slow flag kept, with code 0.** With `--all --rounds 1` and two causes, of 100 ms and 30 ms, I stalled one of the baseline's six runs in the last check by 40 ms. It printed `Keep:` with the second cause, though the medians were 39.4 ms for the rest and 9.5 ms for the baseline. There was no retest, and no word that the rounds had run out before the rest was searched. README.md's "a slowdown smaller than the noise" doesn't suggest four times as slow.
2. **A baseline that doesn't build is only reported after the other reference has had all its runs.** With `--build '[ $# != 0 ]' --bench 'sleep 3'`, nothing is printed for 18 s, and a 30 s benchmark would make that 3 minutes. After Ctrl-C in that time, the failure is in neither the log nor the report. This is what anyone sees who has yet to add `--always`.
3. **Builds that share a compile server break each other.** With a stand-in for sccache, whose first client starts the server, that build's end killed it under the other, and the search ended with code 4. `--jobs 1` worked. NOTES.md has the rule, but README.md doesn't warn to start such a server first.
4. **`keep flags=` isn't safe to ship.** It's cut at 1,000 bytes, so of 40 `-I` flags with ordinary paths it showed 28 and `...`. It also doesn't quote a flag that has a space. `Keep:` does both properly.
5. **With `--side-by-side`, a flag that slows its neighbors can hide itself.** A slowdown from 20 ms to 80 ms gave code 1, as README.md warns, and the report gave no hint to try without the switch.
6. **Over 128 KB of flags gives code 4, even if the build never reads `$FLAGS`.** The message, "couldn't run sh for the build: it's too large", doesn't say what is.

## 2027-01-07, second review after `--always`

### What I tried
All of it was in the built program, mostly the release build, with real processes on a virtual machine with 4 cores. I looked where the review above didn't.
- About 1,500 searches on flags that do nothing, and about 100 of `--all` whose rest does nothing, to count wrong answers.
- Benchmarks whose time depends on what ran just before, at `--jobs` 1 to 4.
- Flags that override or offset each other, and flags of two words, with real gcc. A culprit of 150 flags, whose progress log lost no line, and `--repeat 5000`.
- Other spellings of the options. A relative or empty `$TMPDIR`, no environment, closed input, SIGCHLD ignored, few descriptors, and what else a command inherits.
- The tool inside its own build and inside `make -j`, builds that are 900 folders deep, SIGQUIT and SIGKILL.

I found three bugs, which all concern the order of the runs, and no panic. I didn't try removing read-only builds as a user other than root either.

### Bug 1: a flag that does nothing is given as the culprit, with code 0
Input, to be run a few hundred times on an idle machine:

    slowflags --repeat 40 --build true --bench true -- -a

The right answer is code 1, since both sets do the same work. Chance may upset that very rarely, as it has to part two 95% intervals in the search and again in the check.

Of 300 runs, 6 printed `Culprit: -a` with code 0, and 22 gave code 5. Under `taskset -c 1`, all of 200 gave code 1. Without it, long stretches of runs went to cores 0 and 2 alternately, so each set had a core of its own. With gcc and a 2 ms program, 1 run of 60 gave `Culprit: -Wall`.

This stand-in for two unequal cores ignores its flags, and gave `Culprit: -a` and code 0 in 5 runs of 5, with the default options:

    slowflags --build true \
      --bench 'if rm odd; then sleep 0.03; else touch odd; sleep 0.02; fi' -- -a

I only saw code 0 with one flag to search. Without the stand-in, I only saw it at `--repeat` 20 or 40, and with benchmarks of 1 or 2 ms. With four flags, 18 runs of 100 gave code 5.

### Bug 2: `--all` says that flags which do nothing are slower than the baseline
Input:

    slowflags --all --repeat 40 --build true \
      --bench 'case "$*" in *-b*) sleep 0.05 ;; esac' -- -a -b -c

The right answer is `Keep: -a -c` and code 0. Those flags do nothing, and rule 8 of NOTES.md says that times which are compared were taken under the same load from the tool.

In 10 runs of 10 it gave code 6, and this:

    Culprit: -b
    Not cleared: -a -c
    In the last check, these flags were fast, but still measurably slower than the baseline.

The rest had 1.753..2.003 ms, say, and the baseline 1.355..1.591 ms. It isn't chance: at the default `--repeat`, the rest's median was the higher in 38 runs of 40, and 4 gave code 6. So the higher `--repeat` that README.md advises makes it worse. With gcc, and a 3 ms program that `-DPOLL` makes sleep, 4 runs of 6 gave `Not cleared: -Wall -pipe`, whose binary is the baseline's, byte for byte. example/loop.c didn't show it.

The gap was about 0.4 ms here, but it's as large as whatever a slow run costs the next one. With this as after.sh, `X=0.01` and `--bench 'sh after.sh "$@"'`, the default `--repeat` gave code 6 too:

    # -b costs 50 ms, and costs the next run $X seconds.
    [ -e dirty ] && { rm dirty; sleep $X; }
    sleep 0.02
    case "$*" in *-b*) sleep 0.05; touch dirty ;; esac

With `X=0.06` it gave code 1, and had the baseline slower than all flags, 87 ms to 77 ms. README.md only warns of a slowed baseline for `--side-by-side`.

### Bug 3: with a shared cache, `--jobs` changes the answer
Input, with this as cache.sh:

    # -d costs 80 ms. A run costs 60 ms more if another build ran last.
    ms=10
    case " $* " in *" -d "*) ms=90 ;; esac
    [ "$(cat last 2>/dev/null)" = "$BUILD_DIR" ] || ms=$((ms + 60))
    echo "$BUILD_DIR" > last
    sleep ${ms}e-3

    slowflags --jobs 1 --build true --bench 'sh cache.sh "$@"' -- -a -b -c -d

The right answer is `Culprit: -d` at any `--jobs`. Rule 9 of NOTES.md says that a benchmark that shares caches gets the same culprit at any `--jobs`, also where sets fail.

`--jobs` 2, 3 and 4 always gave that. `--jobs 1` always gave `Unconfirmed: -a -b -c -d` and code 5, so its advice to search again doesn't help. It called `-d` fast, at 96 ms, against a baseline of 75 ms, while the innocent `-a` took 15 ms. At `--jobs 2`, with `--build '[ "$*" != "-a -b" ] && [ "$*" != "-c" ]'`, it gave `Unconfirmed: -b -d`.

### For the owner to decide
These keep to the written rules, but could hurt a user. The worst is first.
1. **A flag that speeds things up hides a slow one.** This is what anyone meets who pastes a whole line of flags, as the ticket does. On example/loop.c, with no `-O3` in `--build`, `-O3 -g -fno-tree-vectorize` gave code 1, though all flags were three times as fast as the baseline and the report could have said so. With `--all` and made-up costs, `Keep: -O2 -c` and code 0 kept a `-c` that costs 70 ms of the rest's 93 ms. That isn't one of README.md's "two limits", and it doesn't suggest `--always=-O2`.
2. **The culprit can be a flag that has no effect in the full build.** With README.md's example and `-O0 -g -O3 -fno-tree-vectorize`, it gave `Culprit: -O0` and code 0. The later `-O3` overrides that flag, so dropping it changes nothing. The only hint is that the culprit was over twice as slow as all flags.
3. **`Keep:` can't be pasted into a compiler's command if a flag has two words.** Given as README.md advises, one comes back as `Keep: '--param max-unroll-times=1'`. The builds got two words, but pasted it's one, and gcc refuses it. With `'-isystem inc'`, gcc accepts it, and doesn't find the header.
4. **SIGQUIT leaves the builds behind,** and prints the runtime's stacks and no report. No process is left. Rule 7 doesn't name that signal.
5. **Commands don't inherit descriptors above 2.** `--build 'echo x >&3'`, with `3>file` on the tool, fails with "Bad file descriptor", and NOTES.md doesn't say so.
