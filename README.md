# slowflags

If a build with many compiler flags runs your benchmark more slowly than the default build does, slowflags finds the few flags that are responsible.

It builds *sets* of your flags, several at once, and times them against the *baseline*, which is the build with none. By delta debugging, it narrows them to a *culprit*: a slow set from which no one flag can be dropped. It retests what noise leaves undecided, lists whatever stays undecided, and [checks](#the-check) a culprit before giving it. With `--all`, it [goes on to the other causes](#finding-every-cause), and says which flags you can keep.

Before you act on an answer, read its [limits](#limits), and [what's proved](#whats-proved-and-whats-tested) about it.

## Running it

From this folder, build the tool, and try it on the loop in example/, which needs gcc:

    stet release -o out/slowflags
    out/slowflags --jobs 2 --repeat 6 \
      --build 'gcc -O3 "$@" example/loop.c -o "$BUILD_DIR/loop"' \
      --bench '"$BUILD_DIR/loop"' \
      -- -g -Wall -fno-plt -fwrapv -fno-tree-vectorize -fno-inline -pipe

The report goes to standard output, and begins like this, with your machine's times:

    Culprit: -fno-tree-vectorize
    Every set with one flag fewer was measured fast.

      baseline   13.633..14.773 ms
      all flags  46.081..49.675 ms
      culprit    50.201..51.808 ms

Then come the sets with one flag fewer, the undecided sets, every set's interval in the search and in the check, and the run log, which has each test's timings or the end of a failed command's output. Progress is logged on standard error. After Ctrl-C, SIGTERM or SIGHUP, the report shows what was measured until then, and the tool ends by that signal.

The report spells flags so that you can paste them into bash. One with a control character, or a byte that isn't UTF-8, is written as `$'…'`, with each such byte in octal, as in `$'-Icaf\351'`. The progress log's spelling isn't for pasting.

Both commands are lines for `sh`, and run in the current folder.
- `--build` gets a subset's flags as `"$@"`, and joined by spaces as `$FLAGS`. It has to write only into `$BUILD_DIR`, a temporary folder for that subset, since other builds run beside it. The baseline is the build with no flags, or with just those that [every build needs](#flags-that-every-build-needs).
- `--bench` gets the same `$BUILD_DIR` and `"$@"`. Its wall-clock time is what's measured.
- To keep two words together, give them as one flag, as in `'--param max-unroll-times=1'`, and build with an unquoted `$FLAGS`.

| Option | Default | Meaning |
|-|-|-|
| `--always=FLAG` | none | One of your flags that [every build needs](#flags-that-every-build-needs), and that isn't searched. It may be given many times |
| `-n`, `--repeat` | 6 | Timed runs of the benchmark in each test, at least 2 |
| `--retests` | 3 | More tests that each undecided set may get in the search, and again in each check |
| `-j`, `--jobs` | 2 | Builds at once. Benchmarks run alone, and sets that are measured together [take turns](#the-order-of-the-runs) |
| `--side-by-side` | off | Also run up to `--jobs` benchmarks at once, which [has risks](#running-side-by-side). Stay within your idle cores |
| `--all` | off | Search in rounds for [every cause](#finding-every-cause), and check the flags that are left |
| `--rounds` | 10 | The most rounds that `--all` may use, at least 1. It's an error without `--all` |
| `--build-timeout` | 30m | Time limit of a build |
| `--bench-timeout` | 10m | Time limit of one run of the benchmark |

| Exit code | Meaning, without `--all` |
|-|-|
| 0 | It found a culprit, and every set with one flag fewer was fast, in both the search and the check |
| 1 | The build with all flags wasn't measurably slower than the baseline |
| 2 | The command line is wrong |
| 3 | It found a culprit, but a set with one flag fewer is undecided or failed, in either |
| 4 | It couldn't finish, as when the baseline or the build with all flags fails, or the report can't be printed |
| 5 | The check didn't confirm what the search found, so there's no culprit. Search again |

## Limits

- **A flag that speeds things up, such as `-O3`, can hide a slow one or get it kept,** since the two together may still beat the baseline. Name it with [`--always`](#flags-that-every-build-needs), as in `--always=-O3`.
- **The culprit can be a flag that a later one overrides.** If you have `-O0` and then `-O3`, it can blame `-O0`, though dropping that changes nothing.
- `Keep:` quotes a flag of two words as one, as in `'--param max-unroll-times=1'`. Remove those quotes before a compiler gets it.
- If your builds use a compile server, such as sccache, start it before the tool. One that a build starts is killed when that build ends, though others may be using it.
- SIGQUIT leaves the builds behind, in `$TMPDIR` or /tmp.
- Your commands inherit no file descriptor above 2.

[`--all`](#finding-every-cause) and [`--side-by-side`](#running-side-by-side) have further limits of their own.

## Flags that every build needs

If your project doesn't compile without some of its flags, the baseline fails, with code 4. Leave them in your list, and name each with `--always`:

    out/slowflags --always=-Iinclude --build ... --bench ... -- -O2 -Iinclude -fno-inline

It names a flag by its exact text, and covers every copy of it. Every build and its benchmark get these flags as well as their set's, all in your order. The baseline and the fillers have just these, and only your other flags are searched. If it names a flag that isn't one of yours, or leaves none to search, nothing runs and the code is 2.

The report gets the line `In every build: -Iinclude`, just before its first blank line. Culprits, sets and rounds are shown without these flags, there and in the progress log. With `--all` they're part of the rest, so `Keep:`, `Not cleared:` and `keep flags=` do show them. A rest with only these flags leaves none to search, and is the baseline in the last check.

**A slowdown that these flags cause by themselves isn't found,** since the baseline has it too. If one is only slow together with another flag, the other is blamed.

## How it decides

An interval is a 95% confidence interval for the median time, taken from the ranks of the timings. With fewer than six timings it's their whole range, and is less sure than that. A retest adds runs, which lets the interval leave out stalls.

A set is **slow** only if its interval is wholly above the baseline's, and **fast** only if it's wholly below the all-flags build's. Its median also has to be nearer that end: the all-flags build's for slow, and the baseline's for fast. Anything else is **undecided**. NOTES.md has the details.

Nothing can be judged without the baseline and the all-flags build. Once either has failed, in its build or a run, that search or check starts no more builds or benchmarks. The failure is logged as soon as any commands beside it have ended, and the other gets no time from that test.

## The order of the runs

Sets that are measured together take turns, with one timed run each. Wherever benchmarks run alone, every second turn of a test goes through the sets in reverse, so runs that are quick and slow in turn reach all sets alike. **Noise with another rhythm can still favor a set.**

A run can also slow the next one, as by leaving it a cold cache. So wherever benchmarks run alone, a timed run comes straight after a run of the same build. Where it otherwise wouldn't, that build first gets one *untimed run*. This isn't one of `--repeat`, and its time is never used or shown. If it fails or times out, that's the set's failure. **An effect that outlasts one run can still mislead.**

That makes the benchmarks take up to twice as long. At the default `--repeat`, a test of one set has 7 runs, a test of two has 19 for its 12 timings, and a test of five has 55 for its 30. Benchmarks that run side by side get no untimed runs, and keep one order.

## The check

The search only times the baseline and the all-flags build, its *references*, at the start. If the machine's speed then changes, it can blame the wrong flags. So the tool builds and times afresh both references, the culprit, and each set with one flag fewer that hasn't failed. They run one at a time, even with `--side-by-side`, and take turns until each has `--repeat` timed runs. They're judged as above, from these times alone. While any is undecided, all that haven't failed get another such test, up to `--retests` times.

The culprit is given if it's slow again, and none of its smaller sets is. Otherwise the report begins `Unconfirmed:` and the flags, and lists the sets whose verdicts changed. Without `--all`, the tool doesn't search again by itself. If a reference fails or the check is cut short, it ends as the search would.

A set keeps its number, and both logs call it `check of set 4` here.

The check catches a wrong culprit, but **doesn't find the right one, or a slowdown that drift hid.** A search that finds no culprit has no check.

## Finding every cause

`--all` works in *rounds*. A round is a search and its check, with your options, on some of your flags, which are its "all flags". It has its own references, set numbers and retests, and may try a set that failed in an earlier round. Its builds are removed before the next starts.

*The rest* are your flags that are in no confirmed culprit so far, counting each copy of a repeated flag separately. Each round searches the rest, with one exception. If a round is unconfirmed, blames fewer flags than it searched, and in its check their interval was wholly above the baseline's, the next searches just those flags. Rounds end when one on the rest finds no slowdown, the rest fails as a reference, no flags are left, or `--rounds` are used.

Then, if there's a culprit and the rest didn't fail as a reference, comes *the last check*. The baseline, all your flags and the rest are built and timed afresh, and retested and judged as in any check. The rest is **cleared** if it's fast and its interval isn't wholly above the baseline's median. While it's fast and wholly above that median, but not wholly above the baseline's interval, the last check is also retested, within `--retests`. If that's still so at the end, the times were too noisy to clear it. An empty rest is the baseline, and is shown as `(none)`.

The report begins with each confirmed culprit, in the order found, and then the rest:

    Culprit: -b
    Culprit: -d -e
    Keep: -a -c

If the rest isn't cleared, its line begins `Not cleared:`, and the next says why. Then come the last check's intervals, verdicts and run log, and each round's usual report, under `Round 2: ` and its flags. With code 4, or after a signal, you still get the culprits that were confirmed until then, and `Not cleared:`.

| Exit code | Meaning, with `--all` |
|-|-|
| 0 | The rest is cleared, and every culprit would get 0 by itself |
| 3 | It's cleared, but some culprit would get 3 |
| 4 | The baseline, or the set of all your flags, failed in any round or check, or it couldn't finish for another reason. It stops there |
| 6 | There's a culprit, but the rest isn't cleared |
| 1 or 5 | There's no confirmed culprit. The code and the report's first line are those of the last round on the rest |

Each progress line says `round 2` or `last check`. The log also gets `culprit flags="-d -e"` as each is confirmed, and `keep flags="-a -c"` if the rest is cleared.

It has two limits of its own:
- **A whole culprit is dropped, though dropping one of its flags might do.** If `-d` and `-e` are only slow together, you could keep either.
- **Kept flags can hide a slowdown smaller than the noise.** A higher `--repeat` narrows the intervals.

## Running side by side

Benchmarks slow each other, so with `--side-by-side` a search keeps the same number of them running from the start of every timed run to its end. That number is `--jobs`, or the number of flags to search if that's less, though one flag still gets two jobs. Where there are too few sets to time, or one finishes early, *fillers* take the free places. These are further builds of the baseline, each with its own `$BUILD_DIR`, whose times aren't used. The search takes the same path at any `--jobs`, so the same verdicts give the same culprit.

What it costs:
- There's one more build of the baseline for each job after the first, and it's kept until the end.
- `--bench` runs more often than the run log shows, and a batch of runs waits for its last filler, which can double its time. So it may be no faster than running them alone.
- The search's times are those under that load, and `--bench-timeout` has to allow for it.

What it risks:
- The number of neighbors is fixed, but not their flags. If some flags make a benchmark much harder on the others, as by using far more memory, an innocent set beside it can be called slow, or the baseline can be slowed enough to hide the slowdown. The check catches a wrong culprit, but not a hidden slowdown.
- Load can hide a slowdown, or show one that a lone run doesn't have. A loop that's slow only for its arithmetic may look no slower while every copy waits for memory.
- Times are noisier. Starting and replacing processes isn't instant, which can shift a set's times by a millisecond or so.

If any of those could matter, or the benchmark needs something to itself, such as a port, leave the switch off.

## What's proved, and what's tested

The search, in src/search, decides what to measure, and the *launcher*, in src/launch, runs the commands. The proofs of the search hold whatever the launcher answers. That its answers are true of the real processes is only tested.

These are proved:
- **Timings.** A set's interval is made from the times that the launcher gave for its own benchmark. A failure or a timeout never becomes a timing.
- **Verdicts.** A set is only judged slow or fast under the conditions [above](#how-it-decides), and one that failed is neither.
- **The culprit.** It was slow in the search and again in the check. Every set with one flag fewer was tried, and was slow in neither. Given the same verdicts, it's the same at any `--jobs`.
- **Your limits.** The search keeps to `--jobs`, `--retests` and `--rounds`, and asks for each benchmark alone unless you pass `--side-by-side`. A search or a check asks for no more commands once one of its references has failed, and ends as long as the launcher answers.
- **`--all`.** Each searched flag is in exactly one culprit or in the rest. The rest is only cleared if the last check found it fast, and not wholly above the baseline's median.
- **`--always`.** A flag that it names is never searched or blamed.
- **The report, before it's put into words.** It lists every measured set, and the undecided ones again, with their flags in your order. The exit code for each outcome is the one in the tables.

These are only tested:
- The search finds the true culprit, and one change in the machine's speed doesn't get a wrong one through the check.
- An interval has 95% confidence, for 6 to 600 timings.
- Sets take turns, and fillers keep the load even.
- The command line is read correctly, and your commands get the right flags and folders.
- Commands are timed, stopped and cleaned up after, also at a timeout or a signal.
- All that's printed is right, including the flags after `Culprit:` and `Keep:`.

It isn't proved that the tool never panics. `stet prove --list-claims` lists the exact claims, which cover more than this summary.
