# slowflags

Finds the few compiler flags that make a benchmark slow. It builds subsets of your flags, several at once, times them, and narrows them by delta debugging to a slow set from which no one flag can be dropped. It retests what noise leaves undecided, and lists whatever stays undecided. It [checks](#the-check) a culprit before giving it. With `--all`, it [goes on to the other causes](#finding-every-cause), and says which flags you can keep.

## Running it

Build it with `stet release -o out/slowflags`. Then try it on the loop in example/:

    out/slowflags --jobs 2 --repeat 6 \
      --build 'gcc -O3 "$@" example/loop.c -o "$BUILD_DIR/loop"' \
      --bench '"$BUILD_DIR/loop"' \
      -- -g -Wall -fno-plt -fwrapv -fno-tree-vectorize -fno-inline -pipe

The report goes to standard output, and begins like this:

    Culprit: -fno-tree-vectorize
    Every set with one flag fewer was measured fast.

      baseline   13.633..14.773 ms
      all flags  46.081..49.675 ms
      culprit    50.201..51.808 ms

Then come the sets with one flag fewer, the undecided sets, every set's interval in the search and in the check, and the run log, which has each test's timings or the end of a failed command's output. Progress is logged on standard error. After Ctrl-C, the report shows what was measured until then.

The report spells flags so that you can paste them into bash. One with a control character, or a byte that isn't UTF-8, is written as `$'…'`, with each such byte in octal, as in `$'-Icaf\351'`. The progress log's spelling isn't for pasting.

Both commands are lines for `sh`, and run in the current folder.
- `--build` gets a subset's flags as `"$@"`, and joined by spaces as `$FLAGS`. It has to write only into `$BUILD_DIR`, a temporary folder for that subset, since other builds run beside it. The baseline is the build with no flags, or with just those that [every build needs](#flags-that-every-build-needs).
- `--bench` gets the same `$BUILD_DIR` and `"$@"`. Its wall-clock time is what's measured.
- To keep two words together, give them as one flag, as in `'--param max-unroll-times=1'`, and build with an unquoted `$FLAGS`.

| Option | Default | Meaning |
|-|-|-|
| `--always=FLAG` | none | One of your flags that [every build needs](#flags-that-every-build-needs), and that isn't searched. It may be given many times |
| `-n`, `--repeat` | 6 | Timed runs of the benchmark in each test, at least 2 |
| `--retests` | 3 | More tests that each undecided set may get in the search, and again in each check |
| `-j`, `--jobs` | 2 | Builds at once. Benchmarks run alone, and sets that are measured together [take turns](#the-order-of-the-runs) |
| `--side-by-side` | off | Also run up to `--jobs` benchmarks at once, which [has risks](#running-side-by-side). Stay within your idle cores |
| `--all` | off | Search in rounds for [every cause](#finding-every-cause), and check the flags that are left |
| `--rounds` | 10 | The most rounds that `--all` may use, at least 1. It's an error without `--all` |
| `--build-timeout` | 30m | Time limit of a build |
| `--bench-timeout` | 10m | Time limit of one run of the benchmark |

| Exit code | Meaning, without `--all` |
|-|-|
| 0 | It found a culprit, and every set with one flag fewer was fast, in both the search and the check |
| 1 | The build with all flags wasn't measurably slower than the baseline |
| 2 | The command line is wrong |
| 3 | It found a culprit, but a set with one flag fewer is undecided or failed, in either |
| 4 | It couldn't finish, as when the baseline or the build with all flags fails |
| 5 | The check didn't confirm what the search found, so there's no culprit. Search again |

## Flags that every build needs

If your project doesn't compile without some of its flags, the baseline fails, with code 4. Leave them in your list, and name each with `--always`:

    out/slowflags --always=-Iinclude --build ... --bench ... -- -O2 -Iinclude -fno-inline

It names a flag by its exact text, and covers every copy of it. Every build and its benchmark get these flags as well as their set's, all in your order. The baseline and the fillers have just these, and only your other flags are searched. If it names a flag that isn't one of yours, or leaves none to search, nothing runs and the code is 2.

The report gets the line `In every build: -Iinclude`, just before its first blank line. Culprits, sets and rounds are shown without these flags, there and in the progress log. With `--all` they're part of the rest, so `Keep:`, `Not cleared:` and `keep flags=` do show them. A rest with only these flags leaves none to search, and is the baseline in the last check.

**A slowdown that these flags cause by themselves isn't found,** since the baseline has it too. If one is only slow together with another flag, the other is blamed.

## How it decides

An interval is a 95% confidence interval for the median time, taken from the ranks of the timings. With fewer than six timings it's their whole range, and is less sure than that. A retest adds runs, which lets the interval leave out stalls.

A set is **slow** only if its interval is wholly above the baseline's, and **fast** only if it's wholly below the all-flags build's. Its median also has to be nearer that end: the all-flags build's for slow, and the baseline's for fast. Anything else is **undecided**. NOTES.md has the details.

Nothing can be judged without the baseline and the all-flags build. Once either has failed, in its build or a run, that search or check starts no more builds or benchmarks. The failure is logged as soon as any commands beside it have ended, and the other gets no time from that test.

## The order of the runs

Sets that are measured together take turns, with one timed run each. Wherever benchmarks run alone, every second turn of a test goes through the sets in reverse, so runs that are quick and slow in turn reach all sets alike. **Noise with another rhythm can still favor a set.**

A run can also slow the next one, as by leaving it a cold cache. So wherever benchmarks run alone, a timed run comes straight after a run of the same build. Where it otherwise wouldn't, that build first gets one *untimed run*. This isn't one of `--repeat`, and its time is never used or shown. If it fails or times out, that's the set's failure. **An effect that outlasts one run can still mislead.**

That makes the benchmarks take up to twice as long. At the default `--repeat`, a test of one set has 7 runs, a test of two has 19 for its 12 timings, and a test of five has 55 for its 30. Benchmarks that run side by side get no untimed runs, and keep one order.

## The check

The search only times the baseline and the all-flags build, its *references*, at the start. If the machine's speed then changes, it can blame the wrong flags. So the tool builds and times afresh both references, the culprit, and each set with one flag fewer that hasn't failed. They run one at a time, even with `--side-by-side`, and take turns until each has `--repeat` timed runs. They're judged as above, from these times alone. While any is undecided, all that haven't failed get another such test, up to `--retests` times.

The culprit is given if it's slow again, and none of its smaller sets is. Otherwise the report begins `Unconfirmed:` and the flags, and lists the sets whose verdicts changed. Without `--all`, the tool doesn't search again by itself. If a reference fails or the check is cut short, it ends as the search would.

A set keeps its number, and both logs call it `check of set 4` here.

The check catches a wrong culprit, but **doesn't find the right one, or a slowdown that drift hid.** A search that finds no culprit has no check.

## Finding every cause

`--all` works in *rounds*. A round is a search and its check, with your options, on some of your flags, which are its "all flags". It has its own references, set numbers and retests, and may try a set that failed in an earlier round. Its builds are removed before the next starts.

*The rest* are your flags that are in no confirmed culprit so far, counting each copy of a repeated flag separately. Each round searches the rest, with one exception. If a round is unconfirmed, blames fewer flags than it searched, and in its check their interval was wholly above the baseline's, the next searches just those flags. Rounds end when one on the rest finds no slowdown, the rest fails as a reference, no flags are left, or `--rounds` are used.

Then, if there's a culprit and the rest didn't fail as a reference, comes *the last check*. The baseline, all your flags and the rest are built and timed afresh, and retested and judged as in any check. The rest is **cleared** if it's fast and its interval isn't wholly above the baseline's median. While it's fast and wholly above that median, but not wholly above the baseline's interval, the last check is also retested, within `--retests`. If that's still so at the end, the times were too noisy to clear it. An empty rest is the baseline, and is shown as `(none)`.

The report begins with each confirmed culprit, in the order found, and then the rest:

    Culprit: -b
    Culprit: -d -e
    Keep: -a -c

If the rest isn't cleared, its line begins `Not cleared:`, and the next says why. Then come the last check's intervals, verdicts and run log, and each round's usual report, under `Round 2: ` and its flags. With code 4, or after a signal, you still get the culprits that were confirmed until then, and `Not cleared:`.

| Exit code | Meaning, with `--all` |
|-|-|
| 0 | The rest is cleared, and every culprit would get 0 by itself |
| 3 | It's cleared, but some culprit would get 3 |
| 4 | The baseline, or the set of all your flags, failed in any round or check, or it couldn't finish for another reason. It stops there |
| 6 | There's a culprit, but the rest isn't cleared |
| 1 or 5 | There's no confirmed culprit. The code and the report's first line are those of the last round on the rest |

Each progress line says `round 2` or `last check`. The log also gets `culprit flags="-d -e"` as each is confirmed, and `keep flags="-a -c"` if the rest is cleared.

It has two limits:
- **A whole culprit is dropped, though dropping one of its flags might do.** If `-d` and `-e` are only slow together, you could keep either.
- **Kept flags can hide a slowdown smaller than the noise.** A higher `--repeat` narrows the intervals.

## Running side by side

Benchmarks slow each other, so with `--side-by-side` a search keeps the same number of them running from the start of every timed run to its end. That number is `--jobs`, or the number of flags to search if that's less, though one flag still gets two jobs. Where there are too few sets to time, or one finishes early, *fillers* take the free places. These are further builds of the baseline, each with its own `$BUILD_DIR`, whose times aren't used. The search takes the same path at any `--jobs`, so the same verdicts give the same culprit.

What it costs:
- There's one more build of the baseline for each job after the first, and it's kept until the end.
- `--bench` runs more often than the run log shows, and a batch of runs waits for its last filler, which can double its time. So it may be no faster than running them alone.
- The search's times are those under that load, and `--bench-timeout` has to allow for it.

What it risks:
- The number of neighbors is fixed, but not their flags. If some flags make a benchmark much harder on the others, as by using far more memory, an innocent set beside it can be called slow, or the baseline can be slowed enough to hide the slowdown. The check catches a wrong culprit, but not a hidden slowdown.
- Load can hide a slowdown, or show one that a lone run doesn't have. A loop that's slow only for its arithmetic may look no slower while every copy waits for memory.
- Times are noisier. Starting and replacing processes isn't instant, which can shift a set's times by a millisecond or so.

If any of those could matter, or the benchmark needs something to itself, such as a port, leave the switch off.

## What's proved, and what's tested

The search, in src/search, decides what to measure and can reach no file or program. It asks the *launcher*, in src/launch, to run each *batch* of commands that run at once. The proofs of the search and the check hold whatever the launcher answers. That its answers are true of the real processes is only tested.

Proved of the measurements, for the search and the check separately:
- A set's timings and its failure are what the launcher gave for that set's own build, in order. A build's time is never a timing, and nor is a time from a batch in which any command failed. Nothing else is left out, unless a reference failed or the measuring was cut short. A test that's cut short, as by Ctrl-C, can lose its timings and its failures.
- A set that failed has no interval. Any other's is made from all of its timings: the median is the middle one, and the bounds have the ranks that NOTES.md gives. That those ranks give 95% confidence is only tested, for up to 600 timings.
- The references are the intervals of the build with none of the searched flags and the one with all. A set is judged slow or fast only under the conditions above, and a failure is judged neither.
- Each test gives `--repeat` timings, and no set gets more than `--retests` retests. Unless a reference failed or the measuring was cut short, every undecided set has failed or had them all. That there's no needless retest is only tested.

Proved of the answer:
- A culprit is only given if it was judged slow in the search, and slow again from the check's own timings and references. Every set with one flag fewer was tried, and was slow in neither.
- Unless a reference fails or it's cut short, a check has exactly the sets that are named [above](#the-check), and all that haven't failed get the same number of runs.
- Given the same verdicts, the search blames the same flags at any `--jobs`. That an even load keeps the verdicts the same is only tested.
- With `--jobs 1`, no smaller set was measured slow in the search.
- You get a culprit unless the references show no slowdown, a reference or a filler failed, the launcher broke or was interrupted, or the check didn't confirm it.
- The search and the check end, as long as the launcher answers each request. The timeouts that see to that are only tested.

Proved of the commands:
- Without `--side-by-side`, and in every check, each benchmark is asked for alone, with no fillers. That one batch's processes are gone before the next starts is only tested.
- Once the launcher has answered that a reference failed, a search or a check asks it for no more commands, and ends with that failure among its measurements. That the launcher starts no more fillers in that same batch is only tested.
- The launcher is never asked for more than `--jobs` commands at once, counting fillers, or for one build twice in a batch. The search asks for every benchmark with the same fillers, and so for the same number at once. That it makes full use of `--jobs` is only tested.
- Within a batch, the launcher runs no more commands at once than it was asked to, and never two for one build. Different builds have different folder names. Making those folders, and pairing each with its build, are only tested.
- For a benchmark that runs alone, the launcher only gives a time from the second of two runs, or from a run of the build that it ran last. It adds no other run, and none after an untimed one that failed.
- With `--side-by-side`, a filler is allowed to take any free place until the sets' commands have ended, or a filler or a reference fails. That it does so promptly is only tested.
- The rule that turns a command's ending into a time or a failure only gives a time for exit code 0. That it's given the command's real ending, and that the search gets each result and each filler's failure, are only tested.

Proved of the report, before it's put into words:
- It lists every set of the search and of the check with its verdict, exactly the undecided ones again, and each set with one flag fewer than the culprit, which is only called fast if it was in both. Flags are in their command-line order.
- A set's interval, verdict and retest count follow from its entries in the run log, and the check's from the check's entries, except that a set may go back to undecided once a reference fails. Which sets are listed as having disagreed is only tested.
- Without `--all`, the search gets your flags, except those of `--always`, and `--repeat`, `--retests`, `--jobs` and `--side-by-side`, and the report is of that search and its check. The exit code is 0, 1, 3, 4 or 5 as in the table above.
- In either mode, the code is 4 if the report can't be printed, and the last builds are only removed once it has tried to print it.

Proved of `--all`:
- Each round is one search and check of its own flags, with your options, so what's proved of those holds in it. No more rounds run than `--rounds`, and they end as long as the launcher answers.
- Each round has the flags that [the rules above](#finding-every-cause) give it, and the rounds only end for one of the reasons there. Telling a failed baseline from a failure of the round's own flags is only tested.
- The culprits are those that the rounds confirmed, in that order. Each searched flag is in exactly one of them or in the rest, in your order.
- The last check is of that rest, and is made just when the rules say. Unless a reference fails or it's cut short, it has exactly the baseline, all your flags and the rest, and all that haven't failed get the same number of runs. Its timings are those of its own builds, each asked for alone.
- The rest is cleared just if that check ends with it fast, and not wholly above the baseline's median. Only then is it passed to the log as flags to keep. The times are only called too noisy once every retest is used.
- The launcher is told of each round, and of the last check, before any of its commands. That it then removes the earlier builds, and uses new folders, is only tested.
- The report is written from those rounds and that check, and the exit code is as in the table.

Proved of `--always`:
- It's accepted just if each name is one of your flags, and some flag isn't named. Otherwise nothing runs. The code 2 and its message are only tested.
- No search, in any round, has a copy of a named flag, so no culprit has one. All of your other flags are searched.
- For every command in every round, a filler's too, the launcher prepares every copy of the named flags along with the set's, in command-line order. That `"$@"` and `$FLAGS` then hold just those is only tested.
- With `--all`, the flags that are passed to the log to keep are the named ones and those left over from the rounds, in command-line order.

Only tested, besides what's named above:
- That the search finds the true culprit, and that one change in the machine's speed never gets a wrong one through the check.
- That sets take turns, and in which order, in the search and in every check.
- All that's printed, in the report and the progress log. That includes which flags appear after `Culprit:`, `Keep:`, `Not cleared:` and `In every build:`, and how they're spelled. One test works out every printed row again from the printed run log, and another has bash read back flags with every byte.
- Reading the command line.
- Passing on your commands and flags, timing, timeouts, killing what a command leaves running, and removing the builds.
- Stopping at a signal. The tool then ends by that signal, and not with a code from the tables.

Checked at run time: that the launcher gives one outcome for each build, and no filler's failure where there are no fillers. It isn't proved that the tool never panics.
