# slowflags

Finds the few compiler flags that make a benchmark slow. It builds and times subsets of your flags, several at once, and narrows them by delta debugging to a slow set from which no one flag can be dropped. It retests what noise leaves undecided, and lists whatever stays undecided.

## Running it

Build it with `stet release -o out/slowflags`. Then try it on the loop in example/:

    out/slowflags --jobs 2 --repeat 6 \
      --build 'gcc -O3 "$@" example/loop.c -o "$BUILD_DIR/loop"' \
      --bench '"$BUILD_DIR/loop"' \
      -- -g -Wall -fno-plt -fwrapv -fno-tree-vectorize -fno-inline -pipe

The report goes to standard output, and begins like this:

    Culprit: -fno-tree-vectorize
    Every set with one flag fewer was measured fast.

      baseline   13.633..14.773 ms
      all flags  46.081..49.675 ms
      culprit    50.201..51.808 ms

Then come the sets with one flag fewer, the undecided sets, every set's interval, and the run log, which has each test's timings or the end of a failed command's output. Progress is logged on standard error. After Ctrl-C, the report shows what was measured until then.

Both commands are lines for `sh`, and run in the current folder.
- `--build` gets a subset's flags as `"$@"`, and joined by spaces as `$FLAGS`. It has to write only into `$BUILD_DIR`, a temporary folder for that subset, since other builds run beside it. The baseline is the build with no flags.
- `--bench` gets the same `$BUILD_DIR` and `"$@"`. Its wall-clock time is what's measured.
- To keep two words together, give them as one flag, as in `'--param max-unroll-times=1'`, and build with an unquoted `$FLAGS`.

| Option | Default | Meaning |
|-|-|-|
| `-n`, `--repeat` | 6 | Runs of the benchmark in each test, at least 2 |
| `--retests` | 3 | More tests that each undecided set may get |
| `-j`, `--jobs` | 2 | Commands at once. Benchmarks run [side by side](#running-side-by-side) too, so stay within your idle cores |
| `--build-timeout` | 30m | Time limit of a build |
| `--bench-timeout` | 10m | Time limit of one run of the benchmark |

| Exit code | Meaning |
|-|-|
| 0 | It found a culprit, and every set with one flag fewer was fast |
| 1 | The build with all flags wasn't measurably slower than the baseline |
| 2 | The command line is wrong |
| 3 | It found a culprit, but a set with one flag fewer is undecided or failed |
| 4 | It couldn't finish, as when the baseline or the build with all flags fails |

## How it decides

An interval is a 95% confidence interval for the median time, taken from the ranks of the timings. With fewer than six timings it's their whole range, and is less sure than that. A retest adds runs, which lets the interval leave out stalls.

A set is **slow** only if its interval is wholly above the baseline's, and **fast** only if it's wholly below the all-flags build's. Its median also has to be nearer that end: the all-flags build's for slow, and the baseline's for fast. Anything else is **undecided**. NOTES.md has the details.

The baseline and the all-flags build are only measured at the start. If the machine later slows down for a whole test, by over half of the slowdown that you're looking for, an innocent set can be called slow.

## Running side by side

Benchmarks slow each other, so a search keeps the same number of them running from the start of every timed run to its end. That number is `--jobs`, or the number of flags if that's less, though one flag still gets two jobs. Where there are too few sets to time, or one finishes early, *fillers* take the free places. These are further builds of the baseline, each with its own `$BUILD_DIR`, whose times aren't used. The search takes the same path at any `--jobs`, so the same verdicts give the same culprit.

What it costs:
- There's one more build of the baseline for each job after the first, and it's kept until the end.
- `--bench` runs more often than the run log shows, and a round of runs waits for its last filler, which can double its time. So more jobs mostly save time on builds. If builds are quick, `--jobs 2` may be no faster than `--jobs 1`.
- The reported times are those under that load, and `--bench-timeout` has to allow for it.

What it risks:
- The number of neighbors is fixed, but not their flags. If some flags make a benchmark much harder on the others, as by using far more memory, an innocent set beside it can be called slow.
- Load can hide a slowdown, or show one that a lone run doesn't have. A loop that's slow only for its arithmetic may look no slower while every copy waits for memory.
- Times are noisier. Starting and replacing processes isn't instant, which can shift a set's times by a millisecond or so.

If any of those could matter, use `--jobs 1`, which has no fillers, or check the culprit by giving just its flags to `--jobs 1`.

## What's proved, and what's tested

Proved:
- A set is judged slow or fast only under the conditions above, and a failure is judged neither.
- If the search gives a culprit, it was judged slow. Every set with one flag fewer was tried, and is either fast or among the undecided.
- A set's flags are in their command-line order.
- Only a benchmark that exits with 0 gives a timing, and a set with a recorded failure has no interval. Matching each process to its set is only tested.
- The search never asks for more than `--jobs` commands at once, counting fillers.
- It asks for every benchmark with the same fillers, and so for the same number at once. Keeping that many running, and dropping the times that were taken beside a failure, are only tested.

Only tested: that the search ends and finds the true culprit, that it finds the same one at any `--jobs`, the intervals' confidence, the retest budget, the report's text, the log and the exit codes. So is all that concerns processes: passing the flags, timing, timeouts, keeping each `$BUILD_DIR` to one command, and cleaning up after a signal.

src/search decides what to measure and can reach no file or program. src/launch runs the commands.
