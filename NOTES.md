# Notes

## Rules that must always hold
With `--all`, these hold in each round too, whose own flags are its slow build.

1. A set is called slow only if its interval is wholly above the baseline's, and fast only if it's wholly below the slow build's. Anything else is undecided, and is never treated as either.
2. I'm only given a culprit that was slow in the search, and slow again in the check, against references timed in turn with it. Every set with one flag fewer was measured fast in both, or is listed as undecided.
3. Flags stay in my command-line order, in every build and every reported set. That includes those that I name with `--always`, which are in every build and never in a culprit.
4. A build or a benchmark that fails or times out is recorded as a failure, and never as a timing.
5. No more commands run at once than I allowed, and no more rounds. No set is retested more often than I allowed, in the search or in the check.
6. When the tool ends, by itself or at Ctrl-C, SIGTERM or SIGHUP, it leaves no process running and no build behind.
7. The load that the tool itself puts on the machine never gets a set called slow or fast: times that are compared were taken under the same load from it. So a benchmark that shares memory, caches or cores gets the same culprit at any `--jobs`, also where sets are retested or fail. With `--side-by-side`, that only holds as far as the same number of neighbors is the same load, whatever their flags.
8. No build runs while a benchmark does. Without `--side-by-side`, and in every check, no other benchmark does either. Two commands never use one `$BUILD_DIR` at the same time.
9. Wherever benchmarks run alone, every time that counts was taken straight after a run of the same build.
10. A set's interval, verdict and retest count can be worked out from the run log, and so can those of the check.
11. Once `--all` has a culprit, each of my flags is in exactly one culprit or in the rest.
12. I'm only told to keep flags that were built together and, timed in turn with the baseline and all my flags, were fast, with an interval that isn't wholly above the baseline's median. Read by bash, the flags after `Keep:` are those, byte for byte.

## Other rules

### Verdicts
- Of n timings, an interval leaves out the same number at each end: as many as keeps its bounds at least 2√n ranks apart, or none if they can't be. The median of an even number is the lower of the middle two.
- The halfway time is midway between the references' medians. A slow set's median is above it, and a fast set's isn't. For a set that's wholly between the references, that goes for its whole interval. A culprit therefore explains over half of the slowdown, and maybe not all.
- If the references' intervals overlap, both are retested, from the same budget as any set. Until they're apart, both are undecided.

### The search and the checks
- A flag that's given twice counts as two flags.
- If separate groups of flags each cause the slowdown, a search reports one group.
- Sets are measured in groups of `--jobs`, but the search goes on from the first slow one in its own order. The others are reported too, so the report can show a slow set that's smaller than the culprit. With `--jobs 1` it never does.
- Each set is built once for the search, and a retest uses the same build. Each round and each check build in new folders, so a build that couldn't be removed is never used again.
- The check keeps all of its builds until the end: as many as three more than the culprit has flags. A test's first turn goes to the baseline, all flags, the culprit, and then the smaller sets.
- A retest in the check adds to the check's earlier runs, the references' too, so it can change a verdict that was settled.
- In the last check, the baseline is set 1, all my flags are set 2, and the rest is set 3 unless it's the baseline.

### Failures
- A failure is never retested, so that a crash is seen, and in a check it doesn't get the others retested. One failed run of the benchmark makes its set a failure, and the set's earlier runs then give no interval. A set that fails in the search or its check is listed with the undecided sets.
- When a reference fails, commands that are already running are left to finish: the builds beside it, or with `--side-by-side` the runs beside it. Ctrl-C before they end loses the failure.
- The test in which a reference fails gives its sets' failures, and none of its times. A set with no earlier test and no failure is left out of the report. In a check, every set is then undecided, whatever its earlier tests were logged as.
- A reference that fails in the check counts as a failed reference, even if it's also the culprit or the set with one flag fewer.
- With `--all`, once a later round's own flags have failed, its baseline isn't run again, and is taken to work unless it has been seen to fail. The code is then 6 if those flags were the rest, and otherwise the rounds go on.
- If a filler fails beside the run in which a reference does, it isn't retried, and the report gives the reference's failure. That counts against the baseline, so `--all` stops with code 4.
- A filler's failure is logged on standard error, and isn't recorded against a set. One that doesn't build is left out, so fewer benchmarks run at once for the whole search. Runs that a filler's benchmark spoils are made again up to `--retests` times, and then the tool stops with code 4, with `--all` too.
- With `--side-by-side`, if a command fails, the times that were taken beside it are dropped, and those runs are made again, unless it was a reference's. That isn't a retest, and the run log has only the times that count.
- Trouble that says nothing about the flags ends the search with code 4, and isn't recorded against a set. That includes a shell that won't start, and a `$FLAGS` of over the 128 KB that Linux allows.

### Commands
- Benchmarks count as running alone wherever there are no fillers, so also with `--side-by-side --jobs 1`, or if no filler built.
- Commands get no input, and a benchmark's standard output is discarded. For a failure, the run log shows the last 8 lines of the last 2,000 bytes of the other output.
- Every set's benchmark takes as long to start, however many flags it has: its shell gets a row of underscores for each flag that the set lacks, and shifts them out of `"$@"` first. `ps` shows them.
- Whatever a command leaves running is killed when it ends. A command that's stopped gets SIGTERM, and SIGKILL a second later.
- Ctrl-Z stops neither the commands nor the clocks. The run that it interrupts gets the whole pause in its time, as a stall, and a command that's waiting to print can time out.

### What's printed
- The report is printed before the last builds are removed. After a signal, its reader gets 5 seconds to take it, and the tool 10 minutes to end. A second Ctrl-C ends it at once, and can leave builds behind.
- The intervals at the top of the report are the search's. A smaller set that was fast there, but not in the check, is shown with the check's interval. One that's undecided in both is listed twice.
- If `--all` stops with code 4, or at a signal, before there's a culprit, the report's first line is the `No culprit:` of the round that stopped, and `Not cleared:` follows it.
- `In every build:` has each copy of the `--always` flags. With `--all` it's there once, and not again in each round's report.
- If `--always` names several flags that aren't mine, the message gives each of them once.
- The report also writes a flag as `$'…'` if it has a line or paragraph separator, or a mark that changes the direction of text. A character of several bytes gets an escape for each.
- A progress line shows at most 1,000 bytes of flags. The report shows them all.
