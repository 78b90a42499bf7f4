# Notes

## Open questions about the spec
1. With `--all`, should the baseline still be run when a later round's own flags have failed? No more benchmarks may start then, so I took it to work unless it has been seen to fail, and the code is 6, or the rounds go on. If a filler failed beside the run in which those flags did, it can't be retried either, so I count that against the baseline, and the code is 4.
2. When a reference fails, should the commands that are already running be stopped? They're left to finish, so the failure is only logged once the build beside it ends, or with `--side-by-side` the one run beside it. Ctrl-C in that time still loses it.

## Rules that must always hold
1. A set is called slow only if its interval is wholly above the baseline's, and fast only if it's wholly below the slow build's. Anything else is undecided, and is never treated as either.
2. I'm only given a culprit that was slow in the search, and slow again in the check, against references timed in turn with it.
3. Every set with one flag fewer than the culprit was measured fast in both the search and the check, or is listed as undecided.
4. Flags stay in my command-line order, in every build and every reported set. That includes those that I name with `--always`.
5. A build or a benchmark that fails or times out is recorded as a failure, and never as a timing.
6. No more commands run at once than I allowed, and no set is retested more often than I allowed, in the search or in the check.
7. When the tool ends, by itself or at Ctrl-C, SIGTERM or SIGHUP, it leaves no process running and no build behind.
8. The load that the tool itself puts on the machine never gets a set called slow or fast: times that are compared were taken under the same load from it. With `--side-by-side`, the same number of neighbors counts as the same load, whatever their flags.
9. A benchmark that shares memory, caches or cores gets the culprit that `--jobs 1` gives it, at any `--jobs`, also where sets are retested or fail. With `--side-by-side`, that only holds as far as the same number of neighbors is the same load, whatever their flags.
10. Two commands never use one `$BUILD_DIR` at the same time.
11. A set's interval, verdict and retest count can be worked out from the run log, and so can those of the check.
12. Without `--side-by-side`, and in every check, none of my other commands runs while a benchmark does.
13. I'm only told to keep flags that were built together and, timed in turn with the baseline and all my flags, were fast, with an interval that isn't wholly above the baseline's median.
14. Once `--all` has a culprit, each of my flags is in exactly one culprit or in the rest, in my order.
15. Rules 1 to 12 hold in each round, whose own flags are its slow build, and no more rounds run than I allowed.
16. A flag that I name with `--always` is in every build, and never in a culprit.
17. Wherever benchmarks run alone, every time that counts was taken straight after a run of the same build.
18. Read by bash, the flags after `Keep:` are the ones that were built, byte for byte.

## Other rules
- Excluding a reference isn't enough for a verdict. A slow set's median also has to be above the halfway time, which is midway between the baseline's median and the slow build's, and a fast set's median can't be. Otherwise the set is undecided, and is retested. A culprit therefore explains over half of the slowdown, and maybe not all.
- A set whose interval is both above the baseline's and below the slow build's is slow if its whole interval is above the halfway time, fast if none of it is, and otherwise undecided.
- A one-flag-smaller set whose build fails is recorded as a failure, and listed with the undecided sets.
- "Smallest" means that no one flag can be dropped. If separate groups of flags each cause the slowdown, one group is reported.
- A failure is never retested, so that a crash is seen. One failed run of the benchmark makes its set a failure, and the set's earlier runs then give no interval.
- The test in which a reference fails gives its sets' failures, and none of its times. A set with no earlier test and no failure is left out of the report. In a check, every set is then undecided, whatever its earlier tests were logged as.
- If the baseline's and the slow build's intervals overlap, both are retested, from the same budget as any set. Until they're apart, both are undecided.
- Trouble that says nothing about the flags, such as a shell that won't start, ends the search with code 4, and isn't recorded against a set.
- Each set is built once for the search, and a retest uses the same build. No build runs while a benchmark does.
- Benchmarks count as running alone wherever there are no fillers, so also with `--side-by-side --jobs 1`, or if no filler built.
- The check builds its sets again, in new folders, and keeps them all until the end: as many as three more than the culprit has flags. A test's first turn goes to the baseline, all flags, the culprit, and then the smaller sets.
- A retest in the check adds to the check's earlier runs, the references' too, so it can change a verdict that was settled.
- A culprit that's all of the flags and fails in the check counts as a failed reference, and so does the baseline when it's also the set with one flag fewer.
- A set that fails in the check is listed with the undecided sets, but doesn't get the others retested.
- With `--all`, a round on just the blamed flags doesn't end the rounds by finding no slowdown, or because those flags fail. The next searches the rest.
- If `--all` stops with code 4, or at a signal, before there's a culprit, the report's first line is the `No culprit:` of the round that stopped, and `Not cleared:` follows it.
- If the fillers keep failing in a round, or one fails beside the run in which that round's flags do, `--all` stops with code 4.
- In the last check, the baseline is set 1, all my flags are set 2, and the rest is set 3 unless it's empty or has only `--always` flags. A rest that's fast but wholly above the baseline's interval isn't retested, and one that fails there gives code 6.
- Each round and the last check build in new folders, so a build that couldn't be removed is never used again.
- The intervals at the top of the report are the search's. A smaller set that was fast there, but not in the check, is shown with the check's interval. One that's undecided in both is listed twice.
- Sets are measured in groups of `--jobs`, but the search goes on from the first slow one in its own order. The others are reported too, so the report can show a slow set that's smaller than the culprit. With `--jobs 1` it never does.
- With `--side-by-side`, if a command fails, the times that were taken beside it are dropped, and those runs are made again, unless it was a reference's. That isn't a retest, and the run log has only the times that count.
- A filler's failure is logged on standard error, and isn't recorded against a set. One that doesn't build is left out, so fewer benchmarks run at once for the whole search. Runs that a filler's benchmark spoils are made again up to `--retests` times, and then the search ends with code 4. If a reference fails in the same batch, the report gives that failure.
- A flag that's given twice counts as two flags.
- `In every build:` has each copy of the `--always` flags, in command-line order. With `--all` it's there once, and not again in each round's report.
- If `--always` names several flags that aren't mine, the message gives each of them once.
- The median of an even number of timings is the lower of the middle two.
- Of n timings, an interval leaves out the same number at each end: as many as keeps its bounds at least 2√n ranks apart, or none if they can't be.
- Whatever a command leaves running is killed when it ends. A command that's stopped gets SIGTERM, and SIGKILL a second later.
- The report is printed before the last builds are removed. After a signal, its reader gets 5 seconds to take it, and the tool 10 minutes to end. A second Ctrl-C ends it at once, and can leave builds behind.
- Every set's benchmark takes as long to start, however many flags it has: its shell gets a row of underscores for each flag that the set lacks, and shifts them out of `"$@"` first. `ps` shows them.
- Ctrl-Z stops neither the commands nor the clocks. The run that it interrupts gets the whole pause in its time, as a stall, and a command that's waiting to print can time out.
- Linux allows `$FLAGS` 128 KB. With more flags than that, the search ends with code 4.
- Commands get no input, and a benchmark's standard output is discarded. For a failure, the run log shows the last 8 lines of the last 2,000 bytes of the other output.
- The report also writes a flag as `$'…'` if it has a line or paragraph separator, or a mark that changes the direction of text. A character of several bytes gets an escape for each.
- A progress line shows at most 1,000 bytes of flags. The report shows them all.
