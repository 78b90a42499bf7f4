# Notes

## Open questions about the spec
- **Is excluding a reference enough for a verdict?** The spec says "only when", and here that's needed but not enough. If a machine drifts a little and one run stalls, an innocent set meets the condition for slow. With a drift of 10% and one run in twenty stalling, going by that alone blamed the wrong flags in 32 of 32 searches. So a slow set's median also has to be above the halfway time, which is midway between the baseline's median and the slow build's, and a fast set's median can't be. Otherwise the set is undecided, and is retested. A culprit therefore explains over half of the slowdown, and maybe not all.
- **What is a set whose interval is both above the baseline's and below the slow build's?** It meets the spec's condition for slow and its condition for fast. Here it's slow if its whole interval is above the halfway time, fast if none of it is, and otherwise undecided.
- **What is a one-flag-smaller set whose build fails?** The spec wants it fast or listed as undecided, and also recorded as a failure. Here it's recorded as a failure, and listed with the undecided sets.
- **Is "smallest" the smallest of all?** That could take a build of every subset. Here it's what the spec's third paragraph asks: no one flag can be dropped. If separate groups of flags each cause the slowdown, one group is reported.

## Rules that must always hold
1. A set is called slow only if its interval is wholly above the baseline's, and fast only if it's wholly below the slow build's. Anything else is undecided, and is never treated as either.
2. The culprit that I'm given was itself measured slow.
3. Every set with one flag fewer than the culprit was measured fast, or is listed as undecided.
4. Flags stay in my command-line order, in every build and every reported set.
5. A build or a benchmark that fails or times out is recorded as a failure, and never as a timing.
6. No more commands run at once than I allowed, and no set is retested more often than I allowed.
7. When the tool ends, by itself or at Ctrl-C, SIGTERM or SIGHUP, it leaves no process running and no build behind.

## Other rules
- A failure is never retested. One failed run of the benchmark makes its set a failure, and the set's earlier runs then give no interval.
- If the baseline's and the slow build's intervals overlap, both are retested, from the same budget as any set. Until they're apart, both are undecided.
- Trouble that says nothing about the flags, such as a shell that won't start, ends the search with code 4, and isn't recorded against a set.
- Each set is built once, and a retest uses the same build. No build runs while a benchmark does.
- Sets are measured in groups of `--jobs`. If several are slow, the search goes on from the smallest, and among those from the one with the highest lower bound. So if there are several causes, `--jobs` can change which is found.
- A flag that's given twice counts as two flags.
- The median of an even number of timings is the lower of the middle two.
- Whatever a command leaves running is killed when it ends. A command that's stopped gets SIGTERM, and SIGKILL a second later.
- Commands get no input, and a benchmark's standard output is discarded. For a failure, the run log shows the last 8 lines of the last 2,000 bytes of the other output.
- A progress line shows at most 1,000 bytes of flags. The report shows them all.
