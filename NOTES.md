# Notes

## Open questions about the spec
- **What is a subset whose interval is both above the baseline's and below the slow build's?** It meets the spec's condition for slow and its condition for fast. That's common: a few flags may cause part of the slowdown, and a machine that drifts by 1% puts innocent flags just above the baseline. Here the middle of the gap between those two intervals decides. Wholly above it is slow, wholly below it is fast, and across it is undecided. So a culprit explains most of the slowdown, and maybe not all.
- **What is a one-flag-smaller set whose build fails?** The spec wants it fast or listed as undecided, and also recorded as a failure. Here it's recorded as a failure, and listed with the undecided sets.
- **Is "smallest" the smallest of all?** That could take a build of every subset. Here it's what the spec's third paragraph asks: no one flag can be dropped. If separate groups of flags each cause the slowdown, one group is reported.

## Rules that must always hold
1. A set is called slow only if its interval is wholly above the baseline's, and fast only if it's wholly below the slow build's. Anything else is undecided, and is never treated as either.
2. The culprit that I'm given was itself measured slow.
3. Every set with one flag fewer than the culprit was measured fast, or is listed as undecided.
4. Flags stay in my command-line order, in every build and every reported set.
5. A build or a benchmark that fails or times out is recorded as a failure, and never as a timing.
6. No more commands run at once than I allowed, and no set is retested more often than I allowed.
7. When the tool ends, even by Ctrl-C, it leaves no process running and no build behind.
