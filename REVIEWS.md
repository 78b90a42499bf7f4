# Reviews

## 2027-01-07, after `--always`

### What I tried
All of it was in the built program, with real processes.
- 600 random runs, with repeated flags, flags that only matter together, stalls, failing builds and benchmarks, `--always`, `--all`, `--side-by-side`, and SIGTERM at a random time. A script checked each verdict against the printed bounds, the order of the flags in every build, that `--always` flags were in every build and no culprit, that `--all` shared out each flag once, and that no build was left. None broke a rule.
- Real gcc on example/loop.c. Up to 4,000 flags, and very large `--jobs`, `--retests` and timeouts. Causes that tie, and twenty small ones. A machine that slows at different points of the search.
- Flags that are empty, `--`, `--help`, or have commas, quotes, shell syntax, control characters or bytes that aren't UTF-8.
- Commands that flood their output, stop themselves, exit with 0 at a timeout, read the terminal, start a server, or replace `$BUILD_DIR` with a link or a file. A `$TMPDIR` that's a link, missing or not UTF-8.
- Ctrl-C and a hangup at a terminal, `nohup`, a long pause, output that's full or closed, and a progress log that nobody reads.

I found no wrong culprit, no panic and one small bug.

### Bug: `Keep:` changes a flag that has a control character or a byte that isn't UTF-8
Input, with a folder whose name is in Latin-1, and a tab:

    slowflags --all --build true --bench 'case "$*" in *-b*) sleep 0.1 ;; esac' \
      -- "$(printf -- '-Icaf\351')" "$(printf -- '-DSEP="\t"')" -b

The right answer is a `Keep:` line that gives back those two flags, in some spelling, or else a warning that it doesn't. The builds get them unchanged, the ticket calls this "the line that I ship", and rule 13 of NOTES.md says that I'm only told to keep flags that were built.

The program exits with 0, gives no warning, and prints U+FFFD in place of both bytes:

    Culprit: -b
    Keep: '-Icaf�' '-DSEP="�"'

With gcc and a header in such a folder, the search ended with code 0, and the flags pasted from its `Keep:` line didn't compile. A newline or a carriage return goes the same way, and so does `In every build:`. src/report.tests expects the replacement in `Culprit:` and the tables, but neither README.md nor NOTES.md mentions it.

### For the owner to decide
These keep to the written rules, but could hurt a user. The worst is first.
1. **One stall can get a slow flag kept, with code 0.** With `--all --rounds 1` and two causes, of 100 ms and 30 ms, I stalled one of the baseline's six runs in the last check by 40 ms. It printed `Keep:` with the second cause, though the medians were 39.4 ms for the rest and 9.5 ms for the baseline. There was no retest, and no word that the rounds had run out before the rest was searched. README.md's "a slowdown smaller than the noise" doesn't suggest four times as slow.
2. **A baseline that doesn't build is only reported after the other reference has had all its runs.** With `--build '[ $# != 0 ]' --bench 'sleep 3'`, nothing is printed for 18 s, and a 30 s benchmark would make that 3 minutes. After Ctrl-C in that time, the failure is in neither the log nor the report. This is what anyone sees who has yet to add `--always`.
3. **Builds that share a compile server break each other.** With a stand-in for sccache, whose first client starts the server, that build's end killed it under the other, and the search ended with code 4. `--jobs 1` worked. NOTES.md has the rule, but README.md doesn't warn to start such a server first.
4. **`keep flags=` isn't safe to ship.** It's cut at 1,000 bytes, so of 40 `-I` flags with ordinary paths it showed 28 and `...`. It also doesn't quote a flag that has a space. `Keep:` does both properly.
5. **With `--side-by-side`, a flag that slows its neighbors can hide itself.** A slowdown from 20 ms to 80 ms gave code 1, as README.md warns, and the report gave no hint to try without the switch.
6. **Over 128 KB of flags gives code 4, even if the build never reads `$FLAGS`.** The message, "couldn't run sh for the build: it's too large", doesn't say what is.
