// Decides whether an interval is slow, fast or undecided.
pub module

import ./interval { Interval }

pub type Verdict = slow | fast | undecided

// The intervals that every subset is compared with: the build with no flags, and the one with all.
pub data References { baseline: Interval, slow_build: Interval }
  where baseline.high < slow_build.low

// Returns none unless the two intervals show a slowdown.
pub fn References.of(baseline: Interval, slow_build: Interval) -> References? {
  claim (result is not none) == (slow_build.low > baseline.high)
  claim if result is some(both) { both.baseline == baseline and both.slow_build == slow_build }

  if slow_build.low > baseline.high { References { baseline, slow_build } } else { none }
}

// Excluding a reference is needed for a verdict, but isn't enough. A machine that drifts by 1%
// lifts an innocent set's whole interval above the baseline's, and one stall then stretches it up
// to the slow build's. So the set also has to be on the right side of the halfway time.
pub fn References.judge(self, interval: Interval) -> Verdict {
  spec may_be_slow = interval.low > @baseline.high
  spec may_be_fast = interval.high < @slow_build.low
  spec typical = interval.median.micros()
  spec is_nearer_slow_build =
    @slow_build.median.micros() - typical < typical - @baseline.median.micros()
  claim if result == :slow { may_be_slow }
  claim if result == :fast { may_be_fast }
  claim if may_be_slow and not may_be_fast and is_nearer_slow_build { result == :slow }
  claim if may_be_fast and not may_be_slow and not is_nearer_slow_build { result == :fast }

  // A few stray runs can't get a set blamed or cleared against the evidence of its typical run.
  claim result != if is_nearer_slow_build { Verdict.fast } else { Verdict.slow }

  is_above_baseline = interval.low > @baseline.high
  is_below_slow_build = interval.high < @slow_build.low
  match (is_above_baseline, is_below_slow_build) {
    (true, false) if @is_past_halfway(interval.median) => :slow
    (false, true) if not @is_past_halfway(interval.median) => :fast
    // An interval between the references excludes both, so all of it has to be on one side.
    (true, true) if @is_past_halfway(interval.low) => :slow
    (true, true) if not @is_past_halfway(interval.high) => :fast
    else => :undecided
  }
}

fn References.is_past_halfway(self, time: Duration) -> Bool {
  2 * time.micros() > @baseline.median.micros() + @slow_build.median.micros()
}

// A set is never blamed while one that typically took at least as long is cleared.
pub proof fn slower_is_never_cleared(references: References, blamed: Interval, other: Interval) {
  require other.median >= blamed.median
  claim if references.judge(blamed) == :slow { references.judge(other) != :fast }
}
