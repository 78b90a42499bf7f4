// Decides whether an interval is slow, fast or undecided.
pub module

import ./interval { Interval }

pub type Verdict = slow | fast | undecided

// The intervals that every subset is compared with: the build with no flags, and the one with all.
pub data References { baseline: Interval, slow_build: Interval }
  where baseline.high < slow_build.low

// Returns none unless the two intervals show a slowdown.
pub fn References.of(baseline: Interval, slow_build: Interval) -> References? {
  claim (result is not none) == (slow_build.low > baseline.high)
  claim if result is some(both) { both.baseline == baseline and both.slow_build == slow_build }

  if slow_build.low > baseline.high { References { baseline, slow_build } } else { none }
}

pub fn References.judge(self, interval: Interval) -> Verdict {
  spec may_be_slow = interval.low > @baseline.high
  spec may_be_fast = interval.high < @slow_build.low
  claim if result == :slow { may_be_slow }
  claim if result == :fast { may_be_fast }
  claim if may_be_slow and not may_be_fast { result == :slow }
  claim if may_be_fast and not may_be_slow { result == :fast }

  is_above_baseline = interval.low > @baseline.high
  is_below_slow_build = interval.high < @slow_build.low
  match (is_above_baseline, is_below_slow_build) {
    (true, false) => :slow
    (false, true) => :fast
    (false, false) => :undecided
    (true, true) => @judge_within_gap(interval)
  }
}

// An interval between the two references meets both conditions. Always calling it slow would blame
// innocent flags for a slight drift of the machine, and always calling it fast would clear guilty
// ones, so it takes the side of the gap that it's on.
fn References.judge_within_gap(self, interval: Interval) -> Verdict {
  middle = @baseline.high + (@slow_build.low - @baseline.high) / 2
  if interval.low > middle { :slow } else if interval.high < middle { :fast } else { :undecided }
}

// A set is never blamed while one that took at least as long is cleared.
pub proof fn slower_is_never_cleared(references: References, blamed: Interval, other: Interval) {
  require other.low >= blamed.low and other.high >= blamed.high
  claim if references.judge(blamed) == :slow { references.judge(other) != :fast }
}
