// A confidence interval for a benchmark's median time.
//
// Its bounds are two of the timings themselves, chosen by rank. That assumes nothing about how the
// noise is distributed, and lets further runs outvote a stall, which would stay in a mean.
pub module

pub data Interval { low: Duration, median: Duration, high: Duration } where low <= median <= high

// The median is the middle timing, or the lower of the middle two. The bounds are as far from their
// ends as each other.
pub spec fn Interval.is_of(self, timings: [Duration]) -> Bool {
  opaque
  has_rank(@median, (timings.size - 1) / 2, timings) and any dropped in 0..timings.size {
    is_most_to_drop(dropped, timings.size)
      and has_rank(@low, dropped, timings)
      and has_rank(@high, timings.size - 1 - dropped, timings)
  }
}

// The shortest timing has rank 0. Timings that tie have all of their ranks.
spec fn has_rank(time: Duration, rank: Int, timings: [Duration]) -> Bool {
  timings.count(other => other < time) <= rank < timings.count(other => other <= time)
}

spec fn is_most_to_drop(dropped: Int, count: Int) -> Bool {
  (dropped == 0 or keeps_four_deviations(dropped, count))
    and not keeps_four_deviations(dropped + 1, count)
}

// The bounds are at least 2 * sqrt(count) ranks apart.
spec fn keeps_four_deviations(dropped: Int, count: Int) -> Bool {
  width = count - 1 - 2 * dropped
  width >= 0 and width * width >= 4 * count
}

pub fn Interval.of(timings: [Duration]) -> Interval {
  require not timings.is_empty()
  claim timings.has(result.low) and timings.has(result.high)
  claim result.is_of(timings)

  // Stalls can't move the median unless they're over half of the runs.
  claim every usual: Duration {
    if 2 * timings.count(time => time <= usual) >= timings.size { result.median <= usual }
  }

  sorted = timings.sorted()
  last = sorted.size - 1
  dropped = dropped_from_each_end(sorted.size)
  proof position_is_rank(sorted, timings, dropped)
  proof position_is_rank(sorted, timings, last / 2)
  proof position_is_rank(sorted, timings, last - dropped)
  prove every usual: Duration {
    if usual < sorted[last / 2] { timings.count(time => time <= usual) <= last / 2 }
  } by {
    prove timings.count(time => time <= usual) <= timings.count(time => time < sorted[last / 2])
  }

  Interval { low: sorted[dropped], median: sorted[last / 2], high: sorted[last - dropped] }
}

// The timings leave no choice of interval, so anyone who has them can work it out.
pub proof fn timings_have_one_interval(timings: [Duration], one: Interval, other: Interval) {
  require one.is_of(timings), other.is_of(timings)
  claim one == other

  prove every a: Duration {
    every b: Duration {
      if a < b {
        timings.count(time => time <= a) <= timings.count(time => time < b)
      }
    }
  }

  prove every a in 0..timings.size {
    every b in 0..timings.size {
      if a < b and keeps_four_deviations(b, timings.size) {
        keeps_four_deviations(a + 1, timings.size)
      }
    }
  }
}

proof fn position_is_rank(sorted: [Duration], timings: [Duration], at: Int) {
  require is_permutation(sorted, timings), 0 <= at < sorted.size
  require every i in 0..sorted.size {
    every j in i..sorted.size { sorted[i] <= sorted[j] }
  }

  claim has_rank(sorted[at], at, timings)

  prove sorted[at..].count(other => other < sorted[at]) == 0
  prove sorted.count(other => other < sorted[at]) <= at
  prove sorted[..at + 1].count(other => other <= sorted[at]) == at + 1
  prove sorted.count(other => other <= sorted[at]) > at
}

// How many timings can be left out at each end, with at least 95% confidence that the true median
// lies within the rest. The number of timings below that median is binomial, with a standard
// deviation of sqrt(count) / 2, and this keeps two deviations on each side. Fewer than six timings
// can't reach 95%, and all of them are kept.
fn dropped_from_each_end(count: Size) -> Size {
  require count > 0
  claim 2 * result < count
  claim is_most_to_drop(result, count)

  four_deviations = (4 * count - 1).isqrt() + 1  // This is 2 * sqrt(count), rounded up.
  max(count - 1 - four_deviations, 0) / 2
}

pub fn Interval.describe(self) -> Text { "{milliseconds(@low)}..{milliseconds(@high)} ms" }

// Shows every microsecond, so that a reader can check a verdict against the printed bounds.
pub fn milliseconds(time: Duration) -> Text { (F64(time.micros()) / 1000.0).to_fixed(3) }
