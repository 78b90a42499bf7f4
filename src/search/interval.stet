// A confidence interval for a benchmark's median time.
//
// Its bounds are two of the timings themselves, chosen by rank. That assumes nothing about how the
// noise is distributed, and lets further runs outvote a stall, which would stay in a mean.
pub module

pub data Interval { low: Duration, median: Duration, high: Duration } where low <= median <= high

pub fn Interval.of(timings: [Duration]) -> Interval {
  require not timings.is_empty()
  claim timings.has(result.low) and timings.has(result.high)

  sorted = timings.sorted()
  last = sorted.size - 1
  dropped = dropped_from_each_end(sorted.size)
  Interval { low: sorted[dropped], median: sorted[last / 2], high: sorted[last - dropped] }
}

// How many timings can be left out at each end, with at least 95% confidence that the true median
// lies within the rest. The number of timings below that median is binomial, with a standard
// deviation of sqrt(count) / 2, and this keeps two deviations on each side. Fewer than six timings
// can't reach 95%, and all of them are kept.
fn dropped_from_each_end(count: Size) -> Size {
  require count > 0
  claim 2 * result < count

  four_deviations = (4 * count - 1).isqrt() + 1  // This is 2 * sqrt(count), rounded up.
  max(count - 1 - four_deviations, 0) / 2
}

pub fn Interval.describe(self) -> Text { "{milliseconds(@low)}..{milliseconds(@high)} ms" }

// Shows every microsecond, so that a reader can check a verdict against the printed bounds.
pub fn milliseconds(time: Duration) -> Text { (F64(time.micros()) / 1000.0).to_fixed(3) }
