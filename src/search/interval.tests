test Interval.of {
  [5ms]                => Interval { low: 5ms, median: 5ms, high: 5ms }
  [7ms, 5ms]           => Interval { low: 5ms, median: 5ms, high: 7ms }
  [9ms, 5ms, 900ms]    => Interval { low: 5ms, median: 9ms, high: 900ms }
  [4ms, 4ms, 4ms, 4ms] => Interval { low: 4ms, median: 4ms, high: 4ms }
}

test "further runs outvote a stall" {
  first: List<Duration> = [101ms, 100ms, 5s, 103ms, 102ms, 104ms]
  expect Interval.of(first).high == 5s

  second: List<Duration> = [105ms, 99ms, 100ms, 101ms, 102ms, 103ms]
  expect Interval.of(first + second) == Interval { low: 100ms, median: 102ms, high: 104ms }
}

test "from six timings on, the confidence is at least 95%, and little width is wasted" {
  // chances[k] is the chance that exactly k of the timings are below the true median.
  var chances: List<F64> = [1.0]
  for count in 1..=600 {
    chances = List.filled_by(count + 1, k => {
      ((chances.get(k - 1) else 0.0) + (chances.get(k) else 0.0)) / 2.0
    })

    if count < 6 { continue }

    dropped = dropped_from_each_end(count)
    expect 2.0 * chances[..dropped + 1].sum() <= 0.05
    expect 2.0 * chances[..dropped + 3].sum() > 0.05
  }
}

expect Interval { low: 950us, median: 1s, high: 1m + 1us }.describe() == "0.950..60000.001 ms"
