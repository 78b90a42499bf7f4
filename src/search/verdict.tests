fn between(low: Duration, high: Duration) -> Interval {
  Interval { low, median: (low + high) / 2, high }
}

fn verdict_for(low: Duration, median: Duration, high: Duration) -> Verdict {
  references = References { baseline: between(90ms, 100ms), slow_build: between(200ms, 210ms) }
  references.judge(Interval { low, median, high })
}

test verdict_for {
  90ms, 95ms, 100ms   => :fast  // the baseline itself
  200ms, 205ms, 210ms => :slow  // the slow build itself
  10ms, 15ms, 20ms    => :fast
  300ms, 350ms, 400ms => :slow
  95ms, 96ms, 205ms   => :undecided
  95ms, 204ms, 205ms  => :undecided
  // Touching a reference doesn't exclude it.
  100ms, 100ms, 200ms => :undecided
  100ms, 200ms, 200ms => :undecided
  101ms, 200ms, 200ms => :slow
  100ms, 100ms, 199ms => :fast
  // These exclude one reference, but their typical run is like it. Halfway is at 150 ms.
  101ms, 101ms, 200ms => :undecided
  100ms, 199ms, 199ms => :undecided
  // These are between the references.
  101ms, 102ms, 103ms => :fast
  197ms, 198ms, 199ms => :slow
  140ms, 145ms, 160ms => :undecided
  150ms, 155ms, 160ms => :undecided
  140ms, 145ms, 150ms => :fast
}

test "references that touch, overlap or are the wrong way round show no slowdown" {
  low = each(100ms, 95ms, 10ms)
  expect References.of(between(90ms, 100ms), between(low, low + 20ms)) is none
}
