fn between(low: Duration, high: Duration) -> Interval { Interval { low, median: low, high } }

fn verdict_for(low: Duration, high: Duration) -> Verdict {
  references = References { baseline: between(90ms, 100ms), slow_build: between(200ms, 210ms) }
  references.judge(between(low, high))
}

test verdict_for {
  90ms, 100ms  => :fast  // the baseline itself
  200ms, 210ms => :slow  // the slow build itself
  10ms, 20ms   => :fast
  300ms, 400ms => :slow
  95ms, 205ms  => :undecided
  // Touching a reference doesn't exclude it.
  100ms, 200ms => :undecided
  101ms, 200ms => :slow
  100ms, 199ms => :fast
  // These are within the gap, whose middle is at 150 ms.
  101ms, 103ms => :fast
  197ms, 199ms => :slow
  140ms, 160ms => :undecided
  150ms, 160ms => :undecided
  140ms, 150ms => :undecided
}

test "references that touch, overlap or are the wrong way round show no slowdown" {
  low = each(100ms, 95ms, 10ms)
  expect References.of(between(90ms, 100ms), between(low, low + 20ms)) is none
}
