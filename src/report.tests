import search/interval { Interval }
import search/journal { Journal }
import search/lab { Failure }
import search/subset { Subset }
import search/verdict { References }

fn plan() -> Plan {
  Plan { flags: ["-march=x", "-D A\tB"], repeat: 2, retests: 1, jobs: 2 }
}

fn timed(number: Size, subset: Subset, timings: List<Duration>) -> Measurement {
  retests = timings.size / 2 - 1
  Measurement { number, subset, reading: :timed(Interval.of(timings)), timings, retests }
}

// Both flags together are slow, and the first alone is fast. `second` is the second alone.
fn journal_with(second: [Measurement]) -> Journal {
  baseline: List<Duration> = [11ms, 10ms]
  slow: List<Duration> = [20ms, 21ms]
  var journal = Journal.new()
  journal.references = References.of(Interval.of(baseline), Interval.of(slow))
  _ = journal.record(timed(1, Subset.first(0), baseline))
  _ = journal.record(timed(2, Subset.first(2), slow))
  _ = journal.record(timed(3, Subset.first(1), [10ms, 12ms]))
  for measurement in second { _ = journal.record(measurement) }
  journal
}

fn second_alone() -> Subset { Subset.first(2).without(0) }

fn found(second: [Measurement]) -> Text {
  write(Findings { journal: journal_with(second), ending: :found(Subset.first(2)) }, plan())
}

test "a set that stayed undecided is listed, and each of its attempts is in the run log" {
  first_test = timed(4, second_alone(), [9ms, 30ms])
  retest = timed(4, second_alone(), [9ms, 30ms, 15ms, 16ms])
  expect found([first_test, retest]) == """
    Culprit: -march=x '-D A�B'
    It may not need all of these flags: a set with one flag fewer is undecided.

      baseline   10.000..11.000 ms
      all flags  20.000..21.000 ms
      culprit    20.000..21.000 ms

    With one flag fewer:
      without -march=x  set 4  undecided  9.000..30.000 ms
      without '-D A�B'  set 3  fast       10.000..12.000 ms

    Undecided:
      set  verdict    interval          median     retests  flags
      4    undecided  9.000..30.000 ms  15.000 ms  1        '-D A�B'

    Measurements:
      set  verdict    interval           median     retests  flags
      1    fast       10.000..11.000 ms  10.000 ms  0        (none)
      2    slow       20.000..21.000 ms  20.000 ms  0        -march=x '-D A�B'
      3    fast       10.000..12.000 ms  10.000 ms  0        -march=x
      4    undecided  9.000..30.000 ms   15.000 ms  1        '-D A�B'

    Run log:
      set 1, test: fast, 10.000..11.000 ms, new runs: 11.000 10.000
      set 2, test: slow, 20.000..21.000 ms, new runs: 20.000 21.000
      set 3, test: fast, 10.000..12.000 ms, new runs: 10.000 12.000
      set 4, test: undecided, 9.000..30.000 ms, new runs: 9.000 30.000
      set 4, retest 1: undecided, 9.000..30.000 ms, new runs: 15.000 16.000

    """
}

test "a set that failed is listed as undecided, with its output and with no time" {
  failure = Failure { stage: :benchmark, cause: :killed(11), output: "one\n\u{1b}[2Jtwo\n" }
  report =
    found([Measurement { ..timed(4, second_alone(), [77ms, 77ms]), reading: :failed(failure) }])
  expect report.contains(
    "without -march=x  set 4  undecided  the benchmark was killed by signal 11"
  )
  expect report.contains("Undecided:\n  set  verdict  interval ")
  expect report.count("\n  4    failed   the benchmark was killed by signal 11  - ") == 2
  expect report.ends_with("killed by signal 11\n    | one\n    | �[2Jtwo\n")
  expect not report.contains("77")
}

test "a culprit is only called minimal if every smaller set was fast" {
  report = found([timed(4, second_alone(), [10ms, 11ms])])
  expect report.contains("\nEvery set with one flag fewer was measured fast.\n")
  expect report.contains("\nUndecided: none\n")
}

test "a search that didn't finish names no culprit, but shows what it measured" {
  report = write(Findings { journal: journal_with([]), ending: :halted(:interrupted) }, plan())
  expect report.starts_with("No culprit: the search was interrupted.\n\nUndecided: none\n")
  expect report.contains("set 3, test: fast")
}
