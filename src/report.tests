import random
import search/flag { numbered, texts_of }
import search/interval { Interval }
import search/journal { Journal }
import search/lab { Build, Failure, Lab, Phase, Batch, Stage, Step }
import search/subset { Subset }
import search/verdict { References }

fn plan() -> Plan {
  Plan { flags: numbered(["-march=x", "-D A\tB"]), repeat: 2, retests: 1, jobs: 2 }
}

fn timed(
  number: Size,
  subset: Subset,
  timings: List<Duration>,
  phase: Phase = :search,
) -> Measurement {
  retests = timings.size / 2 - 1
  Measurement { number, subset, reading: :timed(Interval.of(timings)), timings, retests, phase }
}

// Both flags together are slow, and the first alone is fast. `second` is the second alone.
fn journal_with(second: [Measurement]) -> Journal {
  baseline: List<Duration> = [11ms, 10ms]
  slow: List<Duration> = [20ms, 21ms]
  var journal = Journal.new()
  journal.references = References.of(Interval.of(baseline), Interval.of(slow))
  _ = journal.record(timed(1, Subset.first(0), baseline))
  _ = journal.record(timed(2, Subset.first(2), slow))
  _ = journal.record(timed(3, Subset.first(1), [10ms, 12ms]))
  for measurement in second { _ = journal.record(measurement) }
  journal
}

// The machine is 20 ms slower in the check. `second` has the timings of the second flag alone.
fn check_with(second: List<Duration>, slow: List<Duration> = [40ms, 41ms]) -> Journal {
  baseline: List<Duration> = [31ms, 30ms]
  var journal = Journal.new()
  journal.references = References.of(Interval.of(baseline), Interval.of(slow))
  _ = journal.record(timed(1, Subset.first(0), baseline, :check))
  _ = journal.record(timed(2, Subset.first(2), slow, :check))
  if not second.is_empty() { _ = journal.record(timed(4, second_alone(), second, :check)) }
  _ = journal.record(timed(3, Subset.first(1), [30ms, 32ms], :check))
  journal
}

fn second_alone() -> Subset { Subset.first(2).without(0) }

fn found(second: [Measurement], again: List<Duration> = []) -> Text {
  conclusion = Conclusion.confirmed(Subset.first(2))
  write(
    CheckedFindings { searched: journal_with(second), checked: check_with(again), conclusion },
    plan(),
  )
}

fn unconfirmed(checked: Journal) -> Text {
  searched = journal_with([timed(4, second_alone(), [10ms, 11ms])])
  write(CheckedFindings { searched, checked, conclusion: :unconfirmed(Subset.first(2)) }, plan())
}

test "a set that stayed undecided is listed, and each of its attempts is in the run log" {
  first_test = timed(4, second_alone(), [9ms, 30ms])
  retest = timed(4, second_alone(), [9ms, 30ms, 15ms, 16ms])
  expect found([first_test, retest], again: [30ms, 31ms]) == """
    Culprit: -march=x $'-D A\\011B'
    It may not need all of these flags: a set with one flag fewer is undecided.

      baseline   10.000..11.000 ms
      all flags  20.000..21.000 ms
      culprit    20.000..21.000 ms

    With one flag fewer:
      without -march=x      set 4  undecided  9.000..30.000 ms
      without $'-D A\\011B'  set 3  fast       10.000..12.000 ms

    Undecided:
      set  verdict    interval          median     retests  flags
      4    undecided  9.000..30.000 ms  15.000 ms  1        $'-D A\\011B'

    Measurements:
      set  verdict    interval           median     retests  flags
      1    fast       10.000..11.000 ms  10.000 ms  0        (none)
      2    slow       20.000..21.000 ms  20.000 ms  0        -march=x $'-D A\\011B'
      3    fast       10.000..12.000 ms  10.000 ms  0        -march=x
      4    undecided  9.000..30.000 ms   15.000 ms  1        $'-D A\\011B'

    Check:
      set        verdict  interval           median     retests  flags
      1 (check)  fast     30.000..31.000 ms  30.000 ms  0        (none)
      2 (check)  slow     40.000..41.000 ms  40.000 ms  0        -march=x $'-D A\\011B'
      4 (check)  fast     30.000..31.000 ms  30.000 ms  0        $'-D A\\011B'
      3 (check)  fast     30.000..32.000 ms  30.000 ms  0        -march=x

    Run log:
      set 1, test: fast, 10.000..11.000 ms, new runs: 11.000 10.000
      set 2, test: slow, 20.000..21.000 ms, new runs: 20.000 21.000
      set 3, test: fast, 10.000..12.000 ms, new runs: 10.000 12.000
      set 4, test: undecided, 9.000..30.000 ms, new runs: 9.000 30.000
      set 4, retest 1: undecided, 9.000..30.000 ms, new runs: 15.000 16.000
      check of set 1, test: fast, 30.000..31.000 ms, new runs: 31.000 30.000
      check of set 2, test: slow, 40.000..41.000 ms, new runs: 40.000 41.000
      check of set 4, test: fast, 30.000..31.000 ms, new runs: 30.000 31.000
      check of set 3, test: fast, 30.000..32.000 ms, new runs: 30.000 32.000

    """
}

test "a set that failed is listed as undecided, with its output and with no time" {
  failure = Failure { stage: :benchmark, cause: :killed(11), output: "one\n\u{1b}[2Jtwo\n" }
  report =
    found([Measurement { ..timed(4, second_alone(), [77ms, 77ms]), reading: :failed(failure) }])
  expect report.contains(
    "without -march=x      set 4  undecided  the benchmark was killed by signal 11"
  )
  expect report.contains("Undecided:\n  set  verdict  interval ")
  expect report.count("\n  4    failed   the benchmark was killed by signal 11  - ") == 2
  expect report.contains("killed by signal 11\n    | one\n    | �[2Jtwo\n  check of set 1,")
  expect not report.contains("77")
}

test "a tab in a failure's output is shown as space, and not as a bad character" {
  failure = Failure { stage: :build, cause: :exited(1), output: "Exception\n\tat Main.main\n" }
  report =
    found([Measurement { ..timed(4, second_alone(), [77ms, 77ms]), reading: :failed(failure) }])
  expect report.contains("    | Exception\n    |     at Main.main\n  check of set 1,")
}

test "the run log marks a test of the check" {
  measurement = Measurement { ..timed(4, second_alone(), [9ms, 12ms]), phase: :check }
  expect log_entry(Attempt { measurement, verdict: :fast, new_runs: [9ms, 12ms] })
    == "check of set 4, test: fast, 9.000..12.000 ms, new runs: 9.000 12.000\n"
}

test "a culprit is only called minimal if every smaller set was fast" {
  report = found([timed(4, second_alone(), [10ms, 11ms])], again: [30ms, 31ms])
  expect report.contains("\nEvery set with one flag fewer was measured fast.\n")
  expect report.contains("\nUndecided: none\n")
}

test "a set that was fast in the search, but undecided in the check, is listed as undecided" {
  report = found([timed(4, second_alone(), [10ms, 11ms])], again: [30ms, 50ms])
  expect report.contains("\nIt may not need all of these flags")
  expect report.contains("without -march=x      check of set 4  undecided  30.000..50.000 ms\n")
  expect lines_under("Undecided", report)[1..]
    == ["4 (check) undecided 30.000..50.000 ms 30.000 ms 0 $'-D A\\011B'"]
}

test "an unconfirmed culprit comes with the sets that disagreed, and with both measurements" {
  report = unconfirmed(check_with([40ms, 42ms]))
  expect report.starts_with("""
    Unconfirmed: -march=x $'-D A\\011B'
    The search blamed these flags, but the check disagreed.
    The machine's speed may have changed, or runs may have disturbed each other. Search again.

    Disagreed:
      set  search  check  flags
      4    fast    slow   $'-D A\\011B'

    Undecided: none
    """)
  expect lines_under("Measurements", report).size == 5 and lines_under("Check", report).size == 5
  expect not report.contains("Culprit")
}

test "it says so if the references are no longer apart" {
  report = unconfirmed(check_with([30ms, 31ms], slow: [31ms, 41ms]))
  expect report.contains("the baseline and the build with all flags were no longer apart.\n")
  expect lines_under("Disagreed", report)[1..3]
    == ["1 fast undecided (none)", "2 slow undecided -march=x $'-D A\\011B'"]
}

test "a search that didn't finish names no culprit, but shows what it measured" {
  conclusion = Conclusion.halted(:interrupted)
  report = write(
    CheckedFindings { searched: journal_with([]), checked: Journal.new(), conclusion },
    plan(),
  )
  expect report.starts_with("No culprit: the search was interrupted.\n\nUndecided: none\n")
  expect report.contains("set 3, test: fast") and not report.contains("Check")
}

test "the flags of --always get one more line, just before the first blank one" {
  searched = journal_with([timed(4, second_alone(), [10ms, 11ms])])
  (conclusion, lines_above) = each(
    (Conclusion.confirmed(Subset.first(2)), 2),
    (:unconfirmed(Subset.first(2)), 3),
    (:no_slowdown, 1),
    (:halted(:lab_broke("two\n\nparagraphs")), 1),
  )
  findings = CheckedFindings { searched, checked: check_with([30ms, 31ms]), conclusion }
  always = copy numbered(["-march=x", "-D A\tB", "-v", "-I a\n\nb", "-v"])[2..]
  var lines = write(findings, plan()).lines().map(line => copy line)
  lines.insert(lines_above, "In every build: -v $'-I a\\012\\012b' -v")
  expect write(findings, Plan { ..plan(), always }) == lines.join("\n") + "\n"
}

test "only a flag that isn't safe to print is spelled with escapes" {
  (bytes, expected): (List<u8>, Text) = each(
    (concat(["-Icaf", [0xe9]]), `$'-Icaf\351'`),
    (concat(["é\u{7f}1\u{85}"]), `$'é\1771\302\205'`),
    (concat(["\u{202e}'\\"]), `$'\342\200\256\'\\'`),
    (concat(["-Icafé \u{fffd}"]), "'-Icafé \u{fffd}'"),
  )
  expect flag_list(numbered([system.decode_file_name(bytes)])) == expected
}

// Times are noisy, a few commands fail, and a build with -f1 and -f4 is slower.
shared type NoisyLab {
  rng: random.Rng,
  noise_us: Int,
  // The times that it gave for each set in batches without a failure, by phase and number.
  fair_times: Map<(Phase, Int), List<Int>> = Map(),
}

NoisyLab is Lab {
  fn run(edit self, stage: Stage, builds: [Build], fillers: [Build]) -> Lab.run {
    failure = Failure { stage, cause: :exited(1), output: "set 1, test: slow, new runs: 1.000" }
    var batch = Batch { outcomes: [] }
    for build in builds {
      flags = texts_of(build.flags)
      usual = if flags.has("-f1") and flags.has("-f4") { 20_000 } else { 10_000 }
      time = (usual + @rng.below(@noise_us)) * 1us
      batch.outcomes.push(if @rng.below(150) == 0 { :failed(failure) } else { :took(time) })
    }

    if not fillers.is_empty() and @rng.below(100) == 0 { batch.filler_failure = failure }
    is_fair = batch.filler_failure is none and not batch.outcomes.has(:failed(failure))
    for at, outcome in batch.outcomes {
      if stage == :benchmark and is_fair and outcome is :took(time) {
        @fair_times.get_or_insert((builds[at].phase, builds[at].number), []).push(time.micros())
      }
    }

    :ended(batch)
  }

  fn discard(self, _builds: [Build]) -> Lab.discard { :done }
  fn begin(self, _step: Step) -> Lab.begin { :done }
}

// What a reader works out for one set from the run log. Times are in microseconds.
data Story { times: List<Int> = [], tests: Int = 0, has_failed: Bool = false }
data Bounds { low: Int, median: Int, high: Int }

fn lines_under(title: Str, report: Str) -> List<Text> {
  (_, some(rest)) = report.cut_text("\n{title}:\n") else return []
  rest.cut_text("\n\n").0.lines().map(line => line.words().list().join(" "))
}

fn micros(printed: Str) -> Int { printed.replace(".", "").to_int() else panic("it's a time") }
fn in_ms(time: Int) -> Text { "{time / 1000}.{(time % 1000).zero_pad(3)}" }

fn read_run_log(report: Str, prefix: Str) -> Map<Int, Story> {
  var stories = Map<Int, Story>()
  for line in lines_under("Run log", report) {
    entry = line.strip_prefix(prefix) else continue
    edit story = stories.get_or_insert(entry.cut(',').0.to_int() else panic("a number"), Story {})
    story.tests += 1
    story.has_failed = entry.contains(": failed, ")
    runs = entry.cut_text("new runs: ").1 else ""
    for run in runs.words() { story.times.push(micros(run)) }
  }

  stories
}

// This and `verdict_by_hand` follow README.md and NOTES.md, and share nothing with the program.
fn bounds_by_hand(times: [Int]) -> Bounds {
  var kept = times.sorted()
  median = kept[(kept.size - 1) / 2]
  while F64(kept.size - 3) >= 2.0 * F64(times.size).sqrt() { kept = copy kept[1..kept.size - 1] }
  Bounds { low: kept[0], median, high: kept[kept.size - 1] }
}

fn verdict_by_hand(set: Bounds, baseline: Bounds, slow: Bounds) -> Text {
  if baseline.high >= slow.low { return "undecided" }
  halfway = (baseline.median + slow.median) / 2
  may_be_slow = set.low > baseline.high
  may_be_fast = set.high < slow.low
  if may_be_slow and (if may_be_fast { set.low } else { set.median }) > halfway { return "slow" }
  if may_be_fast and (if may_be_slow { set.high } else { set.median }) <= halfway { return "fast" }
  "undecided"
}

// Returns the start of each set's row, up to its flags.
fn rows_by_hand(stories: Map<Int, Story>, mark: Str) -> List<Text> {
  has_references = [1, 2].all(number => stories.get(number)?.has_failed == false)
  stories.map((number, story) => {
    if story.has_failed { return "{number}{mark} failed " }
    set = bounds_by_hand(story.times)
    verdict = if has_references {
      verdict_by_hand(set, bounds_by_hand(stories[1].times), bounds_by_hand(stories[2].times))
    } else {
      "undecided"
    }

    interval = "{in_ms(set.low)}..{in_ms(set.high)} ms"
    "{number}{mark} {verdict} {interval} {in_ms(set.median)} ms {story.tests - 1} "
  })
}

// Returns the phase's printed rows, once it has worked them out from that phase's entries alone.
fn rows_that_follow(
  report: Str,
  phase: Phase,
  noisy: Plan,
  fair_times: Map<(Phase, Int), List<Int>>,
) -> List<Text> {
  (title, prefix, mark) = match phase {
    :search => ("Measurements", "set ", "")
    :check => ("Check", "check of set ", " (check)")
  }

  stories = read_run_log(report, prefix)
  for number, story in stories {
    expect story.tests <= 1 + noisy.retests
    if story.has_failed { continue }
    expect story.times.size == story.tests * noisy.repeat
    expect fair_times[(phase, number)].first_items(story.times.size) == story.times
  }

  printed = lines_under(title, report).filter(row => not row.starts_with("set "))
  expected = rows_by_hand(stories, mark)
  expect printed.size == expected.size
  for at, row in printed { expect row.starts_with(expected[at]) }
  printed
}

type Few = Int where 0 <= it <= 4

test "each printed interval, verdict and retest count can be worked out from the run log" (
  seed: u32,
  noise: Few,
  more_runs: Few,
  retests: Few,
  more_jobs: Few,
) {
  side_by_side = each(false, true)
  flags = numbered(List.filled_by(8, at => "-f{at}"))
  noisy = Plan { flags, repeat: 2 + more_runs, retests, jobs: 1 + more_jobs, side_by_side }
  with Lab = NoisyLab { rng: random.new(seed), noise_us: 1 + 5000 * noise } {
    report = write(check.search_and_check(noisy), noisy)
    printed = Phase.all.flat_map(phase => rows_that_follow(report, phase, noisy, Lab.fair_times))
    expect lines_under("Undecided", report).filter(row => not row.starts_with("set "))
      == printed.filter(row => row.contains(" undecided ") or row.contains(" failed "))
  }
}
