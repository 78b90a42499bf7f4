import ./fake_lab { FakeLab, Quirk, flags_in }

// Measures the sets "a b c", "b c", "a c" and "a b", none of which is a reference.
fn measure_four(jobs: Jobs) -> List<Trial> {
  whole = Subset.first(3)
  subsets = [whole, whole.without(0), whole.without(1), whole.without(2)]
  var trials = List.filled_by(4, at => Trial.new(subsets[at], at, flags_in("a b c d")))
  build_all(edit trials, jobs)
  _ = time_all(edit trials, build_fillers(min(jobs, 4) - 1), 3, retries: 1)
  trials
}

test "each subset is built once and timed repeatedly, within the limit on jobs"
    with Lab = FakeLab { quirks: [Quirk { given: "a b", effect: :adds(5ms) }] } {
  jobs = each(1, 3, 4, 99)
  trials = measure_four(jobs)
  expect trials.map(trial => trial.timings)
    == [[105ms, 105ms, 105ms], [100ms, 100ms, 100ms], [100ms, 100ms, 100ms], [105ms, 105ms, 105ms]]
  expect Lab.built.map(flags => flags.join(" ")) == ["a b c", "b c", "a c", "a b"]
  expect Lab.most_at_once == min(jobs, 4)
}

test "every second turn of a test is in reverse, unless the benchmarks run side by side"
    with Lab = FakeLab { quirks: [] } {
  (jobs, one_test) = each((1, "0 1 2 3 3 2 1 0 0 1 2 3"), (2, "0 1 2 3 0 1 2 3 0 1 2 3"))
  var trials = measure_four(jobs)
  _ = time_all(edit trials, build_fillers(jobs - 1), 3, retries: 1)
  timed = Lab.run.calls
    .filter(call => call.args.stage == :benchmark)
    .flat_map(call => call.args.builds.map(build => "{build.number}"))
  expect timed.join(" ") == "{one_test} {one_test}"
}

test "a failed build isn't benchmarked, and doesn't disturb the others"
    with Lab = FakeLab { quirks: [Quirk { given: "", unless: "a", effect: :breaks_build }] } {
  trials = measure_four(2)
  expect trials[1].reading() == :failed(Failure { stage: :build, cause: :exited(1) })
  expect trials.map(trial => trial.timings.size) == [3, 0, 3, 3]
}

test "a benchmark that times out after a good run is a failure, and isn't run again"
    with Lab = FakeLab { quirks: [Quirk { given: "a b c", effect: :hangs(2) }] } {
  expect measure_four(2)[0].reading() == :failed(Failure { stage: :benchmark, cause: :timed_out })

  // The run beside it was made again, next to the filler, which also joined the last set's last
  // run.
  expect Lab.runs.values() == [2, 4, 3, 3, 2]
}

test "an interruption or a broken lab isn't blamed on the flags" with Lab = FakeLab { quirks: [] } {
  Lab.run.answer_next(:canceled)
  expect measure_four(2) fails Halt.interrupted

  Lab.run.answer_next(:broken("no shell"))
  expect measure_four(2) fails Halt.lab_broke("no shell")
}

test "a time that was taken beside a failure is dropped, and taken again"
    with Lab = FakeLab { quirks: [Quirk { given: "a b c", effect: :hangs(2) }], crowding: 10ms } {
  expect measure_four(4)[1..].all(trial => trial.timings == [130ms, 130ms, 130ms])
}

test "a batch whose filler fails is run again, as often as the budget allows"
    with Lab = FakeLab { quirks: [] } {
  var trials: List<Trial> = [Trial.new(Subset.first(1), 1, flags_in("a"))]
  build_all(edit trials, 2)
  fillers = build_fillers(1)
  filler_failure = Failure { stage: :benchmark, cause: :timed_out }
  spoiled = Batch { outcomes: [:took(1ms)], filler_failure }

  for _ in 0..2 { Lab.run.answer_next(:ended(spoiled)) }
  _ = time_all(edit trials, fillers, 2, retries: 2)
  expect trials[0].timings == [100ms, 100ms]
  expect FillerLog.failed.calls.size == 2

  for _ in 0..3 { Lab.run.answer_next(:ended(spoiled)) }
  expect time_all(edit trials, fillers, 2, retries: 2) fails Halt.fillers_failed(filler_failure)
  expect trials[0].timings == [100ms, 100ms] and trials[0].failure is none
}

test "a reference that fails is returned, and a filler that fails beside it counts as the baseline"
    with Lab = FakeLab { quirks: [] } {
  failure = Failure { stage: :benchmark, cause: :timed_out }
  (outcomes, filler_failure, blamed): (List<Outcome>, Failure?, Reference) = each(
    ([:failed(failure), :took(1s)], none, :baseline),
    ([:took(1s), :failed(failure)], none, :slow_build),
    ([:failed(failure), :failed(failure)], none, :baseline),
    ([:took(1s), :failed(failure)], failure, :baseline),
  )
  var pair = List.filled_by(2, size => Trial.new(Subset.first(size), size + 1, flags_in("a")))
  fillers = build_fillers(1)
  Lab.run.answer_next(:ended(Batch { outcomes, filler_failure }))
  expect time_all(edit pair, fillers, 2, retries: each(0, 2)) == blamed
  expect FillerLog.failed.calls.size == Int(filler_failure is not none)
}

test "a filler that doesn't build is logged and left out" with Lab = FakeLab { quirks: [] } {
  failure = Failure { stage: :build, cause: :exited(1) }
  Lab.run.answer_next(:ended(Batch { outcomes: [:took(1s), :failed(failure), :took(1s)] }))
  expect build_fillers(3).map(filler => filler.number) == [1, 3]
  expect FillerLog.failed.calls.map(call => call.args.failure) == [failure]
}
