import ./fake_lab { FakeLab, Quirk, words }

// Measures the sets "a b c", "b c", "a c" and "a b".
fn measure_four(jobs: Jobs) -> List<Trial> {
  whole = Subset.first(3)
  subsets = [whole, whole.without(0), whole.without(1), whole.without(2)]
  var trials = List.filled_by(4, at => Trial.new(subsets[at], at, words("a b c")))
  build_all(edit trials, jobs)
  time_all(edit trials, 3, jobs)
  trials
}

test "each subset is built once and timed repeatedly, within the limit on jobs"
    with Lab = FakeLab { quirks: [Quirk { given: "a b", effect: :adds(5ms) }] } {
  jobs = each(1, 3, 4, 99)
  trials = measure_four(jobs)
  expect trials.map(trial => trial.timings)
    == [[105ms, 105ms, 105ms], [100ms, 100ms, 100ms], [100ms, 100ms, 100ms], [105ms, 105ms, 105ms]]
  expect Lab.built.map(flags => flags.join(" ")) == ["a b c", "b c", "a c", "a b"]
  expect Lab.most_at_once == min(jobs, 4)
}

test "a failed build isn't benchmarked, and doesn't disturb the others"
    with Lab = FakeLab { quirks: [Quirk { given: "", unless: "a", effect: :breaks_build }] } {
  trials = measure_four(2)
  expect trials[1].reading() == :failed(Failure { stage: :build, cause: :exited(1) })
  expect trials.map(trial => trial.timings.size) == [3, 0, 3, 3]
}

test "a benchmark that times out after a good run is a failure, and isn't run again"
    with Lab = FakeLab { quirks: [Quirk { given: "a b c", effect: :hangs(2) }] } {
  expect measure_four(2)[0].reading() == :failed(Failure { stage: :benchmark, cause: :timed_out })
  expect Lab.runs.values() == [2, 3, 3, 3]
}

test "an interruption or a broken lab isn't blamed on the flags" with Lab = FakeLab { quirks: [] } {
  Lab.run.answer_next(:canceled)
  expect measure_four(2) fails Halt.interrupted

  Lab.run.answer_next(:broken("no shell"))
  expect measure_four(2) fails Halt.lab_broke("no shell")
}
