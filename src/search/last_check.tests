import ./fake_lab { Effect, FakeLab, Quirk, flags_in }

with Lab = FakeLab { quirks: [Quirk { given: "b", effect: :adds(100ms) }] }

// The flags are "a" and "b", and the rest is the first few of them.
fn checked(rest_size: Size = 1) -> LastCheck {
  plan = Plan { flags: flags_in("a b"), repeat: 6, retests: 2, jobs: 2, side_by_side: true }
  check_rest(plan, Subset.first(rest_size))
}

fn for_rest(effect: Effect) -> Quirk { Quirk { given: "a", unless: "b", effect } }

// The numbers of the sets in each batch of benchmarks.
fn batches() -> List<List<Size>> {
  Lab.run.calls
    .filter(call => call.args.stage == :benchmark)
    .map(call => (call.args.builds + call.args.fillers).map(build => build.number))
}

test "the baseline, all flags and the rest are built, and then timed alone and in turn" {
  expect checked().ruling == :cleared
  expect Lab.built.map(flags => flags.join(" ")) == ["", "a b", "a"]
  there_and_back: List<List<Size>> = [[1], [2], [3], [3], [2], [1]]
  expect batches() == there_and_back + there_and_back + there_and_back
}

test "an empty rest is the baseline" {
  expect checked(rest_size: 0).ruling == :cleared
  expect Lab.built.size == 2
}

test "the rest is only cleared if it's fast, and not wholly above the baseline's median" {
  (effect, ruling, tests) = each(
    (Effect.adds(-10ms), Ruling.cleared, 1),
    (:adds(0ms), :cleared, 1),
    (:stalls([2]), :cleared, 2),
    (:adds(1us), :doubted(:above_baseline), 1),
    (:adds(60ms), :doubted(:slow), 1),
    (:erratic, :doubted(:undecided), 3),
    (:breaks_build, :doubted(:failed), 1),
    (:hangs(6), :doubted(:failed), 1),
  )
  Lab.quirks.push(for_rest(effect))
  last = checked()
  expect last.ruling == ruling
  expect last.journal.attempts.size == 3 * tests
}

test "a rest that only the baseline's stalls reach is retested, and isn't cleared while that's so" {
  (added, stalls, ruling, tests): (Duration, List<Int>, Ruling, Int) = each(
    (0ms, [2], :cleared, 1),
    (1us, [2], :doubted(:above_baseline), 2),
    (1us, [1, 2, 7, 8, 13, 14], :doubted(:too_noisy), 3),
    (1us, [1, 7, 8, 9, 10, 11, 12], :cleared, 2),
  )
  Lab.quirks = [
    Quirk { given: "b", effect: :adds(100s) },
    Quirk { given: "", unless: "a", effect: :stalls(stalls) },
    for_rest(:adds(added)),
  ]
  last = checked()
  expect last.ruling == ruling
  expect last.journal.attempts.size == 3 * tests
}

test "no rest is cleared once the slowdown is gone, not even an empty one" {
  Lab.quirks = []
  expect checked(rest_size: each(0, 1)).ruling == :doubted(:references_overlap)
}

test "a reference that fails comes before a rest that does" {
  (given, unless) = each(("", "b"), ("a", ""))
  Lab.quirks.push(Quirk { given, unless, effect: each(:breaks_build, :hangs(1)) })
  Lab.quirks.push(for_rest(:breaks_build))
  expect checked(rest_size: each(0, 1)).ruling == :reference_failed
}

test "a last check that's halted clears nothing" {
  Lab.quirks.push(for_rest(:breaks_lab))
  expect checked().ruling == :halted(:lab_broke("the disk is full"))
}
