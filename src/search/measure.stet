// Measures subsets, and retests those that stay undecided until their budget is spent.
pub module

part measure_again, measure_proofs

import ./flag { Flag, is_merged, merged }
import ./interval { Interval }
import ./journal { Attempt, Journal, Measurement, attempts_of }
import ./lab { Build, Lab, Stage, are_different_sets, has_seen_a_reference_fail, outcomes_of }
import ./subset { Subset }
import ./trial {
  FillerLog, Halt, Jobs, Reference, Repeat, Retests, Trial, build_all, continue_from, follow,
  has_reason_to_halt, have_own_builds, is_failure_among, know_of_failures, lack_a_reference,
  lack_the_baseline, time_all,
}
import ./verdict { References }

pub type Flags = List<Flag> where it.size > 0

// `flags` are those to search. The lab adds `always` to every build, so no subset has them.
// `retests` is the budget of each subset. A retest adds `repeat` timed runs of the same build.
pub data Plan {
  flags: Flags,
  repeat: Repeat,
  retests: Retests,
  jobs: Jobs,
  side_by_side: Bool = false,
  always: List<Flag> = [],
}

// All of the flags that the subset's build gets.
pub fn Plan.with_always(self, subset: Subset) -> List<Flag> {
  claim is_merged(result, @always, subset.picked_from(@flags))

  merged(@always, subset.flags(@flags))
}

// How many benchmarks run at once. The search seldom has more sets to time than there are flags, so
// any more would mostly be fillers. The two references can always run side by side.
pub fn Plan.load(self) -> Jobs {
  if @side_by_side { min(@jobs, max(@flags.size, 2)) } else { 1 }
}

// They can only differ in the flags that they search.
pub spec fn Plan.has_options_of(self, other: Plan) -> Bool {
  @repeat == other.repeat
    and @retests == other.retests
    and @jobs == other.jobs
    and @side_by_side == other.side_by_side
    and @always == other.always
}

// No set has had more retests than its budget, each test gave `repeat` timings, and each set's
// verdict is the one that was last logged for it, unless a reference has failed since.
pub spec fn keeps_to(journal: Journal, plan: Plan) -> Bool {
  every _, measurement in journal.latest { is_within(measurement, journal, plan) }
}

spec fn is_within(measurement: Measurement, journal: Journal, plan: Plan) -> Bool {
  measurement.retests <= plan.retests
    and (measurement.reading is :failed(_)
      or measurement.timings.size == plan.runs_in(measurement.retests + 1))
    and (journal.has_logged(measurement)
      or (journal.references is none and journal.lacks_a_reference(plan.flags.size)))
}

spec fn Plan.runs_in(self, tests: Int) -> Int {
  opaque
  @repeat * tests
}

// A set is only left undecided if it failed, or has had all of its retests.
pub spec fn is_finished(measurement: Measurement, journal: Journal, plan: Plan) -> Bool {
  journal.verdict_of(measurement) != :undecided
    or measurement.reading is :failed(_)
    or measurement.retests == plan.retests
}

pub spec fn are_all_finished(journal: Journal, plan: Plan) -> Bool {
  every _, measurement in journal.latest { is_finished(measurement, journal, plan) }
}

// It has what the lab said of this set's own build, in order, and nothing else. It can only lack
// the end, where a test was cut short.
pub spec fn is_from(
  calls: [CallOf<Lab.run>],
  measurement: Measurement,
  plan: Plan,
  is_whole: Bool,
) -> Bool {
  said = outcomes_of(measurement.build(plan.flags), calls)
  if is_whole { measurement.outcomes() == said } else { measurement.outcomes().is_prefix_of(said) }
}

// The journal's new sets are from these calls, which said nothing of any other set.
pub spec fn gains_from(
  calls: [CallOf<Lab.run>],
  journal: Journal,
  earlier: Journal,
  plan: Plan,
  is_whole: Bool,
) -> Bool {
  journal.latest.size >= earlier.latest.size
    and (every subset, measurement in journal.latest {
      earlier.latest.has(subset)
        or (measurement.number > earlier.latest.size
          and is_from(calls, measurement, plan, is_whole))
    })
    and every build: Build {
      if build.number <= earlier.latest.size or (is_whole and build.number > journal.latest.size) {
        outcomes_of(build, calls) == []
      }
    }
}

// Builds run up to `jobs` at once, and benchmarks beside the search's fillers.
pub spec fn is_allowed(
  stage: Stage,
  builds: [Build],
  beside: [Build],
  fillers: [Build],
  plan: Plan,
) -> Bool {
  are_different_sets(builds) and match stage {
    :build => builds.size <= plan.jobs and beside.is_empty()
    :benchmark => builds.size <= fillers.size + 1 and beside == fillers
  }
}

// Hears of each attempt as it ends, for whoever is watching a long search.
pub port Progress {
  measured(attempt: Attempt, flags: [Flag])
}

// Measures the build with no flags and the one with all of them. If they can be told apart, they
// become the journal's references. If one of them fails, this returns it.
pub fn measure_references(edit journal: Journal, plan: Plan, fillers: [Build]) -> Reference?
    fails Halt uses lab.Lab, Progress, FillerLog {
  proved require journal.latest.is_empty() and journal.references is none
  claim before Lab.run(stage, builds, beside) { is_allowed(stage, builds, beside, fillers, plan) }
  claim before Lab.run(_, _, _) { not has_seen_a_reference_fail() }
  claim if fails { has_reason_to_halt() }
  claim has_seen_a_reference_fail() == journal.lacks_a_reference(plan.flags.size)
  claim has_seen_a_reference_fail() == (succeeds and result is not none)
  claim if succeeds and result is some(reference) {
    journal.references is none and journal.shows_failure_of(reference, plan.flags.size)
  }

  claim every _, measurement in journal.latest { is_from(Lab.run.calls, measurement, plan, false) }
  claim if succeeds and result is none {
    gains_from(Lab.run.calls, journal, old journal, plan, true)
  }

  claim if succeeds and result is none and journal.references is none {
    journal.shows_no_slowdown(plan.flags.size)
  }

  claim keeps_to(journal, plan) and journal.has_true_references(plan.flags.size)
  claim every subset, _ in journal.latest { subset.is_first(0) or subset.is_first(plan.flags.size) }
  claim if succeeds and result is none {
    journal.latest.size == 2 and journal.is_numbered() and are_all_finished(journal, plan)
  }

  var pair = start_trials([Subset.first(0), Subset.first(plan.flags.size)], journal, plan)
  var failed: Reference? = none
  for retests in 0..=plan.retests {
    invariant pair.size == 2
      and pair[0].subset.is_first(0)
      and pair[1].subset.is_first(plan.flags.size)
    invariant pair[0].build.number == 1 and pair[1].build.number == 2
    invariant journal.references is none and keeps_to(journal, plan)
    invariant every subset, _ in journal.latest {
      subset == pair[0].subset or subset == pair[1].subset
    }

    invariant journal.latest.size == if retests == 0 { 0 } else { 2 }
    invariant have_their_flags(pair, plan)
    invariant has_seen_a_reference_fail() == lack_a_reference(pair)
    invariant failed is none and not journal.lacks_a_reference(plan.flags.size)
    invariant are_from(Lab.run.calls, pair)
    invariant every _, measurement in journal.latest {
      is_from(Lab.run.calls, measurement, plan, true)
    }

    invariant every build: Build {
      build.number is 1 | 2 or outcomes_of(build, Lab.run.calls) == []
    }

    invariant are_due(pair, journal, retests) and have_had_tests(pair, plan, retests)

    failed = test_together(edit journal, edit pair, plan, fillers, retests)
    prove are_from(Lab.run.calls, pair)
    prove every _, measurement in journal.latest {
      is_from(Lab.run.calls, measurement, plan, is_whole: failed is none)
    }

    if failed is not none or journal.references is not none { break }
  }

  _ = Lab.discard(pair.map(trial => trial.build))
  failed
}

// Gives each trial one more test, and records it. Both references are among the trials, and all are
// judged by those as they then are. If a reference fails, this returns it.
fn test_together(
  edit journal: Journal,
  edit trials: List<Trial>,
  plan: Plan,
  fillers: [Build],
  retests: Size,
) -> Reference? fails Halt {
  proved require are_due(trials, journal, retests) and have_had_tests(trials, plan, retests)
  proved require retests <= plan.retests and keeps_to(journal, plan)
  proved require has_only_failures_besides(trials, journal) and have_their_flags(trials, plan)
  proved require not journal.lacks_a_reference(plan.flags.size)
  claim before Lab.run(stage, builds, beside) { is_allowed(stage, builds, beside, fillers, plan) }
  claim before Lab.run(_, _, _) {
    not lack_a_reference(old trials) and not has_seen_a_reference_fail()
  }

  claim continue_from(trials, old trials) and follow(trials, old trials, Lab.run.calls)
  claim know_of_failures(trials, old trials) and keeps_to(journal, plan)
  claim if fails { identical(journal, old journal) and has_reason_to_halt() }
  claim every subset: Subset {
    journal.latest.get(subset) == (old journal).latest.get(subset)
      or any trial in old trials { trial.subset == subset }
  }

  // A reference's failure is both recorded and returned.
  claim lack_a_reference(trials) == journal.lacks_a_reference(plan.flags.size)
  claim lack_a_reference(trials) == (succeeds and result is not none)
  claim if succeeds and result is some(reference) {
    journal.references is none
      and journal.shows_failure_of(reference, plan.flags.size)
      and only_gains_from(trials, journal, old journal, plan)
  }

  // Otherwise the whole test is recorded.
  claim if succeeds and result is none {
    (every trial in trials { is_recorded(trial, journal, retests) })
      and have_had_tests(trials, plan, retests + 1)
      and has_only_failures_besides(trials, journal)
      and journal.latest.size
        == (old journal).latest.size + if retests == 0 { trials.size } else { 0 }
  }

  claim if succeeds and result is none {
    journal.has_true_references(plan.flags.size)
      and (journal.references is not none or journal.shows_no_slowdown(plan.flags.size))
  }

  failed = test_all(edit trials, fillers, plan)
  proof stay_due(trials, old trials, journal, retests)
  if failed is none {
    journal.references = references_among(trials, plan.flags.size)
    record_all(edit journal, trials, plan, retests)
  } else {
    record_failures(edit journal, trials, plan, retests)
  }

  failed
}

fn references_among(trials: [Trial], flag_count: Size) -> References? {
  baseline = try interval_among(trials, Subset.first(0))
  slow_build = try interval_among(trials, Subset.first(flag_count))
  References.of(baseline, slow_build)
}

// Returns none if the set has failed.
fn interval_among(trials: [Trial], subset: Subset) -> Interval? {
  trial = trials.first_where(each => each.subset == subset) else panic("the set is being measured")
  :timed(interval) = trial.reading() else return none
  interval
}

pub spec fn has_both_references(journal: Journal, plan: Plan) -> Bool {
  journal.references is not none and every subset: Subset {
    if subset.is_none_or_all(plan.flags.size) { journal.latest.has(subset) }
  }
}

// Measures subsets that aren't in the journal yet.
pub fn measure(edit journal: Journal, plan: Plan, fillers: [Build], subsets: [Subset]) fails Halt
    uses lab.Lab, Progress, FillerLog {
  proved require every subset in subsets { not journal.latest.has(subset) }
  proved require are_distinct(subsets) and has_both_references(journal, plan)
  proved require keeps_to(journal, plan)
    and journal.is_numbered()
    and are_all_finished(journal, plan)
  claim before Lab.run(stage, builds, beside) { is_allowed(stage, builds, beside, fillers, plan) }
  claim before Lab.run(_, _, _) { not has_seen_a_reference_fail() }
  claim not has_seen_a_reference_fail()
  claim if fails { has_reason_to_halt() }
  claim gains_from(Lab.run.calls, journal, old journal, plan, succeeds)
  claim journal.keeps_verdicts_of(old journal) and keeps_to(journal, plan)
  claim every subset, _ in journal.latest {
    (old journal).latest.has(subset) or subsets.has(subset)
  }

  claim if succeeds { journal.is_numbered() and are_all_finished(journal, plan) }
  claim if succeeds {
    every subset in subsets { journal.latest.has(subset) }
  }

  var trials = start_trials(subsets, journal, plan)
  builds = trials.map(trial => trial.build)
  for retests in 0..=plan.retests {
    // The trials are of new sets, and are ready for this test.
    invariant every trial in trials {
      is_new(trial.subset, trial.build.number, subsets, old journal)
    }

    invariant are_due(trials, journal, retests) and have_had_tests(trials, plan, retests)
    invariant have_their_flags(trials, plan) and not has_seen_a_reference_fail()

    // The journal has gained the sets in their first test, and only the trials need another.
    invariant journal.keeps_verdicts_of(old journal)
    invariant keeps_to(journal, plan) and journal.is_numbered()
    invariant every subset, measurement in journal.latest {
      (old journal).latest.has(subset) or is_new(subset, measurement.number, subsets, old journal)
    }

    invariant journal.latest.size
      == (old journal).latest.size + if retests == 0 { 0 } else { subsets.size }
    invariant if retests == 0 {
      trials.size == subsets.size
        and every at in 0..trials.size { trials[at].subset == subsets[at] }
    } else {
      every subset in subsets { journal.latest.has(subset) }
    }

    invariant every subset, measurement in journal.latest {
      is_finished(measurement, journal, plan) or any trial in trials { trial.subset == subset }
    }

    // Both have all that the lab has said, which is only about the new sets.
    invariant are_from(Lab.run.calls, trials)
    invariant every subset, measurement in journal.latest {
      (old journal).latest.has(subset) or is_from(Lab.run.calls, measurement, plan, true)
    }

    invariant every build: Build {
      (old journal).latest.size < build.number <= (old journal).latest.size + subsets.size
        or outcomes_of(build, Lab.run.calls) == []
    }

    spec tested = trials
    spec earlier = journal
    test_and_record(edit journal, edit trials, plan, fillers, retests)
    prove every trial in tested {
      journal.latest.get(trial.subset) is some(measurement)
        and measurement.build(plan.flags) == trial.build
        and measurement.outcomes() == outcomes_of(trial.build, Lab.run.calls)
    }

    prove every subset, measurement in journal.latest {
      every trial in tested {
        trial.subset == subset or trial.build.number != measurement.number
      }
    }

    prove every subset, measurement in journal.latest {
      (any trial in tested { trial.subset == subset })
        or (earlier.latest.get(subset) == measurement and is_finished(measurement, earlier, plan))
    }

    prove every subset, measurement in journal.latest {
      is_finished(measurement, journal, plan)
        or (retests < plan.retests and any trial in trials { trial.subset == subset })
    }

    // The loop may end here, where its invariants say nothing.
    prove every subset, measurement in journal.latest {
      (old journal).latest.has(subset) or is_from(Lab.run.calls, measurement, plan, true)
    }

    prove journal.latest.size == (old journal).latest.size + subsets.size
    if trials.is_empty() { break }
  }

  _ = Lab.discard(builds)
}

// Leaves the trials that are still undecided.
fn test_and_record(
  edit journal: Journal,
  edit trials: List<Trial>,
  plan: Plan,
  fillers: [Build],
  retests: Size,
) fails Halt {
  proved require are_due(trials, journal, retests) and have_had_tests(trials, plan, retests)
  proved require retests <= plan.retests and keeps_to(journal, plan)
  proved require every trial in trials { not trial.build.is_reference }
  claim before Lab.run(_, _, _) { not has_seen_a_reference_fail() }
  claim not has_seen_a_reference_fail()
  claim before Lab.run(stage, builds, beside) { is_allowed(stage, builds, beside, fillers, plan) }
  claim every build: Build {
    outcomes_of(build, Lab.run.calls) == [] or any trial in old trials { trial.build == build }
  }

  claim if succeeds {
    every earlier in old trials {
      journal.latest.get(earlier.subset) is some(measurement)
        and measurement.outcomes() == earlier.outcomes() + outcomes_of(earlier.build, Lab.run.calls)
    }
  }

  claim if succeeds {
    every trial in trials {
      journal.latest.get(trial.subset) is some(measurement)
        and measurement.outcomes() == trial.outcomes()
    }
  }

  claim if fails { identical(journal, old journal) and has_reason_to_halt() }
  claim keeps_to(journal, plan) and differs_only_in(old trials, journal, old journal)
  claim if succeeds {
    are_due(trials, journal, retests + 1)
      and have_had_tests(trials, plan, retests + 1)
      and journal.latest.size
        == (old journal).latest.size + if retests == 0 { (old trials).size } else { 0 }
  }

  claim if succeeds {
    every trial in trials {
      any earlier in old trials {
        earlier.subset == trial.subset and earlier.build == trial.build
      }
    }
  }

  claim if succeeds {
    every earlier in old trials {
      journal.latest.get(earlier.subset) is some(measurement)
        and measurement.number == earlier.build.number
        and measurement.phase == earlier.build.phase
        and (is_finished(measurement, journal, plan)
          or (retests < plan.retests and any trial in trials { trial.subset == earlier.subset }))
    }
  }

  _ = test_all(edit trials, fillers, plan)  // None of these is a reference.
  proof stay_due(trials, old trials, journal, retests)
  record_all(edit journal, trials, plan, retests)
  keep_undecided(edit trials, journal)
}

fn keep_undecided(edit trials: List<Trial>, journal: Journal) {
  claim every trial in trials { (old trials).has(trial) and trial.failure is none }
  claim every trial in old trials {
    trials.has(trial) or trial.failure is not none or journal.verdict(trial.subset) != :undecided
  }

  claim if are_apart(old trials) { are_apart(trials) }

  trials.retain(trial => trial.failure is none and journal.verdict(trial.subset) == :undecided)
}

// Every build ends before any benchmark starts, so that no compiler competes with a timing.
fn start_trials(subsets: [Subset], journal: Journal, plan: Plan) -> List<Trial> {
  claim if succeeds {
    result.size == subsets.size and every at in 0..result.size {
      result[at].subset == subsets[at]
        and result[at].build.number == journal.latest.size + at + 1
        and result[at].timings.is_empty()
    }
  }

  claim if succeeds { have_their_flags(result, plan) }
  claim if succeeds { are_from(Lab.run.calls, result) }
  claim has_seen_a_reference_fail() == (succeeds and lack_a_reference(result))
  claim every build: Build {
    outcomes_of(build, Lab.run.calls) == []
      or journal.latest.size < build.number <= journal.latest.size + subsets.size
  }

  var trials = List.filled_by(subsets.size, at => {
    Trial.new(subsets[at], journal.latest.size + at + 1, plan.flags)
  })

  build_all(edit trials, plan.jobs)
  trials
}

fn test_all(edit trials: List<Trial>, fillers: [Build], plan: Plan) -> Reference? fails Halt {
  proved require have_own_builds(trials)
  claim continue_from(trials, old trials)
  claim follow(trials, old trials, Lab.run.calls) and know_of_failures(trials, old trials)
  claim if fails { not lack_a_reference(trials) }
  claim if succeeds { is_failure_among(result, trials) }
  claim every tests: Size {
    if succeeds and not lack_a_reference(trials) and have_had_tests(old trials, plan, tests) {
      have_had_tests(trials, plan, tests + 1)
    }
  }

  time_all(edit trials, fillers, plan.repeat, plan.retests)
}

pub spec fn are_distinct(subsets: [Subset]) -> Bool {
  every i in 0..subsets.size {
    every j in 0..i { subsets[j] != subsets[i] }
  }
}

// Ends a test that a reference's failure has cut short, and drops that test's times.
fn record_failures(edit journal: Journal, trials: [Trial], plan: Plan, retests: Size) {
  proved require are_due(trials, journal, retests) and have_their_flags(trials, plan)
  proved require retests <= plan.retests and keeps_to(journal, plan) and lack_a_reference(trials)
  claim keeps_to(journal, plan)
  claim journal.references is none and journal.lacks_a_reference(plan.flags.size)
  claim journal.lacks_the_baseline()
    == ((old journal).lacks_the_baseline() or lack_the_baseline(trials))
  claim only_gains_from(trials, journal, old journal, plan)

  record_all(edit journal, trials.filter(trial => trial.failure is not none), plan, retests)
  prove every trial in trials {
    trial.failure is none or is_recorded(trial, journal, retests)
  }

  journal.references = none
  prove journal.lacks_a_reference(plan.flags.size)
}

fn record_all(edit journal: Journal, trials: [Trial], plan: Plan, retests: Size) {
  proved require are_due(trials, journal, retests)
  proved require retests <= plan.retests and have_had_tests(trials, plan, retests + 1)
  proved require every subset, measurement in journal.latest {
    is_within(measurement, journal, plan) or any trial in trials { trial.subset == subset }
  }

  claim keeps_to(journal, plan)
  claim every trial in trials { is_recorded(trial, journal, retests) }
  claim differs_only_in(trials, journal, old journal)
  claim journal.latest.size
    == (old journal).latest.size + if retests == 0 { trials.size } else { 0 }

  for at, trial in trials {
    invariant every i in 0..at { is_recorded(trials[i], journal, retests) }
    invariant every i in at..trials.size {
      journal.expects(trials[i].subset, trials[i].build.number, trials[i].timings, retests)
    }

    invariant differs_only_in(trials[..at], journal, old journal)
    invariant journal.latest.size == (old journal).latest.size + if retests == 0 { at } else { 0 }

    measurement = Measurement {
      number: trial.build.number,
      subset: trial.subset,
      reading: trial.reading(),
      timings: trial.timings,
      retests,
      phase: trial.build.phase,
    }

    Progress.measured(journal.record(measurement), trial.build.flags)
  }

  prove every subset, measurement in (old journal).latest {
    measurement.reading is :timed(_) or journal.latest.get(subset) == measurement
  }

  prove if (old journal).lacks_a_reference(plan.flags.size) {
    journal.lacks_a_reference(plan.flags.size)
  }
}
