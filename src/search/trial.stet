// Builds subsets and times them, several at once.
pub module

import ./flag { Flag }
import ./interval { Interval }
import ./lab {
  Build, Failure, Lab, Outcome, Phase, Batch, Stage, are_different, are_different_sets,
  has_seen_a_reference_fail, load_of, outcome_in, outcomes_of,
}
import ./subset { Subset }

pub type Jobs = Int where it >= 1, "has to be at least 1"
pub type Repeat = Int where it >= 2, "has to be at least 2, since one timing has no interval"
pub type Retests = Int where it >= 0, "can't be negative"

// Why the search had to stop before it had an answer.
pub type Halt = interrupted | lab_broke(Text) | fillers_failed(Failure)

// The lab broke or was interrupted, or a filler failed.
pub spec fn has_reason_to_halt() -> Bool { run_batch failed _ or FillerLog.failed called }

pub type Reference = baseline | slow_build

pub type Reading = timed(Interval) | failed(Failure)

// A subset that's being measured.
pub type Trial {
  pub readonly subset: Subset,
  pub readonly build: Build,
  pub readonly timings: List<Duration> = [],
  pub readonly failure: Failure? = none,
}
  claim not @build.is_filler

// Its timings, and then the failure that ended it, if one did.
pub spec fn Trial.outcomes(self) -> [Outcome] {
  @timings.map(time => Outcome.took(time))
    + if @failure is some(failure) { [Outcome.failed(failure)] } else { [] }
}

// They're the same trials, with no timing lost, and those that had failed are as they were.
pub spec fn continue_from(trials: [Trial], earlier: [Trial]) -> Bool {
  trials.size == earlier.size and every at in 0..trials.size {
    trials[at].subset == earlier[at].subset
      and trials[at].build == earlier[at].build
      and earlier[at].timings.is_prefix_of(trials[at].timings)
      and (earlier[at].failure is none or trials[at] == earlier[at])
  }
}

// Each trial has gained just what the lab said of its own build in these calls, and the calls said
// nothing of any other.
pub spec fn follow(trials: [Trial], earlier: [Trial], calls: [CallOf<Lab.run>]) -> Bool {
  trials.size == earlier.size
    and (every at in 0..trials.size {
      trials[at].outcomes() == earlier[at].outcomes() + outcomes_of(earlier[at].build, calls)
    })
    and every build: Build {
      if (every trial in earlier { trial.build != build }) { outcomes_of(build, calls) == [] }
    }
}

pub spec fn lack_a_reference(trials: [Trial]) -> Bool {
  any trial in trials { trial.build.is_reference and trial.failure is not none }
}

pub spec fn lack_the_baseline(trials: [Trial]) -> Bool {
  any trial in trials { trial.subset.is_first(0) and trial.failure is not none }
}

// The baseline is blamed whenever it failed, and otherwise only if a filler did.
pub spec fn is_to_blame(reference: Reference, has_baseline_failed: Bool) -> Bool {
  match reference {
    :baseline => has_baseline_failed or FillerLog.failed called
    :slow_build => not has_baseline_failed
  }
}

pub spec fn is_failure_among(failed: Reference?, trials: [Trial]) -> Bool {
  (failed is not none) == lack_a_reference(trials)
    and if failed is some(reference) { is_to_blame(reference, lack_the_baseline(trials)) }
}

// Nothing can be judged without both references, so no command is started once one has failed.
// This says which is to blame. It's the baseline if both failed, and also if a filler failed in the
// same batch, since that's a build of the baseline and can no longer be retried.
fn failed_reference(trials: [Trial], filler_failure: Failure? = none) -> Reference? {
  claim (result is not none) == lack_a_reference(trials)
  claim if result is some(reference) {
    (reference == :baseline) == (lack_the_baseline(trials) or filler_failure is not none)
  }

  if not trials.any(trial => trial.build.is_reference and trial.failure is not none) { return none }
  has_baseline_failed = trials.any(trial => trial.subset.size() == 0 and trial.failure is not none)
  if has_baseline_failed or filler_failure is not none { :baseline } else { :slow_build }
}

// The trials know of each reference that has failed since they were as in `earlier`.
pub spec fn know_of_failures(trials: [Trial], earlier: [Trial]) -> Bool {
  lack_a_reference(trials) == (lack_a_reference(earlier) or has_seen_a_reference_fail())
}

pub spec fn have_own_builds(trials: [Trial]) -> Bool {
  every i in 0..trials.size {
    every j in 0..i { trials[j].build.number != trials[i].build.number }
  }
}

// The group has indexes of trials that haven't failed, and none of them twice.
spec fn is_group(group: [Int], trials: [Trial]) -> Bool {
  (every at in group { 0 <= at < trials.size and trials[at].failure is none })
    and every i in 0..group.size {
      every j in 0..i { group[j] != group[i] }
    }
}

pub fn Trial.new(subset: Subset, number: Size, all_flags: [Flag], phase: Phase = :search) -> Trial {
  claim result.subset == subset and result.build.flags == subset.picked_from(all_flags)
  claim result.build.number == number and result.build.phase == phase and not result.build.is_filler
  claim result.build.is_reference == subset.is_none_or_all(all_flags.size)
  claim result.timings.is_empty() and result.failure is none

  is_reference = subset == Subset.first(0) or subset == Subset.first(all_flags.size)
  Trial { subset, build: Build { number, flags: subset.flags(all_flags), is_reference, phase } }
}

fn Trial.record(edit self, stage: Stage, outcome: Outcome) {
  // The only thing that becomes a timing is a benchmark that succeeded.
  claim if stage == :benchmark and outcome is :took(time) {
    @timings == old @timings + [time]
  } else {
    @timings == old @timings
  }

  claim @failure == if outcome is :failed(failure) { some(failure) } else { old @failure }

  match outcome {
    :took(time) => if stage == :benchmark { @timings.push(time) }
    :failed(failure) => @failure = failure
  }
}

// One failed run spoils the others, since the runs that finished aren't a fair sample.
pub fn Trial.reading(self) -> Reading {
  claim match result {
    :timed(interval) => @failure is none and interval.is_of(@timings)
    :failed(failure) => @failure == failure
  }

  if @failure is some(failure) { :failed(failure) } else { :timed(Interval.of(@timings)) }
}

// Hears of each filler that fails, since no set's record has that.
pub port FillerLog {
  failed(failure: Failure)
}

// Returns the fillers that built. With fewer, the load is lower, but just as even.
pub fn build_fillers(count: Size) -> List<Build> fails Halt uses lab.Lab, FillerLog {
  claim if succeeds { result.size <= count }
  claim if succeeds {
    are_different(result)
      and every filler in result { filler.is_filler and filler.flags.is_empty() }
  }

  claim before Lab.run(stage, builds, beside) {
    stage == :build and builds.size <= count and are_different(builds) and beside.is_empty()
  }

  claim every build: Build { build.is_filler or outcomes_of(build, Lab.run.calls) == [] }
  claim not has_seen_a_reference_fail()

  if count == 0 { return [] }
  builds = List.filled_by(count, at => Build { number: at + 1, flags: [], is_filler: true })
  var fillers = List<Build>()
  for at, outcome in run_batch(:build, builds, []).outcomes {
    invariant are_different(fillers) and fillers.size <= at
    invariant every filler in fillers {
      filler.number <= at and filler.is_filler and filler.flags.is_empty()
    }

    match outcome {
      :took(_) => fillers.push(builds[at])
      :failed(failure) => FillerLog.failed(failure)
    }
  }

  fillers
}

pub fn build_all(edit trials: List<Trial>, jobs: Jobs) fails Halt uses lab.Lab {
  proved require have_own_builds(trials)
  claim before Lab.run(_, builds, _) { are_different_sets(builds) }
  claim before Lab.run(_, _, _) {
    not lack_a_reference(old trials) and not has_seen_a_reference_fail()
  }

  claim before Lab.run(stage, builds, beside) {
    stage == :build and builds.size <= jobs and beside.is_empty()
  }

  claim continue_from(trials, old trials)
  claim follow(trials, old trials, Lab.run.calls)
  claim know_of_failures(trials, old trials)
  claim if fails { not has_seen_a_reference_fail() }
  claim every at in 0..trials.size { trials[at].timings == (old trials)[at].timings }

  indexes = working(trials)
  for from in 0..indexes.size by jobs {
    invariant continue_from(trials, old trials)
    invariant follow(trials, old trials, Lab.run.calls)
    invariant know_of_failures(trials, old trials)
    invariant every at in 0..trials.size { trials[at].timings == (old trials)[at].timings }
    invariant every i in from..indexes.size { trials[indexes[i]].failure is none }

    if failed_reference(trials) is not none { return }
    _ = run_group(edit trials, :build, indexes[from..].first_items(jobs), [])
  }
}

// The trials take turns, one run each, so that a change in the machine's speed reaches all of them.
// If they run alone, every second turn is in reverse, so that none always has the same place in it.
// If a reference fails, or didn't build, this stops and returns it.
pub fn time_all(
  edit trials: List<Trial>,
  fillers: [Build],
  repeat: Repeat,
  retries: Retests,
) -> Reference? fails Halt uses lab.Lab, FillerLog {
  proved require have_own_builds(trials)
  claim before Lab.run(_, builds, _) { are_different_sets(builds) }
  claim before Lab.run(_, _, _) {
    not lack_a_reference(old trials) and not has_seen_a_reference_fail()
  }

  claim before Lab.run(stage, builds, beside) {
    stage == :benchmark and builds.size <= fillers.size + 1 and beside == fillers
  }

  claim continue_from(trials, old trials)
  claim follow(trials, old trials, Lab.run.calls)
  claim know_of_failures(trials, old trials)
  claim if fails { has_reason_to_halt() }
  claim if fails { not lack_a_reference(trials) }
  claim if succeeds { is_failure_among(result, trials) }
  claim if succeeds {
    lack_a_reference(trials) or have_more_timings(trials, old trials, repeat)
  }

  if failed_reference(trials) is some(reference) { return reference }
  for turn in 0..repeat {
    invariant continue_from(trials, old trials)
    invariant follow(trials, old trials, Lab.run.calls)
    invariant know_of_failures(trials, old trials)
    invariant not lack_a_reference(trials) and have_more_timings(trials, old trials, turn)

    is_reversed = fillers.is_empty() and turn % 2 == 1
    failed = time_each_once(edit trials, fillers, retries, is_reversed)
    if failed is not none { return failed }
  }

  none
}

pub spec fn have_more_timings(trials: [Trial], earlier: [Trial], more: Int) -> Bool {
  trials.size == earlier.size and every at in 0..trials.size {
    if trials[at].failure is none { trials[at].timings.size == earlier[at].timings.size + more }
  }
}

fn time_each_once(
  edit trials: List<Trial>,
  fillers: [Build],
  retries: Retests,
  is_reversed: Bool,
) -> Reference? {
  proved require have_own_builds(trials), not lack_a_reference(trials)
  claim before Lab.run(_, _, _) { not has_seen_a_reference_fail() }
  claim continue_from(trials, old trials)
  claim follow(trials, old trials, Lab.run.calls)
  claim know_of_failures(trials, old trials)
  claim if fails { has_reason_to_halt() }
  claim if fails { not lack_a_reference(trials) }
  claim if succeeds { is_failure_among(result, trials) }
  claim if succeeds {
    lack_a_reference(trials) or have_more_timings(trials, old trials, 1)
  }

  indexes = if is_reversed { working(trials).reversed() } else { working(trials) }
  var from = 0
  while from < indexes.size {
    decreases indexes.size - from
    invariant continue_from(trials, old trials)
    invariant follow(trials, old trials, Lab.run.calls)
    invariant know_of_failures(trials, old trials)
    invariant 0 <= from <= indexes.size and not lack_a_reference(trials)
    invariant every i in from..indexes.size { trials[indexes[i]] == (old trials)[indexes[i]] }
    invariant every i in 0..from {
      at = indexes[i]
      if trials[at].failure is none { trials[at].timings.size == (old trials)[at].timings.size + 1 }
    }

    group = indexes[from..].first_items(load_of(fillers))
    failed = time_once(edit trials, group, fillers, retries)
    if failed is not none { return failed }
    from += group.size
  }

  none
}

// A command that fails may have hung or done no work, so the times beside it weren't taken under
// the usual load. They're dropped, and the trials that still work are run again, unless a reference
// has failed.
fn time_once(
  edit trials: List<Trial>,
  group: [Int],
  fillers: [Build],
  retries: Retests,
) -> Reference? {
  proved require have_own_builds(trials), is_group(group, trials), not lack_a_reference(trials)
  claim before Lab.run(_, _, _) { not has_seen_a_reference_fail() }
  claim continue_from(trials, old trials)
  claim follow(trials, old trials, Lab.run.calls)
  claim know_of_failures(trials, old trials)
  claim every at in 0..trials.size { group.has(at) or trials[at] == (old trials)[at] }
  claim if fails { has_reason_to_halt() }
  claim if fails { not lack_a_reference(trials) }
  claim if succeeds { is_failure_among(result, trials) }
  claim if succeeds and not lack_a_reference(trials) {
    every at in group {
      if trials[at].failure is none { trials[at].timings.size == (old trials)[at].timings.size + 1 }
    }
  }

  var left = copy group, retries_left = retries
  while not left.is_empty() {
    invariant continue_from(trials, old trials)
    invariant follow(trials, old trials, Lab.run.calls)
    invariant know_of_failures(trials, old trials)
    decreases left.size + retries_left + 1
    invariant retries_left >= 0 or (retries_left == -1 and left.is_empty())
    invariant is_group(left, trials) and not lack_a_reference(trials)
    invariant every at in left { group.has(at) }
    invariant every at in group { left.has(at) or trials[at].failure is not none }
    invariant every at in 0..trials.size { group.has(at) or trials[at] == (old trials)[at] }
    invariant every at in 0..trials.size { trials[at].timings == (old trials)[at].timings }

    batch = run_group(edit trials, :benchmark, left, fillers)
    if had_full_load(batch) { return none }
    if batch.filler_failure is some(failure) { FillerLog.failed(failure) }
    if failed_reference(trials, batch.filler_failure) is some(reference) { return reference }

    left.retain(at => trials[at].failure is none)
    if batch.filler_failure is some(failure) {
      if retries_left == 0 and not left.is_empty() { fail Halt.fillers_failed(failure) }
      retries_left -= 1
    }
  }

  none
}

// Runs one batch for the group, and records each failure, and each time that counts.
fn run_group(edit trials: List<Trial>, stage: Stage, group: [Int], fillers: [Build]) -> Batch {
  proved require have_own_builds(trials), is_group(group, trials)
  claim continue_from(trials, old trials)
  claim follow(trials, old trials, Lab.run.calls)
  claim know_of_failures(trials, old trials)
  claim every at in 0..trials.size { group.has(at) or trials[at] == (old trials)[at] }
  claim if fails { not has_seen_a_reference_fail() }
  claim if succeeds and fillers.is_empty() { result.filler_failure is none }
  claim if succeeds {
    result.outcomes.size == group.size and every index, at in group {
      (trials[at].failure is none) == (result.outcomes[index] is :took(_))
        and trials[at].timings.size
          == (old trials)[at].timings.size + Int(stage == :benchmark and had_full_load(result))
    }
  }

  builds = group.map(at => trials[at].build)
  batch = run_batch(stage, builds, fillers)
  times_count = had_full_load(batch)
  for index, at in group {
    invariant trials.size == (old trials).size
    invariant every other in 0..trials.size {
      group[..index].has(other) or trials[other] == (old trials)[other]
    }

    invariant every i in 0..index {
      is_recorded(
        trials[group[i]],
        (old trials)[group[i]],
        batch.outcomes[i],
        stage == :benchmark and times_count,
      )
    }

    outcome = batch.outcomes[index]
    if times_count or outcome is :failed(_) { trials[at].record(stage, outcome) }
  }

  batch
}

spec fn is_recorded(trial: Trial, earlier: Trial, outcome: Outcome, times_count: Bool) -> Bool {
  trial.subset == earlier.subset and trial.build == earlier.build and match outcome {
    :took(time) => trial.failure is none
      and trial.timings == if times_count { earlier.timings + [time] } else { earlier.timings }
    :failed(failure) => trial.failure == failure and trial.timings == earlier.timings
  }
}

fn had_full_load(batch: Batch) -> Bool {
  batch.filler_failure is none and batch.outcomes.all(each => each is :took(_))
}

// The indexes of the trials that haven't failed.
fn working(trials: [Trial]) -> List<Int> {
  claim is_group(result, trials)
  claim every at in 0..trials.size { result.has(at) or trials[at].failure is not none }

  List.filled_by(trials.size, at => at).filter(at => trials[at].failure is none)
}

fn run_batch(stage: Stage, builds: [Build], fillers: [Build]) -> Batch {
  claim if succeeds { result.outcomes.size == builds.size }
  claim if succeeds and fillers.is_empty() { result.filler_failure is none }
  claim succeeds == (Lab.run returned :ended(_))
  claim has_seen_a_reference_fail() == (succeeds and lab.fails_a_reference(builds, result))
  claim every build: Build {
    outcomes_of(build, Lab.run.calls)
      == if succeeds { outcome_in(build, stage, builds, result) } else { [] }
  }

  match Lab.run(stage, builds, fillers) {
    :ended(batch) => batch
    :broken(problem) => fail Halt.lab_broke(problem)
    :canceled | :timed_out => fail Halt.interrupted
    :malformed => panic("the lab only gives outcomes for the batch's builds, and one for each")
  }
}
