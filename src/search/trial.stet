// Builds subsets and times them, several at once.
pub module

import ./interval { Interval }
import ./lab { Build, Failure, Lab, Outcome, Round, Stage, load_of }
import ./subset { Subset }

pub type Jobs = Int where it >= 1, "has to be at least 1"
pub type Repeat = Int where it >= 2, "has to be at least 2, since one timing has no interval"
pub type Retests = Int where it >= 0, "can't be negative"

// Why the search had to stop before it had an answer.
pub type Halt = interrupted | lab_broke(Text) | fillers_failed(Failure)

pub type Reading = timed(Interval) | failed(Failure)

// A subset that's being measured.
pub type Trial {
  pub readonly subset: Subset,
  pub readonly build: Build,
  pub readonly timings: List<Duration> = [],
  pub readonly failure: Failure? = none,
}

pub fn Trial.new(subset: Subset, number: Size, all_flags: [Text]) -> Trial {
  claim result.subset == subset and result.build.flags == subset.flags(all_flags)

  Trial { subset, build: Build { number, flags: subset.flags(all_flags) } }
}

fn Trial.record(edit self, stage: Stage, outcome: Outcome) {
  // The only thing that becomes a timing is a benchmark that succeeded.
  claim if stage == :benchmark and outcome is :took(time) {
    @timings == old @timings + [time]
  } else {
    @timings == old @timings
  }

  claim @failure == if outcome is :failed(failure) { some(failure) } else { old @failure }

  match outcome {
    :took(time) => if stage == :benchmark { @timings.push(time) }
    :failed(failure) => @failure = failure
  }
}

// One failed run spoils the others, since the runs that finished aren't a fair sample.
pub fn Trial.reading(self) -> Reading {
  claim (result is :failed(_)) == (@failure is not none)

  if @failure is some(failure) { :failed(failure) } else { :timed(Interval.of(@timings)) }
}

// Hears of each filler that fails, since no set's record has that.
pub port FillerLog {
  failed(failure: Failure)
}

// Returns the fillers that built. With fewer, the load is lower, but just as even.
pub fn build_fillers(count: Size) -> List<Build> fails Halt uses lab.Lab, FillerLog {
  claim if succeeds { result.size <= count }

  if count == 0 { return [] }
  builds = List.filled_by(count, at => Build { number: at + 1, flags: [], is_filler: true })
  var fillers = List<Build>()
  for at, outcome in run_round(:build, builds, []).outcomes {
    match outcome {
      :took(_) => fillers.push(builds[at])
      :failed(failure) => FillerLog.failed(failure)
    }
  }

  fillers
}

pub fn build_all(edit trials: List<Trial>, jobs: Jobs) fails Halt uses lab.Lab {
  for group in working(trials).chunks(jobs) {
    round = run_round(:build, group.map(at => trials[at].build), [])
    for index, at in group { trials[at].record(:build, round.outcomes[index]) }
  }
}

// The trials take turns, one run each, so that a change in the machine's speed reaches all of them.
pub fn time_all(edit trials: List<Trial>, fillers: [Build], repeat: Repeat, retries: Retests)
    fails Halt uses lab.Lab, FillerLog {
  for _ in 0..repeat {
    for group in working(trials).chunks(load_of(fillers)) {
      time_once(edit trials, group, fillers, retries)
    }
  }
}

// A command that fails may have hung or done no work, so the times beside it weren't taken under
// the usual load. They're dropped, and the trials that still work are run again.
fn time_once(edit trials: List<Trial>, group: [Int], fillers: [Build], retries: Retests) {
  var left = copy group, retries_left = retries
  while not left.is_empty() {
    round = run_round(:benchmark, left.map(at => trials[at].build), fillers)
    had_full_load = round.filler_failure is none and round.outcomes.all(each => each is :took(_))
    for index, at in left {
      outcome = round.outcomes[index]
      if had_full_load or outcome is :failed(_) { trials[at].record(:benchmark, outcome) }
    }

    if had_full_load { return }
    left.retain(at => trials[at].failure is none)
    if round.filler_failure is some(failure) {
      FillerLog.failed(failure)
      if retries_left == 0 and not left.is_empty() { fail Halt.fillers_failed(failure) }
      retries_left -= 1
    }
  }
}

// The positions of the trials that haven't failed.
fn working(trials: [Trial]) -> List<Int> {
  List.filled_by(trials.size, at => at).filter(at => trials[at].failure is none)
}

fn run_round(stage: Stage, builds: [Build], fillers: [Build]) -> Round {
  match Lab.run(stage, builds, fillers) {
    :ended(round) => round
    :broken(problem) => fail Halt.lab_broke(problem)
    :canceled | :timed_out => fail Halt.interrupted
    :malformed => panic("the lab gives one outcome for each build")
  }
}
