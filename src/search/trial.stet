// Builds subsets and times them, several at once.
pub module

import ./interval { Interval }
import ./lab { Build, Failure, Lab, Outcome, Stage }
import ./subset { Subset }

pub type Jobs = Int where it >= 1, "has to be at least 1"
pub type Repeat = Int where it >= 2, "has to be at least 2, since one timing has no interval"

// Why the search had to stop before it had an answer.
pub type Halt = interrupted | lab_broke(Text)

pub type Reading = timed(Interval) | failed(Failure)

// A subset that's being measured.
pub type Trial {
  pub readonly subset: Subset,
  pub readonly build: Build,
  pub readonly timings: List<Duration> = [],
  pub readonly failure: Failure? = none,
}

pub fn Trial.new(subset: Subset, number: Size, all_flags: [Text]) -> Trial {
  claim result.subset == subset and result.build.flags == subset.flags(all_flags)

  Trial { subset, build: Build { number, flags: subset.flags(all_flags) } }
}

fn Trial.record(edit self, stage: Stage, outcome: Outcome) {
  // The only thing that becomes a timing is a benchmark that succeeded.
  claim if stage == :benchmark and outcome is :took(time) {
    @timings == old @timings + [time]
  } else {
    @timings == old @timings
  }

  claim @failure == if outcome is :failed(failure) { some(failure) } else { old @failure }

  match outcome {
    :took(time) => if stage == :benchmark { @timings.push(time) }
    :failed(failure) => @failure = failure
  }
}

// One failed run spoils the others, since the runs that finished aren't a fair sample.
pub fn Trial.reading(self) -> Reading {
  claim (result is :failed(_)) == (@failure is not none)

  if @failure is some(failure) { :failed(failure) } else { :timed(Interval.of(@timings)) }
}

pub fn build_all(edit trials: List<Trial>, jobs: Jobs) fails Halt uses lab.Lab {
  run_stage(edit trials, :build, jobs)
}

// The trials take turns, one run each, so that a change in the machine's speed reaches all of them.
pub fn time_all(edit trials: List<Trial>, repeat: Repeat, jobs: Jobs) fails Halt uses lab.Lab {
  for _ in 0..repeat { run_stage(edit trials, :benchmark, jobs) }
}

fn run_stage(edit trials: List<Trial>, stage: Stage, jobs: Jobs) {
  claim before Lab.run(_, builds) { builds.size <= jobs }

  working = List.filled_by(trials.size, at => at).filter(at => trials[at].failure is none)
  for group in working.chunks(jobs) {
    outcomes = match Lab.run(stage, group.map(at => trials[at].build)) {
      :ended(ended) => ended
      :broken(problem) => fail Halt.lab_broke(problem)
      :canceled | :timed_out => fail Halt.interrupted
      :malformed => panic("the lab gives one outcome for each build")
    }

    for index, at in group { trials[at].record(stage, outcomes[index]) }
  }
}
