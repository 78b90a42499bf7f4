// Measures subsets, and retests those that stay undecided until their budget is spent.
pub module

import ./journal { Attempt, Journal, Measurement }
import ./lab { Lab }
import ./subset { Subset }
import ./trial { Halt, Jobs, Repeat, Trial, build_all, time_all }
import ./verdict { References }

pub type Retests = Int where it >= 0, "can't be negative"

// `retests` is the budget of each subset. A retest adds `repeat` runs of the same build.
pub data Plan { flags: List<Text>, repeat: Repeat, retests: Retests, jobs: Jobs }

// Hears of each attempt as it ends, for whoever is watching a long search.
pub port Progress {
  measured(attempt: Attempt, flags: [Text])
}

// Measures the build with no flags and the one with all of them. If they can be told apart, they
// become the journal's references.
pub fn measure_references(edit journal: Journal, plan: Plan) fails Halt uses lab.Lab, Progress {
  var pair = start_trials([Subset.first(0), Subset.first(plan.flags.size)], journal, plan)
  for retests in 0..=plan.retests {
    time_all(edit pair, plan.repeat, plan.jobs)
    if pair[0].reading() is :timed(baseline) and pair[1].reading() is :timed(slow_build) {
      journal.references = References.of(baseline, slow_build)
    }

    record_all(edit journal, pair, retests)
    if journal.references is not none or pair.any(trial => trial.failure is not none) { break }
  }

  _ = Lab.discard_builds()
}

// Measures subsets that aren't in the journal yet.
pub fn measure(edit journal: Journal, plan: Plan, subsets: [Subset]) fails Halt
    uses lab.Lab, Progress {
  var trials = start_trials(subsets, journal, plan)
  for retests in 0..=plan.retests {
    time_all(edit trials, plan.repeat, plan.jobs)
    record_all(edit journal, trials, retests)
    trials.retain(trial => trial.failure is none and journal.verdict(trial.subset) == :undecided)
    if trials.is_empty() { break }
  }

  _ = Lab.discard_builds()
}

// Every build ends before any benchmark starts, so that no compiler competes with a timing.
fn start_trials(subsets: [Subset], journal: Journal, plan: Plan) -> List<Trial> {
  var trials = List.filled_by(subsets.size, at => {
    Trial.new(subsets[at], journal.latest.size + at + 1, plan.flags)
  })

  build_all(edit trials, plan.jobs)
  trials
}

fn record_all(edit journal: Journal, trials: [Trial], retests: Size) {
  for trial in trials {
    measurement = Measurement {
      number: trial.build.number,
      subset: trial.subset,
      reading: trial.reading(),
      timings: trial.timings,
      retests,
    }

    Progress.measured(journal.record(measurement), trial.build.flags)
  }
}
