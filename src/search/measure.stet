// Measures subsets, and retests those that stay undecided until their budget is spent.
pub module

import ./journal { Attempt, Journal, Measurement }
import ./lab { Build, Lab }
import ./subset { Subset }
import ./trial {
  FillerLog, Halt, Jobs, Repeat, Retests, Trial, build_all, have_own_builds, time_all,
}
import ./verdict { References }

// `retests` is the budget of each subset. A retest adds `repeat` runs of the same build.
pub data Plan { flags: List<Text>, repeat: Repeat, retests: Retests, jobs: Jobs }

// How many benchmarks run at once. The search seldom has more sets to time than there are flags, so
// any more would mostly be fillers. The two references can always run side by side.
pub fn Plan.load(self) -> Jobs { min(@jobs, max(@flags.size, 2)) }

// Hears of each attempt as it ends, for whoever is watching a long search.
pub port Progress {
  measured(attempt: Attempt, flags: [Text])
}

// Measures the build with no flags and the one with all of them. If they can be told apart, they
// become the journal's references.
pub fn measure_references(edit journal: Journal, plan: Plan, fillers: [Build]) fails Halt
    uses lab.Lab, Progress, FillerLog {
  var pair = start_trials([Subset.first(0), Subset.first(plan.flags.size)], journal, plan)
  for retests in 0..=plan.retests {
    invariant have_own_builds(pair)

    time_all(edit pair, fillers, plan.repeat, plan.retests) catch halt {
      // The fillers are builds of the baseline, so they fail if it does. Report the cause.
      failed = pair.filter(trial => trial.failure is not none)
      if halt is not :fillers_failed(_) or failed.is_empty() { fail halt }
      record_all(edit journal, failed, retests)
      break
    }

    if pair[0].reading() is :timed(baseline) and pair[1].reading() is :timed(slow_build) {
      journal.references = References.of(baseline, slow_build)
    }

    record_all(edit journal, pair, retests)
    if journal.references is not none or pair.any(trial => trial.failure is not none) { break }
  }

  _ = Lab.discard(pair.map(trial => trial.build))
}

// Measures subsets that aren't in the journal yet.
pub fn measure(edit journal: Journal, plan: Plan, fillers: [Build], subsets: [Subset]) fails Halt
    uses lab.Lab, Progress, FillerLog {
  proved require every subset in subsets { not journal.latest.has(subset) }
  claim journal.keeps_verdicts_of(old journal)

  var trials = start_trials(subsets, journal, plan)
  builds = trials.map(trial => trial.build)
  for retests in 0..=plan.retests {
    invariant journal.keeps_verdicts_of(old journal)
    invariant every trial in trials { not (old journal).latest.has(trial.subset) }
    invariant have_own_builds(trials)

    time_all(edit trials, fillers, plan.repeat, plan.retests)
    record_all(edit journal, trials, retests)
    trials.retain(trial => trial.failure is none and journal.verdict(trial.subset) == :undecided)
    if trials.is_empty() { break }
  }

  _ = Lab.discard(builds)
}

// Every build ends before any benchmark starts, so that no compiler competes with a timing.
fn start_trials(subsets: [Subset], journal: Journal, plan: Plan) -> List<Trial> {
  claim if succeeds { have_own_builds(result) }

  var trials = List.filled_by(subsets.size, at => {
    Trial.new(subsets[at], journal.latest.size + at + 1, plan.flags)
  })

  build_all(edit trials, plan.jobs)
  trials
}

fn record_all(edit journal: Journal, trials: [Trial], retests: Size) {
  claim every subset: Subset {
    if (every trial in trials { trial.subset != subset }) {
      journal.verdict(subset) == (old journal).verdict(subset)
    }
  }

  for trial in trials {
    measurement = Measurement {
      number: trial.build.number,
      subset: trial.subset,
      reading: trial.reading(),
      timings: trial.timings,
      retests,
    }

    Progress.measured(journal.record(measurement), trial.build.flags)
  }
}
