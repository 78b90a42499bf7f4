// Terms and lemmas that only the proofs of measuring use.
part of measure

// They're trials of different sets, and the journal expects this retest of each.
spec fn are_due(trials: [Trial], journal: Journal, retests: Int) -> Bool {
  are_apart(trials) and every trial in trials {
    journal.expects(trial.subset, trial.build.number, trial.timings, retests)
  }
}

spec fn are_apart(trials: [Trial]) -> Bool {
  every i in 0..trials.size {
    every j in 0..i {
      trials[j].subset != trials[i].subset and trials[j].build.number != trials[i].build.number
    }
  }
}

spec fn have_had_tests(trials: [Trial], plan: Plan, tests: Int) -> Bool {
  every trial in trials {
    trial.failure is not none or trial.timings.size == plan.runs_in(tests)
  }
}

// It's one of the sets that are being added to the earlier journal, with a number that was free.
spec fn is_new(subset: Subset, number: Int, subsets: [Subset], earlier: Journal) -> Bool {
  subsets.has(subset)
    and not earlier.latest.has(subset)
    and earlier.latest.size < number <= earlier.latest.size + subsets.size
}

spec fn have_their_flags(trials: [Trial], plan: Plan) -> Bool {
  every trial in trials {
    not trial.build.is_filler
      and trial.build.flags == trial.subset.picked_from(plan.flags)
      and trial.build.is_reference == trial.subset.is_none_or_all(plan.flags.size)
  }
}

spec fn are_from(calls: [CallOf<Lab.run>], trials: [Trial]) -> Bool {
  every trial in trials { trial.outcomes() == outcomes_of(trial.build, calls) }
}

spec fn is_recorded(trial: Trial, journal: Journal, retests: Int) -> Bool {
  journal.latest.get(trial.subset) is some(measurement)
    and measurement.number == trial.build.number
    and measurement.phase == trial.build.phase
    and measurement.reading == trial.reading()
    and measurement.timings == trial.timings
    and measurement.outcomes() == trial.outcomes()
    and measurement.retests == retests
    and journal.has_logged(measurement)
}

// The journal is as it was, apart from these trials' sets.
spec fn differs_only_in(trials: [Trial], journal: Journal, earlier: Journal) -> Bool {
  journal.references == earlier.references
    and (every subset: Subset {
      journal.latest.get(subset) == earlier.latest.get(subset)
        or any trial in trials { trial.subset == subset }
    })
    and every subset, measurement in earlier.latest {
      attempts_of(measurement.number, journal.attempts)
          == attempts_of(measurement.number, earlier.attempts)
        or any trial in trials { trial.subset == subset }
    }
}

// Each measurement is as it was, or has all that one of the trials has.
spec fn only_gains_from(trials: [Trial], journal: Journal, earlier: Journal, plan: Plan) -> Bool {
  every subset, measurement in journal.latest {
    earlier.latest.get(subset) == measurement or any trial in trials {
      trial.subset == subset
        and trial.build == measurement.build(plan.flags)
        and trial.outcomes() == measurement.outcomes()
    }
  }
}

spec fn has_only_failures_besides(trials: [Trial], journal: Journal) -> Bool {
  every subset, measurement in journal.latest {
    measurement.reading is :failed(_) or any trial in trials { trial.subset == subset }
  }
}

proof fn stay_due(trials: [Trial], earlier: [Trial], journal: Journal, retests: Int) {
  require continue_from(trials, earlier), are_due(earlier, journal, retests)
  claim are_due(trials, journal, retests)

  prove every at in 0..trials.size {
    journal.expects(trials[at].subset, trials[at].build.number, trials[at].timings, retests)
  } by {
    prove journal.expects(
      earlier[at].subset,
      earlier[at].build.number,
      earlier[at].timings,
      retests,
    )
    prove earlier[at].timings.is_prefix_of(trials[at].timings)
    if journal.latest.get(earlier[at].subset) is some(measurement) {
      prefix_of_prefix(measurement.timings, earlier[at].timings, trials[at].timings)
    }
  }
}

proof fn prefix_of_prefix<T: Exact>(short: [T], middle: [T], long: [T]) {
  require short.is_prefix_of(middle), middle.is_prefix_of(long)
  claim short.is_prefix_of(long)
}
