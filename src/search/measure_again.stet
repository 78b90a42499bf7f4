// Measures sets afresh for a check. Unlike the search's, they all get each test together, so that
// every set is compared with references that were timed in turn with it.
part of measure

// `numbers` has each set's number, in the order of their turns, and includes both references. Their
// builds aren't discarded, so that the report doesn't wait for that. `rest` is the set that the
// last check is to clear. If a reference fails, this returns it.
pub fn measure_again(
  edit journal: Journal,
  plan: Plan,
  numbers: Map<Subset, Size>,
  rest: Subset? = none,
) -> Reference? fails Halt uses lab.Lab, Progress, FillerLog {
  proved require journal.latest.is_empty() and journal.references is none
  proved require has_no_number_twice(numbers)
  claim before Lab.run(stage, builds, beside) { is_allowed(stage, builds, beside, [], plan) }
  claim before Lab.run(_, _, _) { not has_seen_a_reference_fail() }
  claim if fails { has_reason_to_halt() }
  claim has_seen_a_reference_fail() == journal.lacks_a_reference(plan.flags.size)
  claim has_seen_a_reference_fail() == (succeeds and result is not none)
  claim if succeeds and result is some(reference) {
    journal.shows_failure_of(reference, plan.flags.size)
  }

  claim keeps_to(journal, plan) and journal.has_true_references(plan.flags.size)
  claim every subset, measurement in journal.latest {
    is_again(measurement.build(plan.flags), subset, numbers, plan)
  }

  claim every _, measurement in journal.latest {
    is_from(
      Lab.run.calls,
      measurement,
      plan,
      succeeds and not journal.lacks_a_reference(plan.flags.size),
    )
  }

  claim if succeeds and not journal.lacks_a_reference(plan.flags.size) {
    (every subset, _ in numbers { journal.latest.has(subset) }) and are_level(journal)
  }

  claim if succeeds and not journal.lacks_a_reference(plan.flags.size) {
    are_all_finished(journal, plan)
      and (journal.references is not none or journal.shows_no_slowdown(plan.flags.size))
  }

  claim if succeeds and rest is some(subset) and journal.is_too_noisy_to_clear(subset) {
    journal.latest[subset].retests == plan.retests
  }

  var trials = start_again(numbers, plan)
  for retests in 0..=plan.retests {
    // The trials are ready for this test, and every other set has failed.
    invariant are_due(trials, journal, retests) and have_had_tests(trials, plan, retests)
    invariant has_only_failures_besides(trials, journal)
    invariant not journal.lacks_a_reference(plan.flags.size)
    invariant has_seen_a_reference_fail() == lack_a_reference(trials)
    invariant every trial in trials { is_again(trial.build, trial.subset, numbers, plan) }

    invariant every subset, _ in numbers {
      journal.latest.has(subset) or any trial in trials { trial.subset == subset }
    }

    invariant keeps_to(journal, plan) and journal.has_true_references(plan.flags.size)
    invariant every subset, measurement in journal.latest {
      is_again(measurement.build(plan.flags), subset, numbers, plan)
    }

    // Both have all that the lab has said.
    invariant are_from(Lab.run.calls, trials)
    invariant every _, measurement in journal.latest {
      is_from(Lab.run.calls, measurement, plan, true)
    }

    spec tested = trials
    spec earlier = journal
    spec earlier_calls = Lab.run.calls
    if test_together(edit journal, edit trials, plan, [], retests) is some(reference) {
      prove are_from(Lab.run.calls, trials)
      prove every _, measurement in earlier.latest {
        is_from(Lab.run.calls, measurement, plan, false)
      }

      return reference
    }

    prove every trial in tested {
      journal.latest.get(trial.subset) is some(measurement)
        and measurement.build(plan.flags) == trial.build
        and measurement.outcomes() == outcomes_of(trial.build, Lab.run.calls)
    }

    prove every subset, measurement in journal.latest {
      every trial in tested {
        trial.subset == subset or trial.build.number != measurement.number
      }
    }

    prove every subset, measurement in journal.latest {
      (any trial in tested { trial.subset == subset }) or earlier.latest.get(subset) == measurement
    }

    prove every subset, measurement in journal.latest {
      (any trial in tested { trial.subset == subset })
        or is_from(earlier_calls, measurement, plan, true)
    }

    prove every subset, measurement in journal.latest {
      (any trial in tested { trial.subset == subset })
        or outcomes_of(measurement.build(plan.flags), Lab.run.calls)
          == outcomes_of(measurement.build(plan.flags), earlier_calls)
    }

    // The loop may end here, where its invariants say nothing.
    prove every _, measurement in journal.latest { is_from(Lab.run.calls, measurement, plan, true) }
    prove every subset, measurement in journal.latest {
      is_again(measurement.build(plan.flags), subset, numbers, plan)
    }

    keep_working(edit trials)
    is_undecided = trials.any(trial => journal.verdict(trial.subset) == :undecided)
    is_too_noisy = rest is some(subset) and journal.is_too_noisy_to_clear(subset)
    if not is_undecided and not is_too_noisy { break }
  }

  none
}

// All that haven't failed have had as many tests as each other.
pub spec fn are_level(journal: Journal) -> Bool {
  every _, one in journal.latest {
    every _, other in journal.latest {
      one.reading is :failed(_) or other.reading is :failed(_) or one.retests == other.retests
    }
  }
}

pub spec fn has_no_number_twice(numbers: Map<Subset, Size>) -> Bool {
  every subset, number in numbers {
    every other, its in numbers { other == subset or its != number }
  }
}

// It's the check's build of this set, with the set's number.
spec fn is_again(build: Build, subset: Subset, numbers: Map<Subset, Size>, plan: Plan) -> Bool {
  numbers.get(subset) == build.number
    and build.flags == subset.picked_from(plan.flags)
    and build.is_reference == subset.is_none_or_all(plan.flags.size)
    and build.phase == :check
    and not build.is_filler
}

fn start_again(numbers: Map<Subset, Size>, plan: Plan) -> List<Trial> {
  proved require has_no_number_twice(numbers)
  claim if succeeds {
    result.size == numbers.size and every at in 0..result.size {
      result[at].subset == numbers.keys()[at]
        and is_again(result[at].build, result[at].subset, numbers, plan)
        and result[at].timings.is_empty()
    }
  }

  claim if succeeds { are_apart(result) and are_from(Lab.run.calls, result) }
  claim has_seen_a_reference_fail() == (succeeds and lack_a_reference(result))

  subsets = numbers.keys()
  var trials = List.filled_by(subsets.size, at => {
    Trial.new(subsets[at], numbers[subsets[at]], plan.flags, :check)
  })

  build_all(edit trials, plan.jobs)
  trials
}

fn keep_working(edit trials: List<Trial>) {
  claim every trial in trials { (old trials).has(trial) and trial.failure is none }
  claim every trial in old trials { trials.has(trial) or trial.failure is not none }
  claim if are_apart(old trials) { are_apart(trials) }

  trials.retain(trial => trial.failure is none)
}
