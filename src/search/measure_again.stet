// Measures sets afresh for the check. Unlike the search's, they all get each test together, so that
// every set is compared with references that were timed in turn with it.
part of measure

// The subsets include both references. Their builds aren't discarded, so that the report doesn't
// wait for that.
pub fn measure_again(edit journal: Journal, searched: Journal, plan: Plan, subsets: [Subset])
    fails Halt uses lab.Lab, Progress, FillerLog {
  proved require journal.latest.is_empty() and journal.references is none
  proved require are_distinct(subsets)

  var trials = subsets.map(subset => {
    Trial.new(subset, searched.latest[subset].number, plan.flags, :check)
  })

  build_all(edit trials, plan.jobs)
  for retests in 0..=plan.retests {
    test_all(edit trials, [], plan)
    journal.references = references_among(trials, plan.flags.size)
    record_all(edit journal, trials, plan, retests)
    if journal.has_failed_reference(plan.flags.size) { break }

    trials.retain(trial => trial.failure is none)
    if not trials.any(trial => journal.verdict(trial.subset) == :undecided) { break }
  }
}

fn references_among(trials: [Trial], flag_count: Size) -> References? {
  baseline = try interval_among(trials, Subset.first(0))
  slow_build = try interval_among(trials, Subset.first(flag_count))
  References.of(baseline, slow_build)
}

// Returns none if the set has failed.
fn interval_among(trials: [Trial], subset: Subset) -> Interval? {
  trial = trials.first_where(each => each.subset == subset) else panic("the set is being measured")
  :timed(interval) = trial.reading() else return none
  interval
}
