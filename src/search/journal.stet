// The record of everything that a search has measured. Every verdict is worked out from it.
pub module

import ./flag { Flag }
import ./interval { Interval }
import ./lab { Build, Outcome, Phase }
import ./subset { Subset }
import ./trial { Reading, Reference, is_to_blame }
import ./verdict { References, Verdict }

// `timings` has every run so far, in order, and `reading` is made from all of them.
pub data Measurement {
  number: Size,
  subset: Subset,
  reading: Reading,
  timings: List<Duration>,
  retests: Size,
  phase: Phase = :search,
}

// The build that was made for it.
pub spec fn Measurement.build(self, all_flags: [Flag]) -> Build {
  Build {
    number: @number,
    flags: @subset.picked_from(all_flags),
    is_reference: @subset.is_none_or_all(all_flags.size),
    phase: @phase,
  }
}

// Its timings, and then the failure that ended it, if one did.
pub spec fn Measurement.outcomes(self) -> [Outcome] {
  @timings.map(time => Outcome.took(time))
    + if @reading is :failed(failure) { [Outcome.failed(failure)] } else { [] }
}

// A subset's first test or one of its retests, with the verdict as it stood then.
pub data Attempt { measurement: Measurement, verdict: Verdict, new_runs: List<Duration> }

pub type Journal {
  // This is none until the baseline and the slow build have been told apart.
  pub references: References? = none,
  pub readonly latest: Map<Subset, Measurement> = Map(),
  pub readonly attempts: List<Attempt> = [],
}
  // A set's interval is made from its own timings.
  claim every subset, measurement in @latest {
    measurement.subset == subset
      and if measurement.reading is :timed(interval) { interval.is_of(measurement.timings) }
  }

  // No two sets have one number.
  claim every subset, measurement in @latest {
    every other, its in @latest { other == subset or its.number != measurement.number }
  }

  // The attempts are those of the measured sets, and tell the whole of each one's story.
  claim every attempt in @attempts {
    @latest.get(attempt.measurement.subset) is some(now)
      and now.number == attempt.measurement.number
  }
  claim every _, measurement in @latest {
    lead_to(attempts_of(measurement.number, @attempts), measurement)
  }

pub spec fn attempts_of(number: Int, attempts: [Attempt]) -> [Attempt] {
  opaque
  attempts.filter(attempt => attempt.measurement.number == number)
}

// There's a test and then each retest, and their new runs are the measurement's timings.
pub spec fn lead_to(attempts: [Attempt], measurement: Measurement) -> Bool {
  opaque
  attempts.size == measurement.retests + 1
    and (every retests, attempt in attempts { attempt.measurement.retests == retests })
    and (every retests in 0..measurement.retests {
      attempts[retests].measurement.reading is :timed(_)
    })
    and attempts[measurement.retests].measurement == measurement
    and attempts.flat_map(attempt => attempt.new_runs) == measurement.timings
}

pub fn Journal.new() -> Journal {
  claim result.references is none and result.latest.is_empty()

  Journal {}
}

// A failure is neither slow nor fast, and nothing is until there are references to compare it with.
pub fn verdict_for(reading: Reading, references: References?) -> Verdict {
  claim if reading is :timed(interval) and references is some(both) {
    result == both.judge(interval)
  } else {
    result == :undecided
  }

  :timed(interval) = reading else return :undecided
  references?.judge(interval) else :undecided
}

pub fn Journal.verdict_of(self, measurement: Measurement) -> Verdict {
  verdict_for(measurement.reading, @references)
}

// Returns none if the subset hasn't been measured.
pub fn Journal.verdict(self, subset: Subset) -> Verdict? { @verdict_of(try @latest.get(subset)) }

// Returns none if the subset has failed, or hasn't been measured.
pub fn Journal.interval(self, subset: Subset) -> Interval? {
  :timed(interval) = (try @latest.get(subset)).reading else return none
  interval
}

// Both were timed, and the subset's interval is wholly above the baseline's.
pub spec fn Journal.shows_above_baseline(self, subset: Subset) -> Bool {
  @latest.get(subset)?.reading is some(:timed(interval)) and any no_flags, first in @latest {
    no_flags.is_first(0) and first.reading is :timed(baseline) and interval.low > baseline.high
  }
}

pub fn Journal.is_above_baseline(self, subset: Subset) -> Bool {
  claim result == @shows_above_baseline(subset)

  baseline = @interval(Subset.first(0)) else return false
  @interval(subset) is some(interval) and interval.low > baseline.high
}

// It's fast, and wholly above the baseline's median, but not above the baseline's interval.
pub fn Journal.is_too_noisy_to_clear(self, subset: Subset) -> Bool {
  baseline = @references?.baseline else return false
  interval = @interval(subset) else return false
  @verdict(subset) == :fast and baseline.median < interval.low <= baseline.high
}

pub fn Journal.is_known_minimal(self, culprit: Subset) -> Bool {
  claim result == every index in 0..culprit.size() { @verdict(culprit.without(index)) == :fast }

  for index in 0..culprit.size() {
    if @verdict(culprit.without(index)) != :fast { return false }
  }

  true
}

// Every set that was in the earlier journal still has the same measurement and the same verdict.
pub spec fn Journal.keeps_verdicts_of(self, earlier: Journal) -> Bool {
  @references == earlier.references and every subset, measurement in earlier.latest {
    @latest.get(subset) == measurement and @verdict(subset) == earlier.verdict(subset)
  }
}

// The references are the intervals of the set with no flags and the set with all of them.
pub spec fn Journal.has_true_references(self, flag_count: Int) -> Bool {
  if @references is some(both) {
    (any subset, measurement in @latest {
      subset.is_first(0) and measurement.reading == :timed(both.baseline)
    })
      and any subset, measurement in @latest {
        subset.is_first(flag_count) and measurement.reading == :timed(both.slow_build)
      }
  }
}

// Both were timed, and the set with all flags isn't wholly above the one with none.
pub spec fn Journal.shows_no_slowdown(self, flag_count: Int) -> Bool {
  any no_flags, first in @latest {
    any all_flags, second in @latest {
      no_flags.is_first(0)
        and all_flags.is_first(flag_count)
        and first.reading is :timed(baseline)
        and second.reading is :timed(slow_build)
        and slow_build.low <= baseline.high
    }
  }
}

pub spec fn Journal.lacks_a_reference(self, flag_count: Int) -> Bool {
  any subset, measurement in @latest {
    subset.is_none_or_all(flag_count) and measurement.reading is :failed(_)
  }
}

pub spec fn Journal.lacks_the_baseline(self) -> Bool {
  any subset, measurement in @latest { subset.is_first(0) and measurement.reading is :failed(_) }
}

pub spec fn Journal.shows_failure_of(self, reference: Reference, flag_count: Int) -> Bool {
  @lacks_a_reference(flag_count) and is_to_blame(reference, @lacks_the_baseline())
}

// The numbers above the count of sets are free.
pub spec fn Journal.is_numbered(self) -> Bool {
  every _, measurement in @latest { measurement.number <= @latest.size }
}

// It's either a new set's first test, or the next retest of one that hasn't failed.
pub spec fn Journal.expects(
  self,
  subset: Subset,
  number: Int,
  timings: [Duration],
  retests: Int,
) -> Bool {
  opaque
  if @latest.get(subset) is some(earlier) {
    earlier.reading is :timed(_)
      and number == earlier.number
      and retests == earlier.retests + 1
      and earlier.timings.is_prefix_of(timings)
  } else {
    retests == 0 and every _, other in @latest { other.number != number }
  }
}

// The set's last attempt has the verdict that it has now.
pub spec fn Journal.has_logged(self, measurement: Measurement) -> Bool {
  attempts_of(measurement.number, @attempts).last() is some(attempt)
    and attempt.verdict == @verdict_of(measurement)
}

pub fn Journal.record(edit self, take measurement: Measurement) -> Attempt {
  proved require @expects(
    measurement.subset, measurement.number, measurement.timings, measurement.retests,
  )
  proved require if measurement.reading is :timed(interval) { interval.is_of(measurement.timings) }
  claim @references == old @references
  claim @latest.get(measurement.subset) == measurement and @has_logged(measurement)
  claim @latest.size == (old @latest).size + Int(measurement.retests == 0)
  claim every other: Subset {
    other == measurement.subset or @latest.get(other) == (old @latest).get(other)
  }

  claim every number: Int {
    number == measurement.number
      or attempts_of(number, @attempts) == attempts_of(number, old @attempts)
  }

  earlier_runs = @latest.get(measurement.subset)?.timings.size else 0
  new_runs = copy measurement.timings[earlier_runs..]
  attempt = Attempt { measurement, verdict: @verdict_of(measurement), new_runs }
  @latest[measurement.subset] = measurement
  @attempts.push(attempt)
  attempt
}

// What the report and the progress log call it. A set keeps its number in the check.
pub fn Measurement.name(self) -> LogLine {
  match @phase {
    :search => "set {@number}"
    :check => "check of set {@number}"
  }
}

// One word for a verdict, which tells a failure apart from other undecided sets.
pub fn Measurement.label(self, verdict: Verdict) -> Text {
  if @reading is :failed(_) { "failed" } else { verdict.name }
}
