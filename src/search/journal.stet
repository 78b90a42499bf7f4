// The record of everything that a search has measured. Every verdict is worked out from it.
pub module

import ./interval { Interval }
import ./subset { Subset }
import ./trial { Reading }
import ./verdict { References, Verdict }

// `timings` has every run so far, in order, and `reading` is made from all of them.
pub data Measurement {
  number: Size,
  subset: Subset,
  reading: Reading,
  timings: List<Duration>,
  retests: Size,
}

// A subset's first test or one of its retests, with the verdict as it stood then.
pub data Attempt { measurement: Measurement, verdict: Verdict }

pub data Journal {
  // This is none until the baseline and the slow build have been told apart.
  references: References? = none,
  latest: Map<Subset, Measurement> = Map(),
  attempts: List<Attempt> = [],
}

// A failure is neither slow nor fast, and nothing is until there are references to compare it with.
pub fn verdict_for(reading: Reading, references: References?) -> Verdict {
  claim if reading is :timed(interval) and references is some(both) {
    result == both.judge(interval)
  } else {
    result == :undecided
  }

  :timed(interval) = reading else return :undecided
  references?.judge(interval) else :undecided
}

pub fn Journal.verdict_of(self, measurement: Measurement) -> Verdict {
  verdict_for(measurement.reading, @references)
}

// Returns none if the subset hasn't been measured.
pub fn Journal.verdict(self, subset: Subset) -> Verdict? { @verdict_of(try @latest.get(subset)) }

// This includes the sets that failed.
pub fn Journal.undecided(self) -> List<Measurement> {
  claim every subset, measurement in @latest {
    if @verdict(subset) == :undecided { result.has(measurement) }
  }

  @latest.values().filter(measurement => @verdict_of(measurement) == :undecided)
}

pub fn Journal.is_known_minimal(self, culprit: Subset) -> Bool {
  claim result == every index in 0..culprit.size() { @verdict(culprit.without(index)) == :fast }

  for index in 0..culprit.size() {
    if @verdict(culprit.without(index)) != :fast { return false }
  }

  true
}

// Every set that had a verdict in the earlier journal still has the same one.
pub spec fn Journal.keeps_verdicts_of(self, earlier: Journal) -> Bool {
  every subset, _ in earlier.latest { @verdict(subset) == earlier.verdict(subset) }
}

pub fn Journal.record(edit self, take measurement: Measurement) -> Attempt {
  attempt = Attempt { measurement, verdict: @verdict_of(measurement) }
  @latest[measurement.subset] = measurement
  @attempts.push(attempt)
  attempt
}

// One word for a verdict, which tells a failure apart from other undecided sets.
pub fn Measurement.label(self, verdict: Verdict) -> Text {
  if @reading is :failed(_) { "failed" } else { verdict.name }
}
