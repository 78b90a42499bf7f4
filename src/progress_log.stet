// Logs each test and retest on standard error, as it ends, and each filler that fails.
import logging
import search/journal { Attempt }
import search/lab { Failure }
import search/measure { Progress }
import search/trial { FillerLog }

pub data ProgressLog {}

pub ProgressLog is Progress {
  fn measured(self, attempt: Attempt, flags: [Text]) {
    measurement = attempt.measurement
    evidence: (LogLine, LogLine) = match measurement.reading {
      :timed(interval) => ("interval", "{interval.describe()}")
      :failed(failure) => ("failure", "{failure.describe()}")
    }

    logging.log(
      if attempt.verdict == :undecided { :warn } else { :info },
      match measurement.phase {
        :search => "set {measurement.number}"
        :check => "check of set {measurement.number}"
      },
      [
        ("verdict", "{measurement.label(attempt.verdict)}"),
        evidence,
        ("retests", "{measurement.retests}"),
        ("flags", "{flags.join(" ")}"),
      ],
    )
  }
}

pub ProgressLog is FillerLog {
  fn failed(self, failure: Failure) {
    logging.warn("a filler failed", [("failure", "{failure.describe()}")])
  }
}
