// Logs each test and retest on standard error, as it ends, and each filler that fails. With --all,
// it also logs each culprit and the flags to keep.
import logging
import search/flag { Flag, joined }
import search/journal { Attempt }
import search/lab { Failure, Step }
import search/measure { Progress }
import search/survey { SurveyLog }
import search/trial { FillerLog }

pub data ProgressLog { step: Step? = none }

// With --all, each line begins with the step that it belongs to.
fn ProgressLog.in_step(self, message: LogLine) -> LogLine {
  match @step {
    none => message
    some(:round(number)) => "round {number}: {message}"
    some(:last_check) => "last check: {message}"
  }
}

pub ProgressLog is Progress {
  fn measured(self, attempt: Attempt, flags: [Flag]) {
    measurement = attempt.measurement
    evidence: (LogLine, LogLine) = match measurement.reading {
      :timed(interval) => ("interval", "{interval.describe()}")
      :failed(failure) => ("failure", "{failure.describe()}")
    }

    logging.log(
      if attempt.verdict == :undecided { :warn } else { :info },
      @in_step(measurement.name()),
      [
        ("verdict", "{measurement.label(attempt.verdict)}"),
        evidence,
        ("retests", "{measurement.retests}"),
        ("flags", "{joined(flags)}"),
      ],
    )
  }
}

pub ProgressLog is FillerLog {
  fn failed(self, failure: Failure) {
    logging.warn(@in_step("a filler failed"), [("failure", "{failure.describe()}")])
  }
}

pub ProgressLog is SurveyLog {
  fn began(edit self, step: Step) { @step = step }

  fn confirmed(self, flags: [Flag]) {
    logging.info(@in_step("culprit"), [("flags", "{joined(flags)}")])
  }

  fn cleared(self, flags: [Flag]) {
    logging.info(@in_step("keep"), [("flags", "{joined(flags)}")])
  }
}
