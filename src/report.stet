// Writes the final report: the answer, the evidence for it, every interval and the run log.
import printf
import shlex
import unicode
import search/interval { milliseconds }
import search/journal { Attempt, Journal, Measurement }
import search/measure { Plan }
import search/shrink { Findings }
import search/subset { Subset }

// How many of a failed command's last lines the run log shows.
const shown_output_lines = 8

pub fn write(findings: Findings, plan: Plan) -> Text {
  journal = findings.journal
  var report = "{headline(findings, plan)}\n"
  if findings.ending is :found(culprit) {
    report.add(section("With one flag fewer", one_flag_fewer(culprit, journal, plan)))
  }

  report.add(section("Undecided", measurement_table(journal.undecided(), journal, plan)))
  report.add(section("Measurements", measurement_table(journal.latest.values(), journal, plan)))
  report.add(section("Run log", journal.attempts.map(attempt => log_entry(attempt)).join("")))
  report
}

fn section(title: Str, body: Str) -> Text {
  if body.is_empty() { return "\n{title}: none\n" }
  "\n{title}:\n" + body.lines().map(line => "  {line}\n").join("")
}

fn headline(findings: Findings, plan: Plan) -> Text {
  match findings.ending {
    :found(culprit) => describe_culprit(culprit, findings.journal, plan)
    :no_slowdown =>
      "No culprit: the build with all flags wasn't measurably slower than the baseline."
    :reference_failed => "No culprit: the baseline or the build with all flags failed."
    :halted(:interrupted) => "No culprit: the search was interrupted."
    :halted(:lab_broke(problem)) => "No culprit: {printf.replace_control_chars(problem)}."
    :halted(:fillers_failed(failure)) =>
      "No culprit: the baseline's fillers kept failing: {failure.describe()}."
  }
}

fn describe_culprit(culprit: Subset, journal: Journal, plan: Plan) -> Text {
  references = journal.references else panic("a culprit was compared with the references")
  :timed(interval) = journal.latest[culprit].reading else panic("a culprit was measured slow")
  verdict = if journal.is_known_minimal(culprit) {
    "Every set with one flag fewer was measured fast."
  } else {
    "It may not need all of these flags: a set with one flag fewer is undecided."
  }

  """
    Culprit: {flag_list(culprit, plan)}
    {verdict}

      baseline   {references.baseline.describe()}
      all flags  {references.slow_build.describe()}
      culprit    {interval.describe()}
    """
}

fn one_flag_fewer(culprit: Subset, journal: Journal, plan: Plan) -> Text {
  var rows = List<List<Text>>()
  for index, flag in culprit.flags(plan.flags) {
    measurement = journal.latest[culprit.without(index)]
    rows.push([
      "without {quoted(flag)}",
      "set {measurement.number}",
      journal.verdict_of(measurement).name,
      evidence(measurement),
    ])
  }

  unicode.format_table(rows, [])
}

fn measurement_table(measurements: [Measurement], journal: Journal, plan: Plan) -> Text {
  if measurements.is_empty() { return "" }

  var rows: List<List<Text>> = [["set", "verdict", "interval", "median", "retests", "flags"]]
  for measurement in measurements {
    rows.push([
      "{measurement.number}",
      measurement.label(journal.verdict_of(measurement)),
      evidence(measurement),
      if measurement.reading is :timed(interval) {
        "{milliseconds(interval.median)} ms"
      } else {
        "-"
      },
      "{measurement.retests}",
      flag_list(measurement.subset, plan),
    ])
  }

  unicode.format_table(rows, [])
}

fn log_entry(attempt: Attempt) -> Text {
  measurement = attempt.measurement
  kind = if measurement.retests == 0 { "test" } else { "retest {measurement.retests}" }
  label = measurement.label(attempt.verdict)
  heading = "set {measurement.number}, {kind}: {label}, {evidence(measurement)}"
  match measurement.reading {
    :timed(_) =>
      "{heading}, new runs: {attempt.new_runs.map(time => milliseconds(time)).join(" ")}\n"
    :failed(failure) => {
      lines = failure.output.lines()
      shown = lines.last_items(shown_output_lines)
      "{heading}\n" + shown.map(line => "  | {printf.replace_control_chars(line)}\n").join("")
    }
  }
}

fn evidence(measurement: Measurement) -> Text {
  match measurement.reading {
    :timed(interval) => interval.describe()
    :failed(failure) => failure.describe()
  }
}

fn flag_list(subset: Subset, plan: Plan) -> Text {
  if subset.size() == 0 { return "(none)" }
  printf.replace_control_chars(subset.flags(plan.flags).map(flag => quoted(flag)).join(" "))
}

// Quotes a flag so that it can be pasted into a shell. shlex also quotes for an "=", which many
// flags have, but that's only special in a command's first word.
fn quoted(flag: Str) -> Text {
  plain = flag.replace("=", "-")
  if shlex.quote(plain) == plain { flag } else { shlex.quote(flag) }
}
