// Writes the final report: the answer, the evidence for it, every interval and the run log.
import printf
import shlex
import system
import unicode
import search/check { CheckedFindings, Conclusion }
import search/flag { Flag }
import search/interval { milliseconds }
import search/journal { Attempt, Measurement }
import search/measure { Plan, keeps_to }
import search/trial { Halt }
import ./listing { Answer, Change, Dispute, Listing, Row }

// How many of a failed command's last lines the run log shows.
const shown_output_lines = 8

pub const reference_failure = "the baseline or the build with all flags failed"

// `opening` has the lines before the first blank one, and each of the sections begins with one.
pub data Report { opening: List<Text>, sections: List<Text> }

pub fn write(findings: CheckedFindings, plan: Plan) -> Text {
  proved require keeps_to(findings.searched, plan) and keeps_to(findings.checked, plan)

  Report.of_search(findings, plan).to_text(plan.always)
}

// The flags of --always get a line at the end of the opening.
pub fn Report.to_text(self, always: [Flag] = []) -> Text {
  var text = @opening.map(line => "{line}\n").join("")
  if not always.is_empty() { text.add("In every build: {flag_list(always)}\n") }
  text + @sections.join("")
}

// This is also the report of each round of --all.
pub fn Report.of_search(findings: CheckedFindings, plan: Plan) -> Report {
  proved require keeps_to(findings.searched, plan) and keeps_to(findings.checked, plan)

  listed = Listing.of(findings, plan)
  Report { opening: opening_of(findings.conclusion, listed), sections: sections_of(listed) }
}

fn sections_of(listed: Listing) -> List<Text> {
  var sections = List<Text>()
  if listed.answer is some(answer) {
    sections.push(key_intervals(answer))
    sections.push(section("With one flag fewer", one_flag_fewer(answer)))
  }

  if listed.dispute is some(dispute) {
    sections.push(section("Disagreed", change_table(dispute.changes)))
  }

  sections.push(section("Undecided", measurement_table(listed.undecided)))
  sections.push(section("Measurements", measurement_table(listed.measured)))
  if not listed.checked.is_empty() {
    sections.push(section("Check", measurement_table(listed.checked)))
  }

  sections.push(run_log(listed.log + listed.check_log))
  sections
}

pub fn section(title: Str, body: Str) -> Text {
  if body.is_empty() { return "\n{title}: none\n" }
  "\n{title}:\n" + body.lines().map(line => "  {line}\n").join("")
}

fn opening_of(conclusion: Conclusion, listed: Listing) -> List<Text> {
  match conclusion {
    :confirmed(_) => describe_culprit(listed.answer else panic("a culprit is listed"))
    :unconfirmed(_) => describe_dispute(listed.dispute else panic("a dispute is listed"))
    :no_slowdown => [
      "No culprit: the build with all flags wasn't measurably slower than the baseline.",
    ]
    :reference_failed(_) => ["No culprit: {reference_failure}."]
    :halted(halt) => ["No culprit: {describe_halt(halt)}."]
  }
}

pub fn describe_halt(halt: Halt) -> Text {
  match halt {
    :interrupted => "the search was interrupted"
    :lab_broke(problem) => printf.replace_control_chars(problem)
    :fillers_failed(failure) => "the baseline's fillers kept failing: {failure.describe()}"
  }
}

fn describe_culprit(answer: Answer) -> List<Text> {
  verdict = if answer.is_minimal {
    "Every set with one flag fewer was measured fast."
  } else {
    "It may not need all of these flags: a set with one flag fewer is undecided."
  }

  ["Culprit: {flag_list(answer.culprit.flags)}", verdict]
}

// This section has no title.
fn key_intervals(answer: Answer) -> Text {
  :timed(interval) = answer.culprit.measurement.reading else panic("a culprit was measured slow")
  """

      baseline   {answer.references.baseline.describe()}
      all flags  {answer.references.slow_build.describe()}
      culprit    {interval.describe()}

    """
}

fn describe_dispute(dispute: Dispute) -> List<Text> {
  reason = if dispute.are_references_apart {
    "the check disagreed"
  } else {
    "in the check, the baseline and the build with all flags were no longer apart"
  }

  [
    "Unconfirmed: {flag_list(dispute.flags)}",
    "The search blamed these flags, but {reason}.",
    "The machine's speed may have changed, or runs may have disturbed each other. Search again.",
  ]
}

fn change_table(changes: [Change]) -> Text {
  var rows: List<List<Text>> = [["set", "search", "check", "flags"]]
  for change in changes {
    rows.push([
      "{change.searched.measurement.number}",
      change.searched.measurement.label(change.searched.verdict),
      change.checked.measurement.label(change.checked.verdict),
      flag_list(change.searched.flags),
    ])
  }

  unicode.format_table(rows, [])
}

fn one_flag_fewer(answer: Answer) -> Text {
  var rows = List<List<Text>>()
  for index, flag in answer.culprit.flags {
    measurement = answer.one_fewer[index].measurement
    rows.push([
      "without {spelled(flag.text)}",
      "{measurement.name()}",
      answer.one_fewer[index].verdict.name,
      evidence(measurement),
    ])
  }

  unicode.format_table(rows, [])
}

pub fn measurement_table(listed: [Row]) -> Text {
  if listed.is_empty() { return "" }

  var rows: List<List<Text>> = [["set", "verdict", "interval", "median", "retests", "flags"]]
  for row in listed {
    measurement = row.measurement
    rows.push([
      match measurement.phase {
        :search => "{measurement.number}"
        :check => "{measurement.number} (check)"
      },
      measurement.label(row.verdict),
      evidence(measurement),
      if measurement.reading is :timed(interval) {
        "{milliseconds(interval.median)} ms"
      } else {
        "-"
      },
      "{measurement.retests}",
      flag_list(row.flags),
    ])
  }

  unicode.format_table(rows, [])
}

pub fn run_log(attempts: [Attempt]) -> Text {
  section("Run log", attempts.map(attempt => log_entry(attempt)).join(""))
}

fn log_entry(attempt: Attempt) -> Text {
  measurement = attempt.measurement
  kind = if measurement.retests == 0 { "test" } else { "retest {measurement.retests}" }
  label = measurement.label(attempt.verdict)
  heading = "{measurement.name()}, {kind}: {label}, {evidence(measurement)}"
  match measurement.reading {
    :timed(_) =>
      "{heading}, new runs: {attempt.new_runs.map(time => milliseconds(time)).join(" ")}\n"
    :failed(failure) => {
      output = failure.output.replace("\t", "    ")
      lines = output.lines()
      shown = lines.last_items(shown_output_lines)
      "{heading}\n" + shown.map(line => "  | {printf.replace_control_chars(line)}\n").join("")
    }
  }
}

fn evidence(measurement: Measurement) -> Text {
  match measurement.reading {
    :timed(interval) => interval.describe()
    :failed(failure) => failure.describe()
  }
}

pub fn flag_list(flags: [Flag]) -> Text {
  if flags.is_empty() { return "(none)" }
  flags.map(flag => spelled(flag.text)).join(" ")
}

// The result is safe to print, and bash reads it as the flag, byte for byte. The unsafe characters
// include those that stand for bytes which aren't UTF-8.
fn spelled(flag: Str) -> Text {
  if not flag.chars.any(char => char.is_unsafe_to_print()) { return quoted(flag) }

  var escaped = ""
  for char in flag.chars {
    if char.is_unsafe_to_print() {
      for byte in system.raw_name_bytes("{char}") { escaped.add("\\{Int(byte).to_radix(8, 3)}") }
    } else {
      if char is '\\' | '\'' { escaped.push('\\') }
      escaped.push_char(char)
    }
  }

  "$'{escaped}'"
}

// Quotes a flag so that it can be pasted into a shell. shlex also quotes for an "=", which many
// flags have, but that's only special in a command's first word.
pub fn quoted(flag: Str) -> Text {
  plain = flag.replace("=", "-")
  if shlex.quote(plain) == plain { flag } else { shlex.quote(flag) }
}
