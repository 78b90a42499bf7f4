// Writes the report of --all: the culprits and the rest, the last check, and each round's report.
import search/last_check { Doubt, Ruling }
import search/measure { Plan }
import search/survey { Survey }
import ./listing { rows_of }
import ./report {
  describe_halt, flag_list, log_entry, measurement_table, note_always, reference_failure, section,
}

pub fn write(survey: Survey, plan: Plan) -> Text {
  proved require survey.keeps_to(plan)

  reports = survey.rounds.map(round => report.write_search(round.findings, round.plan))
  var text = if survey.culprits.is_empty() {
    "{reports[survey.deciding_round()].cut('\n').0}\n"
  } else {
    survey.culprits.map(culprit => "Culprit: {flag_list(culprit.flags(plan.flags))}\n").join("")
  }

  text.add(describe_rest(survey, flag_list(plan.with_always(survey.rest))))
  if survey.ending is :checked(last) {
    text.add(section("Last check", measurement_table(rows_of(last.journal, plan))))
    text.add(section("Run log", last.journal.attempts.map(attempt => log_entry(attempt)).join("")))
  }

  for at, round in survey.rounds {
    text.add("\nRound {at + 1}: {flag_list(round.plan.flags)}\n{reports[at]}")
  }

  note_always(text, plan.always)
}

fn describe_rest(survey: Survey, flags: Str) -> Text {
  last_round = survey.rounds.size
  reason = match survey.ending {
    :no_culprit => return ""
    :checked(last) => why_not_cleared(last.ruling) else return "Keep: {flags}\n"
    :rest_failed => "The build with these flags, or its benchmark, failed in round {last_round}."
    :stopped => match survey.rounds[last_round - 1].findings.conclusion {
      :halted(halt) => "It stopped in round {last_round}: {describe_halt(halt)}."
      :reference_failed(_) => "It stopped in round {last_round}: {reference_failure}."
      :confirmed(_) | :unconfirmed(_) | :no_slowdown => panic("that round didn't finish")
    }
  }

  "Not cleared: {flags}\n{reason}\n"
}

// Returns none if the rest is cleared.
fn why_not_cleared(ruling: Ruling) -> Text? {
  match ruling {
    :cleared => none
    :doubted(doubt) => "In the last check, {describe_doubt(doubt)}."
    :reference_failed => "It stopped in the last check: {reference_failure}."
    :halted(halt) => "It stopped in the last check: {describe_halt(halt)}."
  }
}

table describe_doubt(doubt: Doubt) -> Str {
  :failed             => "the build with these flags, or its benchmark, failed"
  :references_overlap => "the build with all flags wasn't measurably slower than the baseline"
  :slow               => "these flags were slow"
  :undecided          => "these flags stayed undecided"
  :above_baseline     => "these flags were fast, but still measurably slower than the baseline"
  :too_noisy          => "the times were too noisy to clear these flags"
}
