// Writes the report of --all: the culprits and the rest, the last check, and each round's report.
import search/last_check { Doubt, Ruling }
import search/measure { Plan }
import search/survey { Survey }
import ./listing { rows_of }
import ./report {
  Report, describe_halt, flag_list, measurement_table, reference_failure, run_log, section,
}

pub fn write(survey: Survey, plan: Plan) -> Text {
  proved require survey.keeps_to(plan)

  reports = survey.rounds.map(round => Report.of_search(round.findings, round.plan))
  headlines: List<Text> = if survey.culprits.is_empty() {
    [reports[survey.deciding_round()].opening[0]]
  } else {
    survey.culprits.map(culprit => "Culprit: {flag_list(culprit.flags(plan.flags))}")
  }

  opening = headlines + describe_rest(survey, flag_list(plan.with_always(survey.rest)))
  var sections = List<Text>()
  if survey.ending is :checked(last) {
    sections.push(section("Last check", measurement_table(rows_of(last.journal, plan))))
    sections.push(run_log(last.journal.attempts))
  }

  for at, round in survey.rounds {
    sections.push("\nRound {at + 1}: {flag_list(round.plan.flags)}\n{reports[at].to_text()}")
  }

  Report { opening, sections }.to_text(plan.always)
}

fn describe_rest(survey: Survey, flags: Str) -> List<Text> {
  last_round = survey.rounds.size
  reason = match survey.ending {
    :no_culprit => return []
    :checked(last) => why_not_cleared(last.ruling) else return ["Keep: {flags}"]
    :rest_failed => "The build with these flags, or its benchmark, failed in round {last_round}."
    :stopped => match survey.rounds[last_round - 1].findings.conclusion {
      :halted(halt) => "It stopped in round {last_round}: {describe_halt(halt)}."
      :reference_failed(_) => "It stopped in round {last_round}: {reference_failure}."
      :confirmed(_) | :unconfirmed(_) | :no_slowdown => panic("that round didn't finish")
    }
  }

  ["Not cleared: {flags}", reason]
}

// Returns none if the rest is cleared.
fn why_not_cleared(ruling: Ruling) -> Text? {
  match ruling {
    :cleared => none
    :doubted(doubt) => "In the last check, {describe_doubt(doubt)}."
    :reference_failed => "It stopped in the last check: {reference_failure}."
    :halted(halt) => "It stopped in the last check: {describe_halt(halt)}."
  }
}

table describe_doubt(doubt: Doubt) -> Str {
  :failed             => "the build with these flags, or its benchmark, failed"
  :references_overlap => "the build with all flags wasn't measurably slower than the baseline"
  :slow               => "these flags were slow"
  :undecided          => "these flags stayed undecided"
  :above_baseline     => "these flags were fast, but still measurably slower than the baseline"
  :too_noisy          => "the times were too noisy to clear these flags"
}
