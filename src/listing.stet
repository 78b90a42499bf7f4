// What the report says, before it's put into words.
import search/check { CheckedFindings }
import search/flag { Flag }
import search/journal { Attempt, Journal, Measurement, attempts_of }
import search/measure { Plan, keeps_to }
import search/subset { Subset }
import search/verdict { References, Verdict }

pub data Row { measurement: Measurement, verdict: Verdict, flags: List<Flag> }

// `one_fewer[i]` is the culprit without its flag i. These are the search's rows, except for a set
// that was fast there and not in the check.
pub data Answer { culprit: Row, references: References, one_fewer: List<Row>, is_minimal: Bool }

// A culprit that the check didn't confirm, and the sets whose verdicts changed.
pub data Dispute { flags: List<Flag>, are_references_apart: Bool, changes: List<Change> }
pub data Change { searched: Row, checked: Row }

pub data Listing {
  answer: Answer?,
  dispute: Dispute?,
  undecided: List<Row>,
  checked: List<Row>,
  measured: List<Row>,
  log: List<Attempt>,
  check_log: List<Attempt>,
}

pub fn Listing.of(findings: CheckedFindings, plan: Plan) -> Listing {
  proved require keeps_to(findings.searched, plan) and keeps_to(findings.checked, plan)

  // Every set is listed once for the search and once for the check, and the undecided ones again.
  claim lists(result.measured, result.log, findings.searched, plan)
  claim lists(result.checked, result.check_log, findings.checked, plan)
  claim result.undecided
    == (result.measured + result.checked).filter(row => row.verdict == :undecided)

  claim if findings.conclusion is :confirmed(culprit) {
    result.answer is some(answer) and is_about(answer, culprit, findings, plan)
  } else {
    result.answer is none
  }

  claim if findings.conclusion is :unconfirmed(suspect) {
    result.dispute is some(dispute) and dispute.flags == suspect.picked_from(plan.flags)
  } else {
    result.dispute is none
  }

  measured = rows_of(findings.searched, plan)
  checked = rows_of(findings.checked, plan)
  Listing {
    answer: if findings.conclusion is :confirmed(culprit) {
      answer_for(culprit, findings, plan)
    } else {
      none
    },
    dispute: if findings.conclusion is :unconfirmed(suspect) {
      dispute_over(suspect, findings, plan)
    } else {
      none
    },
    undecided: (measured + checked).filter(row => row.verdict == :undecided),
    checked,
    measured,
    log: findings.searched.attempts,
    check_log: findings.checked.attempts,
  }
}

pub spec fn lists(rows: [Row], log: [Attempt], journal: Journal, plan: Plan) -> Bool {
  rows.size == journal.latest.size
    and (every at, measurement in journal.latest.values() {
      shows(rows[at], measurement.subset, journal, plan)
    })
    and log == journal.attempts
    and every row in rows {
      follows_from(
        attempts_of(row.measurement.number, log),
        row,
        journal.lacks_a_reference(plan.flags.size),
      )
    }
}

spec fn shows(row: Row, subset: Subset, journal: Journal, plan: Plan) -> Bool {
  journal.latest.get(subset) == row.measurement
    and journal.verdict(subset) == row.verdict
    and row.flags == subset.picked_from(plan.flags)
}

// The set's entries in the run log give its retest count, its verdict, and its interval or failure.
// The log only shows the runs of an entry that didn't fail. If a reference fails later, a set goes
// back to being undecided.
spec fn follows_from(entries: [Attempt], row: Row, lacks_a_reference: Bool) -> Bool {
  entries.size == row.measurement.retests + 1
    and (entries[entries.size - 1].verdict == row.verdict
      or (lacks_a_reference and row.verdict == :undecided))
    and entries[entries.size - 1].measurement.reading == row.measurement.reading
    and if row.measurement.reading is :timed(interval) {
      interval.is_of(entries.flat_map(entry => entry.new_runs))
        and every entry in entries { entry.measurement.reading is :timed(_) }
    }
}

spec fn is_about(answer: Answer, culprit: Subset, findings: CheckedFindings, plan: Plan) -> Bool {
  shows(answer.culprit, culprit, findings.searched, plan)
    and findings.searched.references == answer.references
    and answer.one_fewer.size == culprit.size()
    and (every index, row in answer.one_fewer {
      row.measurement.subset.indexes == culprit.indexes.without(index)
        and sums_up(row, row.measurement.subset, findings, plan)
    })
    and answer.is_minimal == every row in answer.one_fewer { row.verdict == :fast }
}

// It's one of the set's two rows, and is only fast if both are.
spec fn sums_up(row: Row, subset: Subset, findings: CheckedFindings, plan: Plan) -> Bool {
  (shows(row, subset, findings.searched, plan) or shows(row, subset, findings.checked, plan))
    and (row.verdict == :fast)
      == (findings.searched.verdict(subset) == :fast and findings.checked.verdict(subset) == :fast)
}

fn answer_for(culprit: Subset, findings: CheckedFindings, plan: Plan) -> Answer {
  claim is_about(result, culprit, findings, plan)

  Answer {
    culprit: row_of(culprit, findings.searched, plan),
    references: findings.searched.references
      else panic("a culprit was compared with the references"),
    one_fewer: List.filled_by(
      culprit.size(),
      index => smaller_row(culprit.without(index), findings, plan),
    ),
    is_minimal: findings.is_known_minimal(culprit),
  }
}

fn smaller_row(subset: Subset, findings: CheckedFindings, plan: Plan) -> Row {
  claim result.measurement.subset == subset and sums_up(result, subset, findings, plan)

  is_in_doubt =
    findings.searched.verdict(subset) == :fast and findings.checked.verdict(subset) != :fast
  if is_in_doubt { return row_of(subset, findings.checked, plan) }
  row_of(subset, findings.searched, plan)
}

fn dispute_over(suspect: Subset, findings: CheckedFindings, plan: Plan) -> Dispute {
  changes = findings.checked.latest.keys()
    .filter(subset => findings.checked.verdict(subset) != findings.searched.verdict(subset))
    .map(subset => Change {
      searched: row_of(subset, findings.searched, plan),
      checked: row_of(subset, findings.checked, plan),
    })

  Dispute {
    flags: suspect.flags(plan.flags),
    are_references_apart: findings.checked.references is not none,
    changes,
  }
}

pub fn rows_of(journal: Journal, plan: Plan) -> List<Row> {
  proved require keeps_to(journal, plan)
  claim lists(result, journal.attempts, journal, plan)

  journal.latest.values().map(measurement => row_of(measurement.subset, journal, plan))
}

fn row_of(subset: Subset, journal: Journal, plan: Plan) -> Row {
  claim shows(result, subset, journal, plan)

  measurement = journal.latest[subset]
  Row { measurement, verdict: journal.verdict_of(measurement), flags: subset.flags(plan.flags) }
}
