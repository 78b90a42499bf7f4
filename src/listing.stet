// What the report says, before it's put into words.
import search/journal { Attempt, Journal, Measurement, attempts_of }
import search/measure { Plan, keeps_to }
import search/shrink { Findings }
import search/subset { Subset }
import search/verdict { References, Verdict }

pub data Row { measurement: Measurement, verdict: Verdict, flags: List<Text> }

// `one_fewer[i]` is the culprit without its flag i.
pub data Answer { culprit: Row, references: References, one_fewer: List<Row>, is_minimal: Bool }

pub data Listing { answer: Answer?, undecided: List<Row>, measured: List<Row>, log: List<Attempt> }

pub fn Listing.of(findings: Findings, plan: Plan) -> Listing {
  spec known = findings.journal
  proved require keeps_to(known, plan)

  // Every set is listed once, and the undecided ones again.
  claim result.measured.size == known.latest.size
  claim every at, measurement in known.latest.values() {
    shows(result.measured[at], measurement.subset, known, plan)
  }

  claim result.undecided == result.measured.filter(row => row.verdict == :undecided)

  claim result.log == known.attempts
  claim every row in result.measured {
    follows_from(attempts_of(row.measurement.number, result.log), row)
  }

  claim if findings.ending is :found(culprit) {
    result.answer is some(answer) and is_about(answer, culprit, known, plan)
  } else {
    result.answer is none
  }

  journal = findings.journal
  measured = journal.latest.values().map(measurement => row_of(measurement.subset, journal, plan))
  Listing {
    answer: if findings.ending is :found(culprit) {
      answer_for(culprit, journal, plan)
    } else {
      none
    },
    undecided: measured.filter(row => row.verdict == :undecided),
    measured,
    log: journal.attempts,
  }
}

spec fn shows(row: Row, subset: Subset, journal: Journal, plan: Plan) -> Bool {
  journal.latest.get(subset) == row.measurement
    and journal.verdict(subset) == row.verdict
    and row.flags == subset.picked_from(plan.flags)
}

// The set's entries in the run log give its retest count, its verdict, and its interval or failure.
// The log only shows the runs of an entry that didn't fail.
spec fn follows_from(entries: [Attempt], row: Row) -> Bool {
  entries.size == row.measurement.retests + 1
    and entries[entries.size - 1].verdict == row.verdict
    and entries[entries.size - 1].measurement.reading == row.measurement.reading
    and if row.measurement.reading is :timed(interval) {
      interval.is_of(entries.flat_map(entry => entry.new_runs))
        and every entry in entries { entry.measurement.reading is :timed(_) }
    }
}

spec fn is_about(answer: Answer, culprit: Subset, journal: Journal, plan: Plan) -> Bool {
  shows(answer.culprit, culprit, journal, plan)
    and journal.references == answer.references
    and answer.one_fewer.size == culprit.size()
    and (every index, row in answer.one_fewer {
      row.measurement.subset.positions == culprit.positions.without(index)
        and shows(row, row.measurement.subset, journal, plan)
    })
    and answer.is_minimal == every row in answer.one_fewer { row.verdict == :fast }
}

fn answer_for(culprit: Subset, journal: Journal, plan: Plan) -> Answer {
  claim is_about(result, culprit, journal, plan)

  Answer {
    culprit: row_of(culprit, journal, plan),
    references: journal.references else panic("a culprit was compared with the references"),
    one_fewer: List.filled_by(
      culprit.size(),
      index => row_of(culprit.without(index), journal, plan),
    ),
    is_minimal: journal.is_known_minimal(culprit),
  }
}

fn row_of(subset: Subset, journal: Journal, plan: Plan) -> Row {
  claim shows(result, subset, journal, plan)

  measurement = journal.latest[subset]
  Row { measurement, verdict: journal.verdict_of(measurement), flags: subset.flags(plan.flags) }
}
