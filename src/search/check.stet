// Checks the search's culprit. The search compares each set with references that were timed long
// before it, so a change in the machine's speed can get innocent flags blamed.
pub module

import ./journal { Journal }
import ./lab { Lab }
import ./measure { Plan, Progress, are_distinct, measure_again }
import ./shrink { search }
import ./subset { Subset }
import ./trial { FillerLog, Halt }

pub type Conclusion =
  | confirmed(culprit: Subset)
  | unconfirmed(suspect: Subset)
  | no_slowdown
  | reference_failed
  | halted(Halt)

// `checked` is empty if the search found no culprit.
pub data CheckedFindings { searched: Journal, checked: Journal, conclusion: Conclusion }

// Every set with one flag fewer was fast in both the search and the check.
pub fn CheckedFindings.is_known_minimal(self, culprit: Subset) -> Bool {
  @searched.is_known_minimal(culprit) and @checked.is_known_minimal(culprit)
}

pub fn search_and_check(plan: Plan) -> CheckedFindings uses Lab, Progress, FillerLog {
  findings = search(plan)
  var checked = Journal.new()
  conclusion: Conclusion = match findings.ending {
    :found(suspect) => check(edit checked, findings.journal, plan, suspect) catch halt {
      Conclusion.halted(halt)
    }
    :no_slowdown => :no_slowdown
    :reference_failed => :reference_failed
    :halted(halt) => :halted(halt)
  }

  CheckedFindings { searched: findings.journal, checked, conclusion }
}

fn check(edit checked: Journal, searched: Journal, plan: Plan, suspect: Subset) -> Conclusion {
  proved require checked.latest.is_empty() and checked.references is none

  measure_again(edit checked, searched, plan, sets_to_check(suspect, searched, plan.flags.size))
  if checked.has_failed_reference(plan.flags.size) { return :reference_failed }
  if confirms(checked, suspect) { :confirmed(suspect) } else { :unconfirmed(suspect) }
}

// A set with two roles is there once. One that failed in the search isn't tried again.
fn sets_to_check(suspect: Subset, searched: Journal, flag_count: Size) -> List<Subset> {
  claim are_distinct(result)

  one_fewer = suspect.with_one_flag_fewer()
  working = one_fewer.filter(subset => searched.latest[subset].reading is :timed(_))
  Set.of([Subset.first(0), Subset.first(flag_count), suspect] + working).keys()
}

fn confirms(checked: Journal, suspect: Subset) -> Bool {
  checked.verdict(suspect) == :slow
    and suspect.with_one_flag_fewer().all(subset => checked.verdict(subset) != :slow)
}
