// Checks the search's culprit. The search compares each set with references that were timed long
// before it, so a change in the machine's speed can get innocent flags blamed.
pub module

import ./journal { Journal }
import ./lab { Lab, are_different, has_seen_a_reference_fail }
import ./measure {
  Plan, Progress, are_all_finished, are_distinct, are_level, is_allowed, is_from, keeps_to,
  measure_again,
}
import ./shrink { Ending, search }
import ./subset { Subset }
import ./trial { FillerLog, Halt, Reference, has_reason_to_halt }

pub type Conclusion =
  | confirmed(culprit: Subset)
  | unconfirmed(suspect: Subset)
  | no_slowdown
  | reference_failed(Reference)
  | halted(Halt)

// `checked` is empty if the search found no culprit.
pub data CheckedFindings { searched: Journal, checked: Journal, conclusion: Conclusion }

// Every set with one flag fewer was fast in both the search and the check.
pub fn CheckedFindings.is_known_minimal(self, culprit: Subset) -> Bool {
  @searched.is_known_minimal(culprit) and @checked.is_known_minimal(culprit)
}

pub fn search_and_check(plan: Plan) -> CheckedFindings uses Lab, Progress, FillerLog {
  // There's one search, and only its culprit is checked.
  claim search.calls.size <= 1
  claim any search(searched) returned found {
    searched == plan
      and identical(found.journal, result.searched)
      and goes_on_from(found.ending, result, plan)
  }

  // A culprit was slow twice, and a set with one flag fewer never was.
  claim if result.conclusion is :confirmed(culprit) {
    result.searched.verdict(culprit) == :slow
      and result.checked.verdict(culprit) == :slow
      and every index in 0..culprit.size() {
        result.searched.verdict(culprit.without(index)) is some(:fast | :undecided)
          and result.checked.verdict(culprit.without(index)) != :slow
      }
  }

  claim if result.conclusion is :halted(_) { has_reason_to_halt() }
  claim keeps_to(result.searched, plan) and keeps_to(result.checked, plan)
  claim result.checked.has_true_references(plan.flags.size)

  // No batch follows one in which a reference failed, and that failure is the conclusion.
  claim before Lab.run(_, _, _) { not has_seen_a_reference_fail() }
  claim has_seen_a_reference_fail() == (result.conclusion is :reference_failed(_))

  // No batch has too many commands, or two for one folder. Benchmarks run alone by default.
  claim before Lab.run(_, builds, fillers) { builds.size <= plan.jobs and fillers.size < plan.jobs }
  claim before Lab.run(_, builds, fillers) { are_different(builds + fillers) }
  claim before Lab.run(stage, builds, fillers) {
    if stage == :benchmark and not plan.side_by_side { builds.size <= 1 and fillers.is_empty() }
  }

  findings = search(plan)
  var checked = Journal.new()
  conclusion: Conclusion = match findings.ending {
    :found(suspect) => check(edit checked, findings.journal, plan, suspect) catch halt {
      Conclusion.halted(halt)
    }
    :no_slowdown => :no_slowdown
    :reference_failed(reference) => :reference_failed(reference)
    :halted(halt) => :halted(halt)
  }

  CheckedFindings { searched: findings.journal, checked, conclusion }
}

spec fn goes_on_from(ending: Ending, findings: CheckedFindings, plan: Plan) -> Bool {
  match ending {
    :found(suspect) => findings.conclusion is :halted(_)
      or is_decided_by(findings.checked, findings.conclusion, suspect, findings.searched, plan)
    :no_slowdown => findings.conclusion == :no_slowdown and findings.checked.latest.is_empty()
    :reference_failed(reference) =>
      findings.conclusion == :reference_failed(reference) and findings.checked.latest.is_empty()
    :halted(halt) => findings.conclusion == :halted(halt) and findings.checked.latest.is_empty()
  }
}

// The check had the right sets and, unless a reference failed, all of their tests. The conclusion
// is the one that it shows.
spec fn is_decided_by(
  checked: Journal,
  conclusion: Conclusion,
  suspect: Subset,
  searched: Journal,
  plan: Plan,
) -> Bool {
  spec is_whole = are_level(checked) and is_conclusive(checked, plan) and every subset: Subset {
    if has_role(subset, suspect, searched, plan.flags.size) { checked.latest.has(subset) }
  }

  (every subset, _ in checked.latest { has_role(subset, suspect, searched, plan.flags.size) })
    and match conclusion {
      :confirmed(culprit) => culprit == suspect and is_whole and stands(suspect, checked)
      :unconfirmed(blamed) => blamed == suspect and is_whole and not stands(suspect, checked)
      :reference_failed(reference) => checked.shows_failure_of(reference, plan.flags.size)
      :no_slowdown | :halted(_) => false
    }
}

spec fn has_role(subset: Subset, suspect: Subset, searched: Journal, flag_count: Int) -> Bool {
  subset.is_first(0)
    or subset.is_first(flag_count)
    or subset == suspect
    or (is_one_fewer(subset, suspect) and searched.latest.get(subset)?.reading is some(:timed(_)))
}

spec fn is_one_fewer(subset: Subset, suspect: Subset) -> Bool {
  any index in 0..suspect.size() { subset.indexes == suspect.indexes.without(index) }
}

// Both references were timed, and only count as not apart if they aren't. No retest is owed.
pub spec fn is_conclusive(checked: Journal, plan: Plan) -> Bool {
  (checked.references is not none or checked.shows_no_slowdown(plan.flags.size))
    and are_all_finished(checked, plan)
}

spec fn stands(suspect: Subset, checked: Journal) -> Bool {
  checked.verdict(suspect) == :slow and every subset, _ in checked.latest {
    if is_one_fewer(subset, suspect) { checked.verdict(subset) != :slow }
  }
}

fn check(edit checked: Journal, searched: Journal, plan: Plan, suspect: Subset) -> Conclusion {
  proved require checked.latest.is_empty() and checked.references is none
  claim before Lab.run(_, _, _) { not has_seen_a_reference_fail() }
  claim has_seen_a_reference_fail() == (succeeds and result is :reference_failed(_))
  claim if fails { has_reason_to_halt() }
  claim if succeeds { is_decided_by(checked, result, suspect, searched, plan) }
  claim keeps_to(checked, plan) and checked.has_true_references(plan.flags.size)

  // Its timings are those of its own calls, in which every benchmark runs alone.
  claim every _, measurement in checked.latest {
    measurement.phase == :check
      and is_from(
        Lab.run.calls,
        measurement,
        plan,
        is_whole: succeeds and result is not :reference_failed(_),
      )
  }

  claim before Lab.run(stage, builds, beside) { is_allowed(stage, builds, beside, [], plan) }

  // A set keeps the number that the search gave it.
  claim every subset, measurement in checked.latest {
    searched.latest.get(subset)?.number == measurement.number
  }

  numbers = numbers_of(sets_to_check(suspect, searched, plan.flags.size), searched)
  if measure_again(edit checked, plan, numbers) is some(reference) {
    return :reference_failed(reference)
  }

  if confirms(checked, suspect) { :confirmed(suspect) } else { :unconfirmed(suspect) }
}

// A set with two roles is there once. One that failed in the search isn't tried again.
fn sets_to_check(suspect: Subset, searched: Journal, flag_count: Size) -> List<Subset> {
  claim are_distinct(result)
  claim every subset: Subset {
    result.has(subset) == has_role(subset, suspect, searched, flag_count)
  }

  one_fewer = suspect.with_one_flag_fewer()
  working = one_fewer.filter(subset => searched.latest[subset].reading is :timed(_))
  Set.of([Subset.first(0), Subset.first(flag_count), suspect] + working).keys()
}

fn numbers_of(subsets: [Subset], searched: Journal) -> Map<Subset, Size> {
  claim every subset: Subset { result.has(subset) == subsets.has(subset) }
  claim every subset, number in result { searched.latest.get(subset)?.number == number }

  var numbers = Map<Subset, Size>()
  for subset in subsets { numbers[subset] = searched.latest[subset].number }
  numbers
}

fn confirms(checked: Journal, suspect: Subset) -> Bool {
  claim result == stands(suspect, checked)

  checked.verdict(suspect) == :slow
    and suspect.with_one_flag_fewer().all(subset => checked.verdict(subset) != :slow)
}
