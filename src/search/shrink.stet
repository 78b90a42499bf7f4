// Delta debugging: narrows the flags to a slow set from which no one flag can be dropped.
pub module

import ./journal { Journal }
import ./lab { Build, Lab, are_different, has_seen_a_reference_fail, outcomes_of }
import ./measure {
  Plan, Progress, are_all_finished, are_distinct, gains_from, has_both_references, is_allowed,
  is_from, keeps_to, measure, measure_references,
}
import ./plain_search { agrees_with, has_each_smaller, is_on_path, plain_culprit, stays_on_path }
import ./subset { Subset, pieces_of }
import ./trial { FillerLog, Halt, Reference, build_fillers, has_reason_to_halt }

pub type Ending = found(culprit: Subset) | no_slowdown | reference_failed(Reference) | halted(Halt)

pub data Findings { journal: Journal, ending: Ending }

pub fn search(plan: Plan) -> Findings uses Lab, Progress, FillerLog {
  // The answer follows from the journal.
  claim if result.ending is :found(culprit) { is_culprit(culprit, result.journal) }
  claim if result.ending is :found(culprit) {
    is_plain_culprit(culprit, result.journal, plan.flags.size)
  }

  claim if plan.jobs == 1 and result.ending is :found(culprit) {
    is_smallest_slow(culprit, result.journal)
  }

  claim is_explained(result.ending, result.journal, plan.flags.size)
  claim if result.ending is :halted(_) { has_reason_to_halt() }

  // The journal follows from what the lab said.
  claim result.journal.has_true_references(plan.flags.size)
  claim every _, measurement in result.journal.latest {
    is_from(Lab.run.calls, measurement, plan, is_whole: result.ending is :found(_) | :no_slowdown)
  }

  claim keeps_to(result.journal, plan)
  claim if result.ending is :found(_) | :no_slowdown { are_all_finished(result.journal, plan) }

  // No batch follows one in which a reference failed, and that failure is the ending.
  claim before Lab.run(_, _, _) { not has_seen_a_reference_fail() }
  claim has_seen_a_reference_fail() == (result.ending is :reference_failed(_))

  // No batch has too many commands, or two for one folder.
  claim before Lab.run(_, builds, fillers) { builds.size <= plan.jobs and fillers.size < plan.jobs }
  claim before Lab.run(_, builds, fillers) { are_different(builds + fillers) }

  // Benchmarks run alone, unless the plan says otherwise.
  claim before Lab.run(stage, builds, fillers) {
    if stage == :benchmark and not plan.side_by_side { builds.size <= 1 and fillers.is_empty() }
  }

  // Every benchmark is run under one load: with the same fillers, and no more sets than they cover.
  claim build_fillers.calls.size <= 1
  claim before Lab.run(stage, builds, fillers) {
    if stage == :benchmark {
      builds.size <= fillers.size + 1 and last build_fillers returned built and built == fillers
    }
  }

  var journal = Journal.new()
  ending = find_ending(edit journal, plan) catch halt { Ending.halted(halt) }
  Findings { journal, ending }
}

// It was measured slow. Each set with one flag fewer was measured too, and wasn't slow.
spec fn is_culprit(culprit: Subset, journal: Journal) -> Bool {
  journal.verdict(culprit) == :slow and every index in 0..culprit.size() {
    journal.verdict(culprit.without(index)) is some(:fast | :undecided)
  }
}

// It's what the plain search finds, whatever the sets that weren't measured are like. That has no
// jobs, so two searches whose verdicts agree have the same culprit.
spec fn is_plain_culprit(culprit: Subset, journal: Journal, flag_count: Int) -> Bool {
  opaque
  every slow: List<List<Int>> {
    if agrees_with(slow, journal) { culprit.indexes == plain_culprit(slow, flag_count) }
  }
}

// No set with fewer flags was measured slow. With several jobs, one measured early can be.
spec fn is_smallest_slow(culprit: Subset, journal: Journal) -> Bool {
  every subset, _ in journal.latest {
    journal.verdict(subset) != :slow or subset.size() >= culprit.size()
  }
}

// It only goes without a culprit for the reason that it gives.
spec fn is_explained(ending: Ending, journal: Journal, flag_count: Int) -> Bool {
  match ending {
    :found(_) => journal.references is not none
    :no_slowdown => journal.references is none and journal.shows_no_slowdown(flag_count)
    :reference_failed(reference) => journal.shows_failure_of(reference, flag_count)
    :halted(_) => true
  }
}

fn find_ending(edit journal: Journal, plan: Plan) -> Ending {
  proved require journal.latest.is_empty() and journal.references is none
  claim before Lab.run(_, _, _) { not has_seen_a_reference_fail() }
  claim has_seen_a_reference_fail() == (succeeds and result is :reference_failed(_))
  claim if succeeds and result is :found(culprit) { is_culprit(culprit, journal) }
  claim every _, measurement in journal.latest {
    is_from(
      Lab.run.calls,
      measurement,
      plan,
      is_whole: succeeds and result is :found(_) | :no_slowdown,
    )
  }

  claim if succeeds and result is :found(culprit) {
    is_plain_culprit(culprit, journal, plan.flags.size)
  }

  claim if succeeds and plan.jobs == 1 and result is :found(culprit) {
    is_smallest_slow(culprit, journal)
  }

  claim if succeeds {
    result is not :halted(_) and is_explained(result, journal, plan.flags.size)
  }

  claim journal.has_true_references(plan.flags.size) and keeps_to(journal, plan)
  claim if succeeds and result is :found(_) | :no_slowdown { are_all_finished(journal, plan) }

  fillers = build_fillers(plan.load() - 1)
  if measure_references(edit journal, plan, fillers) is some(reference) {
    return :reference_failed(reference)
  }

  if journal.references is none { return :no_slowdown }

  spec earlier = journal
  spec earlier_calls = Lab.run.calls

  // allow(slow-guard): it only looks up the two references, once.
  culprit = narrow(edit journal, plan, fillers) catch halt {
    proof stays_from(earlier_calls, Lab.run.calls, earlier, journal, plan, false)
    fail halt
  }

  proof stays_from(earlier_calls, Lab.run.calls, earlier, journal, plan, true)
  :found(culprit)
}

// The references and the later sets were measured by different calls, which don't mix.
proof fn stays_from(
  earlier_calls: [CallOf<Lab.run>],
  calls: [CallOf<Lab.run>],
  earlier: Journal,
  journal: Journal,
  plan: Plan,
  is_whole: Bool,
) {
  require earlier_calls.size <= calls.size and calls[..earlier_calls.size] == earlier_calls
  require earlier.is_numbered() and journal.keeps_verdicts_of(earlier)
  require every _, measurement in earlier.latest { is_from(earlier_calls, measurement, plan, true) }
  require every build: Build {
    build.is_filler
      or build.number <= earlier.latest.size
      or outcomes_of(build, earlier_calls) == []
  }

  require gains_from(calls[earlier_calls.size..], journal, earlier, plan, is_whole)
  claim every _, measurement in journal.latest { is_from(calls, measurement, plan, is_whole) }

  prove calls == earlier_calls + calls[earlier_calls.size..]
  prove every build: Build {
    outcomes_of(build, calls)
      == outcomes_of(build, earlier_calls) + outcomes_of(build, calls[earlier_calls.size..])
  }
}

// Cuts the suspect into parts, and goes on from the first slow part or complement. If there's none,
// it cuts finer, until the complements are the sets with one flag fewer.
//
// With several jobs, the journal also has sets that were measured early. They only
// count once the search has `passed` them or stopped at one, so its path doesn't depend on `jobs`.
fn narrow(edit journal: Journal, plan: Plan, fillers: [Build]) -> Subset {
  require journal.verdict(Subset.first(plan.flags.size)) == :slow
  require journal.verdict(Subset.first(0)) == :fast
  proved require is_settled(journal, plan)
  proved require every subset, _ in journal.latest {
    subset.is_first(0) or subset.is_first(plan.flags.size)
  }

  claim before Lab.run(stage, builds, beside) { is_allowed(stage, builds, beside, fillers, plan) }
  claim if fails { has_reason_to_halt() }
  claim gains_from(Lab.run.calls, journal, old journal, plan, succeeds)
  claim before Lab.run(_, _, _) { not has_seen_a_reference_fail() }
  claim not has_seen_a_reference_fail()
  claim if succeeds and plan.jobs == 1 { is_smallest_slow(result, journal) }
  claim if succeeds { is_plain_culprit(result, journal, plan.flags.size) }
  claim if succeeds { is_culprit(result, journal) and is_settled(journal, plan) }
  claim journal.keeps_verdicts_of(old journal) and keeps_to(journal, plan)

  var suspect = Subset.first(plan.flags.size), passed = Set.of([Subset.first(0)]), part_count = 2
  spec var tried: [[Int]] = [[]]
  prove suspect.indexes == range_list(0, plan.flags.size)
  while not has_tried_dropping_each_flag(suspect, passed) {
    decreases (
      suspect.size(),
      max(suspect.size() - part_count, 0),
      Int(not has_each_smaller(tried, suspect.indexes)),
    )
    invariant suspect.size() == 1 or 2 <= part_count <= suspect.size()
    invariant journal.verdict(suspect) == :slow and not has_seen_a_reference_fail()
    invariant if plan.jobs == 1 { is_smallest_slow(suspect, journal) }
    invariant are_indexes_of(tried, passed) and tried.has([])
    invariant is_on_path(journal, plan.flags.size, suspect.indexes, tried, part_count)
    invariant gains_from(Lab.run.calls, journal, old journal, plan, true)
    invariant journal.keeps_verdicts_of(old journal) and is_settled(journal, plan)
    invariant every subset in passed { journal.verdict(subset) is some(:fast | :undecided) }

    candidates = suspect.parts_and_complements(part_count)
    spec earlier = journal
    spec pieces = pieces_of(suspect.indexes, part_count)
    at = measure_until_slow(edit journal, plan, fillers, candidates)
    proof stays_on_path(
      earlier, journal, plan.flags.size, suspect.indexes, tried, part_count, candidates, at,
    )
    passed.extend(candidates[..at])
    spec tried = tried + pieces[..at]
    if at == candidates.size {
      prove pieces[..at] == pieces
      part_count = min(2 * part_count, suspect.size())
    } else {
      suspect = candidates[at]
      part_count = if at < part_count { 2 } else { max(part_count - 1, 2) }
    }
  }

  suspect
}

spec fn is_settled(journal: Journal, plan: Plan) -> Bool {
  keeps_to(journal, plan) and journal.is_numbered() and are_all_finished(journal, plan)
}

spec fn are_indexes_of(sets: [[Int]], subsets: Set<Subset>) -> Bool {
  (every subset in subsets { sets.has(subset.indexes) }) and every set in sets {
    any subset in subsets { subset.indexes == set }
  }
}

fn has_tried_dropping_each_flag(suspect: Subset, passed: Set<Subset>) -> Bool {
  claim result == every index in 0..suspect.size() {
    any subset in passed { subset.indexes == suspect.indexes.without(index) }
  }

  claim result == every index in 0..suspect.size() { passed.has(suspect.without(index)) }

  for index in 0..suspect.size() {
    if not passed.has(suspect.without(index)) { return false }
  }

  true
}

// Returns how many candidates come before the first slow one. When it comes to one that's new, it
// measures the next few new ones with it.
fn measure_until_slow(
  edit journal: Journal,
  plan: Plan,
  fillers: [Build],
  candidates: [Subset],
) -> Size {
  proved require is_settled(journal, plan) and has_both_references(journal, plan)
  claim before Lab.run(stage, builds, beside) { is_allowed(stage, builds, beside, fillers, plan) }
  claim before Lab.run(_, _, _) { not has_seen_a_reference_fail() }
  claim not has_seen_a_reference_fail()
  claim journal.keeps_verdicts_of(old journal) and keeps_to(journal, plan)
  claim if fails { has_reason_to_halt() }
  claim gains_from(Lab.run.calls, journal, old journal, plan, succeeds)
  claim if succeeds {
    result <= candidates.size
      and is_settled(journal, plan)
      and (every i in 0..result { journal.verdict(candidates[i]) is some(:fast | :undecided) })
      and (result == candidates.size or journal.verdict(candidates[result]) == :slow)
  }

  // One job measures nothing early.
  claim if succeeds and plan.jobs == 1 {
    every subset, _ in journal.latest {
      (old journal).latest.has(subset)
        or journal.verdict(subset) != :slow
        or candidates.get(result) == subset
    }
  }

  for at, candidate in candidates {
    invariant if plan.jobs == 1 {
      every subset, _ in journal.latest {
        (old journal).latest.has(subset) or journal.verdict(subset) != :slow
      }
    }

    invariant journal.keeps_verdicts_of(old journal) and is_settled(journal, plan)
    invariant gains_from(Lab.run.calls, journal, old journal, plan, true)
    invariant not has_seen_a_reference_fail()
    invariant every i in 0..at { journal.verdict(candidates[i]) is some(:fast | :undecided) }

    if not journal.latest.has(candidate) {
      measure(edit journal, plan, fillers, first_unmeasured(candidates[at..], journal, plan.jobs))
    }

    verdict = journal.verdict(candidate) else panic("the candidate has been measured")
    if verdict == :slow { return at }
  }

  candidates.size
}

fn first_unmeasured(candidates: [Subset], journal: Journal, count: Int) -> List<Subset> {
  claim are_distinct(result) and every subset in result { not journal.latest.has(subset) }

  claim if count >= 0 { result.size <= count }
  claim if count > 0 and candidates.first() is some(first) and not journal.latest.has(first) {
    result.first() == first
  }

  var found = List<Subset>()
  for candidate in candidates {
    if found.size == count { break }
    if not journal.latest.has(candidate) { found.push_unique(candidate) }
  }

  found
}
