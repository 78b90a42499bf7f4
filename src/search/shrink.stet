// Delta debugging: narrows the flags to a slow set from which no one flag can be dropped.
pub module

import ./journal { Journal }
import ./lab { Build, Lab }
import ./measure { Plan, Progress, measure, measure_references }
import ./subset { Subset }
import ./trial { FillerLog, Halt, build_fillers }

pub type Ending = found(culprit: Subset) | no_slowdown | reference_failed | halted(Halt)

pub data Findings { journal: Journal, ending: Ending }

pub fn search(plan: Plan) -> Findings uses Lab, Progress, FillerLog {
  claim if result.ending is :found(culprit) { is_culprit(culprit, result.journal) }
  claim before Lab.run(_, builds, fillers) { builds.size <= plan.jobs and fillers.size < plan.jobs }

  // Every benchmark is run under one load: with the same fillers, and no more sets than they cover.
  claim build_fillers.calls.size <= 1
  claim before Lab.run(stage, builds, fillers) {
    if stage == :benchmark {
      builds.size <= fillers.size + 1 and last build_fillers returned built and built == fillers
    }
  }

  var journal = Journal {}
  ending = find_ending(edit journal, plan) catch halt { Ending.halted(halt) }
  Findings { journal, ending }
}

// It was measured slow, and no smaller set was. Each set with one flag fewer was measured too.
spec fn is_culprit(culprit: Subset, journal: Journal) -> Bool {
  journal.verdict(culprit) == :slow
    and (every other, _ in journal.latest {
      if journal.verdict(other) == :slow { other.size() >= culprit.size() }
    })
    and every index in 0..culprit.size() {
      journal.verdict(culprit.without(index)) is some(:fast | :undecided)
    }
}

fn find_ending(edit journal: Journal, plan: Plan) -> Ending {
  claim if succeeds and result is :found(culprit) { is_culprit(culprit, journal) }

  fillers = build_fillers(plan.load() - 1)
  measure_references(edit journal, plan, fillers)
  if journal.references is not none { return :found(narrow(edit journal, plan, fillers)) }
  has_failure = journal.latest.any((_, measurement) => measurement.reading is :failed(_))
  if has_failure { :reference_failed } else { :no_slowdown }
}

// Cuts the smallest slow set into parts, and looks for a slow part or complement. If there's none,
// it cuts finer, until the complements are the sets with one flag fewer.
fn narrow(edit journal: Journal, plan: Plan, fillers: [Build]) -> Subset {
  claim if succeeds { is_culprit(result, journal) }

  var part_count = 2
  loop {
    suspect = journal.smallest_slow() else panic("the slow build is slow")
    if has_tried_dropping_each_flag(suspect, journal) { return suspect }

    candidates = suspect.parts_and_complements(part_count)
    part_count = match measure_until_slow(edit journal, plan, fillers, candidates) {
      none => min(2 * part_count, suspect.size())
      some(smaller) if candidates[..part_count].has(smaller) => 2
      some(_) => max(part_count - 1, 2)
    }
  }
}

fn has_tried_dropping_each_flag(suspect: Subset, journal: Journal) -> Bool {
  claim result == every index in 0..suspect.size() { journal.latest.has(suspect.without(index)) }

  for index in 0..suspect.size() {
    if not journal.latest.has(suspect.without(index)) { return false }
  }

  true
}

// Measures the candidates that are new, `jobs` at a time, and stops when a group has a slow one.
fn measure_until_slow(
  edit journal: Journal,
  plan: Plan,
  fillers: [Build],
  candidates: [Subset],
) -> Subset? {
  unmeasured = candidates.filter(candidate => not journal.latest.has(candidate))
  for group in unmeasured.chunks(plan.jobs) {
    measure(edit journal, plan, fillers, group)
    if group.any(subset => journal.verdict(subset) == :slow) { return journal.smallest_slow() }
  }

  none
}
