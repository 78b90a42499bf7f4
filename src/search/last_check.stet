// Decides whether the flags that are in no culprit can be kept. A round that finds no slowdown in
// them isn't enough, since noise alone can hide one.
pub module

import ./check { is_conclusive }
import ./journal { Journal }
import ./lab { Lab, has_seen_a_reference_fail }
import ./measure {
  Plan, Progress, are_level, has_no_number_twice, is_allowed, is_from, keeps_to, measure_again,
}
import ./subset { Subset }
import ./trial { FillerLog, Halt, has_reason_to_halt }

// Why the rest isn't cleared, though both references were timed.
pub type Doubt = failed | references_overlap | slow | undecided | above_baseline | too_noisy

pub type Ruling = cleared | doubted(Doubt) | reference_failed | halted(Halt)

pub data LastCheck { journal: Journal, ruling: Ruling }

pub fn check_rest(plan: Plan, rest: Subset) -> LastCheck uses Lab, Progress, FillerLog {
  claim is_ruled_by(result.journal, result.ruling, rest, plan)
  claim if result.ruling is :halted(_) { has_reason_to_halt() }
  claim keeps_to(result.journal, plan) and result.journal.has_true_references(plan.flags.size)

  // Its timings are those of its own builds, whose benchmarks run alone.
  claim every _, measurement in result.journal.latest {
    is_from(Lab.run.calls, measurement, plan, is_whole: result.ruling is :cleared | :doubted(_))
  }

  claim before Lab.run(stage, builds, beside) { is_allowed(stage, builds, beside, [], plan) }

  // No batch follows one in which a reference failed, and that failure is the ruling.
  claim before Lab.run(_, _, _) { not has_seen_a_reference_fail() }
  claim has_seen_a_reference_fail() == (result.ruling == :reference_failed)

  // Flags that are kept were quicker than the slow build, and not wholly above the baseline's
  // median, which a few stalls can't move.
  claim if result.ruling == :cleared {
    result.journal.references is some(both)
      and result.journal.latest.get(rest)?.reading is some(:timed(kept))
      and kept.high < both.slow_build.low
      and kept.low <= both.baseline.median
  }

  // Noise is only given as the reason if that's where the rest still lies after every retest.
  claim (result.ruling == :doubted(:too_noisy))
    == (result.journal.references is some(both)
      and result.journal.latest.get(rest) is some(measurement)
      and result.ruling is not :halted(_)
      and result.journal.verdict(rest) == :fast
      and measurement.reading is :timed(interval)
      and both.baseline.median < interval.low <= both.baseline.high)

  claim if result.ruling == :doubted(:too_noisy) {
    result.journal.latest.get(rest)?.retests == plan.retests
  }

  var journal = Journal.new()
  numbers = numbered_sets(rest, plan.flags.size)
  failed = measure_again(edit journal, plan, numbers, rest) catch halt {
    return LastCheck { journal, ruling: :halted(halt) }
  }

  if failed is not none { return LastCheck { journal, ruling: :reference_failed } }

  // These two steps keep the proof of `is_ruled_by` short.
  prove are_level(journal) and is_conclusive(journal, plan)
  prove every subset: Subset {
    journal.latest.has(subset) == has_role(subset, rest, plan.flags.size)
  }

  ruling = ruling_on(rest, journal)
  LastCheck { journal, ruling }
}

// The check had the right sets and, unless a reference failed, all of their tests. The ruling is
// the one that it shows.
pub spec fn is_ruled_by(journal: Journal, ruling: Ruling, rest: Subset, plan: Plan) -> Bool {
  spec is_whole = are_level(journal) and every subset: Subset {
    journal.latest.has(subset) == has_role(subset, rest, plan.flags.size)
  }

  match ruling {
    :cleared => is_whole and is_conclusive(journal, plan) and clears(journal, rest)
    :doubted(_) => is_whole and is_conclusive(journal, plan) and not clears(journal, rest)
    :reference_failed => journal.lacks_a_reference(plan.flags.size)
      and every subset, _ in journal.latest { has_role(subset, rest, plan.flags.size) }
    :halted(_) => true
  }
}

spec fn has_role(subset: Subset, rest: Subset, flag_count: Int) -> Bool {
  subset.is_first(0) or subset.is_first(flag_count) or subset == rest
}

spec fn clears(journal: Journal, rest: Subset) -> Bool {
  journal.verdict(rest) == :fast
    and journal.references is some(both)
    and journal.latest.get(rest)?.reading is some(:timed(interval))
    and interval.low <= both.baseline.median
}

// An empty rest is the baseline.
fn numbered_sets(rest: Subset, flag_count: Size) -> Map<Subset, Size> {
  claim has_no_number_twice(result)
  claim every subset: Subset { result.has(subset) == has_role(subset, rest, flag_count) }

  var numbers = Map<Subset, Size>()
  numbers[Subset.first(0)] = 1
  numbers[Subset.first(flag_count)] = 2
  if not numbers.has(rest) { numbers[rest] = 3 }
  numbers
}

fn ruling_on(rest: Subset, journal: Journal) -> Ruling {
  if journal.interval(rest) is none { return :doubted(:failed) }
  if journal.references is none { return :doubted(:references_overlap) }

  match journal.verdict_of(journal.latest[rest]) {
    :slow => :doubted(:slow)
    :undecided => :doubted(:undecided)
    // A fast set may still have up to half of the slowdown.
    :fast if journal.is_above_baseline(rest) => :doubted(:above_baseline)
    :fast if journal.is_too_noisy_to_clear(rest) => :doubted(:too_noisy)
    :fast => :cleared
  }
}
