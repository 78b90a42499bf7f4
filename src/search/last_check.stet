// Decides whether the flags that are in no culprit can be kept. A round that finds no slowdown in
// them isn't enough, since noise alone can hide one.
pub module

import ./journal { Journal }
import ./lab { Lab }
import ./measure { Plan, Progress, measure_again }
import ./subset { Subset }
import ./trial { FillerLog, Halt }

// Why the rest isn't cleared, though both references were timed.
pub type Doubt = failed | references_overlap | slow | undecided | above_baseline

pub type Ruling = cleared | doubted(Doubt) | reference_failed | halted(Halt)

pub data LastCheck { journal: Journal, ruling: Ruling }

pub fn check_rest(plan: Plan, rest: Subset) -> LastCheck uses Lab, Progress, FillerLog {
  var journal = Journal.new()
  measure_again(edit journal, plan, numbered_sets(rest, plan.flags.size)) catch halt {
    return LastCheck { journal, ruling: :halted(halt) }
  }

  ruling = ruling_on(rest, journal, plan.flags.size)
  LastCheck { journal, ruling }
}

// An empty rest is the baseline.
fn numbered_sets(rest: Subset, flag_count: Size) -> Map<Subset, Size> {
  var numbers = Map<Subset, Size>()
  numbers[Subset.first(0)] = 1
  numbers[Subset.first(flag_count)] = 2
  if not numbers.has(rest) { numbers[rest] = 3 }
  numbers
}

fn ruling_on(rest: Subset, journal: Journal, flag_count: Size) -> Ruling {
  if journal.has_failed_reference(flag_count) { return :reference_failed }
  if journal.interval(rest) is none { return :doubted(:failed) }
  if journal.references is none { return :doubted(:references_overlap) }

  match journal.verdict_of(journal.latest[rest]) {
    :slow => :doubted(:slow)
    :undecided => :doubted(:undecided)
    // A fast set may still have up to half of the slowdown.
    :fast => if journal.is_above_baseline(rest) { :doubted(:above_baseline) } else { :cleared }
  }
}
