// One round of --all, which is a search and its check on some of the flags, and what follows it.
pub module

import ./check { CheckedFindings }
import ./measure { Plan, keeps_to }
import ./subset { Subset }

// `flags` are those that it searched, and `rest` those that were in no culprit when it began. Both
// index the whole survey's flags, while the sets in `findings` index this round's `plan.flags`.
pub data Round { flags: Subset, rest: Subset, plan: Plan, findings: CheckedFindings }

// `stop` is for when the tool can't finish.
pub type Sequel = search(flags: Subset) | nothing_to_search | rest_failed | stop

pub fn Round.is_on_rest(self) -> Bool { @flags == @rest }

// It had the options of the whole plan, and kept to them.
pub spec fn Round.is_part_of(self, whole: Plan) -> Bool {
  @plan.flags == @flags.picked_from(whole.flags)
    and @plan.has_options_of(whole)
    and keeps_to(@findings.searched, @plan)
    and keeps_to(@findings.checked, @plan)
}

// The indexes of its confirmed culprit's flags, and then of the rest without those.
pub spec fn Round.dropped(self) -> [Int] {
  if @findings.conclusion is :confirmed(culprit) { @flags.selected(culprit) } else { [] }
}

pub spec fn Round.left(self) -> [Int] { @rest.indexes.filter(index => not @dropped().has(index)) }

pub fn Round.culprit(self) -> Subset? {
  claim (result is not none) == (@findings.conclusion is :confirmed(_))
  claim if result is some(culprit) { culprit.indexes == @dropped() and culprit.is_within(@flags) }

  :confirmed(culprit) = @findings.conclusion else return none
  @flags.select(culprit)
}

pub fn Round.rest_after(self) -> Subset {
  claim result.indexes == @left()

  if @culprit() is some(culprit) { @rest.minus(culprit) } else { @rest }
}

// These are the rules that README.md gives for the next round.
pub spec fn Round.leads_to(self, sequel: Sequel, flag_count: Int) -> Bool {
  conclusion = @findings.conclusion
  has_failed = conclusion is :reference_failed(_)
  must_stop = conclusion is :halted(_) | :reference_failed(:baseline)
    or (has_failed and @flags.size() == flag_count)
  is_done = (conclusion == :no_slowdown and @flags == @rest)
    or (conclusion is :confirmed(_) and @left().is_empty())
  match sequel {
    :stop => must_stop
    :rest_failed => not must_stop and has_failed and @flags == @rest
    :nothing_to_search => is_done
    :search(next) => not (must_stop or (has_failed and @flags == @rest) or is_done)
      and next.indexes == @next_indexes()
  }
}

spec fn Round.next_indexes(self) -> [Int] {
  :unconfirmed(suspect) = @findings.conclusion else return @left()
  is_lead = suspect.size() < @flags.size() and @findings.checked.shows_above_baseline(suspect)
  if is_lead { @flags.selected(suspect) } else { @left() }
}

// `flag_count` counts the whole survey's flags, which leave out those of --always.
pub fn Round.sequel(self, flag_count: Size) -> Sequel {
  claim @leads_to(result, flag_count)

  // No flag of a culprit is searched again.
  claim if result is :search(next) and @flags.is_within(@rest) {
    every index in next.indexes { @left().has(index) }
  }

  match @findings.conclusion {
    :confirmed(_) => {
      rest = @rest_after()
      if rest.size() == 0 { :nothing_to_search } else { :search(rest) }
    }
    // Where several flags each cost time, one can be truly slower than the baseline and still not
    // reach the halfway time. It can as the slow build of its own round.
    :unconfirmed(suspect)
      if suspect.size() < @flags.size() and @findings.checked.is_above_baseline(suspect) =>
        :search(@flags.select(suspect))
    :unconfirmed(_) => :search(@rest)
    :no_slowdown => if @is_on_rest() { :nothing_to_search } else { :search(@rest) }
    :reference_failed(:baseline) => :stop
    :reference_failed(:slow_build) if @flags.size() == flag_count => :stop
    :reference_failed(:slow_build) => if @is_on_rest() { :rest_failed } else { :search(@rest) }
    :halted(_) => :stop
  }
}
