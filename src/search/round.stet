// One round of --all, which is a search and its check on some of the flags, and what follows it.
pub module

import ./check { CheckedFindings }
import ./journal { Journal }
import ./measure { Plan }
import ./subset { Subset }

// `flags` are those that it searched, and `rest` those that were in no culprit when it began. Both
// have positions on the command line, while the sets in `findings` count within `plan.flags`.
pub data Round { flags: Subset, rest: Subset, plan: Plan, findings: CheckedFindings }

// `stop` is for when the tool can't finish.
pub type Sequel = search(flags: Subset) | nothing_to_search | rest_failed | stop

pub fn Round.is_on_rest(self) -> Bool { @flags == @rest }

pub fn Round.culprit(self) -> Subset? {
  :confirmed(culprit) = @findings.conclusion else return none
  @flags.select(culprit)
}

pub fn Round.rest_after(self) -> Subset {
  if @culprit() is some(culprit) { @rest.minus(culprit) } else { @rest }
}

// `flag_count` counts the whole command line's.
pub fn Round.sequel(self, flag_count: Size) -> Sequel {
  match @findings.conclusion {
    :confirmed(_) => {
      rest = @rest_after()
      if rest.size() == 0 { :nothing_to_search } else { :search(rest) }
    }
    // Where several flags each cost time, one can be truly slower than the baseline and still not
    // reach the halfway time. It can as the slow build of its own round.
    :unconfirmed(suspect)
      if suspect.size() < @flags.size() and @findings.checked.is_above_baseline(suspect) =>
        :search(@flags.select(suspect))
    :unconfirmed(_) => :search(@rest)
    :no_slowdown => if @is_on_rest() { :nothing_to_search } else { :search(@rest) }
    :reference_failed if @flags.size() == flag_count or not @has_working_baseline() => :stop
    :reference_failed => if @is_on_rest() { :rest_failed } else { :search(@rest) }
    :halted(_) => :stop
  }
}

// It's asked of the search or the check that ended with a failed reference.
fn Round.has_working_baseline(self) -> Bool {
  timed_baseline_to_the_end(
    if @findings.checked.latest.is_empty() { @findings.searched } else { @findings.checked }
  )
}

// If the fillers keep failing as the other reference fails, the baseline's last test is missing.
fn timed_baseline_to_the_end(journal: Journal) -> Bool {
  baseline = journal.latest.get(Subset.first(0)) else return false
  baseline.reading is :timed(_)
    and journal.latest.all((_, other) => other.retests <= baseline.retests)
}
