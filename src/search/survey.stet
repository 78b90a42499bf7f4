// What --all does: it searches in rounds, dropping each culprit, and then checks what's left.
pub module

import ./check { search_and_check }
import ./flag { Flag }
import ./lab { Lab, Step }
import ./last_check { LastCheck, check_rest }
import ./measure { Plan, Progress, keeps_to }
import ./round { Round, Sequel }
import ./subset { Subset }
import ./trial { FillerLog }

pub type MaxRounds = Int where it >= 1, "has to be at least 1"

// With `stopped`, the last round says why the tool couldn't finish.
pub type Ending = checked(LastCheck) | no_culprit | rest_failed | stopped

// `culprits` are in the order found, and `rest` has the searched flags that are in none of them.
pub data Survey { rounds: List<Round>, culprits: List<Subset>, rest: Subset, ending: Ending }

pub spec fn Survey.keeps_to(self, plan: Plan) -> Bool {
  (every round in @rounds { round.is_part_of(plan) })
    and if @ending is :checked(last) { keeps_to(last.journal, plan) }
}

// Without a culprit, this is the index of the round that gives the first line and the exit code.
pub fn Survey.deciding_round(self) -> Size {
  claim if @ending is not :stopped { @is_last_on_rest(result) }

  last = if @ending is :stopped {
    Size.of(@rounds.size - 1)
  } else {
    @rounds.find_last_where(round => round.is_on_rest())
  }

  last else panic("the first round is on the rest")
}

pub spec fn Survey.is_last_on_rest(self, index: Int) -> Bool {
  0 <= index < @rounds.size
    and @rounds[index].flags == @rounds[index].rest
    and every later in index + 1..@rounds.size { @rounds[later].flags != @rounds[later].rest }
}

// Hears how a survey is going, for whoever is watching.
pub port SurveyLog {
  began(step: Step)
  confirmed(flags: [Flag])
  cleared(flags: [Flag])
}

pub fn find_all(plan: Plan, max_rounds: MaxRounds) -> Survey
    uses Lab, Progress, FillerLog, SurveyLog {
  // Each round is one search and check, with the plan's options, and there are no others.
  claim search_and_check.calls.size <= max_rounds
  claim search_and_check.calls.size == result.rounds.size
  claim result.keeps_to(plan)
  claim every round in result.rounds { was_searched(round) }

  // Each has the flags that the one before calls for, and they only end for a reason.
  claim follow_on(result.rounds, plan.flags.size)
  claim result.rounds.last() is some(last)
    and result.rest.indexes == last.left()
    and any sequel: Sequel {
      last.leads_to(sequel, plan.flags.size)
        and (sequel is not :search(_) or result.rounds.size == max_rounds)
        and ends_as(sequel, result)
    }

  // The culprits are those that were confirmed, and no flag is lost or given twice.
  claim result.culprits.map(culprit => culprit.indexes) == dropped_by(result.rounds)
  claim share_out(result.culprits, result.rest, plan.flags.size)

  // The one last check is of the rest, and only it can get flags logged as kept.
  claim check_rest.calls.size <= 1
  claim if result.ending is :checked(last) {
    any check_rest(whole, rest) returned ruled {
      whole == plan and rest == result.rest and identical(ruled, last)
    }
  }

  claim before SurveyLog.cleared(flags) {
    any check_rest(_, rest) returned ruled {
      ruled.ruling == :cleared and flags == plan.with_always(rest)
    }
  }

  var rounds = List<Round>(), culprits = List<Subset>(), rest = Subset.first(plan.flags.size)
  var sequel = Sequel.search(rest)
  while rounds.size < max_rounds {
    decreases max_rounds - rounds.size
    invariant search_and_check.calls.size == rounds.size and rounds.size <= max_rounds
    invariant every round in rounds { round.is_part_of(plan) and was_searched(round) }
    invariant follow_on(rounds, plan.flags.size)
    invariant if rounds.last() is some(last) {
      rest.indexes == last.left() and last.leads_to(sequel, plan.flags.size)
    } else {
      rest.is_first(plan.flags.size) and sequel == :search(rest)
    }

    invariant if sequel is :search(next) { next.is_within(rest) }
    invariant culprits.map(culprit => culprit.indexes) == dropped_by(rounds)
    invariant share_out(culprits, rest, plan.flags.size)

    :search(flags) = sequel else break
    round = run_round(rounds.size + 1, flags, rest, plan)
    if round.culprit() is some(culprit) {
      SurveyLog.confirmed(culprit.flags(plan.flags))
      culprits.push(culprit)
    }

    rest = round.rest_after()
    sequel = round.sequel(plan.flags.size)
    rounds.push(round)
  }

  ending: Ending = match sequel {
    :stop => :stopped
    :rest_failed => :rest_failed
    :search(_) | :nothing_to_search => if culprits.is_empty() {
      :no_culprit
    } else {
      :checked(run_last_check(rest, plan))
    }
  }

  // These two steps keep the proof of `keeps_to` short.
  prove every round in rounds { round.is_part_of(plan) }
  prove if ending is :checked(last) { keeps_to(last.journal, plan) }
  Survey { rounds, culprits, rest, ending }
}

spec fn was_searched(round: Round) -> Bool {
  any search_and_check(plan) returned findings {
    plan == round.plan and identical(findings, round.findings)
  }
}

spec fn follow_on(rounds: [Round], flag_count: Int) -> Bool {
  (if rounds.first() is some(first) {
    first.rest.is_first(flag_count) and first.flags == first.rest
  })
    and every at in 1..rounds.size {
      rounds[at].rest.indexes == rounds[at - 1].left()
        and rounds[at - 1].leads_to(:search(rounds[at].flags), flag_count)
    }
}

spec fn ends_as(sequel: Sequel, survey: Survey) -> Bool {
  match survey.ending {
    :stopped => sequel == :stop
    :rest_failed => sequel == :rest_failed
    :no_culprit => sequel is :search(_) | :nothing_to_search and survey.culprits.is_empty()
    :checked(_) => sequel is :search(_) | :nothing_to_search and not survey.culprits.is_empty()
  }
}

spec fn dropped_by(rounds: [Round]) -> [[Int]] {
  rounds.filter(round => round.findings.conclusion is :confirmed(_)).map(round => round.dropped())
}

// Each flag is in exactly one culprit, or else in the rest, and they have nothing else.
spec fn share_out(culprits: [Subset], rest: Subset, flag_count: Int) -> Bool {
  every index: Size {
    culprits.count(culprit => culprit.indexes.has(index)) + Int(rest.indexes.has(index))
      == Int(index < flag_count)
  }
}

fn run_round(number: Size, flags: Subset, rest: Subset, whole: Plan) -> Round {
  claim result.flags == flags and result.rest == rest and result.is_part_of(whole)
  claim search_and_check.calls.size == 1 and was_searched(result)

  // It starts afresh.
  claim before Lab.run(_, _, _) { Lab.begin(Step.round(number)) returned _ }

  begin(:round(number))
  plan = Plan { ..whole, flags: flags.flags(whole.flags) }
  findings = search_and_check(plan)
  Round { flags, rest, plan, findings }
}

fn run_last_check(rest: Subset, plan: Plan) -> LastCheck {
  claim keeps_to(result.journal, plan)
  claim before Lab.run(_, _, _) { Lab.begin(Step.last_check) returned _ }

  begin(:last_check)
  last = check_rest(plan, rest)
  if last.ruling == :cleared { SurveyLog.cleared(plan.with_always(rest)) }
  last
}

// If this is interrupted, so is the step's first build, which halts it.
fn begin(step: Step) {
  SurveyLog.began(step)
  _ = Lab.begin(step)
}
